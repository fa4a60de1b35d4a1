# Duplicate Journal Run Planner

A library depot gets the same journals from many branches, each with its own gaps and its own way of
binding them. `runplan` compares those volumes issue by issue, and finds which can be withdrawn. It
prints the withdrawal list, the retained volumes that cover each withdrawal, the shelf space freed and
the issues that nobody holds.

## Running it
It reads two CSV files, one that says what each journal published and one that lists the bound volumes.
From the top of the project, these commands build it and plan the small depot in demo/:

    stet build -o tmp/runplan
    tmp/runplan plan demo/titles.csv demo/volumes.csv --copies 1

The second one prints this:

    Keeping 1 sound copy of each issue. Sound means good or better.

    Coastal Botany
      Withdraw E201 (East) [v.1:no.1-6] good, 29 mm
        covered by C101 (Central) [v.1] good
      Withdraw H301 (Harbor) [v.1-2] fair, 92 mm
        covered by C101 (Central) [v.1] good
        covered by C102 (Central) [v.2] excellent
      Withdraw E202 (East) [v.1:no.7-v.2:no.6] good, 52 mm
        covered by C101 (Central) [v.1] good
        covered by C102 (Central) [v.2] excellent
      Withdraw E203 (East) [v.2:no.7-v.3:no.6] poor, 53 mm
        covered by C102 (Central) [v.2] excellent
        covered by C103 (Central) [v.3:no.1-6, v.3:no.9-12] good
      Withdraw H302 (Harbor) [v.3:no.1-4] good, 19.5 mm
        covered by C103 (Central) [v.3:no.1-6, v.3:no.9-12] good
      Withdrawn: 5 of 9 volumes
      Shelf space freed: 245.5 mm of 420.5 mm
      Held by nobody: v.3:no.7-8, v.5 (6 issues)
      Short of sound copies: v.4 (4 issues)

    Mill History Leaflets
      Withdraw H310 (Harbor) [no.13-36, no.41-42] excellent, 33 mm
        covered by C110 (Central) [no.1-24] good
        covered by C111 (Central) [no.25-48] good
      Withdrawn: 1 of 4 volumes
      Shelf space freed: 33 mm of 111 mm
      Held by nobody: no.49-60 (12 issues)
      Short of sound copies: none

    All titles
      Withdrawn: 6 of 13 volumes
      Shelf space freed: 278.5 mm of 531.5 mm
      Held by nobody: 18 issues
      Short of sound copies: 4 issues

`--copies` is the number of sound copies to keep of each issue, counting any that partner libraries
keep. Sound means good or better, unless `--sound` names another grade. `--csv` prints just the
withdrawal list, for a spreadsheet. `compare` lists each pair of volumes that share issues, how many
they share, and whether one contains the other.

    tmp/runplan plan demo/titles.csv demo/volumes.csv --copies 2 --sound fair --csv
    tmp/runplan compare demo/titles.csv demo/volumes.csv

The exit code is 1 for bad records, 2 for a wrong command line or a file that can't be read, and 3
if the output couldn't be written. Bad rows are listed by line, and no plan is printed until they're
mended. The exit code 4 means that the check below caught a bug in the planner. The list is then whole
and safe, but may keep more volumes than it has to.

## What's proved, and what's only tested
**A printed plan is proved to be safe, for the records as they were read.** Each issue is left with
`--copies` sound copies, counting the partners', or else with every sound copy that it had. No issue is
lost, no volume is split, and each withdrawal names retained volumes that cover it. The planner itself
isn't proved. Its choices go through a proved check on every run, which keeps any volume that mustn't go.

It's also proved that the overlap counts match a plain count of the issues, and that each title's space
freed and issues held by nobody are right.

**Much of the reading is only tested,** including how a holdings statement is parsed. So are how much
shelf a plan frees, and the totals for all titles. The program can't notice some
[mistakes in the records](#mistakes-that-cant-be-noticed), and those can cost an only copy.

The [last section](#the-proofs-and-tests-in-detail) says just what each proof covers.

## The two files
Both are CSV in UTF-8, with a header row. Other columns are ignored. Ditto marks (`"`) are refused,
and so is a title, barcode or branch that has nothing but `"`, `'`, `“`, `”` or `〃`, spaces aside. A
quoted cell may run over several lines, unless it begins with the separator or a line break.

### The titles file
This file says what was published. Give a title another row wherever its numbering changes.

| Column | Holds |
|-|-|
| `title` | The journal's name |
| `volumes` | A range such as `v.1-20`, or nothing if its issues have only numbers |
| `issues` | The issues in each of those volumes, such as `no.1-12`, or an extra |
| `partner_copies` (optional) | How many copies of the whole title our partners keep, from 0 to 99. A blank is 0 |

An *extra* is a supplement or an index. Extras have rows of their own, in any order.

| Row | Means |
|-|-|
| `Botany,v.3-5,suppl.1-2` | Each of those volumes has two supplements. `suppl.` alone is `suppl.1` |
| `Botany,v.1-10,index` | One index to all ten volumes. `Botany,v.3,index` is another |

A volume may have one row of supplements, and needs a row of ordinary issues too. So do the first and
last volumes of an index, which may be listed only once.

All of a title's rows have to give the same `partner_copies`, rows of extras too. Each row that
differs from the title's first is refused. **A partner's promise is taken on trust:** each of its
copies counts as complete, extras included, and as sound, whatever `--sound` says.

With `--copies 3`, a title that has 1 partner copy is planned as it would be with `--copies 2`, and the
report says `Kept by partners: 1 copy` under its name. Covers and "Held by nobody" speak only of our
own shelves. If partners keep `--copies` or more, none of the title's issues is short. It still gets
the withdrawals of `--copies 1`, since we never give up our last copy of an issue.

### The volumes file
This file has a row for each bound volume.

| Column | Holds |
|-|-|
| `barcode` | Anything that names just this copy |
| `title` | A name from the titles file |
| `holdings` | A statement of what's bound in it |
| `condition` | `excellent`, `good`, `fair` or `poor` |
| `width_mm` | Its shelf width, such as `42` or `42.5` |
| `branch` (optional) | Where it came from |
| `keep` (optional) | `yes` if it must stay, as when it's signed or annotated |

Without a `keep` column, a heading that contains `keep` or `retain` is refused, so that its marks
aren't lost.

A barcode may be listed only once, whatever its case, its spaces or the zeros at its start, so
`0012345` and `12345` are one copy. In a spreadsheet, import barcodes as text, both in this file and
in the CSV that's printed. Otherwise it may drop their zeros and shorten the long ones. A barcode is
refused if it looks rewritten in one of these ways, spaces aside:
- Digits, a point and then only zeros, as in `3901.0`. `3901.5`, `1990.10`, `A1.0`, `3901.` and
  `3901,0` are fine.
- A number with `E+` or `e+` and digits, as in `3.90150E+13` or `3,9015E+13`. `12E4` and `4E-13` are
  fine.
- An apostrophe and then only digits, as in `'0123`.

### Holdings statements
| Statement | Means |
|-|-|
| `v.3`, `v.3-5` | Whole volumes |
| `v.30/31` | A combined volume, unless 31 is also one of its issue numbers |
| `v.3:no.1-4,6` | Some issues of one volume. Put quotes around a cell that has a comma |
| `v.3:no.7-v.4:no.6`, `v.3:7-4:6` | A run that crosses volumes |
| `v.3:no.7/8` | A combined issue, which counts as both, and as any between them |
| `no.101-124` | Issues that have no volume |
| `v.3 (1990)`, `v.3:no.1-6 (1990:Jan.-June)` | The date is ignored |
| `v.3-5 (1990-92)` | After several whole volumes, it may end in a two-digit year |
| `v.3:suppl.1`, `v.3 suppl.1`, `v.3:suppl.1-2` | Just those supplements |
| `v.3 suppl.` | That volume's supplement, if it has exactly one |
| `v.1-10 index`, `index v.1-10` | Just that index |
| `v.3 + suppl.1-2`, `v.3 (1990) & index` | One whole volume, with an extra of its own |
| `v.3-4, v.4:suppl.1` | Anything else with an extra, which names its volume after a comma |
| `v.3 (1990) (lacks no.2,7-8)`, `no.1-24 (lacks no.7)` | A volume or a range, less some ordinary issues |
| `v.3-5 (lacks v.4:no.2)` | The same for several volumes, where the note has to say which |

The words may be in any case, `suppl` needs no period, and a date may follow an extra. A whole volume
or a range never includes an extra.

Anything else, such as `v.381(9860)`, is refused and never guessed at. That includes:
- `v.3, suppl.1`, `v.3-4 + index` and `v.3-4 suppl.`, which could mean several things.
- Ordinary issues anywhere after an index that has the word first, since `index v.1-5, v.6-10` may
  be two indexes. Write `index v.1-5, index v.6-10` if it is, or else `v.6-10, index v.1-5`.
- A bare number after a comma that doesn't come after the item before it, as in `v.3, 1-6` or
  `(lacks no.7,2)`. With a caption or a colon, as in `v.5, v.3` or `v.5:1-4, 3:5-6`, any order will do.
- An extra that the titles file doesn't list.
- A `(lacks ...)` that names anything outside the range just before it, leaves nothing of that range,
  or names an issue that the statement includes elsewhere.

So is a range that passes over a volume which the titles file skips, in case its row was only
forgotten. If a journal really had no v.6, write `v.5, v.7` and not `v.5-7`. Printed statements break
there too. An index's name may pass over a skipped volume.

In either file, a slash joins at most four issues or volumes, so `no.1/4` is read and `no.3/90` is
refused. Use a hyphen for a longer run.

### Mistakes that can't be noticed
- An extra that's bound in but not recorded can't be protected. A book marked `v.3` may be withdrawn
  even if it has the only copy of a supplement.
- `no.9/10` is always two issues, even if it was meant as issue 9 of 2010. Likewise `v.5 (2005/06)`
  is always a whole volume.
- Punctuation tells barcodes apart, so a copy that's listed as both `A-12` and `A12` counts as two.
- Other unknown headings are ignored, so a mark under one such as `hold` keeps nothing.
- Two stray quotes can still join rows, as the notes `"Ex libris` and `height 12"` do. The books
  between them are lost, and one may get another's holdings.
- A comma splits a large number, so `no.1,050` is no.1 and no.50. A year after a comma may be read as
  an issue, as in `no.101-124, 1990` if the title has a no.1990.
- A bare number continues the item before it, so `v.3, 5-6` is three volumes, even if it was meant as
  two issues. `(lacks ...)` and a closing `index` apply only to the last item, so `v.3,4 (lacks no.2)`
  has all of v.3, and `v.1-5, v.6-10 index` has five whole volumes.
- A date never shows a gap, or which index is meant. `v.3:no.1-12 (1990:Jan.-Mar., May-Dec.)` has
  all twelve issues, and `v.10 + index (1981-1990)` has the index to v.10 alone.
- A file that's cut short may look whole.

## How it chooses
Each extra counts as one issue, in plans, totals and `compare`. So a book with the only copy of a
supplement stays, and an index to v.1-10 doesn't stand in for one to v.1-5. An extra comes after the
issues of its last volume, and books are listed in that order. A printed statement has its ordinary
issues first, as in `v.3-4, v.3:suppl.1-2, v.3 index, v.4:suppl.1, v.1-5 index`, and never says `lacks`.

A volume stays if it's marked `keep`, or has an issue that's short of sound copies or of which we have
no sound copy. Among the rest, a search looks for the set that takes the least shelf, and prefers
better condition in a tie. It follows at most 64 alternatives at once, so on a title with many
overlapping volumes it can miss the best plan. Such a title gets a second plan, which is as narrow as
any that uses only books without gaps, and the narrower of the two stands. It's no gap to lack an issue
that nobody holds, or that the books which have to stay already cover. A title with extras gets a third
plan too, which covers its ordinary issues first, for when the extras are bound apart.

The command below draws 2,000 titles from up to 60 branches, with one run on thin paper or with most
books lacking issues, and plans them at 1 to 5 copies. In the 9,420 cases that books without gaps
could cover, **no plan kept more than the narrowest of those.**

    (cd tmp && PROGRAM=./runplan ../test/shelf.py 1000)

A plan that uses books with gaps can be narrower still, and may be missed. So may one that mixes books
which have their supplements bound in with others which have them apart. The table gives the worst
excess over the best plan that an exact solver found, on 40 made-up titles of each kind, from 12 to 60
branches and at 1 to 5 copies. The solver ran out of time in 35 of the 800 cases, so the true worst may
be higher.

| Kind of title | Worst excess |
|-|-|
| No gaps, and one run on thin paper | 0% |
| The same, with supplements that some branches bound in and others apart | 5.5% |
| 2 to 7 whole runs, and the rest lacking 5% to 20% of their issues | 5.9%, or 9.1% if books without gaps can't cover it |
| Every run lacking that many | 10.5% |

## Speed and memory
The volumes file is read in pieces on all cores, and each volume is packed into about 10 bytes and
its barcode. Titles are then planned or compared on all cores, and printed as they're finished.
Masks are compared 16 volumes at a time with vector instructions.

On four cores, a depot of 1,277,000 volumes takes about 60 MB, and these times with its output
thrown away. Saving the 1 GB that `compare` prints for it brings that to half a second.

| Command | Time |
|-|-|
| `plan --copies 1`, as the report or CSV | 0.10 s |
| `plan --copies 2` | 0.12 s |
| `plan --copies 3` | 0.18 s |
| `compare` | 0.11 s |

This writes that depot's two files in tmp/, and times the build on them:

    (cd tmp && python3 ../bench/depot.py && python3 ../bench/time.py ./runplan)

Some input takes slower code, which gives the same answers:
- A title in which a volume stretches over more than 32 issues, and any title if more than 4 copies
  of our own are required. Those use the general search.
- A row with spaces around its cells, or with a barcode or a statement in an unusual form.
- A row that names an extra or says what it lacks.
- A printed statement that has to break at a skipped volume, or whose title has extras. With
  supplements in two thirds of its books, that depot takes about five times as long.
- A pipe, which is read whole.
- A file with a bad record, a blank row above its header, or a blank row that has the wrong number of
  cells. It's read again on one core.

Books of scattered issues can make a very large title much slower. Fifty of them made a 150-year daily
from 60 branches take 15 seconds at `--copies 2`.

Memory grows with the issues that come before a title's last volume, so one that's 120 million issues
into its run can take 1 GB or more. Each volume that has supplements takes about 100 bytes too,
whether or not anyone holds it.

## The proofs and tests in detail
The proofs of planning, comparing and printing start from the records as they were read. Much of that
reading is only tested, and so is reading `--copies` and `--sound`.

A proof covers every input on which the code returns. Only the check of a plan is also proved never
to panic. A panic elsewhere, or running out of memory, ends the program with a nonzero exit code and
may leave part of a list.

`stet prove --thorough` checks the proofs, and `stet test --thorough --scripts` runs the tests.

### The plan
**Checked on every run:** each title's plan is checked before any of it is printed. The check is proved
to let a withdrawal stand just when it meets these rules, and to keep the volume otherwise
(src/plan.stet):
- Each volume has one decision, so it stays whole or goes whole. One that's marked `keep` stays.
- Each withdrawal names covers, which are sound volumes that stay, and names none twice. Between them
  they have every issue in it. With the partners' copies, they have at least `--copies` of each.

**Proved** of every plan that's printed, whatever the planner chose:
- Each issue is left with `--copies` sound copies, counting ours and the partners' together, or else
  with all that it had.
- An issue that the depot held, in any condition, is still held, however many copies partners keep.
  If the depot had a sound copy, it still has one.

So a plan is proved to be safe, but not to free any shelf. Here and below, an issue may be an extra,
unless it's called ordinary.

**Only tested:**
- No other volume could go, and a small title gets the best of all possible plans.
- A plan is as narrow as any that uses only books without gaps, and a second or third plan never makes
  it wider.
- The planner's own choices always pass the check, and the fast search chooses what the general one
  does.
- Supplements which are bound in get the plan that ordinary issues would, unless that third plan is
  narrower.
- A title with partner copies gets the very plan that a lower `--copies` would give it, and the other
  titles' plans don't change.

### Reading
A *fast reader* takes the usual rows of the volumes file, which are most of them. A *general reader*
takes the titles file, the other rows, and any file that the fast one has a doubt about. A *simple*
barcode has at most 32 characters, starts with a letter or a digit, and has only ASCII letters, digits,
spaces and `- . / : _`. A few of those don't count as simple, such as one that starts with `ID`.

**Proved:**
- A title's ordinary issues are just those in the ranges that its rows were parsed into, and they're
  numbered in order (src/numbering.stet).
- In the general reader, a parsed statement holds just the ordinary issues in its ranges, and never one
  that it lacks. If it lacks nothing, a range is refused just when an end wasn't published or it passes
  over a skipped volume (src/numbering.stet). Which issues a usual row holds is only tested.
- A parsed statement holds just the extras that it names. Each extra is numbered in order, after its
  last volume, and shares its number with nothing else. So it's covered only by copies of itself, and
  covers no ordinary issue (src/full_numbering.stet).
- When the fast reader takes a usual row, the volume has the barcode, grade, width and mark to keep
  that its cells give. A title that's found by its exact spelling is the right one (src/rows.stet).
- The fast reader never accepts a file in which a barcode is repeated exactly, or two simple ones
  differ only in capitals, spaces or leading zeros, as `C101` and `0c 101` do (src/pieces.stet).
  It leaves that file to the general reader, so the refusal itself is only tested.
- Each title is handed just the volumes that the readers listed for it, each once, with the same
  barcode, issues, grade, width and mark to keep. It gets the number of partner copies that was read
  for it (src/depot.stet).

**Checked on every run:** a volume's runs of issues are in order and don't overlap.

**Only tested:**
- Statements are parsed as this page says, including the limit on a slash and the rules on bare numbers
  and on what may follow an index. Both readers are tried on statements that were written from known
  issues, and on other ways to cite one issue, and test/statements.stet compares them on 160 million
  short ones.
- A title has the extras that its rows list, and a bad extra or `(lacks ...)` is refused.
- `partner_copies` is read correctly, and rows that differ in it are refused.
- Ditto marks, barcodes that a spreadsheet rewrote, and headings like `keep` are refused.
- A file's rows and cells are found, and the general reader makes the right thing of each, such as a
  grade or a mark to keep.
- A title is found when it's written with other capitals, or with spaces around it.
- A barcode is noticed when it's repeated in another form, such as with unseen characters.
- A volume keeps its branch, and a title's volumes are in order.

### Comparing
**Proved:**
- Both kinds of mask, and their overlap counts, match a plain expansion exactly (src/short_masks.stet
  and src/issue_masks.stet).
- `compare` finds each pair of a title's volumes that share an issue, once, with the right counts and
  the right relation. For most titles, the rows that it writes say just that (src/comparison.stet).

**Only tested:** the rows are also right for a title that has a barcode which isn't simple, or a name
that the CSV writer guards against, such as one that looks like a formula.

### Printing
**Proved,** of the text that's made for each title:
- The report has a line for each withdrawal in the checked plan and for each of its covers, with that
  volume's barcode, holdings and grade, and no other such line. It gives the title's partner copies
  under its name, just when there are any (src/plan_report.stet).
- The space freed is the width of the withdrawn volumes. The issues held by nobody are just the
  published ones that no volume has, and the short ones just those that are held in too few sound
  copies, counting the partners' (src/stock.stet).
- The CSV has a row for each of the same withdrawals, with its barcode and those of its covers. A row
  that goes through the CSV writer may gain quotes and apostrophes (src/withdrawal_list.stet).
- A run of ordinary issues is printed as several ranges just where one range would pass over a skipped
  volume (src/numbering.stet). The extras that follow are just those that the statement is for
  (src/full_numbering.stet).
- A barcode that the readers take for simple really is, so it can't be a formula, or end a cell or a
  line. Keeping formulas out of other barcodes and of names is left to the CSV writer.

**Checked on every run:** each piece of output is printed, once.

**Only tested:**
- A printed statement reads back as the same issues, with its extras in the right order and runs, and
  branches are printed under the right names.
- Direct CSV has the quotes that the CSV writer would give it. test/quoting.py compares the two on
  340,000 barcodes, which include all the simple ones of up to three characters.
- Titles are passed correctly between these steps on all cores, and the totals for all titles add up.
  test/audit.py audits all three outputs of the built program against plain sets.
- The outputs for the large depot match the checksums in test/full_size.sh. Those are the untuned
  program's, except for the two at `--copies 3`, where four titles have since been given a better plan.
