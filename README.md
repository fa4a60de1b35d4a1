# Duplicate Journal Run Planner

`runplan` compares a depot's bound journal volumes issue by issue, and finds which can be withdrawn
even though branches bound them differently. It prints the withdrawal list, the retained volumes
that cover each withdrawal, the shelf space freed and the issues that nobody holds.

    stet build -o tmp/runplan
    tmp/runplan plan demo/titles.csv demo/volumes.csv --copies 1

Part of what that prints:

    Coastal Botany
      Withdraw E202 (East) [v.1:no.7-v.2:no.6] good, 52 mm
        covered by C101 (Central) [v.1] good
        covered by C102 (Central) [v.2] excellent
      Withdrawn: 5 of 9 volumes
      Shelf space freed: 245.5 mm of 420.5 mm
      Held by nobody: v.3:no.7-8, v.5 (6 issues)
      Short of sound copies: v.4 (4 issues)

`--copies` is the number of sound copies to keep of each issue. Sound means good or better, unless
`--sound` names another grade. `--csv` prints just the withdrawal list, for a spreadsheet. `compare`
lists each pair of volumes that share issues, how many they share, and whether one contains the other.

    tmp/runplan plan demo/titles.csv demo/volumes.csv --copies 2 --sound fair --csv
    tmp/runplan compare demo/titles.csv demo/volumes.csv

The exit code is 1 for bad records, 2 for a wrong command line or a file that can't be read, and 3
if the output couldn't be written. Bad rows are listed by line, and no plan is printed until they're
mended. The exit code 4 means that the check below caught a bug in the planner. The list is then whole
and safe, but may keep more volumes than it has to.

## The two files
Both are CSV in UTF-8, with a header row. Other columns are ignored.

**Titles** says what was published. Give a title another row wherever its numbering changes.

| Column | Holds |
|-|-|
| `title` | The journal's name |
| `volumes` | A range such as `v.1-20`, or nothing if its issues have only numbers |
| `issues` | The issues in each of those volumes, such as `no.1-12` |

**Volumes** has a row for each bound volume.

| Column | Holds |
|-|-|
| `barcode` | Anything that names just this copy |
| `title` | A name from the titles file |
| `holdings` | A statement of what's bound in it |
| `condition` | `excellent`, `good`, `fair` or `poor` |
| `width_mm` | Its shelf width, such as `42` or `42.5` |
| `branch` (optional) | Where it came from |
| `keep` (optional) | `yes` if it must stay, as when it has a supplement or an index of its own |

| Statement | Means |
|-|-|
| `v.3`, `v.3-5` | Whole volumes |
| `v.3:no.1-4,6` | Some issues of one volume. Put quotes around a cell that has a comma |
| `v.3:no.7-v.4:no.6`, `v.3:7-4:6` | A run that crosses volumes |
| `v.3:no.7/8` | A combined issue, which counts as both |
| `no.101-124` | Issues that have no volume |
| `v.3 (1990)`, `v.3:no.1-6 (1990:Jan.-June)` | The date is ignored |

Anything else, such as `v.3 (lacks no.2)`, is refused and never guessed at.

## How it chooses
A volume stays if it's marked `keep`, or has an issue that's short of sound copies. Among the rest,
a search looks for the set that takes the least shelf, and prefers better condition in a tie. It
follows at most 64 alternatives at once, so a title with many overlapping volumes may get a plan
that's a little short of the best. On made-up depots of up to 60 branches, what stayed took at most
0.6% more shelf than the least possible.

## Speed
The volumes file is read in pieces on all cores, and each volume is packed into about 10 bytes and
its barcode. Titles are then planned or compared on all cores, and printed as they're finished.
Masks are compared 16 volumes at a time with vector instructions.

On four cores, a depot of 1,277,000 volumes takes about 60 MB, and these times with its output
thrown away. Saving the 1 GB that `compare` prints for it brings that to half a second.

| Command | Time |
|-|-|
| `plan --copies 1`, as the report or CSV | 0.17 s |
| `plan --copies 2` | 0.19 s |
| `plan --copies 3` | 0.24 s |
| `compare` | 0.16 s |

`python3 bench/depot.py` writes that depot's two files in the current folder, and `python3
bench/time.py tmp/runplan` times a build on them.

Some input takes slower code, which gives the same answers:
- A title in which a volume stretches over more than 32 issues, and any title if more than 4 copies
  are required. Those use the general search.
- A row with spaces around its cells, or with a barcode or a statement in an unusual form.
- A pipe, which is read whole, and a file with a bad record, which is read again on one core.

## What's proved, and what isn't
**Checked on every run,** for each title before any of its plan is printed, by a check that's proved
to accept exactly the plans that meet these rules (src/plan.stet):
- Each volume has one decision, so it stays whole or goes whole. One that's marked `keep` stays.
- Each withdrawal names different volumes that stay and are sound, and that have the required number
  of copies of every issue in it.

**Proved** of every plan that passes that check:
- Each issue is left with the required number of sound copies, or else with all that it had.
- An issue that the depot held, in any condition, is still held.

Those are about the volumes as they were read. **Only tested:**
- Reading the files, expanding the statements, noticing a repeated barcode, and packing the volumes.
- That the fast reader, search and printing give what the general or plain code gives.
  test/full_size.sh also compares the output for the large depot with the untuned program's.
- That masks, overlap counts and containment match a plain expansion exactly.
- That the planner always finds a plan that passes the check, that no other volume could go, and
  that a small title gets the best of all possible plans.
- The printed report, with its space freed and its unheld and short issues. test/depot.py audits the
  built program's output against plain sets.
