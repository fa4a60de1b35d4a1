# Reviews
Bugs 1 to 3 have since been fixed. Bare numbers that go backwards, and barcodes such as `3901.0` and
`'0123`, are now refused too. The other points stand.

## 2027-01-09, at fbed61c
Two bugs, both seen in the built program. Neither is in the partner copies.

### 1. A ditto mark that a spreadsheet saved isn't refused, and an only copy can be withdrawn
A spreadsheet saves a cell that holds `"` as `""""`. With this titles file:

    title,volumes,issues
    Botany,v.1-3,no.1-12
    """",v.4-5,no.1-4
    Geology,v.1-9,no.1-4

and this volumes file, run `plan --copies 1`:

    barcode,title,holdings,condition,width_mm
    B1,Botany,v.3,good,40
    B2,"""",v.4,good,30
    G1,Geology,v.3,good,40
    G2,"""",v.4,good,35

- **Right:** exit code 1 and no plan. README.md says of both files that ditto marks (`"`) are
  refused, and rule 6 of NOTES.md forbids a plan from records that weren't understood.
- **Seen:** exit code 0, and a journal named `"` with `Withdraw G2 [v.4]`, `covered by B2 [v.4]`. So
  the only Geology v.4 goes, covered by a volume of Botany.

The withdrawal needs marks in both files. One such mark in the barcode column is accepted by itself,
and counts as a book of its own.

### 2. One thin run can make the plan keep far more shelf than it needs to
The titles file has the one row `B,,no.1-240`. This writes the volumes file, in which 36 branches
each bind the run in their own size, and one more has it on thin paper:

    books = [(f"S{size}-{a}", a, min(a + size - 1, 240), 3)
             for size in range(1, 37) for a in range(1, 241, size)]
    books += [(f"T{a}", a, a + 23, 1) for a in range(1, 241, 24)]
    print("barcode,title,holdings,condition,width_mm")
    for barcode, a, b, mm in books:
        print(f"{barcode},B,no.{a}-{b},good,{5 + mm * (b - a + 1)}")

- **Right:** `plan --copies 5` keeps about 3,320 mm, which is the thin run and the runs of sizes 33 to
  36. README.md allows a plan "a little short of the best", and gives 0.6% for up to 60 branches.
- **Seen:** it keeps 3,948 mm, or 19% more, with no warning. Without the thin run's rows it keeps
  3,790 mm, so giving it more books to choose from made the plan worse.

The plans are safe. On random titles of 60 branches with one such run, the worst excess over the exact
best was 1% at `--copies 2`, 7% at 3 and 30% at 5. With 8 branches there was none, and with runs of
like thickness it stayed under 0.2%.

### For the owner to decide
These follow the rules as they're written. Each was tried, ends with exit code 0, and could hurt.
- **Two stray quotes still join rows,** if text follows the first. `B2,Botany," (annex),v.2,good,40`
  and then `B3,Botany,",v.3,good,40` withdrew B2, the only v.2, as a spare v.3, and B3 vanished. So did
  the notes `"Ex libris` and `height 12"`, and then the report shows no sign of it.
- **A bare number after an issue is always an issue.** `v.1:no.7-12, 2-5 (1991-1994)` is read as
  having v.1:no.2-5, and the only real copy of those was withdrawn.
- **A gap that only the date shows is lost.** `v.3:no.1-12 (1990:Jan.-Mar., May-Dec.)` covered a
  complete v.3, which was withdrawn.
- **A mark to keep can be lost:** under a heading such as `hold`, under `retain` beside a `keep`
  column, or in a `keep` column of the titles file. So can the last row's, if the file is cut off just
  before its `yes`. A file that's cut at the end of a row is planned as if it were whole.
- **README.md's other known mistakes each withdraw a book:** a supplement that's only mentioned in a
  note, `no.9/10` meant as one issue, and one copy listed as both `A-12` and `A12`. `3901.0` and `3901`
  count as two copies as well, as do `'0123` and `0123`, and a spreadsheet can make either pair.
- **A misspelled `partner_copies` heading,** such as `partner copies`, is ignored. That only keeps
  too much.

### Tried, with nothing wrong
- 1,861 random depots of up to 2,500 titles, with all three outputs audited against plain sets. They
  mixed partner copies, extras, `lacks`, skipped volumes, numbers near 32 bits, every separator and
  grade, and notes that look like rows. Shuffling the rows and using the general reader changed nothing.
- About 80 odd statements, and odd widths, partner cells, names, barcodes, encodings and empty files.
- Plans against the exact best on titles without gaps, and against the thinnest whole runs on titles
  with bound-in indexes and supplements.
- The 1,277,000-volume depot through a pipe and a link, cut short, replaced and truncated during a run,
  with a repeated barcode, and at `--copies` up to 30. Also 500,000 titles, 100,000 volumes of one
  title, and a 150-year daily with extras from 60 branches. No run took more than about 2 seconds.

## 2027-01-09, at 5b35f49
A second look at the same code, where the first didn't go. Its two bugs are still open, and there's
one more, seen in the built program.

### 3. Books with missing issues can make the plan keep far more shelf than it needs to
This looks like bug 2, but has no thin run, and shows at `--copies 2`. The titles file has the one row
`B,,no.1-312`. This writes the volumes file, in which 2 branches have the whole run and 18 each lack
about a tenth of it, all on the same paper:

    import random
    random.seed(1)
    print("barcode,title,holdings,condition,width_mm")
    for branch in range(20):
        size = [26, 52, 78][branch % 3]
        for a in range(1, 313, size):
            held = [n for n in range(a, a + size) if branch < 2 or random.random() > 0.1]
            print(f"B{branch}-{a},B,no.{';'.join(map(str, held))},good,{5 + len(held)}")

- **Right:** `plan --copies 2` keeps about 714 mm at most, since the two whole runs take that.
  README.md allows a plan "a little short of the best", and gives 0.6% for up to 60 branches.
- **Seen:** it keeps 848 mm, or 19% more, with exit code 0 and no warning. With the two whole runs
  marked `keep`, it keeps just their 714 mm.

With 60 branches it keeps 25% more than the whole runs, and 31% if they lack a fifth. Random weeklies
were up to 15% over, and monthlies up to 6%. No random title was over at `--copies 1`, or with 8
branches.

### For the owner to decide
These follow the rules as they're written. Each was tried, and ends with exit code 0.
- **A comma in a large number splits it in two,** though the report writes its own counts that way.
  `no.1-1100 (lacks no.1,050)` is read as lacking no.1 and no.50, so the only no.1050 was withdrawn.
  `no.7,001-52` is read as no.1-52, and the only real copy of those was withdrawn. The zeros at the
  start of a number are a sign of this, but `no.1,234` has none.
- **A bare number after a whole volume is always a volume.** `v.3, no.1-6` is refused, but
  `v.3, 1-6 (1990)` is read as v.1-6, though that names v.3 twice. The only v.1 and v.2 were withdrawn.
- **A year after a comma is an issue,** if the title has one of that number. `no.101-124, 1990` covered
  the only no.1990.
- **An index's date doesn't say which index it is.** With both `v.10 index` and `v.1-10 index` listed,
  `v.10 + index (1981-1990)` is taken for the first. So the only ten-year index was withdrawn, as
  covered by `v.10 + index (1990)`.
- **`(lacks ...)` after a list applies to its last item alone.** `v.3-4 (lacks no.2)` is refused as
  unclear, but `v.3,4 (lacks no.2)` covered the only other v.3:no.2.
- **Books of scattered issues slow a very large title.** Fifty books, each of 30 issues from anywhere
  in a 150-year daily, took 15 s at `--copies 2` and 43 s at 5, among 96,000 volumes from 60 branches.
  A like title without them takes under a second. With 10 branches it was 2 s at `--copies 2`.
- **A slip in the titles file has no limit.** `v.1-19901995`, in a row of issues and one of
  supplements, took 1.9 GB and printed a report of 387 MB.

### Tried, with nothing wrong
- 59,000 pairs of files with a few bytes changed at random. None panicked, or printed anything after a
  refusal. The 7,000 that were accepted gave the same output by the general reader, and each
  withdrawal list among them was accepted as a volumes file.
- The same 83,000-volume depot on one core, and under valgrind, which hides AVX-512. All three outputs
  were the same to the byte.
- 60,000 volumes with 9,000 branches, names of up to 120 KB, long barcodes, 80 KB notes, and widths and
  counts of runs on both sides of what's packed small. Covers, branches and widths passed an audit.
- Supplements that are bound apart from their volumes. Planning both together kept at most 1.3% more
  than planning each alone.
- About 90 more statements, mixed line endings, byte-order marks, the line numbers of errors after
  cells of several lines, odd and huge `--copies`, swapped files, and a full or closed output.
