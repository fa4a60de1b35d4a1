# Reviews

## 2027-01-09, at fbed61c
Two bugs, both seen in the built program. Neither is in the partner copies.

### 1. A ditto mark that a spreadsheet saved isn't refused, and an only copy can be withdrawn
A spreadsheet saves a cell that holds `"` as `""""`. With this titles file:

    title,volumes,issues
    Botany,v.1-3,no.1-12
    """",v.4-5,no.1-4
    Geology,v.1-9,no.1-4

and this volumes file, run `plan --copies 1`:

    barcode,title,holdings,condition,width_mm
    B1,Botany,v.3,good,40
    B2,"""",v.4,good,30
    G1,Geology,v.3,good,40
    G2,"""",v.4,good,35

- **Right:** exit code 1 and no plan. README.md says of both files that ditto marks (`"`) are
  refused, and rule 6 of NOTES.md forbids a plan from records that weren't understood.
- **Seen:** exit code 0, and a journal named `"` with `Withdraw G2 [v.4]`, `covered by B2 [v.4]`. So
  the only Geology v.4 goes, covered by a volume of Botany.

The withdrawal needs marks in both files. One such mark in the barcode column is accepted by itself,
and counts as a book of its own.

### 2. One thin run can make the plan keep far more shelf than it needs to
The titles file has the one row `B,,no.1-240`. This writes the volumes file, in which 36 branches
each bind the run in their own size, and one more has it on thin paper:

    books = [(f"S{size}-{a}", a, min(a + size - 1, 240), 3)
             for size in range(1, 37) for a in range(1, 241, size)]
    books += [(f"T{a}", a, a + 23, 1) for a in range(1, 241, 24)]
    print("barcode,title,holdings,condition,width_mm")
    for barcode, a, b, mm in books:
        print(f"{barcode},B,no.{a}-{b},good,{5 + mm * (b - a + 1)}")

- **Right:** `plan --copies 5` keeps about 3,320 mm, which is the thin run and the runs of sizes 33 to
  36. README.md allows a plan "a little short of the best", and gives 0.6% for up to 60 branches.
- **Seen:** it keeps 3,948 mm, or 19% more, with no warning. Without the thin run's rows it keeps
  3,790 mm, so giving it more books to choose from made the plan worse.

The plans are safe. On random titles of 60 branches with one such run, the worst excess over the exact
best was 1% at `--copies 2`, 7% at 3 and 30% at 5. With 8 branches there was none, and with runs of
like thickness it stayed under 0.2%.

### For the owner to decide
These follow the rules as they're written. Each was tried, ends with exit code 0, and could hurt.
- **Two stray quotes still join rows,** if text follows the first. `B2,Botany," (annex),v.2,good,40`
  and then `B3,Botany,",v.3,good,40` withdrew B2, the only v.2, as a spare v.3, and B3 vanished. So did
  the notes `"Ex libris` and `height 12"`, and then the report shows no sign of it.
- **A bare number after an issue is always an issue.** `v.1:no.7-12, 2-5 (1991-1994)` is read as
  having v.1:no.2-5, and the only real copy of those was withdrawn.
- **A gap that only the date shows is lost.** `v.3:no.1-12 (1990:Jan.-Mar., May-Dec.)` covered a
  complete v.3, which was withdrawn.
- **A mark to keep can be lost:** under a heading such as `hold`, under `retain` beside a `keep`
  column, or in a `keep` column of the titles file. So can the last row's, if the file is cut off just
  before its `yes`. A file that's cut at the end of a row is planned as if it were whole.
- **README.md's other known mistakes each withdraw a book:** a supplement that's only mentioned in a
  note, `no.9/10` meant as one issue, and one copy listed as both `A-12` and `A12`. `3901.0` and `3901`
  count as two copies as well, as do `'0123` and `0123`, and a spreadsheet can make either pair.
- **A misspelled `partner_copies` heading,** such as `partner copies`, is ignored. That only keeps
  too much.

### Tried, with nothing wrong
- 1,861 random depots of up to 2,500 titles, with all three outputs audited against plain sets. They
  mixed partner copies, extras, `lacks`, skipped volumes, numbers near 32 bits, every separator and
  grade, and notes that look like rows. Shuffling the rows and using the general reader changed nothing.
- About 80 odd statements, and odd widths, partner cells, names, barcodes, encodings and empty files.
- Plans against the exact best on titles without gaps, and against the thinnest whole runs on titles
  with bound-in indexes and supplements.
- The 1,277,000-volume depot through a pipe and a link, cut short, replaced and truncated during a run,
  with a repeated barcode, and at `--copies` up to 30. Also 500,000 titles, 100,000 volumes of one
  title, and a 150-year daily with extras from 60 branches. No run took more than about 2 seconds.
