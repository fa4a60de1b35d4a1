# Notes

## Open questions
- **How does the command know what was published?** The spec lists only holdings, grades and
  widths, but "v.5" can't be expanded, nor a missing last issue noticed, without the journal's
  numbering. A guess could withdraw an only copy, so staff supply a second file that gives it.
- **May a damaged copy go while its issue is short of sound copies?** The spec doesn't say. A
  withdrawal can't be undone, so every volume that holds such an issue stays.
- **How many copies are required, and which grades are sound?** The spec gives neither. The number
  has no default and has to be given. Good and excellent are sound, unless staff say otherwise.
- **Are `0012345` and `12345` the same barcode, or `A-12` and `A12`?** The spec doesn't say how
  barcodes are written. Spaces are ignored, but zeros and punctuation count, since they may tell two
  branches' copies apart. So a copy that's listed in both of those forms would be counted twice.
- **May a range cross a volume that the titles file leaves out?** Without a row for v.6, `v.5-7` is
  read as v.5 and v.7, since journals do skip volumes. If the row was only forgotten, the only v.6
  could be withdrawn. Refusing such a range would catch that, but staff would have to write `v.5, v.7`.
- **Does any branch write `no.3/90` for issue 3 of 1990?** It's read as one combined issue, no.3 to
  no.90, if all of those were published. Allowing only neighbors, as in `no.7/8`, would catch that,
  but would refuse a real `no.1/4`. Likewise `v.5 (2005/06)` is read as a whole volume, not as June's
  issue.
- **Is the CSV for a spreadsheet or for a catalog?** Barcodes are written as they are, which suits a
  catalog. But unless their columns are imported as text, Excel drops leading zeros and shortens long
  numbers. An apostrophe before each would stop that, but a catalog would take it for part of the code.
- **Should a column that isn't known be refused?** It's ignored, since exports have many. So the marks
  under a heading such as `keep?` or `retain` have no effect, and nothing says so.
- **Which copies should stay?** The ones that take the least shelf, and then those in better
  condition. So a thin good copy stays in place of a thick excellent one.

## Rules that must always hold
1. Withdrawals never take an issue below the required number of sound copies, and we never lose the
   last copy of an issue, whatever its condition.
2. A bound volume is never split: it stays whole or goes whole.
3. Every withdrawal names retained volumes that cover all of its issues.
4. Issue masks and overlap counts match a plain expansion exactly.
5. The space freed is the width of the withdrawn volumes, and the issues reported as held by nobody
   are exactly the published ones that no volume has.
6. No plan is printed from records that weren't fully understood, and no copy is counted twice.

## Other rules
- Titles and barcodes are compared without regard to case or to spaces at either end. A barcode may
  appear only once, even under different titles, and spaces inside it make no difference either.
- In barcodes and the names of columns, characters that can't be seen or printed are ignored too,
  including tabs, and every other kind of space is the same. A barcode that has nothing else is blank.
- A volume is a bad record if a range in its statement starts or ends at something that the titles
  file doesn't list.
- Each volume of a title has one row in the titles file, and so do all its issues that have no
  volume. So a number that was skipped among those is reported as held by nobody.
- Supplements, indexes and parts of issues can't be stated. A new series that starts its numbering
  again has to be a title of its own.
- `v.3, no.4` is refused, since it could mean one issue or a whole volume and more. So is a whole
  volume whose date names months.
- A volume's date has only years from 1600 to 2099, and two digits after a slash have to be the next
  year. So `v.381(9860)` and `v.5 (1990/06)`, which cite one issue, are refused.
- A whole volume is refused if a year in its date is also one of its issue numbers, as it may be in
  `v.147(1990)`.
- Captions may be `v`, `vol`, `no` or `nr`, in any case, with or without a period. A semicolon in a
  statement does the same as a comma.
- Cells may be separated by commas, semicolons, tabs or bars. Blank rows are skipped, even above the
  header. Two columns can only have the same name if they're ignored.
- All of a file's bad rows are listed at once, up to a bad header or the first misplaced quote.
- Titles are reported in the order of the titles file, and volumes in the order of their issues. The
  order of the rows in the volumes file makes no difference.
- Nothing is printed until every record has been read. After that, titles are printed as their plans
  pass the check, so output is only complete if the exit code is 0 or 4.
- If a withdrawal that the planner chose fails the check, that volume stays and the rest of the plan
  stands. The title is named on standard error once everything has been printed.
- A withdrawal names the retained volumes that share the most with it, until it's covered, and not
  every one that overlaps it.
- Volume and issue numbers, a title's count of issues and a width in tenths of a millimeter each have
  to fit in 32 bits.
- Control characters in names are printed as U+FFFD, and a CSV cell that a spreadsheet would run as
  a formula gets a leading apostrophe.
