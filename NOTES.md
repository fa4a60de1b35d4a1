# Notes

## Open questions
- **Does the limit of 1% hold where some branches bind a title's extras in, and others apart?** Rule 11
  takes a book to have no gaps if it has every issue and extra from its first to its last. It also
  holds for plans in which each book has just a run of ordinary issues, or just a run of extras. The
  best plan may mix the two, and no quick method is sure to find that. Such titles kept up to 5.5% more.

## Rules that must always hold
1. Withdrawals never take an issue below `--copies`, counting our sound copies and the partners'
   together. We never lose our last copy of an issue, whatever its condition.
2. A bound volume is never split: it stays whole or goes whole.
3. Every withdrawal names retained volumes that cover all of its issues.
4. Issue masks and overlap counts match a plain expansion exactly.
5. The space freed is the width of the withdrawn volumes, and the issues reported as held by nobody
   are exactly the published ones that no volume has.
6. No plan is printed from records that weren't fully understood, and no copy is counted twice.
7. Every printed statement is accepted as holdings, and reads back as the same issues.
8. An extra, which is a supplement or an index, counts as one issue. It's covered only by copies of
   that same extra, and never covers an ordinary issue.
9. A book never counts as a copy of an issue that it lacks.
10. One title's partner copies never change the plan for another title.
11. A title keeps at most 1% more shelf than the narrowest plan that uses only books without gaps.

## Other rules
- Titles and barcodes are compared without regard to case or to spaces at either end. A barcode may
  appear only once, even under different titles, and spaces inside it make no difference either.
- In barcodes and the names of columns, characters that can't be seen or printed are ignored too,
  including tabs, and every other kind of space is the same. A barcode that has nothing else is blank.
- Once those and its spaces are left out, zeros at the start of a barcode are ignored. `0` and `000`
  are the same barcode, and neither is blank. Barcodes are printed and ordered as they're written.
- Those characters don't hide that a spreadsheet rewrote a barcode, either. The number before `E+` may
  have a sign, and one point or comma anywhere, as in `4.E+13`. `3901.`, `3901,0` and `4E-13` are read.
- A volume is a bad record if a range in its statement starts or ends at something that the titles
  file doesn't list.
- So is one whose range, or whose slash, passes over a volume that the titles file skips between two
  listed ones. The message names the first such volume, and printed statements break there. Nothing
  is skipped between a title's issues that have no volume and its first volume.
- In either file, a slash joins a run of at most four issues or four volumes, except in a date.
- Each volume of a title has one row of ordinary issues in the titles file, and so do all its issues
  that have no volume. So a number that was skipped among those is reported as held by nobody.
- A bad row of extras is reported on its own line. Of two that list the same index, or supplements
  to the same volume, the later one is bad.
- A `partner_copies` cell may have spaces around it and zeros at its start, but no sign or point. A
  title's first row is the first in the file, even if it's a row of extras.
- If partners keep `--copies` or more of a title and none of our copies of an issue is sound, all of
  those stay.
- Parts of issues can't be stated. A new series that starts its numbering again has to be a title of
  its own.
- `v.3 suppl.` is that volume's only supplement, whatever its number.
- Several extras may be added to one volume, as in `v.3 + suppl.1 & index`. They follow any
  `(lacks ...)`. A combined volume, such as `v.3/4`, is several volumes.
- An extra's volume needs its `v.` or a colon, and so does whatever follows an extra. So
  `v.1-5, 6-10 index`, `v.3:suppl.1,2` and `v.3:suppl.1, no.4` are refused.
- Only other extras may follow an index that has the word first. One that's added to a volume, as in
  `v.3 + index, v.4`, doesn't have the word first.
- An extra's date is read like an issue's, so it may name months.
- `(lacks ...)` may name whole volumes. It can't begin with a bare number, since `(lacks 2)` could be
  a count. A range has at most one, at its end. Issues that have no volume count as a volume here, so
  `no.98-v.1 (lacks no.99)` is refused.
- A number isn't bare if just a date comes between it and its colon, so `v.5, 3 (1990):2` is read.
  An item ends where its range does, whatever it lacks.
- `v.3, no.4` is refused, since it could mean one issue or a whole volume and more. So is a whole
  volume whose date names months.
- A volume's date has only years from 1600 to 2099, and two digits after a slash have to be the next
  year. So `v.381(9860)` and `v.5 (1990/06)`, which cite one issue, are refused.
- The two-digit year that may end the date of several whole volumes follows a hyphen. It's the first
  such year from the one before it on, so `1998-02` ends in 2002.
- A whole volume is refused if a year in its date is also one of its issue numbers, as it may be in
  `v.147(1990)`.
- Captions may be `v`, `vol`, `no` or `nr`, in any case, with or without a period. A semicolon in a
  statement does the same as a comma.
- Cells may be separated by commas, semicolons, tabs or bars. Blank rows are skipped, even above the
  header. Two columns can only have the same name if they're ignored.
- A volumes file that has no `keep` column is refused if a heading contains `keep` or `retain`, in any
  case. Beside a `keep` column, such a heading is ignored.
- In either file, a quoted cell of several lines is taken for a ditto mark and refused if its text
  begins with the separator or a line break. Any kind of space before that is passed over, and a
  carriage return alone is a line break too.
- Characters that can't be seen don't save a title, barcode or branch that otherwise has only
  quotation marks. Other marks than README.md's five, such as `’` and `»`, are ordinary characters.
- All of a file's bad rows are listed at once, up to a bad header or the first misplaced quote. A
  ditto mark that opens a cell is such a quote. The titles file's rows are only checked against each
  other once all of them can be read.
- Titles are reported in the order of the titles file, and volumes in the order of their issues. The
  order of the rows in the volumes file makes no difference.
- An extra comes after the issues of its last volume: supplements first, by number, and then indexes,
  by first volume. A printed statement has its ordinary issues first, and then its extras in order.
- Nothing is printed until every record has been read. After that, titles are printed as their plans
  pass the check, so output is only complete if the exit code is 0 or 4.
- When a title gets several plans, a later one only stands if it takes less shelf, or the same with
  less wear.
- If a withdrawal that the planner chose fails the check, that volume stays and the rest of the plan
  stands. The title is named on standard error once everything has been printed.
- A withdrawal names the retained volumes that share the most with it, until it's covered, and not
  every one that overlaps it.
- Volume and issue numbers, a title's count of issues with its extras, and a width in tenths of a
  millimeter each have to fit in 32 bits.
- Control characters in names are printed as U+FFFD, and a CSV cell that a spreadsheet would run as
  a formula gets a leading apostrophe.
