# Notes

## Rules that must always hold
1. Withdrawals never take an issue below `--copies`, counting our sound copies and the partners'
   together. We never lose our last copy of an issue, whatever its condition.
2. A bound volume is never split: it stays whole or goes whole.
3. Every withdrawal names retained volumes that cover all of its issues.
4. Issue masks and overlap counts match a plain expansion exactly.
5. The space freed is the width of the withdrawn volumes, and the issues reported as held by nobody
   are exactly the published ones that no volume has.
6. No plan is printed from records that weren't fully understood, and no copy is counted twice.
7. Every printed statement is accepted as holdings, and reads back as the same issues.
8. An extra, which is a supplement or an index, counts as one issue. It's covered only by copies of
   that same extra, and never covers an ordinary issue.
9. A book never counts as a copy of an issue that it lacks.
10. One title's partner copies never change the plan for another title.
11. A title keeps at most 1% more shelf than the narrowest plan that uses only books without gaps. A
    book has no gaps if it has every issue and extra from its first to its last. The limit also holds
    for plans in which each book has just a run of ordinary issues, or just a run of extras.

## Other rules
These are the ones that neither SPEC.md nor README.md gives.

### The files
- Cells may be separated by commas, semicolons, tabs or bars. Blank rows are skipped, even above the
  header. Two columns can only have the same name if they're ignored.
- Titles and headings are compared without regard to case or to spaces at either end.
- Characters that can't be seen or printed, including tabs, are ignored in barcodes and headings, and
  every other kind of space is the same there. So a barcode that has nothing else is blank, and they
  don't hide a rewritten barcode. Nor do they hide a title, barcode or branch of quotation marks.
- A barcode can't be repeated even under another title. Its leading zeros are dropped after its spaces,
  so `0` and `0 00` are the same, and neither is blank. It's printed and ordered as it's written. In a
  rewritten one, the number before `E+` may have a sign, and one point or comma anywhere, as in
  `4.E+13`.
- In telling whether a quoted cell of several lines begins with the separator or a line break, any kind
  of space is passed over, and a carriage return alone is a line break too.
- All of a file's bad rows are listed at once, up to a bad header or the first misplaced quote. A
  ditto mark that opens a cell is such a quote.
- Volume and issue numbers, a title's count of issues with its extras, and a width in tenths of a
  millimeter each have to fit in 32 bits.

### The titles file
- Each volume of a title has one row of ordinary issues, and so do all its issues that have no volume.
  So a number that was skipped among those is reported as held by nobody. A new series that starts its
  numbering again has to be a title of its own.
- Rows are only checked against each other once all of them can be read. A bad row of extras is
  reported on its own line. Of two that list the same index, or supplements to the same volume, the
  later one is bad.
- A `partner_copies` cell may have spaces around it and zeros at its start, but no sign or point. A
  title's first row is the first in the file, even if it's a row of extras.

### Statements
- Captions may be `v`, `vol`, `no` or `nr`, in any case, with or without a period. A semicolon does
  the same as a comma. Parts of issues can't be stated.
- A range has to start and end at something that the titles file lists. Like a range, a slash can't
  pass over a skipped volume, and the message names the first one. Nothing is skipped between a title's
  issues that have no volume and its first volume.
- A number isn't bare if just a date comes between it and its colon, so `v.5, 3 (1990):2` is read.
  The item before a bare number ends where its range does, whatever it lacks.
- A whole volume is refused if it could mean less: when an issue follows its comma, as in `v.3, no.4`,
  when its date names months, or when a year in its date is also one of its issue numbers, as it may be
  in `v.147(1990)`.
- A volume's date has only years from 1600 to 2099. Two digits after a slash have to be the next year,
  so `v.5 (1990/06)` is refused. Two that end the date of several volumes follow a hyphen, and are the
  first such year from the one before on, so `1998-02` ends in 2002. The date of an issue or an extra
  may name months. The limit of four doesn't apply to a slash in a date.
- `(lacks ...)` may name whole volumes. It can't begin with a bare number, since `(lacks 2)` could be
  a count. A range has at most one, at its end. Issues that have no volume count as a volume here, so
  `no.98-v.1 (lacks no.99)` is refused.
- Several extras may be added to one volume, as in `v.3 + suppl.1 & index`, but none to a combined
  volume such as `v.3/4`. They follow any `(lacks ...)`. An index that's added in this way doesn't have
  the word first, so `v.3 + index, v.4` is read.
- An extra's volume needs its `v.` or a colon, and so does whatever follows an extra. So
  `v.1-5, 6-10 index`, `v.3:suppl.1,2` and `v.3:suppl.1, no.4` are refused.

### Plans and output
- When a title gets several plans, a later one only stands if it takes less shelf, or the same with
  less wear.
- A withdrawal names the retained volumes that share the most with it, until it's covered, and not
  every one that overlaps it.
- Titles are reported in the order of the titles file, and volumes in the order of their issues,
  whatever the order of their rows. Among the extras that follow a volume, supplements come first, by
  number, and then indexes, by first volume.
- Nothing is printed until every record has been read. After that, titles are printed as their plans
  pass the check, so output is only complete if the exit code is 0 or 4. With 4, each title that had a
  withdrawal fail the check is named on standard error, once everything has been printed.
- Control characters in names are printed as U+FFFD, and a CSV cell that a spreadsheet would run as
  a formula gets a leading apostrophe.
