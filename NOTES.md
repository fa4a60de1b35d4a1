# Notes

## Open questions
- **How does the command know what was published?** The spec lists only holdings, grades and
  widths, but "v.5" can't be expanded, nor a missing last issue noticed, without the journal's
  numbering. A guess could withdraw an only copy, so staff supply a second file that gives it.
- **May a damaged copy go while its issue is short of sound copies?** The spec doesn't say. A
  withdrawal can't be undone, so every volume that holds such an issue stays.
- **How many copies are required, and which grades are sound?** The spec gives neither. The number
  has no default and has to be given. Good and excellent are sound, unless staff say otherwise.
- **Which copies should stay?** The ones that take the least shelf, and then those in better
  condition. So a thin good copy stays in place of a thick excellent one.

## Rules that must always hold
1. Withdrawals never take an issue below the required number of sound copies, and we never lose the
   last copy of an issue, whatever its condition.
2. A bound volume is never split: it stays whole or goes whole.
3. Every withdrawal names retained volumes that cover all of its issues.
4. Issue masks and overlap counts match a plain expansion exactly.
5. The space freed is the width of the withdrawn volumes, and the issues reported as held by nobody
   are exactly the published ones that no volume has.
6. No plan is printed from records that weren't fully understood, and no copy is counted twice.
