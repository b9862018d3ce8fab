# Notes

## Open questions about the spec

- Should a quoted heading be refused too, if it would hide a row? The ticket's rule is for cells
  below the headings, and accepts all others. So for now, rule 15 takes all of such a cell as part
  of the headings, and `month,A,"` above `2024-01,10,"` loses January. README.md gives that limit.

## Rules that must always hold

1. My recast totals add up exactly to my source totals over the same span, to the last digit shown.
2. My snapshots are never summed. A cell is one reading, or lies between the two readings around it.
3. My averages are weighted by days.
4. Any cell that depends on splitting a source period is marked as an estimate, and no other is.
5. Every estimate has a footnote that says which source periods it came from.
6. A day that I have no figure for is never counted as zero, and no day is counted twice.
7. A figure that its own file marks as an estimate never reaches my table as exact.
8. A status changes nothing about a run that has no such figure.
9. In a working-day column, a closed day never gets any of a total, weighs in an average or moves a
   snapshot.
10. Nothing is lost to a closed day: totals still add up exactly to their source. Rules 1 to 8 hold
    for a working-day column too, counting working days.
11. `--working-days`, `--weekend` and `--holidays` never change an ordinary column's cell for a given
    period.
12. Where two neighboring rows both have a running total, it changes by exactly the lower row's own
    value, to the last digit shown, or not at all if that row has no working day.
13. `--running` never changes another column's cells, and a run without it is unaffected.
14. Spreading my holidays over several files, or my weekend over several options, in any order,
    never changes a cell.
15. Below the headings, a line that starts with a period and a comma is never swallowed by a cell
    above it.
16. No cell of my CSV below the headings can be run as a formula.

## Other rules that a user would notice

- A total's running sum is rounded, not each part, so equally long periods can differ by one unit.
- A half rounds away from zero.
- A split is an estimate even if the figure is zero or divides evenly. For a snapshot, what's split
  is the time between two readings.
- Rows run from the first period that any series has a value for to the last. Ranges that are listed
  after `--to` are kept even if they're empty, and have to be in order with no overlap. A table with
  no value at all is refused.
- A period that would reach outside the years 0000 to 9999 is left out.
- Source rows may be in any order, but two figures for one day are refused.
- `FY2024` is refused under `year`, which doesn't say when a fiscal year runs, and under
  `year starting July`, since publishers disagree on which year it means.
- `--to week-starting` or `week-ending` with no weekday means Monday to Sunday.
- A snapshot's boundaries are its readings, and the start of its first period.
- A figure that's left out of a working-day column gives it no boundary, and sets no decimal places.
- `--until` a Friday leaves out a row that runs to Sunday.
- Shared boundaries are found over all of the data, whatever `--from` and `--until` say.
- A heading has to match exactly one column in all the files, can be declared only once, and every
  file needs a declared column. Columns come out in the order in which they were declared.
- A marked estimate is reported before any mistake in the declarations or the numbers. The message
  names the first file that has one, its first such line, and the leftmost such column on that line.
- A total other than zero with no working day is reported next, and is chosen in the same way.
- `--weekend` may repeat a day or have spaces around its names, and `none` may have any capitals.
- A holidays file may have just its heading, but an empty one is refused. Its rows may have any
  number of cells.
- A holidays file that's given twice is named twice in the summary.
- A quoted cell that hides a row is reported before its row's other mistakes. A lone CR in it starts
  a line too. But quotes that aren't valid CSV are reported as that, at the line where it shows.
- A currency sign, a lone dash and a row of figures with too few or too many cells are refused.
- In CSV output, a heading that a spreadsheet would run as a formula gets a leading apostrophe. The
  column sums and the list of shared boundaries are only in the text output.
- Such an apostrophe doesn't hide a status column: `'+5% status`, which is what recast writes beside
  `+5%`, counts as `+5% status`. A blank heading's status column is ` status`, with its space.
- CSV output is refused if two of its headings would be the same, as with a column named `day` and
  `--to day`, or columns named `Sales` and `Sales status`. Text allows both of those, even with
  `--running`.
- By rule 4, a running total is an estimate just when the start of its first row, or the end of its
  own, splits a source period. So it's exact again once a split period has been counted in full.
- A total with no value in the table has an empty running total, whose summary names no row.
- A gap in the `--to` ranges refuses `--running` even if it's all closed days, or if `--from` or
  `--until` would leave it out.
- A running total's footnotes are numbered in turn, so those of later columns get higher numbers.
