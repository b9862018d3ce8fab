# Notes

## Rules that must always hold

In a working-day column, a "day" in these rules is a working day.

1. My recast totals add up exactly to my source totals over the same span, to the last digit shown.
   None of a total is lost to a closed day.
2. My snapshots are never summed. A cell is one reading, or lies between the two readings around it.
3. My averages are weighted by days.
4. Any cell that depends on splitting a source period is marked as an estimate, and no other is. Its
   footnote says which source periods it came from.
5. A day that I have no figure for is never counted as zero, and no day is counted twice.
6. A figure that its own file marks as an estimate never reaches my table as exact. No other status
   has any effect.
7. In a working-day column, a closed day never gets any of a total, weighs in an average or moves a
   snapshot.
8. Spreading my holidays over several files, or my weekend over several options, in any order,
   never changes a cell.
9. Giving one column working days or a running total never changes another column's cell for a given
   period. Nor do `--weekend` and `--holidays` change an ordinary column's.
10. Where two neighboring rows both have a running total, it changes by exactly the lower row's own
    value, to the last digit shown, or not at all if that row has no working day.
11. Below the headings, a line that starts with a period and a comma is never swallowed by a cell
    above it.
12. No cell of my CSV below the headings can be run as a formula.

## Other rules that a user would notice

Files and declarations:

- Source rows may be in any order, but two figures for one day are refused.
- `FY2024` is refused under `year`, which doesn't say when a fiscal year runs, and under
  `year starting July`, since publishers disagree on which year it means.
- A currency sign, a lone dash and a row of figures with too few or too many cells are refused.
- A heading has to match exactly one column in all the files, can be declared only once, and every
  file needs a declared column. Columns come out in the order in which they were declared.
- A blank heading's status column is ` status`, with its space.

Which mistake is reported:

- A quoted cell that hides a row is reported before its row's other mistakes. A lone CR in it starts
  a line too. But quotes that aren't valid CSV are reported as that, at the line where it shows.
- A marked estimate is reported before any mistake in the declarations or the numbers, and a total
  other than zero with no working day is reported next. Each message names the first file that has
  one, its first such line, and the leftmost such column on that line.

Rows and boundaries:

- Rows run from the first period that any series has a value for to the last. Ranges that are listed
  after `--to` are kept even if they're empty, and have to be in order with no overlap. A table with
  no value at all is refused.
- A period that would reach outside the years 0000 to 9999 is left out.
- `--to week-starting` or `week-ending` with no weekday means Monday to Sunday.
- A snapshot's boundaries are its readings, and the start of its first period.
- Shared boundaries are found over all of the data, whatever `--from` and `--until` say.

Values:

- A half rounds away from zero. A total's running sum is rounded, not each part, so equally long
  periods can differ by one unit.
- A split is an estimate even if the figure is zero or divides evenly. For a snapshot, what's split
  is the time between two readings.

Working days:

- A figure that's left out of a working-day column gives it no boundary, and sets no decimal places.
- `--until` a Friday leaves out a row that runs to Sunday.
- `--weekend` may repeat a day or have spaces around its names, and `none` may have any capitals.
- A holidays file may have just its heading, but an empty one is refused. Its rows may have any
  number of cells. One that's given twice is named twice in the summary.

Running totals:

- A total with no value in the table has an empty running total, whose summary names no row.
- A gap in the `--to` ranges refuses `--running` even if it's all closed days, or if `--from` or
  `--until` would leave it out.

Output:

- Footnotes are numbered a column at a time from the left, and a running total counts as a column.
- The column sums and the list of shared boundaries are only in the text output.
- In CSV output, a heading that a spreadsheet would run as a formula gets a leading apostrophe.
- CSV output is refused if two of its headings would be the same, as with a column named `day` and
  `--to day`, or columns named `Sales` and `Sales status`. Text allows both of those.
