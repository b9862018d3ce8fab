# Notes

## Open questions about the spec

- Should a figure that's left out still set its column's decimal places? For now it doesn't, since
  a Saturday's `1.25` among whole numbers would then change how the working days are rounded.
- Should a row of the holidays file with too few or too many cells be refused, as in other files?
  For now it isn't, since the other columns are "optional and ignored".

## Rules that must always hold

1. My recast totals add up exactly to my source totals over the same span, to the last digit shown.
2. My snapshots are never summed. A cell is one reading, or lies between the two readings around it.
3. My averages are weighted by days.
4. Any cell that depends on splitting a source period is marked as an estimate, and no other is.
5. Every estimate has a footnote that says which source periods it came from.
6. A day that I have no figure for is never counted as zero, and no day is counted twice.
7. A figure that its own file marks as an estimate never reaches my table as exact.
8. A status changes nothing about a run that has no such figure.
9. In a working-day column, a closed day never gets any of a total, weighs in an average or moves a
   snapshot.
10. Nothing is lost to a closed day: totals still add up exactly to their source. Rules 1 to 8 hold
    for a working-day column too, counting working days.
11. `--working-days`, `--weekend` and `--holidays` never change an ordinary column's cell for a given
    period.

## Other rules that a user would notice

- A total's running sum is rounded, not each part, so equally long periods can differ by one unit.
- A half rounds away from zero.
- A split is an estimate even if the figure is zero or divides evenly. For a snapshot, what's split
  is the time between two readings.
- Rows run from the first period that any series has a value for to the last. Ranges that are listed
  after `--to` are kept even if they're empty, and have to be in order with no overlap. A table with
  no value at all is refused.
- A period that would reach outside the years 0000 to 9999 is left out.
- Source rows may be in any order, but two figures for one day are refused.
- `FY2024` is refused under `year`, which doesn't say when a fiscal year runs, and under
  `year starting July`, since publishers disagree on which year it means.
- `--to week-starting` or `week-ending` with no weekday means Monday to Sunday.
- A snapshot's boundaries are its readings, and the start of its first period.
- A figure that's left out of a working-day column gives it no boundary.
- Shared boundaries are found over all of the data, whatever `--from` and `--until` say.
- A heading has to match exactly one column in all the files, can be declared only once, and every
  file needs a declared column. Columns come out in the order in which they were declared.
- A marked estimate is reported before any mistake in the declarations or the numbers. The message
  names the first file that has one, its first such line, and the leftmost such column on that line.
- A total other than zero with no working day is reported next, and is chosen in the same way.
- `--weekend` may repeat a day or have spaces around its names, and `none` may have any capitals.
- A holidays file may have just its heading, but an empty one is refused.
- A currency sign, a lone dash and a row of figures with too few or too many cells are refused.
- In CSV output, a heading that a spreadsheet would run as a formula gets a leading apostrophe. The
  column sums and the list of shared boundaries are only in the text output.
- Such an apostrophe doesn't hide a status column: `'+5% status`, which is what recast writes beside
  `+5%`, counts as `+5% status`. A blank heading's status column is ` status`, with its space.
- CSV output is refused if two of its headings would be the same, as with a column named `day` and
  `--to day`, or columns named `Sales` and `Sales status`.
