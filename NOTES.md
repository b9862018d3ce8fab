# Notes

## Open questions about the spec

- **Does `FY2024` always end in 2024?** Under `year ending March` it's read that way. Japan's FY2024
  ends in March 2025, as some retailers' ends in January 2025, and such a series lands a year early
  with no warning. The program could refuse it, and ask for `2024/25`.
- **What is a snapshot on a day with no reading?** A figure is taken as the reading at the close of
  its period's last day. Between two readings the program draws a straight line by days, and marks
  the cell as an estimate. That suits a head count. For a level that moves in steps, such as a bank
  rate, carrying the last reading forward would be better, and there's no option for it. Nor is there
  a limit on the gap: readings seven years apart give six or seven years of estimates.
- **What about a period that a series covers only in part?** Its cell is left empty, since part of a
  total would look like a fall on a chart. So a column can add up to less than its whole source, and
  the text output says by how much. An average is treated alike, so prices for trading days alone
  give no weekly or monthly value. It could be the average of the days that have a figure.
- **Is "the boundaries they share" an output, or only a step?** It's both. They're listed under the
  table, and they are the periods when the editor chooses none.
- **Should a shared period need a snapshot's boundary at its start?** It does now, though the cell
  uses only the last day. So with no `--to`, a budget for 2023/24 and a head count dated 2024-06-30
  "share no whole period", while `--to year-starting-july` gives both exactly. Only the ends could
  be required.
- **Should an average show more places than its source?** It doesn't without `--decimals`, so 1 for
  January and 2 for February average to an exact 1.

## Rules that must always hold

1. My recast totals add up exactly to my source totals over the same span, to the last digit shown.
2. My snapshots are never summed. A cell is one reading, or lies between the two readings around it.
3. My averages are weighted by days.
4. Any cell that depends on splitting a source period is marked as an estimate, and no other is.
5. Every estimate has a footnote that says which source periods it came from.
6. A day that I have no figure for is never counted as zero, and no day is counted twice.
7. A figure that its own file marks as an estimate never reaches my table as exact.
8. A status changes nothing about a run that has no such figure.

## Other rules that a user would notice

- A total's running sum is rounded, not each part, so equally long periods can differ by one unit.
- A half rounds away from zero. An average that splits nothing counts as exact, though it's rounded.
- A split is an estimate even if the figure is zero or divides evenly. For a snapshot, what's split
  is the time between two readings.
- Rows run from the first period that any series has a value for to the last. Ranges that are listed
  after `--to` are kept even if they're empty, and have to be in order with no overlap. A table with
  no value at all is refused.
- A period that would reach outside the years 0000 to 9999 is left out.
- Source rows may be in any order, but two figures for one day are refused.
- `FY2024` is refused under `year`, which doesn't say when a fiscal year runs, and under
  `year starting July`, since publishers disagree on which year it means. It's accepted under
  `year ending June`.
- `--to week-starting` or `week-ending` with no weekday means Monday to Sunday.
- A snapshot is interpolated across a gap of any length. Its boundaries are its readings, and the
  start of its first period.
- Shared boundaries are found over all of the data, whatever `--from` and `--until` say.
- A heading has to match exactly one column in all the files, can be declared only once, and every
  file needs a declared column. Columns come out in the order in which they were declared.
- A marked estimate is reported before any mistake in the declarations or the numbers. The message
  names the first file that has one, its first such line, and the leftmost such column on that line.
- A currency sign, a lone dash and a row with too few or too many cells are refused. So is a decimal
  comma, unless it could separate thousands: `"1,759"` is always 1759.
- In CSV output, a heading that a spreadsheet would run as a formula gets a leading apostrophe. The
  column sums and the list of shared boundaries are only in the text output.
- Such an apostrophe doesn't hide a status column: `'+5% status`, which is what recast writes beside
  `+5%`, counts as `+5% status`. A blank heading's status column is ` status`, with its space.
- CSV output is refused if two of its headings would be the same, as with a column named `day` and
  `--to day`, or columns named `Sales` and `Sales status`.
