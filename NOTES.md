# Notes

## Open questions about the spec

- **What is a snapshot on a day with no reading?** A figure is taken as the reading at the close of
  its period's last day. Between two readings the program draws a straight line by days, and marks
  the cell as an estimate. That suits a head count. For a level that moves in steps, such as a bank
  rate, carrying the last reading forward would be better, and there's no option for it.
- **What about a period that a series covers only in part?** Its cell is left empty, since part of a
  total would look like a fall on a chart. So a column can add up to less than its whole source, and
  the footnotes say by how much.
- **Is "the boundaries they share" an output, or only a step?** It's both. They're listed under the
  table, and they are the periods when the editor chooses none.

## Rules that must always hold

1. My recast totals add up exactly to my source totals over the same span, to the last digit shown.
2. My snapshots are never summed. A cell is one reading, or lies between the two readings around it.
3. My averages are weighted by days.
4. Any cell that depends on splitting a source period is marked as an estimate, and no other is.
5. Every estimate has a footnote that says which source periods it came from.
6. A day that I have no figure for is never counted as zero, and no day is counted twice.
