# recast

Puts weekly, monthly and fiscal-year figures onto shared periods for a chart. It spreads a figure by
days only where it must, marks each cell that it estimated, and says in a footnote from what.

Build it with `stet release -o out/recast`, and then:

    out/recast examples/visits.csv examples/service.csv examples/budget.csv \
      --total Visits --average Wait --snapshot Staff --total Budget \
      --to quarter --from 2023-07-01

```
quarter   Visits       Wait    Staff      Budget
2023-Q3  ~48,384  [1]   8.8       47    ~301,639  [3]
2023-Q4  ~57,133  [2]   9.8       49    ~301,640  [3]
2024-Q1   61,492       10.8       49    ~298,360  [3]
2024-Q2   53,786       11.8       47    ~298,361  [3]

~ marks an estimate.
The series share 1 boundary, at the start of 2024-07-01.
...
  [2] 2023-Q4: Exact: 56,592 for 2023-W40 to 2023-W52. Apportioned by days: 541
      of the 3,788 for 2023-W39 (1 of 7 days).
...
  [3] 2023-Q3 to 2024-Q2: Apportioned by days from 2023/24 (1,200,000 over 366
      days).
```

## Your files

Each is a UTF-8 CSV with commas. The first column's heading says what its periods are.

| Heading | Periods look like |
|-|-|
| `day` or `date` | `2024-03-01` |
| `week` | `2024-W09`, an ISO week from Monday to Sunday |
| `week starting`, `week ending` | the week's first or last date. You can add its weekday, as in `week ending Saturday` |
| `month` | `2024-03` or `March 2024` |
| `quarter` | `2024-Q1` or `Q1 2024`, which is always January to March |
| `year` | `2024` |
| `year starting July`, `year ending June`, or any month | `2023/24` or `2023-24`, or the one year in which the heading's month falls |
| `period` | `2024-04-06..2025-04-05`, including both days |

Numbers look like `-1234.5` or `"1,234.5"`, with up to 30 digits. An empty cell, `NA` or `n/a` means
that there's no figure. Declare each column that you want by its heading:

- `--total`: figures are added, and one that straddles a boundary is shared out by days.
- `--average`: figures are weighted by days.
- `--snapshot`: each figure is the level on its period's last day. A cell is the level on its own
  last day, interpolated by days if that falls between two readings.

A cell is `n/a` if a total or an average lacks any of its days, or a snapshot lacks a reading on one
side.

## Your chart's periods

- `--to` takes a heading from the table above, such as `month` or `year-starting-july`, or ranges of
  your own, as in `2024-01-01..2024-03-15,2024-03-16..2024-06-30`.
- With no `--to`, the rows run between the boundaries that all the series share, so nothing is
  estimated.
- `--from DATE` and `--until DATE` keep only the periods that lie wholly within those dates.
- Values are rounded to their source's decimal places. `--decimals 2` shows at least two.
- `--format csv` is for a charting program. Beside each value are its status (`exact`, `estimate` or
  `missing`) and its footnote, and for a total, its exact and apportioned parts.

      out/recast examples/service.csv examples/budget.csv --snapshot Staff --total Budget --format csv

It exits with 1 if the figures or declarations can't make a table, 2 for a wrong option or an
unreadable file, and 3 if it couldn't write the output.

## How sure it is

**Proved,** for the code that turns dated figures into cells:

- Recast totals add up exactly to the source totals, over any run of filled cells whose two ends
  split no source period. Each apportioned part is within one unit, in the last place, of its true
  share by days.
- An average is the day-weighted mean, rounded to the nearest unit, and stays within its figures.
- A snapshot is the reading on the cell's last day if there is one. Otherwise it's an estimate that
  lies between the nearest two readings, or is empty if one side has none.
- A total or an average is an estimate just when it splits a source period. It has a value only if
  every one of its days has a figure, and no day has two.
- There is a note for every cell that isn't exact, and no shared boundary is inside a source period.

**Only tested:** reading files, numbers and calendars; applying the declared kind; choosing the rows
and finding every shared boundary; where between two readings a snapshot falls; the exact and
apportioned parts; the footnotes' words; and printing. test/model.py compares the built program with
a day-by-day model on random series.

**Checked as it runs:** arithmetic stops the program if it overflows, though 30 digits over ten
thousand years fit. A series with a figure for each of those 3.65 million days takes a few seconds
and about 1 GB.
