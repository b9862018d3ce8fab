# recast

You have one series by week, another by month and a third by fiscal year, and you want them on one
chart. recast puts them onto the periods that you choose. It spreads a figure by days only where it
must, marks each cell that it estimated, and says in a footnote what the estimate came from.

## A first table

The folder examples/ has weekly visits, monthly waiting times and staff counts, and a budget for
years that start in July. From the top of this project, build recast and put them all onto quarters:

    stet release -o out/recast
    out/recast examples/visits.csv examples/service.csv examples/budget.csv \
      --total Visits --average Wait --snapshot Staff --total Budget \
      --to quarter --from 2023-07-01

```
quarter   Visits       Wait    Staff      Budget
2023-Q3  ~48,384  [1]   8.8       47    ~301,639  [3]
2023-Q4  ~57,133  [2]   9.8       49    ~301,640  [3]
2024-Q1   61,492       10.8       49    ~298,360  [3]
2024-Q2   53,786       11.8       47    ~298,361  [3]

~ marks an estimate.
The series share 1 boundary, at the start of 2024-07-01.

Visits: totals by week, from examples/visits.csv. Estimated: 2 of 4 values. The
column adds up to 220,795. Another 6,133 falls on days with no value here,
making the source's 226,928.
  [1] 2023-Q3: Exact: 44,100 for 2023-W27 to 2023-W38. Apportioned by days:
      1,037 of the 3,628 for 2023-W26 (2 of 7 days) and 3,247 of the 3,788 for
      2023-W39 (6 of 7 days).
  [2] 2023-Q4: Exact: 56,592 for 2023-W40 to 2023-W52. Apportioned by days: 541
      of the 3,788 for 2023-W39 (1 of 7 days).

Wait: averages by month, from examples/service.csv. Estimated: 0 of 4 values.

Staff: snapshots by month, from examples/service.csv. Estimated: 0 of 4 values.

Budget: totals by year starting July, from examples/budget.csv. Estimated: 4 of
4 values. The column adds up to 1,200,000. Another 1,150,000 falls on days with
no value here, making the source's 2,350,000.
  [3] 2023-Q3 to 2024-Q2: Apportioned by days from 2023/24 (1,200,000 over 366
      days).
```

Name your files, and then declare each column that you want by its heading and its kind:

- A `--total` is added up. A figure that straddles a boundary is shared out by days.
- An `--average` is weighted by days.
- A `--snapshot` is the level on its period's last day, and is never summed. A cell is the level on
  its own last day. If that falls between two readings, it's interpolated by days, however far apart
  they are.

A cell is `n/a` if a total or an average lacks any of its days, or a snapshot lacks a reading on one
side.

## Choosing the rows and the format

- `--to` takes any heading from the table under "Your files", such as `month` or
  `year-starting-july`. It also takes ranges of your own, as in
  `2024-01-01..2024-03-15,2024-03-16..2024-06-30`.
- With no `--to`, the rows run between the boundaries that all the series share, so nothing is
  estimated. Such a row needs a shared boundary at both ends, for a snapshot too. With two or more
  series, the text output lists those boundaries, or just three if there are more than six.
- `--from DATE` and `--until DATE` keep only the periods that lie wholly within those dates.
- Values are rounded to their source's decimal places. `--decimals 2` shows at least two. That goes
  for an average too, and rounding doesn't make it an estimate: 1 for January and 2 for February
  average to an exact 1.
- `--format csv` is for a charting program. Beside each value are its status (`exact`, `estimate` or
  `missing`) and its footnote. A total also has its exact part, which is its whole source periods,
  and its apportioned part. Below the headings, a cell is quoted only if it has a comma, a quote or
  a line break, and none can run as a formula. For example:

      out/recast examples/service.csv examples/budget.csv --snapshot Staff --total Budget --format csv

If you repeat `--to`, `--from`, `--until`, `--decimals` or `--format`, the last one counts.

recast exits with 1 if the figures or declarations can't make a table, 2 for a wrong option or an
unreadable file, and 3 if it couldn't write the output.

## Your files

Each file is a UTF-8 CSV with commas. The first column's heading says what its periods are.

| Heading | Periods look like |
|-|-|
| `day` or `date` | `2024-03-01` |
| `week` | `2024-W09`, an ISO week from Monday to Sunday |
| `week starting`, `week ending` | the week's first or last date. You can add its weekday, as in `week ending Saturday` |
| `month` | `2024-03` or `March 2024` |
| `quarter` | `2024-Q1` or `Q1 2024`, which is always January to March |
| `year` | `2024`, which is always January to December |
| `year starting July`, `year ending June`, or any month | `2023/24` or `2023-24`, or the one year in which the heading's month falls |
| `period` | `2024-04-06..2025-04-05`, including both days |

`FY2024` under `year ending March` is the year that ends in March 2024. A file can't show that its
publisher meant otherwise, so where a year is named for its start, as in Japan, write `2024/25`.

Numbers look like `-1234.5` or `"1,234.5"`, with up to 30 digits. Decimal commas aren't read:
`"1,759"` is always 1759, and `"1,5"` is refused. An empty cell, `NA` or `n/a` means that there's no
figure.

**A file can't show these mistakes, so they come out as exact, with no warning:**

- A point is always a decimal point. With points between thousands, `1.234`, `987` and `1.002` total
  989.236.
- A comma outside quotes always ends a cell. That's refused if it gives the row too many cells, but
  under `month,A,Note`, the row `2024-01,1,234` is read as 1, with 234 as its note.
- A file that's cut short is read as it stands, so its last 1234 can become 12.
- An average that's read back from recast's own CSV keeps its rounding, so what's 0.66 from the
  original figures can come back as 1.00, even with `--decimals 2`. Use the original figures.

## Working days

`--working-days COLUMN` says that a declared column runs only on working days. Repeat it for each
such column. The others are ordinary, and their cells don't change. Two more options go with it:

- `--weekend friday,saturday` lists up to six closed weekdays by their full names, or is `none`. The
  default is Saturday and Sunday. Repeating it means the same as one list joined by commas, so all
  seven days, or `none` with another `--weekend`, exits with 2.
- `--holidays FILE` is a CSV whose first column is read as in your other files. Every day of each
  period is closed. Other columns are ignored, and repeats are harmless. Repeat the option for each
  file, such as one for each year. Each is read under its own heading, a day in any of them is
  closed, and the summary names them in the order given.

**The holidays must cover all of your years.** Every day that isn't closed by those two is a working
day, so in a year that your files leave out, Christmas Day gets its share of a total.

    out/recast examples/hearings.csv --total Hearings --to month \
      --working-days Hearings --holidays examples/holidays.csv

```
month    Hearings
2024-05      ~464  [1]
2024-06       460

~ marks an estimate.

Hearings: totals by week, from examples/hearings.csv. By working days. Weekend:
Saturday, Sunday. Holidays: examples/holidays.csv. Estimated: 1 of 2 values. The
column adds up to 924. Another 36 falls on days with no value here, making the
source's 960.
  [1] 2024-05: Exact: 410 for 2024-W19 to 2024-W22. Apportioned by working days:
      54 of the 90 for 2024-W18 (3 of 5 working days).
```

June starts on a Saturday, so all of 2024-W22's hearings are May's, and June is exact. By ordinary
days, it would get 29 of them and be ~489. In a working-day column, these rules apply:

- A total is shared out by working days, and an average is weighted by them. A closed day needs no
  figure, but a working day does.
- A row splits a source period only if that period has working days both inside and outside it.
- A snapshot's reading is the level on its period's last working day. A cell is the level on its own
  last working day, interpolated by working days if need be.
- A row with no working day is empty.
- A figure whose period has no working day, such as Friday's price repeated on Saturday, is checked
  as usual and then left out. The column's summary counts those. The run is refused if one is a
  total other than zero, or if no figure is left.
- There's also a boundary at any date that only closed days separate from one of the column's own.
  If every column is by working days, then of the shared boundaries with only closed days between
  them, just the last is kept. So a Friday's row runs to Sunday.

## Running totals

`--running COLUMN` adds a column headed `COLUMN so far` right after a declared total. Repeat it for
each total that needs one.

    out/recast examples/budget.csv --total Budget --running Budget --to quarter --from 2023-07-01

```
quarter    Budget       Budget so far
2023-Q3  ~301,639  [1]       ~301,639  [2]
2023-Q4  ~301,640  [1]       ~603,279  [2]
2024-Q1  ~298,360  [1]       ~901,639  [2]
2024-Q2  ~298,361  [1]      1,200,000

~ marks an estimate.

Budget: totals by year starting July, from examples/budget.csv. Estimated: 4 of
4 values. The column adds up to 1,200,000. Another 1,150,000 falls on days with
no value here, making the source's 2,350,000.
  [1] 2023-Q3 to 2024-Q2: Apportioned by days from 2023/24 (1,200,000 over 366
      days).

Budget so far: running total of Budget from 2023-Q3. Estimated: 3 of 4 values.
  [2] 2023-Q3 to 2024-Q1: Apportioned by days from 2023/24 (1,200,000 over 366
      days).
```

- Each cell is the sum of the total's values down to its row. It starts at the total's first value
  in the table, so `--from` moves its start, and it doesn't restart each year. Rows above that are
  empty, with the total's own note.
- It's an estimate only if its start, or the end of its row, splits a source period. That's why
  2024-Q2 is exact above: the four estimates make up the whole year.
- Once it has started, a row with no working day repeats the cell above.
- **It's empty from the first later row that lacks a figure,** since going on would count those days
  as zero. Use `--from` to start it after the gap.
- In CSV it has a value, a status and a note, after the total's note.
- It isn't another series, so the rows and the shared boundaries stay as they are.

The run exits with 1 if `--running` names anything but a declared total, names one twice, or is used
with `--to` ranges that leave any day between them. It does too, in text as in CSV, if you also
declare a column that's headed `COLUMN so far`.

## Two kinds of file that are refused

### Figures that are already estimates

A figure that its own file marks as an estimate would come out as exact, so the run is refused,
whatever `--to`, `--from` and `--until` say. Use the original figures instead. The mark is the word
`estimate`, with any capitals or spaces around it, on the figure's row and in a status column:

| If you declare | Its status columns are |
|-|-|
| `Budget` | any headed exactly `Budget status` |
| `Budget exact part` or `Budget apportioned part` | any with that heading and ` status`, and any headed `Budget status` |
| `+5%` | any headed `+5% status`, or `'+5% status` with the apostrophe that recast's CSV adds |

Any other status is ignored, and so is `estimate` beside a cell with no figure, in another file or
for a column that you didn't declare. So a column of recast's CSV that has no estimate can be read
back. **Once a status column is removed or renamed, its estimates can't be told from exact
figures.**

### Ditto marks

In a CSV, a ditto mark (a lone `"`) opens a quoted cell, and the next one closes it, which would
hide the rows that start between them. So below the headings, **a quoted cell of several lines is
refused if any line after its first starts with a period and then a comma.** The period is one that
the file's first column would read. That goes for holidays too, and for a column that you didn't
declare, whatever `--from` and `--until` say. The message names the line where the cell starts.
Remove the ditto marks, or write each as `""""`. If it's a real note, reword that line.

Other cells of several lines are accepted, and so is any quoted heading. So ditto marks can still
hide a row whose period is mistyped or missing, and a quote in the row of headings can hide any row.

## What is proved, and what is only tested

These rules are **proved** for every table that's made, once the text of your options and files has
been read. For a working-day column, read "working day" for "day".

- Each column has the numbers that you declared, with no digit lost and none that its file marks as
  an estimate. Only a figure with no working day is left out, and never a total other than zero.
- The rows are the periods that you asked for, in order and without overlap, and none that has a
  value is left out. With no `--to`, nothing is estimated.
- Rows of a total that have no gap and lack no figure add up exactly to their source, if their start
  and their end split no source period. A share of a split period is its true share by days, give or
  take 1 in the last digit shown.
- An average is the day-weighted mean, and a snapshot is a reading or lies on the line between two.
  Both are rounded to the last digit shown.
- In a declared column, a value is an estimate just when its row splits a source period, or for a
  snapshot, ends between two readings. Its footnote names the split periods, or those readings.
- No day is counted twice, and a day with no figure is never counted as zero. Adding closed days to
  a row's ends doesn't change a working-day column's cell.
- A running total is the sum of its total's values so far. It's an estimate just when its start or
  its row's end splits a source period.

Reading options, rows, dates, numbers and holidays is **only tested**, and the proofs take what was
read as right. Also only tested are refusing ditto marks, accepting valid files, the messages for
mistakes, the number of decimal places, the rest of each footnote, the summaries, the layout of
both formats, keeping formulas out of a CSV, and that `--running` leaves the rest of the table
alone. Besides hand-written cases, the scripts in test/ compare the program with a separate
day-by-day model on 800 random sets of files, and try 1,200 more with statuses, odd headings and
ditto marks.

A few things are **checked as it runs**. A table whose headings would clash is refused. The program
stops if an index is out of range or its arithmetic overflows, and the proofs are about runs that
don't stop in those ways. Thirty digits over ten thousand years fit.

A series with a figure for each of 3.65 million days takes a few seconds and about 1 GB, or up to
4 GB with a running total on a row for each day.
