# recast

Puts weekly, monthly and fiscal-year figures onto shared periods for a chart. It spreads a figure by
days only where it must, marks each cell that it estimated, and says in a footnote from what.

Build it with `stet release -o out/recast`, and then:

    out/recast examples/visits.csv examples/service.csv examples/budget.csv \
      --total Visits --average Wait --snapshot Staff --total Budget \
      --to quarter --from 2023-07-01

```
quarter   Visits       Wait    Staff      Budget
2023-Q3  ~48,384  [1]   8.8       47    ~301,639  [3]
2023-Q4  ~57,133  [2]   9.8       49    ~301,640  [3]
2024-Q1   61,492       10.8       49    ~298,360  [3]
2024-Q2   53,786       11.8       47    ~298,361  [3]

~ marks an estimate.
The series share 1 boundary, at the start of 2024-07-01.
...
  [2] 2023-Q4: Exact: 56,592 for 2023-W40 to 2023-W52. Apportioned by days: 541
      of the 3,788 for 2023-W39 (1 of 7 days).
...
  [3] 2023-Q3 to 2024-Q2: Apportioned by days from 2023/24 (1,200,000 over 366
      days).
```

## Your files

Each is a UTF-8 CSV with commas. The first column's heading says what its periods are.

| Heading | Periods look like |
|-|-|
| `day` or `date` | `2024-03-01` |
| `week` | `2024-W09`, an ISO week from Monday to Sunday |
| `week starting`, `week ending` | the week's first or last date. You can add its weekday, as in `week ending Saturday` |
| `month` | `2024-03` or `March 2024` |
| `quarter` | `2024-Q1` or `Q1 2024`, which is always January to March |
| `year` | `2024`, which is always January to December |
| `year starting July`, `year ending June`, or any month | `2023/24` or `2023-24`, or the one year in which the heading's month falls |
| `period` | `2024-04-06..2025-04-05`, including both days |

`FY2024` under `year ending March` is the year that ends in March 2024. A file can't show that its
publisher meant otherwise, so where a year is named for its start, as in Japan, write `2024/25`.

Numbers look like `-1234.5` or `"1,234.5"`, with up to 30 digits. Decimal commas aren't read:
`"1,759"` is always 1759, and `"1,5"` is refused. An empty cell, `NA` or `n/a` means that there's no
figure. Declare each column that you want by its heading:

- `--total`: figures are added, and one that straddles a boundary is shared out by days.
- `--average`: figures are weighted by days.
- `--snapshot`: each figure is the level on its period's last day. A cell is the level on its own
  last day, interpolated by days if that falls between two readings, however far apart they are.

A figure that its own file marks as an estimate would come out as exact, so the run is refused,
whatever `--to`, `--from` and `--until` say. Use the original figures instead. The mark is the word
`estimate`, with any capitals or spaces around it, on the figure's row and in a status column:

| If you declare | Its status columns are |
|-|-|
| `Budget` | any headed exactly `Budget status` |
| `Budget exact part` or `Budget apportioned part` | any with that heading and ` status`, and any headed `Budget status` |
| `+5%` | any headed `+5% status`, or `'+5% status` with the apostrophe that recast's CSV adds |

Any other status is ignored, and so is `estimate` beside a cell with no figure, in another file or
for a column that you didn't declare. So a column of recast's CSV that has no estimate can be read
back. **Once a status column is removed or renamed, its estimates can't be told from exact
figures.**

In a CSV, a ditto mark (a lone `"`) opens a quoted cell, and the next one closes it, which would
hide the rows that start between them. So below the headings, **a quoted cell of several lines is
refused if any line after its first starts with a period and then a comma.** The period is one that
the file's first column would read. That goes for holidays too, and for a column that you didn't
declare, whatever `--from` and `--until` say. The message names the line where the cell starts.
Remove the ditto marks, or write each as `""""`. If it's a real note, reword that line.

Other cells of several lines are accepted. So ditto marks can still hide a row whose period is
mistyped or missing, and a quote in the row of headings can hide any row.

A cell is `n/a` if a total or an average lacks any of its days, or a snapshot lacks a reading on one
side.

**A file can't show these mistakes, so they come out as exact, with no warning:**

- A point is always a decimal point. With points between thousands, `1.234`, `987` and `1.002` total
  989.236.
- A comma outside quotes always ends a cell. That's refused if it gives the row too many cells, but
  under `month,A,Note`, the row `2024-01,1,234` is read as 1, with 234 as its note.
- A file that's cut short is read as it stands, so its last 1234 can become 12.
- An average that's read back from recast's own CSV keeps its rounding, so what's 0.66 from the
  original figures can come back as 1.00, even with `--decimals 2`. Use the original figures.

## Your chart's periods

- `--to` takes a heading from the table above, such as `month` or `year-starting-july`, or ranges of
  your own, as in `2024-01-01..2024-03-15,2024-03-16..2024-06-30`.
- With no `--to`, the rows run between the boundaries that all the series share, so nothing is
  estimated. Such a row needs a shared boundary at both ends, for a snapshot too. With two or more
  series, the text output lists those boundaries.
- `--from DATE` and `--until DATE` keep only the periods that lie wholly within those dates.
- Values are rounded to their source's decimal places. `--decimals 2` shows at least two. That goes
  for an average too, and rounding doesn't make it an estimate: 1 for January and 2 for February
  average to an exact 1.
- `--format csv` is for a charting program. Beside each value are its status (`exact`, `estimate` or
  `missing`) and its footnote, and for a total, its exact and apportioned parts. Below the headings,
  a cell is quoted only if it has a comma, a quote or a line break, and none can run as a formula.

      out/recast examples/service.csv examples/budget.csv --snapshot Staff --total Budget --format csv

If you repeat `--to`, `--from`, `--until`, `--decimals` or `--format`, the last one counts.

It exits with 1 if the figures or declarations can't make a table, 2 for a wrong option or an
unreadable file, and 3 if it couldn't write the output.

## Working days

`--working-days COLUMN` says that a declared column runs only on working days. Repeat it for each
such column. The others are ordinary, and their cells don't change. Two more options go with it:

- `--weekend friday,saturday` lists up to six closed weekdays by their full names, or is `none`. The
  default is Saturday and Sunday. Repeating it means the same as one list joined by commas, so all
  seven days, or `none` with another `--weekend`, exits with 2.
- `--holidays FILE` is a CSV whose first column is read as in your other files. Every day of each
  period is closed. Other columns are ignored, and repeats are harmless. Repeat the option for each
  file, such as one for each year. Each is read under its own heading, a day in any of them is
  closed, and the summary names them in the order given.

**The holidays must cover all of your years.** Every day that isn't closed by those two is a working
day, so in a year that your files leave out, Christmas Day gets its share of a total.

    out/recast examples/hearings.csv --total Hearings --to month \
      --working-days Hearings --holidays examples/holidays.csv

```
month    Hearings
2024-05      ~464  [1]
2024-06       460

~ marks an estimate.

Hearings: totals by week, from examples/hearings.csv. By working days. Weekend:
Saturday, Sunday. Holidays: examples/holidays.csv. Estimated: 1 of 2 values. The
column adds up to 924. Another 36 falls on days with no value here, making the
source's 960.
  [1] 2024-05: Exact: 410 for 2024-W19 to 2024-W22. Apportioned by working days:
      54 of the 90 for 2024-W18 (3 of 5 working days).
```

June starts on a Saturday, so all of 2024-W22's hearings are May's, and June is exact. By ordinary
days, it would get 29 of them and be ~489. In such a column:

- A total is shared out by working days, and an average is weighted by them. A closed day needs no
  figure, but a working day does.
- A row splits a source period only if that period has working days both inside and outside it.
- A snapshot's reading is the level on its period's last working day. A cell is the level on its own
  last working day, interpolated by working days if need be.
- A row with no working day is empty.
- A figure whose period has no working day, such as Friday's price repeated on Saturday, is checked
  as usual and then left out. The column's summary counts those. The run is refused if one is a
  total other than zero, or if no figure is left.
- There's also a boundary at any date that only closed days separate from one of the column's own.
  If every column is by working days, then of the shared boundaries with only closed days between
  them, just the last is kept. So a Friday's row runs to Sunday.

## Running totals

`--running COLUMN` adds a column headed `COLUMN so far` right after a declared total. Repeat it for
each total that needs one.

    out/recast examples/budget.csv --total Budget --running Budget --to quarter --from 2023-07-01

```
quarter    Budget       Budget so far
2023-Q3  ~301,639  [1]       ~301,639  [2]
2023-Q4  ~301,640  [1]       ~603,279  [2]
2024-Q1  ~298,360  [1]       ~901,639  [2]
2024-Q2  ~298,361  [1]      1,200,000

~ marks an estimate.

Budget: totals by year starting July, from examples/budget.csv. Estimated: 4 of
4 values. The column adds up to 1,200,000. Another 1,150,000 falls on days with
no value here, making the source's 2,350,000.
  [1] 2023-Q3 to 2024-Q2: Apportioned by days from 2023/24 (1,200,000 over 366
      days).

Budget so far: running total of Budget from 2023-Q3. Estimated: 3 of 4 values.
  [2] 2023-Q3 to 2024-Q1: Apportioned by days from 2023/24 (1,200,000 over 366
      days).
```

- Each cell is the sum of the total's values down to its row. It starts at the total's first value
  in the table, so `--from` moves its start, and it doesn't restart each year. Rows above that are
  empty, with the total's own note.
- It's an estimate only if its start, or the end of its row, splits a source period. That's why
  2024-Q2 is exact above: the four estimates make up the whole year.
- Once it has started, a row with no working day repeats the cell above.
- **It's empty from the first later row that lacks a figure,** since going on would count those days
  as zero. Use `--from` to start it after the gap.
- In CSV it has a value, a status and a note, after the total's note.
- It isn't another series, so the rows and the shared boundaries stay as they are.

The run exits with 1 if `--running` names anything but a declared total, names one twice, or is used
with `--to` ranges that leave any day between them. It does too, in text as in CSV, if you also
declare a column that's headed `COLUMN so far`.

## How sure it is

**Proved,** for every table that's made, once the text of your options and files has been read. For
a working-day column, read "working day" for "day" wherever a cell or a figure is concerned.

Columns and rows:

- Each column is the one that you declared, and is recast as the kind that you declared. Its figures
  are that column's numbers with no digit lost, whatever their decimal places, and no others. Only
  those with no working day are left out, and any total among those is zero.
- None of those numbers is marked as an estimate in a status column of its own file.
- Just the columns that you named go by working days, which are the days that are in none of your
  `--weekend` options and none of your holidays files. The other columns count every day.
- Each row is a period that you asked for, within `--from` and `--until`, and none that has a value
  is left out. Rows are in order and never overlap, and only your own ranges can leave a gap. A
  calendar's rows are whole days, weeks, months, quarters or years.
- Every shared boundary is found, and none splits a source period. When the rows run between them,
  nothing is estimated.

The cells of the columns that you declared, with or without `--running`:

- Each cell is for its own row's period.
- A row of closed days is empty, and adding closed days to a row's ends doesn't change its cell.
- In any other row, a total or an average has a value just when every day has a figure. That value
  is an estimate just when the row splits a source period. No day has two figures.
- Take any rows of a total that follow on with no gap and lack no figure. If their start and their
  end split no source period, they add up exactly to the source over those dates.
- If no figure is negative, a column of totals never adds up to more than its source.
- An estimated total's exact part is its whole source periods, and the rest comes only from split
  ones. Its share of each is the true share by days, give or take 1 in the last digit shown.
- An average is the day-weighted mean, rounded to the last digit shown. It's never below the lowest
  of its figures or above the highest.
- A snapshot is the reading on the cell's last day if there is one. Otherwise it's an estimate on
  the straight line between the readings on either side, rounded, or is empty if one side has none.

Running totals:

- Just the totals that you named have one, and only in a table with no gap between its rows.
- It's the sum of its total's values, from the first one down to its own row. It's empty above that
  first value, and from any later row that lacks a figure to the foot of the table. So it never
  counts a day with no figure as zero.
- From one value to the next, it changes by exactly the lower row's own value. A row with no working
  day repeats the value and status above.
- It's an estimate just when its start or its row's end splits a source period. When it's exact,
  it's the sum of the source's own figures.

**Proved of the pieces of the output,** though putting them on the page is only tested:

- A cell shows its own value. An estimate's text begins with `~`, and its CSV status is `estimate`.
  An empty cell has no number.
- In a CSV, a total's two parts are in their own fields. No two columns have the same heading, since
  every run checks that, and is refused if they would.
- In text, each cell that isn't exact is under just one footnote, which is its own. No running total
  has a declared column's heading, since every run checks that, and is refused just when one would.
- An estimate's footnote names each source period that it splits, and both ends of a range that
  covers the rest, as in `2023-W40 to 2023-W52`. A snapshot's gives the dates of both readings. A
  running total's names its first and last source period, the only ones that it can split.
- Above its first value, a running total has the same note as its total.

**Only tested:**

- Reading text: the options and their defaults, a file's rows, the holidays, a calendar's name, a
  period's label and a number, which cells mean "no figure", and the apostrophes that a CSV adds to
  headings. The proofs take what those give as right.
- That a quoted cell below the headings can't hide a line that starts with a period and a comma.
- That valid files and declarations are accepted, and the messages for those that aren't, such as
  which estimate's line is named.
- That a figure with no working day is checked and counted before it's left out.
- That a column has no more decimal places than `--decimals` and the figures that it keeps call for.
- That a CSV's note fields hold their cells' footnotes, that it has only the quotes that it needs
  below its headings, and that no cell can run as a formula.
- Everything else that a footnote says: its amounts and days, which periods it calls exact and which
  apportioned, and why a cell is empty.
- The other lines under a text table: the one that says whether any value is an estimate, the list
  of shared boundaries, and each column's summary, with its sums and a running total's starting row.
- Writing a label or a number, the footnotes' numbers, and the layout of both formats.
- That `--running` leaves the rest of the table as it was.

test/model.py compares the built program with a day-by-day model, on 400 random sets of files and
options, and on 400 with working days, whose closed days are spread over several options in any
order. It checks every value to its last digit, and every word of the footnotes and summaries, and
then tries the same run with `--running`. On 400 more, with status columns, it checks that a run is
either refused for its first estimate or gives just what it would with no statuses. It also gives
recast its own estimates back, under 400 random headings, and each has to be refused. It reads 400
files with ditto marks and notes of several lines, as figures and as holidays, and checks that every
row counts or else the run is refused for the cell that hid one.

**Checked as it runs:** arithmetic stops the program if it overflows, though 30 digits over ten
thousand years fit. So does an index that's out of range, and the proofs are about runs that don't
stop in those ways. A series with a figure for each of 3.65 million days takes a few seconds and
about 1 GB, or up to 4 GB with a running total on a row for each day.
