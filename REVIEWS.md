# Reviews

## 2027-01-07, at 42c090c

### Bug: a second `--holidays` silently throws away the first

With a holidays file for each year:

    h2023.csv          h2024.csv          rates.csv
    date               date               day,Rate
    2023-12-25         2024-01-01         2023-12-25,50
                                          2023-12-26,10
                                          2023-12-27,10
                                          2023-12-28,10
                                          2023-12-29,10

    recast rates.csv --average Rate --working-days Rate --to week --format csv \
      --holidays h2023.csv --holidays h2024.csv

- **The right answer** is an exact 10 for 2023-W52, which is what one file with both dates gives, or
  else a refusal of the second `--holidays`. The editor said that Christmas Day is closed, and by
  rule 9 in NOTES.md a closed day never weighs in an average. README.md tells her in bold that the
  holidays must cover all of her years, and nothing says that only the last file counts.
- **The program** exits with 0, warns of nothing, and gives
  `2023-W52,2023-12-25,2023-12-31,18,exact,`. A weekly total of 100 likewise puts 20 on Christmas
  Day, and the run succeeds even if the first file doesn't exist. The only hint is that the text
  summary names just h2024.csv. The CSV has none.

In the same way, `--weekend friday --weekend saturday` leaves Fridays open. A second `--to` also
replaces the first, but that's plain from the table. `--help` doesn't mark any of the three as
repeatable, as it does `--working-days`.

### For the owner to decide

README.md or NOTES.md states each of these, so they aren't bugs, but each could mislead a chart's
reader. I ran them all.

- **A running total leaves out a part-covered first period.** With months from February, by quarter,
  "so far" is an exact 402 at 2024-Q2, where the source has 802 by then. Only the text output says
  how much was left out.
- **One empty month ends a running total for good.** 100, empty, 300, 400 gives 100 and then `n/a`,
  with a note that names the gap. That's the open question in NOTES.md.
- **A nearly right mark is ignored.** `estimated` under `A status`, or `estimate` under `A Status`,
  comes out as exact. So does any estimate whose status column was renamed or removed.
- **A year that the holidays leave out gets no warning.** With just h2024.csv, Christmas Day 2023
  gets 20 of its week's 100.
- **Two things can be misread, and come out as exact.** `"1,759"` with a decimal comma is 1759, and
  Japan's `FY2024`, under `year ending March`, lands a year early.
- **An average is rounded to its source's places and is still exact.** 1 and 2 give an exact 1.
- **A snapshot is interpolated across any gap,** such as 1990 to 2020. Its footnote gives both
  dates.

Three smaller ones aren't stated anywhere:

- A file that's cut short inside its last number is read as it stands, so 1234 can become an exact
  12.
- With more than six shared boundaries, the text gives their count and only three of their dates.
- A declared column named `A so far`, beside `--running A`, gives the text table two columns with
  that heading. The CSV is refused.

### What I tried that turned up nothing else

- The 24 given cases, and 4,000 random runs against a day-by-day model of my own, of which 3,018
  made a table. They mixed every kind of period, gaps, losses, up to 30 digits, weekends, holidays
  and `--from`. Every value and status agreed, in text and CSV, and `--running` changed no other
  cell.
- Odd numbers and labels, week 53, the years 0000 and 9999, and headings with formulas, line breaks,
  escapes or wide letters.
- A byte-order mark, CR LF, a lone CR, Latin-1, an open quote, a folder, a link, the same file
  twice, and recast's CSV piped back in, with and without estimates in its running total.
- 3.65 million days with a row for each: 4 to 11 s and up to 3.4 GB. 5,000 columns, each with a
  running total: under 3 s.

## 2027-01-07, at 41a30b4

**No new bug.** The code hasn't changed since the review above, and a second `--holidays` still
throws away the first.

### For the owner to decide

Each of these follows from a stated rule or from what a CSV is, so I don't call it a bug. But each
exits with 0 and could put a wrong number on a chart.

- **Two ditto marks hide a row.** A lone `"` in a column that isn't read opens a quoted cell, and
  the next one closes it. This file gives no March, and the summary says that the column "adds up to
  21, as the source does", where the editor sees 71. In a holidays file, `2023-12-25,"` and
  `2023-12-26,"` leave Boxing Day open, and it gets 30 of its week's 120.

      month,A,Source
      2024-01,10,HR
      2024-02,11,"
      2024-03,50,"

- **A rounded average can be read back, and then shows digits that are wrong.** January to June 2024
  at 1, 1, 0, 1, 1, 0 average to 0.66 with `--decimals 2`. Recast them `--to quarter --format csv`
  first, and the same half year from that CSV is an exact 1.00.
- **`--working-days` drops a month-end reading that's dated on a weekend,** even if it isn't a
  repeat of Friday's. With 120 on 2024-02-29, 500 on Sunday 2024-03-31 and 140 on 2024-04-30, March
  is ~130. If it's the first or last reading, its row just goes. Only the text output says that any
  figure was left out.
- **A holidays file with a start and an end column closes only the start.** Under `date,until`, the
  row `2023-12-25,2023-12-26` leaves the 26th open, since other columns are ignored.
- **A point between thousands is read as a decimal point.** `1.234`, `987` and `1.002` total an
  exact 989.236. README.md warns only of the comma.
- **An unquoted `1,234` is read as 1 if its row leaves off an empty last cell,** as `2024-01,1,234`
  does under `month,A,Note`.
- **"As the source does" can hide figures that were left out,** if they cancel. Of 100, 600, 700 and
  -100, a table of the middle two says so, and doesn't mention the others.

Two refusals could also surprise her:

- With no `--to`, a working-day column's May 2024 runs to Sunday, June 2, so `--until 2024-05-31`
  leaves May out. If it was the only row, the message says that no series has a value.
- Under `week ending`, a week that's dated Thursday 2024-03-28 because of Good Friday "overlaps" the
  one that ends on Friday 2024-03-22, even for a working-day snapshot with that holiday.

### What I tried that turned up nothing else

- The footnotes of 1,425 random tables. The amounts in each add up to its cell's exact and
  apportioned parts, and each mark in the text leads to the note that the CSV has for that cell.
  Shuffling the source rows changed nothing, and `--from` and `--until` changed no cell that they
  kept.
- recast's CSV read back onto the same periods, 828 times: every kind of week and fiscal year, with
  and without working days, in nine runs of years from 0001 to 9999. Every value and status agreed.
- 12,000 runs with damaged files of figures or holidays. None crashed, and each refusal was one line
  with no table.
- Holidays with lone CRs, stray quotes, tabs, UTF-16 or a date cut short, which are all refused.
- Headings that look like options, or differ only by the CSV's apostrophe. File names with control
  characters or bad UTF-8, `/dev/stdin`, and output that's closed, full or cut off by a size limit.
  The line that's named after blank lines and cells of several lines.
- Time, at two sizes each: rows in reverse or mixed order, a footnote on each of 80,000 rows, 5,000
  `--to` ranges, 2,000 files, 8,000 status columns, a million blank rows and a 4 MB number. It grew
  about in step with the size, and none took 4 s.
