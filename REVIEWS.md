# Reviews

## 2027-01-07, at 42c090c

### Bug: a second `--holidays` silently throws away the first

With a holidays file for each year:

    h2023.csv          h2024.csv          rates.csv
    date               date               day,Rate
    2023-12-25         2024-01-01         2023-12-25,50
                                          2023-12-26,10
                                          2023-12-27,10
                                          2023-12-28,10
                                          2023-12-29,10

    recast rates.csv --average Rate --working-days Rate --to week --format csv \
      --holidays h2023.csv --holidays h2024.csv

- **The right answer** is an exact 10 for 2023-W52, which is what one file with both dates gives, or
  else a refusal of the second `--holidays`. The editor said that Christmas Day is closed, and by
  rule 9 in NOTES.md a closed day never weighs in an average. README.md tells her in bold that the
  holidays must cover all of her years, and nothing says that only the last file counts.
- **The program** exits with 0, warns of nothing, and gives
  `2023-W52,2023-12-25,2023-12-31,18,exact,`. A weekly total of 100 likewise puts 20 on Christmas
  Day, and the run succeeds even if the first file doesn't exist. The only hint is that the text
  summary names just h2024.csv. The CSV has none.

In the same way, `--weekend friday --weekend saturday` leaves Fridays open. A second `--to` also
replaces the first, but that's plain from the table. `--help` doesn't mark any of the three as
repeatable, as it does `--working-days`.

### For the owner to decide

README.md or NOTES.md states each of these, so they aren't bugs, but each could mislead a chart's
reader. I ran them all.

- **A running total leaves out a part-covered first period.** With months from February, by quarter,
  "so far" is an exact 402 at 2024-Q2, where the source has 802 by then. Only the text output says
  how much was left out.
- **One empty month ends a running total for good.** 100, empty, 300, 400 gives 100 and then `n/a`,
  with a note that names the gap. That's the open question in NOTES.md.
- **A nearly right mark is ignored.** `estimated` under `A status`, or `estimate` under `A Status`,
  comes out as exact. So does any estimate whose status column was renamed or removed.
- **A year that the holidays leave out gets no warning.** With just h2024.csv, Christmas Day 2023
  gets 20 of its week's 100.
- **Two things can be misread, and come out as exact.** `"1,759"` with a decimal comma is 1759, and
  Japan's `FY2024`, under `year ending March`, lands a year early.
- **An average is rounded to its source's places and is still exact.** 1 and 2 give an exact 1.
- **A snapshot is interpolated across any gap,** such as 1990 to 2020. Its footnote gives both
  dates.

Three smaller ones aren't stated anywhere:

- A file that's cut short inside its last number is read as it stands, so 1234 can become an exact
  12.
- With more than six shared boundaries, the text gives their count and only three of their dates.
- A declared column named `A so far`, beside `--running A`, gives the text table two columns with
  that heading. The CSV is refused.

### What I tried that turned up nothing else

- The 24 given cases, and 4,000 random runs against a day-by-day model of my own, of which 3,018
  made a table. They mixed every kind of period, gaps, losses, up to 30 digits, weekends, holidays
  and `--from`. Every value and status agreed, in text and CSV, and `--running` changed no other
  cell.
- Odd numbers and labels, week 53, the years 0000 and 9999, and headings with formulas, line breaks,
  escapes or wide letters.
- A byte-order mark, CR LF, a lone CR, Latin-1, an open quote, a folder, a link, the same file
  twice, and recast's CSV piped back in, with and without estimates in its running total.
- 3.65 million days with a row for each: 4 to 11 s and up to 3.4 GB. 5,000 columns, each with a
  running total: under 3 s.
