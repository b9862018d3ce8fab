import ./helpers { dates, monday_to_friday, read_series, refusal }
import ./series { Kind }

test "a spreadsheet's export is read, in any order and with gaps" {
  sales = read_series(
    :total,
    "\u{feff}Month, Sales,Note\r\n2024-04,\"1,200\",late\r\n,,\r\n2024-03,n/a,\r\n2024-02,,\r\n 2024-01 , 0.25 ,\r\n",
  )
  expect sales.calendar == :months and sales.places == 2
  january = dates("2024-01-01", "2024-01-31")
  april = dates("2024-04-01", "2024-04-30")
  expect sales.timeline.figures == [
    Figure { period: january, span: january, value: 25 },
    Figure { period: april, span: april, value: 120_000 },
  ]
}

test "places can be added, but never taken away" {
  expect read_series(:total, "year,Sales\n2024,1.25", min_places: 1).timeline.figures[0].value
    == 125
  expect read_series(:total, "year,Sales\n2024,1.25", min_places: 3).timeline.figures[0].value
    == 1250
}

test "a mistake in the layout is reported with its line" {
  expect refusal("\n") == "a.csv is empty"
  expect refusal("FY,Sales\n").starts_with("a.csv, line 1: the first heading is \"FY\", but")
  expect refusal("year,Sales\n\n2024,1,234") == "a.csv, line 3: expected 2 cells, but found 3"
  expect refusal("year,Sales\n2024,\"1").starts_with("a.csv, line 2: ")
  expect refusal("year starting July,Sales\nFY2024,1")
    == "a.csv, line 2: \"FY2024\" isn't clearly a year starting July: write it like 2023/24"
}

test "a hidden row is reported at the line where its cell starts, before the row's other mistakes" {
  hidden = "a quote opens a cell that would hide the row for"
  expect refusal("year,Sales,B,C\n2022,1,\"a\r\nb\",\"\r\nlater\r\n 2023 ,2,,\"")
    == "a.csv, line 3: {hidden} 2023, so remove the quote if it's a ditto mark"
  expect refusal("year,Sales,B,C\n2022,1,\",\n2023,2,,\"").starts_with("a.csv, line 2: {hidden}")
  expect refusal("year,Sales\n\",1\n2023,\"").starts_with("a.csv, line 2: {hidden}")
  expect refusal("year,Sales,B\n2022,1,\"\r2023,2,\"").starts_with("a.csv, line 2: {hidden}")
}

test "a line only looks like a row if it starts with one of its own file's periods" {
  expect refusal("month,Sales,B\n2024-01,1,\"\nMarch 2024,\"").contains("the row for March 2024")
  expect refusal("month,Sales,B\n2024-01,1,\"\n{each("2024", "2024-03-01", "2024-13")},\"")
    == "accepted"
  expect refusal("month,Sales,\"B\n2024-01, on\"\n2024-01,1,") == "accepted"
}

test "a mistake in a figure is reported with its line" {
  expect refusal("year,Sales\n2024,-").starts_with("a.csv, line 2: \"-\" isn't a number")
  expect refusal("year,Sales\n2024,") == "a.csv: \"Sales\" has no figures"
  expect refusal("year,Sales\n2024,{"9".repeat(31)}").ends_with("has more than 30 digits")
  expect refusal("year,Sales\n2023,0.5\n2024,{"9".repeat(30)}")
    == "a.csv, line 3: with 1 decimal place, \"Sales\" has more than 30 digits"
}

test "a day can't be counted twice" {
  expect refusal("month,Sales\n2024-01,1\nJan 2024,1")
    == "a.csv: \"Sales\" has two figures for 2024-01"
  expect refusal("week ending,Sales\n2024-01-06,1\n2024-01-12,1")
    == "a.csv: \"Sales\" has figures for the week ending 2024-01-06 and the week ending 2024-01-12, which overlap"
}

test "a figure with no working day is left out, and so are its decimal places" {
  weekdays = monday_to_friday()
  prices = read_series(:average, "day,A\n2024-06-07,5\n2024-06-08,9.25\n2024-06-09,NA", weekdays)
  expect prices.timeline == read_series(:average, "day,A\n2024-06-07,5", weekdays).timeline
  expect prices.left_out == 1 and prices.places == 0
  expect refusal("day,A\n2024-06-07,\n2024-06-08,0", each(Kind.all), weekdays)
    == "a.csv: \"A\" has no figures for a period with a working day"
}

test "a figure with no working day is still checked" {
  weekdays = monday_to_friday()
  friday = "day,A,A status\n2024-06-07,5,\n"
  kind = each(Kind.all)
  expect refusal("{friday}2024-06-08,x,", kind, weekdays).starts_with("a.csv, line 3: \"x\" isn't")
  expect refusal("{friday}2024-06-08,0,\n2024-06-08,0,", kind, weekdays)
    == "a.csv: \"A\" has two figures for 2024-06-08"
  expect refusal("{friday}2024-06-08,7,estimate", kind, weekdays).contains("marked as an estimate")
  expect refusal("period,A\n2024-06-07..2024-06-08,1\n2024-06-08..2024-06-10,1", kind, weekdays)
    .ends_with("which overlap")
}
