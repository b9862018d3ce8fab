import ./helpers { dates, figure, monday_to_friday, read_series, refusal }
import ./series { Kind }

test "a spreadsheet's export is read, in any order and with gaps" {
  sales = read_series(
    :total,
    "\u{feff}Month, Sales,Note\r\n2024-04,\"1,200\",late\r\n,,\r\n2024-03,n/a,\r\n2024-02,,\r\n 2024-01 , 0.25 ,\r\n",
  )
  expect sales.calendar == :months and sales.places == 2
  january = dates("2024-01-01", "2024-01-31")
  april = dates("2024-04-01", "2024-04-30")
  expect sales.timeline.figures
    == [figure(january.start, january.end, 25), figure(april.start, april.end, 120_000)]
}

test "places can be added, but never taken away" {
  expect read_series(:total, "year,Sales\n2024,1.25", min_places: 1).timeline.figures[0].value
    == 125
  expect read_series(:total, "year,Sales\n2024,1.25", min_places: 3).timeline.figures[0].value
    == 1250
}

test "a figure with no working day is left out, and so are its decimal places" {
  weekdays = monday_to_friday()
  prices = read_series(:average, "day,A\n2024-06-07,5\n2024-06-08,9.25\n2024-06-09,NA", weekdays)
  expect prices.timeline == read_series(:average, "day,A\n2024-06-07,5", weekdays).timeline
  expect prices.left_out == 1 and prices.places == 0
  expect refusal("day,A\n2024-06-07,\n2024-06-08,0", each(Kind.all), weekdays)
    == "a.csv: \"A\" has no figures for a period with a working day"
}

test "a figure with no working day is still checked" {
  weekdays = monday_to_friday()
  friday = "day,A,A status\n2024-06-07,5,\n"
  kind = each(Kind.all)
  expect refusal("{friday}2024-06-08,x,", kind, weekdays).starts_with("a.csv, line 3: \"x\" isn't")
  expect refusal("{friday}2024-06-08,0,\n2024-06-08,0,", kind, weekdays)
    == "a.csv: \"A\" has two figures for 2024-06-08"
  expect refusal("{friday}2024-06-08,7,estimate", kind, weekdays).contains("marked as an estimate")
  expect refusal("period,A\n2024-06-07..2024-06-08,1\n2024-06-08..2024-06-10,1", kind, weekdays)
    .ends_with("which overlap")
}
