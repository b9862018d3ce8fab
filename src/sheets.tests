import ./helpers { refusal }

test "a mistake in the layout is reported with its line" {
  expect refusal("\n") == "a.csv is empty"
  expect refusal("FY,Sales\n").starts_with("a.csv, line 1: the first heading is \"FY\", but")
  expect refusal("year,Sales\n\n2024,1,234") == "a.csv, line 3: expected 2 cells, but found 3"
  expect refusal("year,Sales\n2024,\"1").starts_with("a.csv, line 2: ")
  expect refusal("year starting July,Sales\nFY2024,1")
    == "a.csv, line 2: \"FY2024\" isn't clearly a year starting July: write it like 2023/24"
}

test "a hidden row is reported at the line where its cell starts, before the row's other mistakes" {
  hidden = "a quote opens a cell that would hide the row for"
  expect refusal("year,Sales,B,C\n2022,1,\"a\r\nb\",\"\r\nlater\r\n 2023 ,2,,\"")
    == "a.csv, line 3: {hidden} 2023, so remove the quote if it's a ditto mark"
  expect refusal("year,Sales,B,C\n2022,1,\",\n2023,2,,\"").starts_with("a.csv, line 2: {hidden}")
  expect refusal("year,Sales\n\",1\n2023,\"").starts_with("a.csv, line 2: {hidden}")
  expect refusal("year,Sales,B\n2022,1,\"\r2023,2,\"").starts_with("a.csv, line 2: {hidden}")
}

test "a line only looks like a row if it starts with one of its own file's periods" {
  expect refusal("month,Sales,B\n2024-01,1,\"\nMarch 2024,\"").contains("the row for March 2024")
  expect refusal("month,Sales,B\n2024-01,1,\"\n{each("2024", "2024-03-01", "2024-13")},\"")
    == "accepted"
  expect refusal("month,Sales,\"B\n2024-01, on\"\n2024-01,1,") == "accepted"
}
