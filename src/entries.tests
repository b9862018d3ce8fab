import ./helpers { numbered_days, refusal }
import ./spans { Boundary }

fn entry(start: Boundary, end: Boundary) -> Entry {
  Entry { line: 2, period: numbered_days(start, end), amount: Amount { units: 1, places: 0 } }
}

fn in_date_order(take entries: List<Entry>) -> List<Entry> {
  sort_by_date(edit entries)
  entries
}

test "figures are put in date order" {
  expect in_date_order([entry(7, 14), entry(0, 7)]) == [entry(0, 7), entry(7, 14)]
  expect in_date_order([]).is_empty()
}

test "figures that share a day are refused" {
  expect in_date_order([entry(6, 13), entry(0, 7)]) fails Overlap {
    earlier: Span { start: 0, end: 7 },
    later: Span { start: 6, end: 13 },
  }

  expect in_date_order([entry(0, 7), entry(9, 10), entry(0, 7)]) fails Overlap { .. }
}

test "a mistake in a figure is reported with its line" {
  expect refusal("year,Sales\n2024,-").starts_with("a.csv, line 2: \"-\" isn't a number")
  expect refusal("year,Sales\n2024,") == "a.csv: \"Sales\" has no figures"
  expect refusal("year,Sales\n2024,{"9".repeat(31)}").ends_with("has more than 30 digits")
  expect refusal("year,Sales\n2023,0.5\n2024,{"9".repeat(30)}")
    == "a.csv, line 3: with 1 decimal place, \"Sales\" has more than 30 digits"
}

test "a day can't be counted twice" {
  expect refusal("month,Sales\n2024-01,1\nJan 2024,1")
    == "a.csv: \"Sales\" has two figures for 2024-01"
  expect refusal("week ending,Sales\n2024-01-06,1\n2024-01-12,1")
    == "a.csv: \"Sales\" has figures for the week ending 2024-01-06 and the week ending 2024-01-12, which overlap"
}
