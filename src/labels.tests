import ./helpers { dates }

fn read_as(heading: Str, label: Str) -> Span? {
  read(Calendar.from_name(heading) else panic("that's a calendar"), label)
}

test "every period's label reads back" (calendar: Calendar, date: Date) {
  period = calendar.period_on(date) else return
  expect read(calendar, write(calendar, period)) == period
}

test "ISO weeks cross the new year, and only some years have 53" {
  expect read_as("week", "2025-W01") == dates("2024-12-30", "2025-01-05")
  expect read_as("week", "2020 w53") == dates("2020-12-28", "2021-01-03")
  expect read_as("week", each("2024-W53", "2024-W00", "2024-01-01", "24-W01")) is none
}

test "a week may be named by its first or last date" {
  expect read_as("week starting", "2024-01-06") == dates("2024-01-06", "2024-01-12")
  expect read_as("week ending", "2024-01-06") == dates("2023-12-31", "2024-01-06")
  expect read_as("week ending Friday", "2024-01-06") is none
}

test "months and quarters" {
  expect read_as("month", each("2024-02", "Feb 2024", "FEBRUARY 2024"))
    == dates("2024-02-01", "2024-02-29")
  expect read_as("quarter", each("2024-Q4", "2024 Q4", "q4 2024"))
    == dates("2024-10-01", "2024-12-31")
  expect read_as("month", each("2024-13", "Feb 24", "2024")) is none
  expect read_as("quarter", each("2024-Q0", "2024-Q5", "2024-4")) is none
}

test "a fiscal year is read as its heading says" {
  year = dates("2011-07-01", "2012-06-30")
  both_years = each("2011-12", "2011/12", "2011–2012", "FY 2011-12")
  expect read_as(each("year starting July", "year ending June"), both_years) == year
  expect read_as("year starting July", "2011") == year
  expect read_as("year ending June", each("2012", "FY2012")) == year
  expect read_as("year starting July", "1999/00") == dates("1999-07-01", "2000-06-30")
}

test "a year that could be misread is refused" {
  expect read_as("year starting July", each("FY2012", "2011/13", "2011/2")) is none
  expect read_as("year", "2011/12") is none
}

test "a range includes both of its dates" {
  expect read_as("period", "2024-04-06..2025-04-05") == dates("2024-04-06", "2025-04-05")
  expect write(:ranges, dates("2024-04-06", "2025-04-05")) == "2024-04-06..2025-04-05"
  expect read_as("period", each("2024-04-06..2024-04-05", "2024-04-06")) is none
}

test "no label causes a panic" (calendar: Calendar, label: Text) { _ = read(calendar, label) }

type Spelling = one_year | fiscal_year | two_years | two_fiscal_years
type Year = Int where 1000 <= it <= 9000

// Returns every run of twelve months that a publisher could mean by this heading and label.
fn meanings(heading: (Edge, time.Month)?, spelling: Spelling, year: Year) -> List<Span> {
  var found = List<Span>()
  for months_before in 0..24 {
    start = time.YearMonth { year, month: 12 }.plus_months(-months_before) else panic("it fits")
    first = start.first_day()
    last = (start.plus_months(11) else panic("it fits")).last_day()
    fits_heading = match heading {
      some((:starting, month)) => first.month == month
      some((:ending, month)) => last.month == month
      none => first.month == 1 or spelling is not :one_year
    }

    fits_label = match (spelling, heading) {
      (:two_years | :two_fiscal_years, _) => first.year == year and last.year == year + 1
      (_, some((:ending, _))) => last.year == year
      (:one_year, _) => first.year == year
      (:fiscal_year, _) => first.year == year or last.year == year
    }

    if fits_heading and fits_label { found.push(dates("{first}", "{last}")) }
  }

  found
}

test "a year is read just when its heading and label leave one meaning" (year: Year) {
  month = each(1..=12)
  heading: (Edge, time.Month)? = each(none, (:starting, month), (:ending, month))
  name = match heading {
    some((edge, _)) => "year {edge.name} {time.month_names[month - 1]}"
    none => "year"
  }

  for spelling in Spelling.all {
    label = match spelling {
      :one_year => "{year}"
      :fiscal_year => "FY{year}"
      :two_years => "{year}/{((year + 1) % 100).zero_pad(2)}"
      :two_fiscal_years => "FY {year}-{year + 1}"
    }

    expect read_as(name, label)
      == if meanings(heading, spelling, year) is [only] { only } else { none }
  }
}
