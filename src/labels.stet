// Reads and writes the names of single periods, such as 2024-W05 or 2023/24. A label is always read
// by its calendar, since 2011-12 could be a month or a fiscal year.
import time { Date }
import ./calendars { Calendar, Edge }
import ./spans { Span }

// Returns the label of one of the calendar's periods.
pub fn write(calendar: Calendar, period: Span) -> Text {
  first = period.first_day()
  last = period.last_day()
  year = first.year.zero_pad(4)
  match calendar {
    :days | :weeks(:starting, _) => "{first}"
    :weeks(:ending, _) => "{last}"
    :iso_weeks => {
      (week_year, week) = first.iso_week()
      "{week_year.zero_pad(4)}-W{week.zero_pad(2)}"
    }
    :months => "{first.year_month()}"
    :quarters => "{year}-Q{(first.month + 2) / 3}"
    :years => year
    :fiscal_years(_, _) => if first.month == 1 {
      year
    } else {
      "{year}/{(last.year % 100).zero_pad(2)}"
    }
    :ranges => "{first}..{last}"
  }
}

// Names a period in a sentence, where a bare date wouldn't say that it's a week.
pub fn describe(calendar: Calendar, period: Span) -> Text {
  claim result.contains(write(calendar, period))

  label = write(calendar, period)
  if calendar is :weeks(edge, _) { "the week {edge.name} {label}" } else { label }
}

// Names the periods from `first` to `last`, which may be the same one.
pub fn describe_run(calendar: Calendar, first: Span, last: Span) -> Text {
  claim result.contains(write(calendar, first)) and result.contains(write(calendar, last))

  if first == last { return describe(calendar, first) }
  run = "{write(calendar, first)} to {write(calendar, last)}"
  if calendar is :weeks(edge, _) { "the weeks {edge.name} {run}" } else { run }
}

pub fn read(calendar: Calendar, label: Str) -> Span? {
  text = label.lower_ascii()
  match calendar {
    :days => calendar.period_on(try Date.parse(text))
    :iso_weeks => read_iso_week(text)
    :weeks(edge, weekday) => {
      date = try Date.parse(text)
      if weekday is some(wanted) and wanted != date.weekday() { return none }
      Calendar.weeks(edge, date.weekday()).period_on(date)
    }
    :months => calendar.period_on(try read_month(text))
    :quarters => {
      (year, quarter) = try read_numbered(text, "q")
      calendar.period_on(try Date.of(year, quarter * 3, 1))
    }
    :years => calendar.period_on(try Date.of(try read_digits(text, 4), 1, 1))
    :fiscal_years(edge, month) => read_fiscal_year(text, edge, month)
    :ranges => {
      (first, last) = text.cut_text("..")
      Span.of_dates(try Date.parse(first.trim()), try Date.parse((try last).trim()))
    }
  }
}

fn read_iso_week(text: Str) -> Span? {
  (year, week) = try read_numbered(text, "w")

  // January 4 is always in week 1.
  date = try (try Date.of(year, 1, 4)).plus_days(7 * (week - 1))
  if date.iso_week() != (year, week) { return none }
  Calendar.iso_weeks.period_on(date)
}

// Reads 2024-03 or March 2024, and returns the month's first day.
fn read_month(text: Str) -> Date? {
  if time.YearMonth.parse(text) is some(month) { return month.first_day() }
  [name, year] = text.words().list() else return none
  Date.of(try read_digits(year, 4), try calendars.number_of(name, time.month_names), 1)
}

// Reads a year and a number, as in 2024-q1, 2024 q1 or q1 2024.
fn read_numbered(text: Str, letter: Str) -> (Int, Int)? {
  spaced = text.replace("-", " ")
  [first, second] = spaced.words().list() else return none
  (year, part) = if first.starts_with(letter) { (second, first) } else { (first, second) }
  number = try part.strip_prefix(letter)
  (try read_digits(year, 4), try (read_digits(number, 1) else read_digits(number, 2)))
}

// Reads 2023/24, 2023-2024, FY2023-24, or one year, which is the one that `month` falls in.
fn read_fiscal_year(text: Str, edge: Edge, month: time.Month) -> Span? {
  calendar = Calendar.fiscal_years(edge, month)
  years = text.trim_prefix("fy").trim().replace("-", "/").replace("–", "/")
  (first, second) = years.cut('/')
  year = try read_digits(first, 4)
  if second is some(last) {
    period = try calendar.period_on(try Date.of(year, 12, 31))
    if period.last_day().year != year + 1 { return none }
    if read_digits(last, 4) != year + 1 and read_digits(last, 2) != (year + 1) % 100 { return none }
    return period
  }

  // Most publishers name FY2024 for the year in which it ends, and some for the one in which it
  // starts. A wrong guess would move a whole series by a year.
  if text.starts_with("fy") and edge is :starting and month != 1 { return none }
  calendar.period_on(try Date.of(year, month, 1))
}

fn read_digits(text: Str, count: Int) -> Int? {
  if text.size != count { return none }
  Int(try text.parse_digits(10))
}

// Says how to write the calendar's labels, for an error message.
pub fn hint(calendar: Calendar) -> Text {
  example = calendar.period_on(Date { year: 2024, month: 3, day: 1 })
    else return "write two dates, as in 2024-01-01..2024-03-15"
  advice = "write it like {write(calendar, example)}"
  match calendar {
    :iso_weeks => "{advice}, or for dates, head the column \"week starting\" or \"week ending\""
    :years => "{advice}, or for a fiscal year, head the column like \"year ending June\""
    else => advice
  }
}
