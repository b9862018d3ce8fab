import ./helpers { date, dates }

fn named(name: Str) -> Calendar { Calendar.from_name(name) else panic("that's a calendar") }

test "a calendar's name reads back" (calendar: Calendar) {
  expect Calendar.from_name(calendar.name()) == calendar
}

test "a name may have any case, hyphens and short names" {
  expect named("Year-Starting-JUL") == :fiscal_years(:starting, 7)
  expect named(" week_ending  sat ") == :weeks(:ending, 6)
}

test "a name that leaves the periods in doubt is refused" {
  name = each("", "fiscal year", "year starting", "year starting ju", "week of", "month ending")
  expect Calendar.from_name(name) is none
}

test "each calendar finds the period around a leap day" {
  day = date("2024-02-29")  // It was a Thursday.
  expect named("day").period_on(day) == dates("2024-02-29", "2024-02-29")
  expect named("week").period_on(day) == dates("2024-02-26", "2024-03-03")
  expect named("week starting Thursday").period_on(day) == dates("2024-02-29", "2024-03-06")
  expect named("week ending Thursday").period_on(day) == dates("2024-02-23", "2024-02-29")
  expect named("week ending Sunday").period_on(day) == dates("2024-02-26", "2024-03-03")
  expect named("month").period_on(day) == dates("2024-02-01", "2024-02-29")
  expect named("quarter").period_on(day) == dates("2024-01-01", "2024-03-31")
  expect named("year").period_on(day) == dates("2024-01-01", "2024-12-31")
  expect named("year starting July").period_on(day) == dates("2023-07-01", "2024-06-30")
  expect named("year ending February").period_on(day) == dates("2023-03-01", "2024-02-29")
  expect named("year ending December").period_on(day) == dates("2024-01-01", "2024-12-31")
}

test "periods follow one another with no gap or overlap" (
  calendar: Calendar,
  start: i16,
  days: u8,
) {
  if calendar is :ranges { return }
  span = Span { start, end: Int(start) + Int(days) * 4 + 1 }
  periods = calendar.periods_over(span)
  days_shared = periods.map(period => min(period.end, span.end) - max(period.start, span.start))
  expect days_shared.all(count => count > 0)
  expect days_shared.sum() == span.end - span.start
  for at in 1..periods.size { expect periods[at - 1].end == periods[at].start }
}

test "periods that would reach outside the years 0000 to 9999 are left out" {
  expect named("week").periods_over(dates("0000-01-01", "0000-01-03"))
    == [dates("0000-01-03", "0000-01-09")]
  expect named("year starting July").periods_over(dates("9999-07-01", "9999-12-31")).is_empty()
  expect named("year").periods_over(dates("9999-12-31", "9999-12-31"))
    == [dates("9999-01-01", "9999-12-31")]
}
