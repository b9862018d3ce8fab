// The lemmas that the claims in calendars.stet need.
part of calendars

// What `Calendar.period_on` works out is the period between the calendar's turns.
proof fn is_found_rightly(found: Span?, calendar: Calendar, date: Date) {
  spec day = epoch_day(date)

  require match calendar {
    :days => found is some(span) and span.start == day and span.end == day + 1
    :iso_weeks | :weeks(_, _) => is_week_on(found, day, first_weekday_of(calendar))
    :months | :quarters | :years | :fiscal_years(_, _) =>
      is_months_on(found, date, months_in(calendar), first_month_of(calendar))
    :ranges => found is none
  }

  claim is_period_on(found, calendar, day)

  if calendar is :iso_weeks | :weeks(_, _) { week_is_period(found, calendar, day) }
  if calendar is :months | :quarters | :years | :fiscal_years(_, _) {
    months_are_period(found, calendar, date)
  }
}

spec fn first_weekday_of(calendar: Calendar) -> Int {
  match calendar {
    :weeks(:starting, some(weekday)) => weekday
    :weeks(:ending, some(weekday)) => weekday % 7 + 1
    else => 1
  }
}

spec fn week_start(day: Int, first_weekday: Int) -> Int {
  day - (weekday_on(day) - first_weekday).floor_mod(7)
}

spec fn is_week_on(found: Span?, day: Int, first_weekday: Int) -> Bool {
  start = week_start(day, first_weekday)
  match found {
    some(week) => week.start == start and week.end == start + 7
    none => start < start_of_time or start + 7 > end_of_time
  }
}

proof fn week_is_period(found: Span?, calendar: Calendar, day: Int) {
  require calendar is :iso_weeks | :weeks(_, _), is_week_on(found, day, first_weekday_of(calendar))
  claim is_period_on(found, calendar, day)

  spec start = week_start(day, first_weekday_of(calendar))
  prove every boundary in start..start + 8 {
    turns_at(calendar, boundary) == (boundary == start or boundary == start + 7)
  }
}

spec fn months_in(calendar: Calendar) -> Int {
  if calendar is :months { 1 } else if calendar is :quarters { 3 } else { 12 }
}

spec fn first_month_of(calendar: Calendar) -> Int {
  match calendar {
    :fiscal_years(:starting, month) => month
    :fiscal_years(:ending, month) => month % 12 + 1
    else => 1
  }
}

// Months are numbered from 0, which is January 0000.
const month_count = 120_000

spec fn month_number(year: Int, month: Int) -> Int { year * 12 + month - 1 }

spec fn start_of_month(number: Int) -> Int {
  opaque

  if number < 0 { return start_of_time }
  if number >= month_count { return end_of_time }
  epoch_day(Date { year: number / 12, month: number % 12 + 1, day: 1 })
}

spec fn first_month_number(date: Date, length: Int, first_month: Int) -> Int {
  require length >= 1

  month_number(date.year, date.month) - (date.month - first_month).floor_mod(length)
}

spec fn is_months_on(found: Span?, date: Date, length: Int, first_month: Int) -> Bool {
  require length >= 1

  first = first_month_number(date, length, first_month)
  is_in_range = 0 <= first and first + length <= month_count
  match found {
    some(span) => is_in_range
      and span.start == start_of_month(first)
      and span.end == start_of_month(first + length)
    none => not is_in_range
  }
}

proof fn month_has_edges(month: time.YearMonth) {
  spec number = month_number(month.year, month.month)
  claim epoch_day(month.first_day()) == start_of_month(number)
  claim epoch_day(month.last_day()) + 1 == start_of_month(number + 1)

  time.year_length(month.year)
}

// Months are in the same order as their days.
proof fn month_and_day_agree(number: Int, date: Date) {
  require 0 <= number <= month_count

  spec own = month_number(date.year, date.month)
  claim (start_of_month(number) <= epoch_day(date)) == (number <= own)
  claim (start_of_month(number) == epoch_day(date)) == (number == own and date.day == 1)
}

// Returns the number of the month that a boundary starts, or is inside.
spec fn month_at(boundary: Int) -> Int {
  opaque

  date = date_of_epoch_day(boundary)
  if boundary == end_of_time { month_count } else { month_number(date.year, date.month) }
}

spec fn starts_period(calendar: Calendar, number: Int) -> Bool {
  match calendar {
    :months => true
    :quarters => number.floor_mod(3) == 0
    else => number.floor_mod(12) + 1 == first_month_of(calendar)
  }
}

proof fn periods_start_evenly(calendar: Calendar, date: Date, number: Int) {
  require calendar is :months | :quarters | :years | :fiscal_years(_, _)

  spec length = months_in(calendar)
  spec first = first_month_number(date, length, first_month_of(calendar))
  claim first <= month_number(date.year, date.month) < first + length
  claim if first <= number <= first + length {
    starts_period(calendar, number) == (number == first or number == first + length)
  }
}

proof fn months_are_period(found: Span?, calendar: Calendar, date: Date) {
  require calendar is :months | :quarters | :years | :fiscal_years(_, _)
  require is_months_on(found, date, months_in(calendar), first_month_of(calendar))
  claim is_period_on(found, calendar, epoch_day(date))

  spec day = epoch_day(date)
  spec first = first_month_number(date, months_in(calendar), first_month_of(calendar))
  spec next = first + months_in(calendar)
  spec low = max(first, 0)
  spec high = min(next, month_count)
  time.epoch_day_round_trip(date)
  periods_start_evenly(calendar, date, first)
  month_and_day_agree(low, date)
  month_and_day_agree(high, date)
  prove start_of_month(0) == start_of_time and start_of_month(month_count) == end_of_time

  // Between the start of the period's first month and of the next period's, nothing else is a turn.
  prove every boundary in start_of_time..end_of_time + 1 {
    if start_of_month(low) <= boundary <= start_of_month(high) {
      turns_at(calendar, boundary)
        == ((boundary == start_of_month(low) and low == first)
          or (boundary == start_of_month(high) and high == next))
    }
  } by {
    periods_start_evenly(calendar, date, month_at(boundary))
  }
}
