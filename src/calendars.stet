// Ways of dividing time into periods. The same words name one in a file's heading and after --to.
part proofs/calendars

import time { Date, Month, date_of_epoch_day, epoch_day }
import ./spans { Span, are_in_order, end_of_time, have_no_gap, start_of_time }

// Whether a week or a year goes by where it starts or by where it ends.
pub type Edge = starting | ending

pub type Weekday = Int where 1 <= it <= 7  // 1 is Monday.

pub type Calendar =
  | days
  | iso_weeks
  | weeks(Edge, Weekday?)
  | months
  | quarters
  | years  // January to December
  | fiscal_years(Edge, Month)
  | ranges  // Each period gives its own two dates.

pub const weekday_names: [Str; 7] = [
  "Monday", "Tuesday", "Wednesday", "Thursday", "Friday", "Saturday", "Sunday",
]

pub const choices = "day, week, week ending Saturday, month, quarter, year, year starting July"

// Reads a name such as "month", "Week ending" or "year-starting-jul".
pub fn Calendar.from_name(name: Str) -> Calendar? {
  spaced = name.lower_ascii().replace("-", " ").replace("_", " ")
  match spaced.words().list() {
    ["day"] | ["date"] => :days
    ["week"] => :iso_weeks
    ["week", edge] => :weeks(try Edge.from_name(edge), none)
    ["week", edge, day] => :weeks(try Edge.from_name(edge), try number_of(day, weekday_names))
    ["month"] => :months
    ["quarter"] => :quarters
    ["year"] => :years
    ["year", edge, month] =>
      :fiscal_years(try Edge.from_name(edge), try number_of(month, time.month_names))
    ["period"] => :ranges
    else => none
  }
}

// Finds a name by its first three letters or more, counting from 1.
pub fn number_of(word: Str, names: [Str]) -> Int? {
  if word.size < 3 { return none }
  (try names.find_where(name => name.lower_ascii().starts_with(word))) + 1
}

pub fn Calendar.name(self) -> Text {
  match self {
    :days => "day"
    :iso_weeks => "week"
    :weeks(edge, none) => "week {edge.name}"
    :weeks(edge, some(weekday)) => "week {edge.name} {weekday_names[weekday - 1]}"
    :months => "month"
    :quarters => "quarter"
    :years => "year"
    :fiscal_years(edge, month) => "year {edge.name} {time.month_names[month - 1]}"
    :ranges => "period"
  }
}

// The terms that the claims use. They call none of the code below.

pub spec fn weekday_on(day: Int) -> Int { (day + 3).floor_mod(7) + 1 }  // Day 0 was a Thursday.

// It's 0 unless the boundary is at the start of a month.
spec fn month_starting_at(boundary: Int) -> Int {
  opaque

  claim 0 <= result <= 12

  if boundary == end_of_time { return 1 }
  date = date_of_epoch_day(boundary)
  if date.day == 1 { date.month } else { 0 }
}

// One of the calendar's periods ends at this boundary, and the next begins.
pub spec fn turns_at(calendar: Calendar, boundary: Int) -> Bool {
  opaque

  month = month_starting_at(boundary)
  match calendar {
    :days => true
    :iso_weeks | :weeks(_, none) => weekday_on(boundary) == 1
    :weeks(:starting, some(weekday)) => weekday_on(boundary) == weekday
    :weeks(:ending, some(weekday)) => weekday_on(boundary - 1) == weekday
    :months => month != 0
    :quarters => month is 1 | 4 | 7 | 10
    :years => month == 1
    :fiscal_years(:starting, first) => month == first
    :fiscal_years(:ending, last) => if last == 12 { month == 1 } else { month == last + 1 }
    :ranges => false
  }
}

spec fn never_turns(calendar: Calendar, from: Int, to: Int) -> Bool {
  every boundary in from..to { not turns_at(calendar, boundary) }
}

// It runs from one turn of the calendar to the very next.
pub spec fn is_period_of(calendar: Calendar, span: Span) -> Bool {
  turns_at(calendar, span.start)
    and turns_at(calendar, span.end)
    and never_turns(calendar, span.start + 1, span.end)
}

// The day is before the calendar's first turn or after its last, so it's in no whole period.
spec fn is_outside(calendar: Calendar, day: Int) -> Bool {
  never_turns(calendar, start_of_time, day + 1) or never_turns(calendar, day + 1, end_of_time + 1)
}

spec fn share_a_day(one: Span, other: Span) -> Bool {
  one.start < other.end and other.start < one.end
}

spec fn is_period_on(found: Span?, calendar: Calendar, day: Int) -> Bool {
  match found {
    some(period) => is_period_of(calendar, period) and period.start <= day < period.end
    none => is_outside(calendar, day)
  }
}

// Returns the period that holds `date`. There's none for :ranges, or if the period would reach
// outside the years 0000 to 9999.
pub fn Calendar.period_on(self, date: Date) -> Span? {
  claim is_period_on(result, self, epoch_day(date)) by { is_found_rightly(result, self, date) }

  match self {
    :days => Span.of_dates(date, date)
    :iso_weeks | :weeks(_, none) => week_on(date, 1)
    :weeks(:starting, some(weekday)) => week_on(date, weekday)
    :weeks(:ending, some(weekday)) => week_on(date, weekday % 7 + 1)
    :months => months_on(date, 1, 1)
    :quarters => months_on(date, 3, 1)
    :years => months_on(date, 12, 1)
    :fiscal_years(:starting, month) => months_on(date, 12, month)
    :fiscal_years(:ending, month) => months_on(date, 12, month % 12 + 1)
    :ranges => none
  }
}

fn week_on(date: Date, first_weekday: Weekday) -> Span? {
  claim is_week_on(result, epoch_day(date), first_weekday)

  first = try date.plus_days(-(date.weekday() - first_weekday).floor_mod(7))
  Span.of_dates(first, try first.plus_days(6))
}

fn months_on(date: Date, length: Month, first_month: Month) -> Span? {
  claim is_months_on(result, date, length, first_month)

  first = try date.year_month().plus_months(-(date.month - first_month).floor_mod(length))
  last = try first.plus_months(length - 1)
  proof month_has_edges(last)
  Span.of_dates(first.first_day(), last.last_day())
}

// Returns the periods that share a day with `span`, in order.
pub fn Calendar.periods_over(self, span: Span) -> List<Span> {
  claim are_in_order(result) and have_no_gap(result)
  claim every period in result { is_period_of(self, period) and share_a_day(period, span) }

  // None is left out.
  claim every period: Span {
    if is_period_of(self, period) and share_a_day(period, span) { result.has(period) }
  }

  var periods = List<Span>(), day: Int = span.start
  while day < span.end {
    invariant every period in periods {
      is_period_of(self, period) and share_a_day(period, span) and period.end <= day
    }

    // Each period that has a day before `day` in the span has been found.
    invariant every period: Span {
      if is_period_of(self, period)
          and span.start < period.end
          and period.start < min(day, span.end)
          and day > span.start {
        periods.has(period)
      }
    }

    // A day is only skipped before the calendar's first turn or after its last, so no gap opens.
    invariant if periods.last() is some(last) {
      last.end == day or never_turns(self, last.end + 1, end_of_time + 1)
    }

    if @period_on(Date.from_day_number(day)) is some(period) {
      periods.push(period)
      day = period.end
    } else {
      day += 1
    }
  }

  periods
}
