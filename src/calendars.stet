// Ways of dividing time into periods. The same words name one in a file's heading and after --to.
import time { Date, Month }
import ./spans { Span }

// Whether a week or a year goes by where it starts or by where it ends.
pub type Edge = starting | ending

pub type Weekday = Int where 1 <= it <= 7  // 1 is Monday.

pub type Calendar =
  | days
  | iso_weeks
  | weeks(Edge, Weekday?)
  | months
  | quarters
  | years(Edge, Month)
  | ranges  // Each period gives its own two dates.

const weekday_names: [Str; 7] = [
  "Monday", "Tuesday", "Wednesday", "Thursday", "Friday", "Saturday", "Sunday",
]

pub const choices = "day, week, week ending Saturday, month, quarter, year, year starting July"

// Reads a name such as "month", "Week ending" or "year-starting-jul".
pub fn Calendar.from_name(name: Str) -> Calendar? {
  spaced = name.lower_ascii().replace("-", " ").replace("_", " ")
  match spaced.words().list() {
    ["day"] | ["date"] => :days
    ["week"] => :iso_weeks
    ["week", edge] => :weeks(try Edge.from_name(edge), none)
    ["week", edge, day] => :weeks(try Edge.from_name(edge), try number_of(day, weekday_names))
    ["month"] => :months
    ["quarter"] => :quarters
    ["year"] => :years(:starting, 1)
    ["year", edge, month] =>
      :years(try Edge.from_name(edge), try number_of(month, time.month_names))
    ["period"] => :ranges
    else => none
  }
}

// Finds a name by its first three letters or more, counting from 1.
pub fn number_of(word: Str, names: [Str]) -> Int? {
  if word.size < 3 { return none }
  (try names.find_where(name => name.lower_ascii().starts_with(word))) + 1
}

pub fn Calendar.name(self) -> Text {
  match self {
    :days => "day"
    :iso_weeks => "week"
    :weeks(edge, none) => "week {edge.name}"
    :weeks(edge, some(weekday)) => "week {edge.name} {weekday_names[weekday - 1]}"
    :months => "month"
    :quarters => "quarter"
    :years(:starting, 1) => "year"
    :years(edge, month) => "year {edge.name} {time.month_names[month - 1]}"
    :ranges => "period"
  }
}

// Returns the period that holds `date`. There's none for :ranges, or if the period would reach
// outside the years 0000 to 9999.
pub fn Calendar.period_on(self, date: Date) -> Span? {
  match self {
    :days => Span.of_dates(date, date)
    :iso_weeks | :weeks(_, none) => week_on(date, 1)
    :weeks(:starting, some(weekday)) => week_on(date, weekday)
    :weeks(:ending, some(weekday)) => week_on(date, weekday % 7 + 1)
    :months => months_on(date, 1, 1)
    :quarters => months_on(date, 3, 1)
    :years(:starting, month) => months_on(date, 12, month)
    :years(:ending, month) => months_on(date, 12, month % 12 + 1)
    :ranges => none
  }
}

fn week_on(date: Date, first_weekday: Weekday) -> Span? {
  first = try date.plus_days(-(date.weekday() - first_weekday).floor_mod(7))
  Span.of_dates(first, try first.plus_days(6))
}

fn months_on(date: Date, length: Month, first_month: Month) -> Span? {
  first = try date.year_month().plus_months(-(date.month - first_month).floor_mod(length))
  Span.of_dates(first.first_day(), (try first.plus_months(length - 1)).last_day())
}

// Returns the periods that share a day with `span`, in order.
pub fn Calendar.periods_over(self, span: Span) -> List<Span> {
  var periods = List<Span>(), day: Int = span.start
  while day < span.end {
    if @period_on(Date.from_day_number(day)) is some(period) {
      periods.push(period)
      day = period.end
    } else {
      day += 1
    }
  }

  periods
}
