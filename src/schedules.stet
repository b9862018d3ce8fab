// Says which days a series runs on, and numbers them as if the closed days weren't there. Sharing
// by working days is then the same arithmetic as sharing by days.
part proofs/schedules

import ./calendars { weekday_names, weekday_on }
import ./holidays { Holidays }
import ./positions { Position, PositionSpan, are_rising }
import ./spans { Boundary, Span, end_of_time, is_rising, start_of_time }

pub type Schedule = every_day | working(Frozen<WorkingDays>)

// It starts with Monday.
pub data Weekend { is_closed: [Bool; 7] }

pub const saturday_and_sunday = Weekend {
  is_closed: [false, false, false, false, false, true, true],
}

pub const weekend_rule =
  "must be none, or up to six weekdays by their full names, as in friday,saturday"

pub Weekend is Shown, FromText {
  misfit = weekend_rule

  fn text(self) -> Text {
    names = @names()
    if names.is_empty() { "none" } else { names.join(",") }
  }

  fn read(text: Str) -> Weekend? {
    var is_closed = [false; 7]
    if text.equals_no_case_ascii("none") { return Weekend { is_closed } }
    for word in text.split(',') {
      is_closed[try weekday_names.find_where(name => name.equals_no_case_ascii(word.trim()))] = true
    }

    if is_closed.has(false) { Weekend { is_closed } } else { none }
  }
}

// Returns the days that are in any of the weekends, or the usual two if there are no weekends.
pub fn Weekend.join(weekends: [Weekend]) -> Weekend {
  claim is_joined_from(result, weekends)

  if weekends.is_empty() { return saturday_and_sunday }
  var is_closed = [false; 7]
  for at in 0..7 {
    is_closed[at] = weekends.any(weekend => weekend.is_closed[at])
  }

  Weekend { is_closed }
}

// Says whether they'd still be a weekend if they were written as one list.
pub fn can_join(weekends: [Weekend]) -> Bool {
  weekends.size <= 1
    or (weekends.all(weekend => weekend.is_closed.has(true))
      and Weekend.join(weekends).is_closed.has(false))
}

pub fn Weekend.names(self) -> List<Text> {
  var names = List<Text>()
  for at, name in weekday_names {
    if @is_closed[at] { names.push(name) }
  }

  names
}

pub type WorkingDays {
  pub readonly weekend: Weekend,
  pub readonly holidays: List<Holidays>,
  days_off: List<Boundary>,  // The holidays that aren't on a weekend, in order.
}
  claim is_rising(@days_off)
  claim every day: Boundary {
    @days_off.has(day) == (is_holiday(@holidays, day) and not is_weekend(@weekend, day))
  }

// The terms that the claims use. They go a day at a time, and call none of the code below.

spec fn is_weekend(weekend: Weekend, day: Int) -> Bool { weekend.is_closed[weekday_on(day) - 1] }

pub spec fn is_joined_from(joined: Weekend, weekends: [Weekend]) -> Bool {
  if weekends.size == 0 { return joined == saturday_and_sunday }
  every at in 0..7 {
    joined.is_closed[at] == any weekend in weekends { weekend.is_closed[at] }
  }
}

spec fn is_in_any(periods: [Span], day: Int) -> Bool {
  any period in periods { period.start <= day < period.end }
}

spec fn is_holiday(holidays: [Holidays], day: Int) -> Bool {
  any listed in holidays { is_in_any(listed.periods, day) }
}

pub spec fn runs_on(schedule: Schedule, day: Int) -> Bool {
  match schedule {
    :every_day => true
    :working(days) => not is_weekend(days.weekend, day) and not is_holiday(days.holidays, day)
  }
}

pub spec fn is_closed_throughout(schedule: Schedule, start: Int, end: Int) -> Bool {
  every day in start..end { not runs_on(schedule, day) }
}

// Where a boundary would be if the closed days before it were taken out.
pub spec fn position_of(schedule: Schedule, boundary: Boundary) -> Position {
  claim Int(result) <= boundary
  decreases boundary - start_of_time

  if boundary == start_of_time { return start_of_time }
  position_of(schedule, boundary - 1) + if runs_on(schedule, boundary - 1) { 1 } else { 0 }
}

pub spec fn span_for(schedule: Schedule, period: Span) -> PositionSpan? {
  start = position_of(schedule, period.start)
  end = position_of(schedule, period.end)
  if start < end { PositionSpan { start, end } } else { none }
}

pub fn WorkingDays.new(weekend: Weekend, take holidays: List<Holidays>) -> WorkingDays {
  claim result.weekend == weekend and result.holidays == old holidays

  days_off = weekend.open_days_in(holidays.flat_map(listed => listed.periods))
  WorkingDays { weekend, holidays, days_off }
}

// Day 0 is 1970-01-01, which was a Thursday.
const monday_before_day_0 = -3

fn Weekend.has(self, day: Int) -> Bool { @is_closed[(day - monday_before_day_0).floor_mod(7)] }

// Each day is looked at once, however many of the periods have it.
fn Weekend.open_days_in(self, periods: [Span]) -> List<Boundary> {
  claim is_rising(result)
  claim every day: Boundary {
    result.has(day) == (is_in_any(periods, day) and not is_weekend(self, day))
  }

  var days = List<Boundary>(), reached: Boundary = start_of_time
  sorted = periods.sorted_by(period => period.start)
  for done, period in sorted {
    invariant reached == start_of_time or any earlier in sorted[..done] { earlier.end == reached }
    invariant every day: Boundary {
      days.has(day) == (is_in_any(sorted[..done], day) and not is_weekend(self, day))
    }

    from = max(period.start, reached)
    spec before = days
    for day in from..period.end {
      invariant is_rising(days) and every other in days { other < day }
      invariant every other: Boundary {
        days.has(other)
          == (before.has(other) or (from <= other < day and not is_weekend(self, other)))
      }

      if not @has(day) { days.push(day) }
    }

    reached = max(reached, period.end)
  }

  days
}

// Counts from `monday_before_day_0`, so it's negative for earlier boundaries.
fn Weekend.days_before(self, boundary: Boundary) -> Int {
  claim result == weekends_before(self, boundary)

  weeks = (boundary - monday_before_day_0).floor_div(7)
  rest = (boundary - monday_before_day_0).floor_mod(7)
  weeks * @is_closed.count(closed => closed) + @is_closed[..rest].count(closed => closed)
}

pub fn Schedule.position(self, boundary: Boundary) -> Position {
  claim result == position_of(self, boundary)

  proof closed_days_add_up(self, boundary)
  :working(days) = self else return Position(boundary)
  weekends = days.weekend.days_before(boundary) - days.weekend.days_before(start_of_time)
  days_off = days.days_off.partition_point(day => day < boundary)
  proof count_of_first(days.days_off, boundary, days_off)
  Position(boundary - weekends - days_off)
}

pub fn Schedule.is_open(self, day: Boundary) -> Bool {
  require day < end_of_time
  claim result == runs_on(self, day)

  @position(day) < @position(day + 1)
}

// Returns the positions of a period's working days, or none if it has no working day.
pub fn Schedule.span_of(self, period: Span) -> PositionSpan? {
  claim result == span_for(self, period)

  start = @position(period.start)
  end = @position(period.end)
  if start < end { PositionSpan { start, end } } else { none }
}

// Returns the first boundary that's at `position` or beyond. If there's none, the result is after
// the end of time.
fn Schedule.first_at(self, position: Int) -> Int {
  require start_of_time <= position <= end_of_time + 1
  claim start_of_time <= result <= end_of_time + 1
  claim every boundary: Boundary {
    (boundary >= result) == (Int(position_of(self, boundary)) >= position)
  }

  proof positions_never_fall(self)
  if self is :every_day { return position }
  var low = start_of_time, high = end_of_time + 1
  while low < high {
    middle = low + (high - low) / 2
    if Int(@position(middle)) < position { low = middle + 1 } else { high = middle }
  }

  low
}

// Returns every boundary that's at one of these positions.
pub fn Schedule.boundaries_at(self, positions: [Position]) -> List<Boundary> {
  proved require are_rising(positions)
  claim is_rising(result)
  claim every boundary: Boundary {
    result.has(boundary) == positions.has(position_of(self, boundary))
  }

  if self is :every_day { return positions.map(position => Boundary(Int(position))) }
  var found = List<Boundary>()
  for position in positions {
    from = @first_at(Int(position))
    to = @first_at(Int(position) + 1)
    spec before = found
    for boundary in from..to {
      invariant every other: Boundary {
        found.has(other) == (before.has(other) or from <= other < boundary)
      }

      found.push(boundary)
    }
  }

  found
}

// Undoes `span_of`. The period runs from the span's first working day to its last.
pub fn Schedule.period_of(self, span: PositionSpan) -> Span {
  claim span_for(self, result) == span
  claim runs_on(self, result.start) and runs_on(self, result.end - 1)

  Span { start: @first_at(Int(span.start) + 1) - 1, end: @first_at(Int(span.end)) }
}

// Returns what a footnote calls the days that it counts.
pub fn Schedule.days(self) -> Str {
  if self is :every_day { "days" } else { "working days" }
}
