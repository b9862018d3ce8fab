// Runs of whole days, by their dates. Every kind of period becomes a Span, so nothing after that
// needs its calendar. positions.stet has the same for a series' own days, which aren't dates.
import time { Date }

// The midnight that begins a day, in days since 1970-01-01. It runs from the start of the year 0000
// to the end of 9999.
pub const start_of_time = -719_528
pub const end_of_time = 2_932_897
pub type Boundary = Int where start_of_time <= it <= end_of_time

// The days from `start` up to, but not including, `end`.
pub data Span { start: Boundary, end: Boundary } where start < end

// No day is in two of the periods.
pub spec fn are_in_order(periods: [Span]) -> Bool {
  every j in 0..periods.size {
    every i in 0..j { periods[i].end <= periods[j].start }
  }
}

pub spec fn have_no_gap(periods: [Span]) -> Bool {
  every at in 1..periods.size { periods[at - 1].end == periods[at].start }
}

pub spec fn is_rising(boundaries: [Boundary]) -> Bool {
  every j in 0..boundaries.size {
    every i in 0..j { boundaries[i] < boundaries[j] }
  }
}

// Includes both dates. Returns none if they're the wrong way round.
pub fn Span.of_dates(first: Date, last: Date) -> Span? {
  claim (result is none) == (time.epoch_day(last) < time.epoch_day(first))
  claim if result is some(span) {
    span.start == time.epoch_day(first) and span.end == time.epoch_day(last) + 1
  }

  if last < first { return none }
  Span { start: first.day_number(), end: last.day_number() + 1 }
}

pub fn Span.first_day(self) -> Date {
  claim time.epoch_day(result) == @start

  Date.from_day_number(@start)
}

pub fn Span.last_day(self) -> Date {
  claim time.epoch_day(result) == @end - 1

  Date.from_day_number(@end - 1)
}
