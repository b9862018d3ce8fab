// Short ways to write spans and timelines in tests.
import time
import ./schedules { Schedule, WorkingDays }
import ./spans { Boundary, Span }
import ./timelines { Figure, Timeline, Units }

pub fn span(start: Boundary, end: Boundary) -> Span { Span { start, end } }

pub fn figure(start: Boundary, end: Boundary, value: Units) -> Figure {
  Figure { period: span(start, end), span: span(start, end), value }
}

pub fn date(text: Str) -> time.Date { time.Date.parse(text) else panic("that's a date") }

pub fn dates(first: Str, last: Str) -> Span {
  Span.of_dates(date(first), date(last)) else panic("the dates are in order")
}

pub fn monday_to_friday() -> Schedule {
  :working(Frozen.of(WorkingDays(schedules.saturday_and_sunday, [])))
}
