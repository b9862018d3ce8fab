// Short ways to write spans, figures and series in tests.
import time
import ./amounts { Places }
import ./declarations { find_series }
import ./positions { Position, PositionSpan }
import ./schedules { Schedule, WorkingDays }
import ./series { Declaration, Kind, Series }
import ./sheets { Sheet }
import ./spans { Boundary, Span }
import ./timelines { Figure, Timeline, Units }

pub fn numbered_days(start: Boundary, end: Boundary) -> Span { Span { start, end } }

pub fn span(start: Int, end: Int) -> PositionSpan {
  PositionSpan { start: Position(start), end: Position(end) }
}

// It's for a series that runs every day, whose positions are its dates.
pub fn figure(start: Boundary, end: Boundary, value: Units) -> Figure {
  Figure { period: numbered_days(start, end), span: span(start, end), value }
}

pub fn date(text: Str) -> time.Date { time.Date.parse(text) else panic("that's a date") }

pub fn dates(first: Str, last: Str) -> Span {
  Span.of_dates(date(first), date(last)) else panic("the dates are in order")
}

pub fn monday_to_friday() -> Schedule {
  :working(Frozen.of(WorkingDays(schedules.saturday_and_sunday, [])))
}

pub fn series_of(kind: Kind, figures: [Figure]) -> Series {
  Series {
    name: "A",
    kind,
    file: "a.csv",
    calendar: :ranges,
    places: 0,
    timeline: Timeline(figures),
  }
}

// Reads the text as a.csv, and declares its first column after the periods.
pub fn read_series(
  kind: Kind,
  text: Str,
  schedule: Schedule = :every_day,
  min_places: Places = 0,
) -> Series {
  sheet = Sheet.parse("a.csv", text)
  declared = Declaration { name: sheet.columns[0], kind, schedule }
  find_series([sheet], [declared], min_places)[0]
}

// Returns the message that `read_series` fails with, or "accepted".
pub fn refusal(text: Str, kind: Kind = :total, schedule: Schedule = :every_day) -> Text {
  _ = read_series(kind, text, schedule) catch e { return e.message }
  "accepted"
}
