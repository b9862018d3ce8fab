// Chooses the periods that become the table's rows.
import ./boundaries
import ./calendars { Calendar }
import ./series { Series }
import ./sheets { InputError }
import ./spans { Span }

pub type Target =
  | shared_periods  // They run from each shared boundary to the next, so nothing is estimated.
  | regular(Calendar)

pub Target is Shown, FromText {
  misfit = "must be like shared, day, week, week-ending-saturday, month, quarter, year or year-starting-july"

  fn text(self) -> Text {
    match self {
      :shared_periods => "shared"
      :regular(calendar) => calendar.name()
    }
  }

  fn read(text: Str) -> Target? {
    if text == "shared" { return :shared_periods }
    calendar = try Calendar.from_name(text)
    if calendar is :ranges { none } else { :regular(calendar) }
  }
}

// Returns the calendar that labels the rows.
pub fn Target.calendar(self) -> Calendar {
  match self {
    :shared_periods => :ranges
    :regular(calendar) => calendar
  }
}

// Returns the periods from the first that any series has a value for to the last.
pub fn Target.periods(self, all_series: [Series]) -> List<Span> {
  candidates = match self {
    :shared_periods => between_shared_boundaries(all_series)
    :regular(calendar) => calendar.periods_over(extent(all_series))
  }

  first = candidates.find_where(period => has_value(all_series, period))
    else fail InputError { message: "no series has a value for a whole {@calendar().name()}" }
  last = candidates.find_last_where(period => has_value(all_series, period))
    else panic("one was just found")
  candidates[first..last + 1]
}

fn between_shared_boundaries(all_series: [Series]) -> List<Span> {
  cuts = boundaries.shared_by(all_series)
  if cuts.size < 2 {
    fail InputError {
      message: "the series share no whole period, so choose periods to estimate, as in --to quarter",
    }
  }

  List.filled_by(cuts.size - 1, at => Span { start: cuts[at], end: cuts[at + 1] })
}

fn extent(all_series: [Series]) -> Span {
  extents = all_series.filter_map(one => one.timeline.extent())
  Span {
    start: extents.map(span => span.start).min() else panic("every series has a figure"),
    end: extents.map(span => span.end).max() else panic("every series has a figure"),
  }
}

fn has_value(all_series: [Series], period: Span) -> Bool {
  all_series.any(one => one.cell(period) is not :missing(_))
}
