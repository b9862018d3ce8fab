// Chooses the periods that become the table's rows.
import time { Date }
import ./boundaries
import ./calendars { Calendar }
import ./labels
import ./series { Series }
import ./sheets { InputError }
import ./spans { Span }

pub type Target =
  | shared_periods  // They run from each shared boundary to the next, so nothing is estimated.
  | regular(Calendar)
  | listed(List<Span>)

pub Target is Shown, FromText {
  misfit = "must be like shared, day, week, week-ending-saturday, month, quarter, year, year-starting-july or 2024-01-01..2024-03-15, with commas between ranges, in order and not overlapping"

  fn text(self) -> Text {
    match self {
      :shared_periods => "shared"
      :regular(calendar) => calendar.name()
      :listed(periods) => periods.map(period => labels.write(:ranges, period)).join(",")
    }
  }

  fn read(text: Str) -> Target? {
    if text == "shared" { return :shared_periods }
    calendar = Calendar.from_name(text) else return :listed(try read_list(text))
    if calendar is :ranges { none } else { :regular(calendar) }
  }
}

// Overlapping rows are refused, since the column's sum would count some days twice.
fn read_list(text: Str) -> List<Span>? {
  var periods = List<Span>()
  for label in text.split(',') {
    period = try labels.read(:ranges, label)
    if periods.last() is some(previous) and previous.end > period.start { return none }
    periods.push(period)
  }

  periods
}

// Returns the calendar that labels the rows.
pub fn Target.calendar(self) -> Calendar {
  match self {
    :shared_periods | :listed(_) => :ranges
    :regular(calendar) => calendar
  }
}

// The dates that the editor wants. It only leaves periods out, and never cuts one short.
pub data Window { from: Date?, until: Date? }

fn Window.holds(self, period: Span) -> Bool {
  if @from is some(from) and period.first_day() < from { return false }
  if @until is some(until) and period.last_day() > until { return false }
  true
}

// Returns the window's periods, from the first that any series has a value for to the last. Periods
// that the editor listed herself are kept even if they're empty.
pub fn Target.periods(self, window: Window, all_series: [Series]) -> List<Span> {
  var candidates = match self {
    :shared_periods => between_shared_boundaries(all_series)
    :regular(calendar) => calendar.periods_over(extent(all_series))
    :listed(periods) => periods
  }

  candidates.retain(period => window.holds(period))

  first = candidates.find_where(period => has_value(all_series, period)) else {
    within = if window.from is none and window.until is none { "" } else { " within those dates" }
    fail InputError { message: "no series has a value for a whole {@calendar().name()}{within}" }
  }

  if self is :listed(_) { return candidates }
  last = candidates.find_last_where(period => has_value(all_series, period))
    else panic("one was just found")
  candidates[first..last + 1]
}

fn between_shared_boundaries(all_series: [Series]) -> List<Span> {
  cuts = boundaries.shared_by(all_series)
  if cuts.size < 2 {
    fail InputError {
      message: "the series share no whole period, so choose periods to estimate, as in --to quarter",
    }
  }

  List.filled_by(cuts.size - 1, at => Span { start: cuts[at], end: cuts[at + 1] })
}

fn extent(all_series: [Series]) -> Span {
  extents = all_series.filter_map(one => one.timeline.extent())
  Span {
    start: extents.map(span => span.start).min() else panic("every series has a figure"),
    end: extents.map(span => span.end).max() else panic("every series has a figure"),
  }
}

fn has_value(all_series: [Series], period: Span) -> Bool {
  all_series.any(one => one.cell(period) is not :missing(_))
}
