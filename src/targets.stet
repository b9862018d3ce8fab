// Chooses the periods that become the table's rows.
part proofs/targets

import time { Date, epoch_day }
import ./boundaries { is_shared }
import ./calendars { Calendar, is_period_of }
import ./input_errors { InputError }
import ./labels
import ./schedules { position_of }
import ./series { Series, has_value_for }
import ./spans { Boundary, Span, are_in_order, have_no_gap }

pub type Target =
  | shared_periods  // They run from each shared boundary to the next, so nothing is estimated.
  | regular(Calendar)
  | listed(Ranges)

pub type Ranges { pub readonly periods: List<Span> }
  claim are_in_order(@periods)

pub Target is Shown, FromText {
  misfit = "must be like shared, day, week, week-ending-saturday, month, quarter, year, year-starting-july or 2024-01-01..2024-03-15, with commas between ranges, in order and not overlapping"

  fn text(self) -> Text {
    match self {
      :shared_periods => "shared"
      :regular(calendar) => calendar.name()
      :listed(ranges) => ranges.periods.map(period => labels.write(:ranges, period)).join(",")
    }
  }

  fn read(text: Str) -> Target? {
    if text == "shared" { return :shared_periods }
    calendar = Calendar.from_name(text) else return :listed(try read_list(text))
    if calendar is :ranges { none } else { :regular(calendar) }
  }
}

// Overlapping rows are refused, since the column's sum would count some days twice.
fn read_list(text: Str) -> Ranges? {
  var periods = List<Span>()
  for label in text.split(',') {
    period = try labels.read(:ranges, label)
    if periods.last() is some(previous) and previous.end > period.start { return none }
    periods.push(period)
  }

  Ranges { periods }
}

// Returns the calendar that labels the rows.
pub fn Target.calendar(self) -> Calendar {
  match self {
    :shared_periods | :listed(_) => :ranges
    :regular(calendar) => calendar
  }
}

pub spec fn is_unbroken(target: Target) -> Bool {
  if target is :listed(ranges) { have_no_gap(ranges.periods) }
}

// Returns the first days that the editor's own ranges leave between them.
pub fn Target.first_gap(self) -> Span? {
  claim (result is none) == is_unbroken(self)

  :listed(ranges) = self else return none
  periods = ranges.periods
  for at in 1..periods.size {
    if periods[at - 1].end < periods[at].start {
      return Span { start: periods[at - 1].end, end: periods[at].start }
    }
  }

  none
}

// The dates that the editor wants. It only leaves periods out, and never cuts one short.
pub data Window { from: Date?, until: Date? }

// The terms that the claims use. They call none of the code below.

spec fn is_in_window(period: Span, window: Window) -> Bool {
  (if window.from is some(from) { epoch_day(from) <= period.start })
    and (if window.until is some(until) { period.end - 1 <= epoch_day(until) })
}

// It runs from one shared boundary to the very next.
spec fn is_shared_period(all_series: [Series], period: Span) -> Bool {
  is_shared(all_series, period.start)
    and is_shared(all_series, period.end)
    and every boundary in period.start + 1..period.end { not is_shared(all_series, boundary) }
}

spec fn is_offered(period: Span, target: Target, all_series: [Series]) -> Bool {
  match target {
    :shared_periods => is_shared_period(all_series, period)
    :regular(calendar) => is_period_of(calendar, period)
    :listed(ranges) => ranges.periods.has(period)
  }
}

// It's one of the periods that the editor chose, and lies wholly within her dates.
pub spec fn is_asked_for(
  period: Span,
  target: Target,
  window: Window,
  all_series: [Series],
) -> Bool {
  is_offered(period, target, all_series) and is_in_window(period, window)
}

pub spec fn is_filled(period: Span, all_series: [Series]) -> Bool {
  any one in all_series { has_value_for(one, period) }
}

fn Window.holds(self, period: Span) -> Bool {
  claim result == is_in_window(period, self)

  if @from is some(from) and period.start < from.day_number() { return false }
  if @until is some(until) and period.end - 1 > until.day_number() { return false }
  true
}

// Returns the window's periods, from the first that any series has a value for to the last. Periods
// that the editor listed herself are kept even if they're empty.
pub fn Target.periods(self, window: Window, all_series: [Series]) -> List<Span> {
  // The rows are in order, and no day is in two. Only a gap in listed ranges can leave one here.
  claim if succeeds {
    are_in_order(result) and if is_unbroken(self) { have_no_gap(result) }
  }

  claim if succeeds {
    every period in result { is_asked_for(period, self, window, all_series) }
  }

  // No period that has a value is left out, and nor is one that she listed.
  claim every period: Span {
    if is_asked_for(period, self, window, all_series) {
      (if is_filled(period, all_series) { succeeds and result.has(period) })
        and (if succeeds and self is :listed(_) { result.has(period) })
    }
  }

  // The table is never blank, and only listed ranges can leave its first or last row blank.
  claim if succeeds {
    any period in result { is_filled(period, all_series) }
  }

  claim if succeeds and self is not :listed(_) {
    is_filled(result[0], all_series) and is_filled(result[result.size - 1], all_series)
  }

  var candidates = @offered_periods(all_series)
  spec offered = candidates
  candidates.retain(period => window.holds(period))
  prove candidates == offered.filter(period => is_in_window(period, window))
  proof window_keeps_a_run(offered, window)

  first = candidates.find_where(period => has_value(all_series, period)) else {
    within = if window.from is none and window.until is none { "" } else { " within those dates" }
    fail InputError { message: "no series has a value for a whole {@calendar().name()}{within}" }
  }

  if self is :listed(_) { return candidates }
  last = candidates.find_last_where(period => has_value(all_series, period))
    else panic("one was just found")
  proof trimming_keeps_the_filled(candidates, first, last, all_series)
  candidates[first..last + 1]
}

fn Target.offered_periods(self, all_series: [Series]) -> List<Span> {
  claim if succeeds {
    are_in_order(result) and if is_unbroken(self) { have_no_gap(result) }
  }

  claim if succeeds {
    every period in result { is_offered(period, self, all_series) }
  }

  claim every period: Span {
    if is_offered(period, self, all_series)
        and (self is :listed(_) or is_filled(period, all_series)) {
      succeeds and result.has(period)
    }
  }

  match self {
    :shared_periods => between_shared_boundaries(all_series)
    :regular(calendar) => calendar.periods_over(extent(all_series))
    :listed(ranges) => ranges.periods
  }
}

fn between_shared_boundaries(all_series: [Series]) -> List<Span> {
  claim if succeeds { are_in_order(result) and have_no_gap(result) }
  claim if succeeds {
    every period in result { is_shared_period(all_series, period) }
  }

  claim every period: Span {
    if is_shared_period(all_series, period) { succeeds and result.has(period) }
  }

  cuts = boundaries.shared_by(all_series)
  if cuts.size < 2 {
    fail InputError {
      message: "the series share no whole period, so choose periods to estimate, as in --to quarter",
    }
  }

  List.filled_by(cuts.size - 1, at => Span { start: cuts[at], end: cuts[at + 1] })
}

spec fn holds_figures_of(period: Span, series: Series) -> Bool {
  every figure in series.timeline.figures {
    position_of(series.schedule, period.start) <= figure.span.start
      and figure.span.end <= position_of(series.schedule, period.end)
  }
}

fn extent(all_series: [Series]) -> Span {
  claim every one in all_series { holds_figures_of(result, one) }

  extents = all_series.map(extent_of)
  Span {
    start: extents.map(period => period.start).min() else panic("a column was declared"),
    end: extents.map(period => period.end).max() else panic("a column was declared"),
  }
}

fn extent_of(series: Series) -> Span {
  claim holds_figures_of(result, series)

  series.schedule.period_of(series.timeline.extent() else panic("every series has a figure"))
}

fn has_value(all_series: [Series], period: Span) -> Bool {
  claim result == is_filled(period, all_series)

  all_series.any(one => one.cell(period) is not :missing(_))
}
