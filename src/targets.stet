// Chooses the periods that become the table's rows.
import ./calendars { Calendar }
import ./series { Series }
import ./spans { Span }

// Returns the calendar's periods, from the first that any series has a value for to the last.
pub fn periods(calendar: Calendar, all_series: [Series]) -> List<Span> {
  extents = all_series.filter_map(one => one.timeline.extent())
  start = extents.map(extent => extent.start).min() else return []
  end = extents.map(extent => extent.end).max() else return []
  without_empty_ends(calendar.periods_over(Span { start, end }), all_series)
}

fn without_empty_ends(candidates: [Span], all_series: [Series]) -> List<Span> {
  first = candidates.find_where(period => has_value(all_series, period)) else return []
  last = candidates.find_last_where(period => has_value(all_series, period)) else return []
  candidates[first..last + 1]
}

fn has_value(all_series: [Series], period: Span) -> Bool {
  all_series.any(one => one.cell(period) is not :missing(_))
}
