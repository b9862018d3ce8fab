// Adds a column of totals up from the top of the table.
import ./cells { Cell, splits_any }
import ./columns { Column, is_filled_or_closed }
import ./positions { PositionSpan }
import ./schedules { position_of }
import ./series { Series }
import ./spans { Span }
import ./timelines { Figure, Timeline, touches }

// The terms that the claims use. They call none of the code below.

// Returns the series' days from the start of one row to the end of another.
pub spec fn span_from(series: Series, first: Span, last: Span) -> PositionSpan? {
  start = position_of(series.schedule, first.start)
  end = position_of(series.schedule, last.end)
  if start < end { PositionSpan { start, end } } else { none }
}

// It's an estimate just when one of the span's two ends splits a source period. Only its first and
// last source can be split.
spec fn is_marked_by_ends(cell: Cell, figures: [Figure], span: PositionSpan) -> Bool {
  match cell {
    :missing(_) => false
    :exact(_) => not splits_any(figures, span)
    :estimate(_, own_span, sources) => own_span == span
      and splits_any(figures, span)
      and sources == figures.filter(figure => touches(figure, span))
      and sources.size > 0
      and every at in 1..sources.size - 1 { not splits_any([sources[at]], span) }
  }
}

// The rows run from the total's first value up to the first row after it that lacks a figure.
spec fn runs_to_first_gap(start: Int, end: Int, total: Column, periods: [Span]) -> Bool {
  totals = total.cells
  0 <= start <= end <= totals.size
    and totals.size == periods.size
    and (every row in 0..start { totals[row] is :missing(_) })
    and (start == totals.size or totals[start] is not :missing(_))
    and (every row in start..end { is_filled_or_closed(totals[row], total.series, periods[row]) })
    and (end == totals.size or not is_filled_or_closed(totals[end], total.series, periods[end]))
}

spec fn is_sum_of(cell: Cell, series: Series, first: Span, last: Span, totals: [Cell]) -> Bool {
  cell.value() is some(value)
    and value == totals.sum(total => total.value() else 0)
    and span_from(series, first, last) is some(span)
    and is_marked_by_ends(cell, series.timeline.figures, span)
}

// Above its start, it has the total's own empty cells, so that it has their notes too.
spec fn are_sums_of(sums: [Cell], start: Int, end: Int, total: Column, periods: [Span]) -> Bool {
  sums.size == total.cells.size and every row, cell in sums {
    if row < start {
      cell == total.cells[row]
    } else if row < end {
      is_sum_of(cell, total.series, periods[start], periods[row], total.cells[start..row + 1])
    } else {
      cell is :missing(_)
    }
  }
}

pub spec fn is_running_total_of(running: Column, total: Column, periods: [Span]) -> Bool {
  running.series == total.series
    and running.role is :running_total(start, end)
    and runs_to_first_gap(start, end, total, periods)
    and are_sums_of(running.cells, start, end, total, periods)
}

// Returns the total, and then its running total. That starts at the total's first value, and ends
// at a row that lacks a day's figure, since going on would count that day as zero.
pub fn with_running_total(take total: Column, periods: [Span]) -> (Column, Column) {
  from total
  proved require total.cells.size == periods.size
  claim result.0 == old total and is_running_total_of(result.1, result.0, periods)

  series = total.series
  totals = total.cells
  start = totals.find_where(cell => cell is not :missing(_)) else totals.size
  var so_far = copy totals[..start], sum: i128 = 0, end = start
  so_far.grow_to(totals.size, Cell.missing(0))
  while end < totals.size {
    invariant sum == totals[start..end].sum(cell => cell.value() else 0)
    invariant every row in start..end { is_filled_or_closed(totals[row], series, periods[row]) }
    invariant are_sums_of(so_far, start, end, total, periods)

    if totals[end].value() is some(value) {
      sum += value
    } else if series.schedule.span_of(periods[end]) is not none {
      break
    }

    so_far[end] = sum_cell(series.timeline, span_of_rows(series, periods, start, end), sum)
    end += 1
  }

  (total, Column { series, cells: so_far, role: :running_total(start, end) })
}

// Returns the series' days of the rows from `start` to `last`.
fn span_of_rows(series: Series, periods: [Span], start: Int, last: Int) -> PositionSpan {
  claim result == span_from(series, periods[start], periods[last])

  period = Span { start: periods[start].start, end: periods[last].end }
  series.schedule.span_of(period) else panic("the starting row has a working day")
}

// The parts of a source period add up exactly, so a split between two of the rows doesn't matter.
// Only one at either end of `span` makes the sum an estimate.
fn sum_cell(timeline: Timeline, span: PositionSpan, sum: i128) -> Cell {
  claim result.value() == sum and is_marked_by_ends(result, timeline.figures, span)

  sources = timeline.during(span)
  first = sources[0]
  last = sources[sources.size - 1]
  if first.span.is_within(span) and last.span.is_within(span) { return :exact(sum) }
  :estimate(sum, span, sources)
}
