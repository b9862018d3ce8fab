// Adds a column of totals up from the top of the table.
import ./cells { Cell, splits_any }
import ./charts { is_filled_or_closed }
import ./positions { PositionSpan }
import ./schedules { position_of }
import ./series { Series }
import ./spans { Span }
import ./timelines { Figure, Timeline, touches }

// It has a cell for each of the table's rows, and those in `start..end` have values.
pub data RunningTotal { start: Int, end: Int, cells: List<Cell> }

// The terms that the claims use. They call none of the code below.

// Returns the series' days from the start of one row to the end of another.
pub spec fn span_from(series: Series, first: Span, last: Span) -> PositionSpan? {
  start = position_of(series.schedule, first.start)
  end = position_of(series.schedule, last.end)
  if start < end { PositionSpan { start, end } } else { none }
}

// It's an estimate just when one of the span's two ends splits a source period. Only its first and
// last source can be split.
spec fn is_marked_by_ends(cell: Cell, figures: [Figure], span: PositionSpan) -> Bool {
  match cell {
    :missing(_) => false
    :exact(_) => not splits_any(figures, span)
    :estimate(_, own_span, sources) => own_span == span
      and splits_any(figures, span)
      and sources == figures.filter(figure => touches(figure, span))
      and sources.size > 0
      and every at in 1..sources.size - 1 { not splits_any([sources[at]], span) }
  }
}

// The rows run from the first value up to the first row after it that lacks a figure.
spec fn runs_to_first_gap(
  running: RunningTotal,
  series: Series,
  periods: [Span],
  totals: [Cell],
) -> Bool {
  start = running.start
  end = running.end
  0 <= start <= end <= totals.size
    and totals.size == periods.size
    and (every row in 0..start { totals[row] is :missing(_) })
    and (start == totals.size or totals[start] is not :missing(_))
    and (every row in start..end { is_filled_or_closed(totals[row], series, periods[row]) })
    and (end == totals.size or not is_filled_or_closed(totals[end], series, periods[end]))
}

spec fn is_sum_of(cell: Cell, series: Series, first: Span, last: Span, totals: [Cell]) -> Bool {
  cell.value() is some(value)
    and value == totals.sum(total => total.value() else 0)
    and span_from(series, first, last) is some(span)
    and is_marked_by_ends(cell, series.timeline.figures, span)
}

pub spec fn is_running_total_of(
  running: RunningTotal,
  series: Series,
  periods: [Span],
  totals: [Cell],
) -> Bool {
  start = running.start
  runs_to_first_gap(running, series, periods, totals)
    and running.cells.size == totals.size
    and every row, cell in running.cells {
      if start <= row < running.end {
        is_sum_of(cell, series, periods[start], periods[row], totals[start..row + 1])
      } else {
        cell is :missing(_)
      }
    }
}

// It starts at the first of `totals` that has a value. It ends at a row that lacks a day's figure,
// since going on would count that day as zero.
pub fn RunningTotal.new(series: Series, periods: [Span], totals: [Cell]) -> RunningTotal {
  from series
  proved require totals.size == periods.size
  claim is_running_total_of(result, series, periods, totals)

  start = totals.find_where(cell => cell is not :missing(_)) else totals.size
  var so_far = List.filled(totals.size, Cell.missing(0)), sum: i128 = 0, end = start
  while end < totals.size {
    invariant sum == totals[start..end].sum(total => total.value() else 0)
    invariant every row in start..end { is_filled_or_closed(totals[row], series, periods[row]) }
    invariant every row, cell in so_far {
      if start <= row < end {
        is_sum_of(cell, series, periods[start], periods[row], totals[start..row + 1])
      } else {
        cell is :missing(_)
      }
    }

    if totals[end].value() is some(value) {
      sum += value
    } else if series.schedule.span_of(periods[end]) is not none {
      break
    }

    so_far[end] = sum_cell(series.timeline, span_of_rows(series, periods, start, end), sum)
    end += 1
  }

  RunningTotal { start, end, cells: so_far }
}

pub fn heading(series: Series) -> Text { "{series.name} so far" }

// Returns the series' days of the rows from `start` to `last`.
fn span_of_rows(series: Series, periods: [Span], start: Int, last: Int) -> PositionSpan {
  claim result == span_from(series, periods[start], periods[last])

  period = Span { start: periods[start].start, end: periods[last].end }
  series.schedule.span_of(period) else panic("the starting row has a working day")
}

// The parts of a source period add up exactly, so a split between two of the rows doesn't matter.
// Only one at either end of `span` makes the sum an estimate.
fn sum_cell(timeline: Timeline, span: PositionSpan, sum: i128) -> Cell {
  claim result.value() == sum and is_marked_by_ends(result, timeline.figures, span)

  sources = timeline.during(span)
  first = sources[0]
  last = sources[sources.size - 1]
  if first.span.is_within(span) and last.span.is_within(span) { return :exact(sum) }
  :estimate(sum, span, sources)
}
