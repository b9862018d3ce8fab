// The finished table, before it's written in any format.
part proofs/charts

import ./boundaries { is_shared }
import ./calendars { Calendar }
import ./cells { Cell, splits_any, value_if_within }
import ./columns { Column, is_column_for, is_filled_or_closed }
import ./positions { Position, PositionSpan }
import ./running_totals { is_running_total_of, span_from, with_running_total }
import ./schedules { position_of, span_for }
import ./series { Series, is_cell_for }
import ./spans { Boundary, Span, are_in_order, have_no_gap }

pub type Chart {
  pub readonly calendar: Calendar,
  pub readonly periods: List<Span>,
  pub readonly columns: List<Column>,
  pub readonly shared_boundaries: List<Boundary>,
}
  // No day is in two rows.
  claim are_in_order(@periods)

  // Each cell of a declared column is its series, recast onto its own row's period.
  claim every column in @columns {
    if column.role is :declared { is_column_for(column, @periods) }
  }

  // Any other column is the running total of the one before it.
  claim every at in 0..@columns.size { is_declared_or_running(@columns, at, @periods) }

// Only a declared total has a running total, and only if no day lies between two rows.
spec fn is_declared_or_running(columns: [Column], at: Int, periods: [Span]) -> Bool {
  columns.get(at) is some(column)
    and (column.role is :declared
      or (columns.get(at - 1) is some(total)
        and total.role is :declared
        and total.series.kind is :total
        and have_no_gap(periods)
        and is_running_total_of(column, total, periods)))
}

pub spec fn declared_series(columns: [Column]) -> [Series] {
  columns.filter(column => column.role is :declared).map(column => column.series)
}

// Just the declared columns that are named are followed by a running total.
pub spec fn has_running_totals_for(columns: [Column], names: [Text]) -> Bool {
  every at, column in columns {
    if column.role is :declared {
      names.has(column.series.name)
        == (columns.get(at + 1) is some(next) and next.role is not :declared)
    }
  }
}

// The series that are named in `running_names` get running totals.
pub fn Chart.new(
  calendar: Calendar,
  take periods: List<Span>,
  all_series: [Series],
  running_names: [Text] = [],
) -> Chart {
  from all_series
  proved require are_in_order(periods)
  proved require every series in all_series {
    if running_names.has(series.name) { series.kind is :total and have_no_gap(periods) }
  }

  claim result.calendar == calendar and result.periods == old periods
  claim declared_series(result.columns) == all_series
  claim has_running_totals_for(result.columns, running_names)
  claim every boundary: Boundary {
    result.shared_boundaries.has(boundary) == is_shared(all_series, boundary)
  }

  shared_boundaries = boundaries.shared_by(all_series)
  var columns = List<Column>()
  for series in all_series {
    column = Column.recast(series, periods)
    if running_names.has(series.name) {
      (total, running) = with_running_total(column, periods)
      columns.append([total, running])
    } else {
      columns.push(column)
    }
  }

  Chart { calendar, periods, columns, shared_boundaries }
}

// Take any rows of a total, with no gap between them, whose two ends split no source period. If the
// only empty ones have no working day, they add up to exactly the source totals between those ends.
pub proof fn column_adds_up(
  chart: Chart,
  column: Column,
  first: Int,
  last: Int,
  whole: PositionSpan,
) {
  spec figures = column.series.timeline.figures

  require chart.columns.has(column), column.role is :declared, column.series.kind is :total
  require 0 <= first <= last < chart.periods.size, have_no_gap(chart.periods[first..last + 1])
  require whole.start == position_of(column.series.schedule, chart.periods[first].start)
  require whole.end == position_of(column.series.schedule, chart.periods[last].end)
  require not splits_any(figures, whole)
  require every at in first..last + 1 {
    is_filled_or_closed(column.cells[at], column.series, chart.periods[at])
  }

  claim column.cells[first..last + 1].sum(cell => cell.value() else 0)
    == figures.sum(figure => value_if_within(figure, whole))

  rows_add_up(column, chart.periods, first, last)
}

// Nothing is counted twice or made up: whatever the rows, a total with no losses in it never comes
// to more than its source.
pub proof fn column_never_exceeds_source(chart: Chart, column: Column) {
  spec figures = column.series.timeline.figures

  require chart.columns.has(column), column.role is :declared, column.series.kind is :total
  require figures.all(figure => figure.value >= 0)

  claim column.cells.sum(cell => cell.value() else 0) <= figures.sum(figure => figure.value)

  rows_never_exceed(column, chart.periods, chart.periods.size, spans.end_of_time)
}

// In the next four rules, the column at `at` is a running total, so its total is at `at - 1`.

// From one row to the next, a running total changes by exactly the lower row's own value, or not at
// all if that row has no working day.
pub proof fn running_total_keeps_step(chart: Chart, at: Int, row: Int) {
  require 0 <= at < chart.columns.size, chart.columns[at].role is not :declared
  require 1 <= row < chart.periods.size

  spec running = chart.columns[at]
  claim if running.cells[row - 1].value() is some(above)
      and running.cells[row].value() is some(value) {
    if span_for(running.series.schedule, chart.periods[row]) is none {
      value == above
    } else {
      chart.columns[at - 1].cells[row].value() is some(own) and value == above + own
    }
  }
}

// Once it has started, a row with no working day has the value, status and sources of the one
// above.
pub proof fn closed_row_repeats(chart: Chart, at: Int, row: Int) {
  require 0 <= at < chart.columns.size

  spec running = chart.columns[at]

  require running.role is :running_total(start, _) and start < row < chart.periods.size
  require span_for(running.series.schedule, chart.periods[row]) is none

  claim running.cells[row] == running.cells[row - 1]
    or (running.cells[row] is :missing(_) and running.cells[row - 1] is :missing(_))
}

// A running total that's shown as exact owes nothing to apportioning or rounding. It's the sum of
// the source's own figures since its start.
pub proof fn exact_running_total_is_true(chart: Chart, at: Int, row: Int) {
  require 0 <= at < chart.columns.size, 0 <= row < chart.periods.size

  spec running = chart.columns[at]
  claim if running.role is :running_total(start, _) and running.cells[row] is :exact(value) {
    span_from(running.series, chart.periods[start], chart.periods[row]) is some(whole)
      and value == running.series.timeline.figures.sum(figure => value_if_within(figure, whole))
  }

  if running.role is :running_total(start, _)
      and running.cells[row] is :exact(_)
      and span_from(running.series, chart.periods[start], chart.periods[row]) is some(whole) {
    column_adds_up(chart, chart.columns[at - 1], start, row, whole)
  }
}

// A running total never counts a day with no figure as zero, whether it's in a row or between two.
pub proof fn running_total_skips_no_day(chart: Chart, at: Int, row: Int, day: Position) {
  require 0 <= at < chart.columns.size, 0 <= row < chart.periods.size

  spec running = chart.columns[at]
  spec schedule = running.series.schedule

  require running.role is :running_total(start, _)
    and running.cells[row] is not :missing(_)
    and position_of(schedule, chart.periods[start].start) <= day
  require day < position_of(schedule, chart.periods[row].end)

  claim any figure in running.series.timeline.figures { figure.span.start <= day < figure.span.end }

  decreases row

  if day < position_of(schedule, chart.periods[row].start) {
    running_total_skips_no_day(chart, at, row - 1, day)
  } else if span_for(schedule, chart.periods[row]) is some(span) {
    cells.no_day_is_left_out(running.series.timeline, span, day)
  }
}

pub spec fn has_no_estimate(chart: Chart) -> Bool {
  every column in chart.columns { column.cells.all(cell => cell is not :estimate(_, _, _)) }
}

pub proof fn shared_rows_have_no_estimate(chart: Chart) {
  spec all_series = declared_series(chart.columns)
  spec are_shared = every period in chart.periods {
    is_shared(all_series, period.start) and is_shared(all_series, period.end)
  }

  claim if are_shared { has_no_estimate(chart) }

  // Both ends of every row are boundaries of every column's series.
  prove every column in chart.columns { all_series.has(column.series) }
}
