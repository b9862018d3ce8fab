// The finished table, before it's written in any format.
part proofs/charts

import ./boundaries { is_shared }
import ./calendars { Calendar }
import ./cells { Cell, splits_any, value_if_within }
import ./positions { Position, PositionSpan }
import ./running_totals { RunningTotal, is_running_total_of, span_from }
import ./schedules { position_of, span_for }
import ./series { Series, is_cell_for }
import ./spans { Boundary, Span, are_in_order, have_no_gap }

pub type Chart {
  pub readonly calendar: Calendar,
  pub readonly periods: List<Span>,
  pub readonly columns: List<Column>,
  pub readonly shared_boundaries: List<Boundary>,
}
  // No day is in two rows.
  claim are_in_order(@periods)

  // Each cell is its own column's series, recast onto its own row's period.
  claim every column in @columns { is_column_for(column, @periods) }

  // Only a total has a running total, and only if no day lies between two rows.
  claim every column in @columns {
    if column.running is some(running) {
      column.series.kind is :total
        and have_no_gap(@periods)
        and is_running_total_of(running, column.series, @periods, column.cells)
    }
  }

pub data Column { series: read Series, cells: List<Cell>, running: RunningTotal? = none }

pub spec fn is_column_for(column: Column, periods: [Span]) -> Bool {
  column.cells.size == periods.size
    and every at in 0..periods.size { is_cell_for(column.cells[at], column.series, periods[at]) }
}

// The series that are named in `running_names` get running totals.
pub fn Chart.new(
  calendar: Calendar,
  take periods: List<Span>,
  all_series: [Series],
  running_names: [Text] = [],
) -> Chart {
  from all_series
  proved require are_in_order(periods)
  proved require every series in all_series {
    if running_names.has(series.name) { series.kind is :total and have_no_gap(periods) }
  }

  claim every column in result.columns {
    (column.running is not none) == running_names.has(column.series.name)
  }

  claim result.calendar == calendar and result.periods == old periods
  claim result.columns.map(column => column.series) == all_series
  claim every boundary: Boundary {
    result.shared_boundaries.has(boundary) == is_shared(all_series, boundary)
  }

  shared_boundaries = boundaries.shared_by(all_series)
  var columns = List<Column>()
  for series in all_series {
    cells = periods.map(period => series.cell(period))
    running = if running_names.has(series.name) {
      RunningTotal(series, periods, cells)
    } else {
      none
    }

    columns.push(Column { series, cells, running })
  }

  Chart { calendar, periods, columns, shared_boundaries }
}

pub spec fn is_filled_or_closed(cell: Cell, series: Series, period: Span) -> Bool {
  cell is not :missing(_) or span_for(series.schedule, period) is none
}

// Take any rows of a total, with no gap between them, whose two ends split no source period. If the
// only empty ones have no working day, they add up to exactly the source totals between those ends.
pub proof fn column_adds_up(
  chart: Chart,
  column: Column,
  first: Int,
  last: Int,
  whole: PositionSpan,
) {
  spec figures = column.series.timeline.figures

  require chart.columns.has(column), column.series.kind is :total
  require 0 <= first <= last < chart.periods.size, have_no_gap(chart.periods[first..last + 1])
  require whole.start == position_of(column.series.schedule, chart.periods[first].start)
  require whole.end == position_of(column.series.schedule, chart.periods[last].end)
  require not splits_any(figures, whole)
  require every at in first..last + 1 {
    is_filled_or_closed(column.cells[at], column.series, chart.periods[at])
  }

  claim column.cells[first..last + 1].sum(cell => cell.value() else 0)
    == figures.sum(figure => value_if_within(figure, whole))

  rows_add_up(column, chart.periods, first, last)
}

// Nothing is counted twice or made up: whatever the rows, a total with no losses in it never comes
// to more than its source.
pub proof fn column_never_exceeds_source(chart: Chart, column: Column) {
  spec figures = column.series.timeline.figures

  require chart.columns.has(column), column.series.kind is :total
  require figures.all(figure => figure.value >= 0)

  claim column.cells.sum(cell => cell.value() else 0) <= figures.sum(figure => figure.value)

  rows_never_exceed(column, chart.periods, chart.periods.size, spans.end_of_time)
}

// From one row to the next, a running total changes by exactly the lower row's own value, or not at
// all if that row has no working day.
pub proof fn running_total_keeps_step(
  chart: Chart,
  column: Column,
  running: RunningTotal,
  row: Int,
) {
  require chart.columns.has(column), column.running == running, 1 <= row < chart.periods.size

  claim if running.cells[row - 1].value() is some(above)
      and running.cells[row].value() is some(value) {
    if span_for(column.series.schedule, chart.periods[row]) is none {
      value == above
    } else {
      column.cells[row].value() is some(own) and value == above + own
    }
  }
}

// Once it has started, a row with no working day has the value, status and sources of the one
// above.
pub proof fn closed_row_repeats(chart: Chart, column: Column, running: RunningTotal, row: Int) {
  require chart.columns.has(column), column.running == running
  require 0 <= running.start < row < chart.periods.size
  require span_for(column.series.schedule, chart.periods[row]) is none

  claim running.cells[row] == running.cells[row - 1]
    or (running.cells[row] is :missing(_) and running.cells[row - 1] is :missing(_))
}

// A running total that's shown as exact owes nothing to apportioning or rounding. It's the sum of
// the source's own figures since its start.
pub proof fn exact_running_total_is_true(
  chart: Chart,
  column: Column,
  running: RunningTotal,
  row: Int,
) {
  require chart.columns.has(column), column.running == running, 0 <= row < chart.periods.size

  claim if running.cells[row] is :exact(value) {
    span_from(column.series, chart.periods[running.start], chart.periods[row]) is some(whole)
      and value == column.series.timeline.figures.sum(figure => value_if_within(figure, whole))
  }

  if running.cells[row] is :exact(_)
      and span_from(column.series, chart.periods[running.start], chart.periods[row])
        is some(whole) {
    column_adds_up(chart, column, running.start, row, whole)
  }
}

// A running total never counts a day with no figure as zero, whether it's in a row or between two.
pub proof fn running_total_skips_no_day(
  chart: Chart,
  column: Column,
  running: RunningTotal,
  row: Int,
  day: Position,
) {
  spec schedule = column.series.schedule

  require chart.columns.has(column), column.running == running, 0 <= row < chart.periods.size
  require running.cells[row] is not :missing(_)
  require position_of(schedule, chart.periods[running.start].start) <= day
  require day < position_of(schedule, chart.periods[row].end)

  claim any figure in column.series.timeline.figures { figure.span.start <= day < figure.span.end }

  decreases row

  if day < position_of(schedule, chart.periods[row].start) {
    running_total_skips_no_day(chart, column, running, row - 1, day)
  } else if span_for(schedule, chart.periods[row]) is some(span) {
    cells.no_day_is_left_out(column.series.timeline, span, day)
  }
}

pub spec fn has_no_estimate(chart: Chart) -> Bool {
  every column in chart.columns {
    column.cells.all(cell => cell is not :estimate(_, _, _))
      and if column.running is some(running) {
        running.cells.all(cell => cell is not :estimate(_, _, _))
      }
  }
}

pub proof fn shared_rows_have_no_estimate(chart: Chart) {
  spec all_series = chart.columns.map(column => column.series)
  spec are_shared = every period in chart.periods {
    is_shared(all_series, period.start) and is_shared(all_series, period.end)
  }

  claim if are_shared { has_no_estimate(chart) }

  // Both ends of every row are boundaries of every column's series.
  prove every column in chart.columns {
    every at in 0..chart.periods.size {
      if are_shared { column.cells[at] is not :estimate(_, _, _) }
    }
  }
}
