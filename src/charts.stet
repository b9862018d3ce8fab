// The finished table, before it's written in any format.
part proofs/charts

import ./boundaries { is_shared }
import ./calendars { Calendar }
import ./cells { Cell, splits_any, value_if_within }
import ./running_totals { RunningTotal }
import ./schedules { position_of, span_for }
import ./series { Series, is_cell_for }
import ./spans { Boundary, Span, are_in_order, have_no_gap }

pub type Chart {
  pub readonly calendar: Calendar,
  pub readonly periods: List<Span>,
  pub readonly columns: List<Column>,
  pub readonly shared_boundaries: List<Boundary>,
}
  // No day is in two rows.
  claim are_in_order(@periods)

  // Each cell is its own column's series, recast onto its own row's period.
  claim every column in @columns { is_column_for(column, @periods) }

pub data Column { series: Series, cells: List<Cell>, running: RunningTotal? = none }

pub spec fn is_column_for(column: Column, periods: [Span]) -> Bool {
  column.cells.size == periods.size
    and every at in 0..periods.size { is_cell_for(column.cells[at], column.series, periods[at]) }
}

// The series that are named in `running_names` get running totals.
pub fn Chart.new(
  calendar: Calendar,
  take periods: List<Span>,
  take all_series: List<Series>,
  running_names: [Text] = [],
) -> Chart {
  proved require are_in_order(periods)
  claim result.calendar == calendar and result.periods == old periods
  claim result.columns.map(column => column.series) == old all_series
  claim every boundary: Boundary {
    result.shared_boundaries.has(boundary) == is_shared(old all_series, boundary)
  }

  shared_boundaries = boundaries.shared_by(all_series)
  var columns = List<Column>()
  for series in take all_series {
    cells = periods.map(period => series.cell(period))
    running = if running_names.has(series.name) {
      RunningTotal(series, periods, cells)
    } else {
      none
    }

    columns.push(Column { series, cells, running })
  }

  Chart { calendar, periods, columns, shared_boundaries }
}

spec fn is_filled_or_closed(cell: Cell, series: Series, period: Span) -> Bool {
  cell is not :missing(_) or span_for(series.schedule, period) is none
}

// Take any rows of a total, with no gap between them, whose two ends split no source period. If the
// only empty ones have no working day, they add up to exactly the source totals between those ends.
pub proof fn column_adds_up(chart: Chart, column: Column, first: Int, last: Int, whole: Span) {
  spec figures = column.series.timeline.figures

  require chart.columns.has(column), column.series.kind is :total
  require 0 <= first <= last < chart.periods.size, have_no_gap(chart.periods[first..last + 1])
  require whole.start == position_of(column.series.schedule, chart.periods[first].start)
  require whole.end == position_of(column.series.schedule, chart.periods[last].end)
  require not splits_any(figures, whole)
  require every at in first..last + 1 {
    is_filled_or_closed(column.cells[at], column.series, chart.periods[at])
  }

  claim column.cells[first..last + 1].sum(cell => cell.value() else 0)
    == figures.sum(figure => value_if_within(figure, whole))

  rows_add_up(column, chart.periods, first, last)
}

// Nothing is counted twice or made up: whatever the rows, a total with no losses in it never comes
// to more than its source.
pub proof fn column_never_exceeds_source(chart: Chart, column: Column) {
  spec figures = column.series.timeline.figures

  require chart.columns.has(column), column.series.kind is :total
  require figures.all(figure => figure.value >= 0)

  claim column.cells.sum(cell => cell.value() else 0) <= figures.sum(figure => figure.value)

  rows_never_exceed(column, chart.periods, chart.periods.size, spans.end_of_time)
}

pub spec fn has_no_estimate(chart: Chart) -> Bool {
  every column in chart.columns { column.cells.all(cell => cell is not :estimate(_, _)) }
}

pub proof fn shared_rows_have_no_estimate(chart: Chart) {
  spec all_series = chart.columns.map(column => column.series)
  spec are_shared = every period in chart.periods {
    is_shared(all_series, period.start) and is_shared(all_series, period.end)
  }

  claim if are_shared { has_no_estimate(chart) }

  // Both ends of every row are boundaries of every column's series.
  prove every column in chart.columns {
    every at in 0..chart.periods.size {
      if are_shared { column.cells[at] is not :estimate(_, _) }
    }
  }
}
