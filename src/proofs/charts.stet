// The lemmas that the claims in charts.stet need.
part of charts

spec fn built_up_by(series: Series, boundary: Boundary) -> Int {
  cells.built_up(series.timeline.figures, position_of(series.schedule, boundary))
}

// A row with no working day is empty, but nothing builds up in it.
proof fn cell_is_what_builds_up(series: Series, period: Span, cell: Cell) {
  require series.kind is :total, is_cell_for(cell, series, period)
  claim if is_filled_or_closed(cell, series, period) {
    (cell.value() else 0) == built_up_by(series, period.end) - built_up_by(series, period.start)
  }
}

proof fn rows_add_up(column: Column, periods: [Span], first: Int, last: Int) {
  require column.series.kind is :total, is_column_for(column, periods)
  require 0 <= first <= last < periods.size
  require every at in first..last { periods[at].end == periods[at + 1].start }
  require every at in first..last + 1 {
    is_filled_or_closed(column.cells[at], column.series, periods[at])
  }

  claim column.cells[first..last + 1].sum(cell => cell.value() else 0)
    == built_up_by(column.series, periods[last].end)
      - built_up_by(column.series, periods[first].start)
  decreases last - first

  cell_is_what_builds_up(column.series, periods[last], column.cells[last])
  if first < last { rows_add_up(column, periods, first, last - 1) }
}

// If no figure is a loss, then no rows, wherever they fall, add up to more than the source has
// built up by the end of the last.
proof fn rows_never_exceed(column: Column, periods: [Span], rows: Int, end: Boundary) {
  spec series = column.series
  spec figures = series.timeline.figures

  require series.kind is :total, figures.all(figure => figure.value >= 0)
  require is_column_for(column, periods), are_in_order(periods), 0 <= rows <= periods.size
  require rows == 0 or periods[rows - 1].end <= end

  claim column.cells[..rows].sum(cell => cell.value() else 0) <= built_up_by(series, end)
  claim built_up_by(series, end) <= figures.sum(figure => figure.value)

  decreases rows

  if rows > 0 {
    period = periods[rows - 1]
    rows_never_exceed(column, periods, rows - 1, period.start)
    cell_is_what_builds_up(series, period, column.cells[rows - 1])
    never_shrinks(series, period.start, period.end)
    never_shrinks(series, period.end, end)
  }
}

proof fn never_shrinks(series: Series, early: Boundary, late: Boundary) {
  spec figures = series.timeline.figures

  require figures.all(figure => figure.value >= 0), early <= late

  claim 0 <= built_up_by(series, early) <= built_up_by(series, late)
  claim built_up_by(series, late) <= figures.sum(figure => figure.value)

  cells.gains_only_build_up(
    figures,
    position_of(series.schedule, early),
    position_of(series.schedule, late),
  )
}
