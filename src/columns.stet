// One column of the table, whether it was declared or is a running total.
import ./cells { Cell }
import ./schedules { span_for }
import ./series { Series, is_cell_for }
import ./spans { Span }

// It has a cell for each of the table's rows. A running total has the same series as its total.
pub data Column { series: read Series, cells: List<Cell>, role: Role = :declared }

pub type Role =
  | declared                             // Each cell is the series, recast onto its row's period.
  | running_total(start: Int, end: Int)  // Just the rows in `start..end` have values.

pub spec fn is_column_for(column: Column, periods: [Span]) -> Bool {
  column.cells.size == periods.size
    and every at in 0..periods.size { is_cell_for(column.cells[at], column.series, periods[at]) }
}

pub spec fn is_filled_or_closed(cell: Cell, series: Series, period: Span) -> Bool {
  cell is not :missing(_) or span_for(series.schedule, period) is none
}

pub fn Column.recast(series: Series, periods: [Span]) -> Column {
  from series
  claim result.series == series and result.role is :declared and is_column_for(result, periods)

  Column { series, cells: periods.map(period => series.cell(period)) }
}

pub fn Column.heading(self) -> Text {
  match @role {
    :declared => @series.name
    :running_total(_, _) => "{@series.name} so far"
  }
}
