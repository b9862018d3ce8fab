// The finished table, before it's written in any format.
import ./boundaries
import ./calendars { Calendar }
import ./cells { Cell }
import ./series { Series, is_cell_for }
import ./spans { Boundary, Span }

pub type Chart {
  pub readonly calendar: Calendar,
  pub readonly periods: List<Span>,
  pub readonly columns: List<Column>,
  pub readonly shared_boundaries: List<Boundary>,
}
  // Each cell is its own column's series, recast onto its own row's period.
  claim every column in @columns { is_column_for(column, @periods) }

pub data Column { series: Series, cells: List<Cell> }

pub spec fn is_column_for(column: Column, periods: [Span]) -> Bool {
  column.cells.size == periods.size
    and every at in 0..periods.size { is_cell_for(column.cells[at], column.series, periods[at]) }
}

pub fn Chart.new(
  calendar: Calendar,
  take periods: List<Span>,
  take all_series: List<Series>,
) -> Chart {
  claim result.calendar == calendar and result.periods == old periods
  claim result.columns.map(column => column.series) == old all_series

  shared_boundaries = boundaries.shared_by(all_series)
  var columns = List<Column>()
  for series in take all_series {
    cells = periods.map(period => series.cell(period))
    columns.push(Column { series, cells })
  }

  Chart { calendar, periods, columns, shared_boundaries }
}
