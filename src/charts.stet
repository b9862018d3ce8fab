// The finished table, before it's written in any format.
import ./boundaries
import ./calendars { Calendar }
import ./cells { Cell }
import ./series { Series }
import ./spans { Boundary, Span }

pub data Chart {
  calendar: Calendar,
  periods: List<Span>,
  columns: List<Column>,
  shared_boundaries: List<Boundary>,
}

// It has a cell for each of the chart's periods.
pub data Column { series: Series, cells: List<Cell> }

pub fn Chart.new(
  calendar: Calendar,
  take periods: List<Span>,
  take all_series: List<Series>,
) -> Chart {
  shared_boundaries = boundaries.shared_by(all_series)
  var columns = List<Column>()
  for series in take all_series {
    cells = periods.map(period => series.cell(period))
    columns.push(Column { series, cells })
  }

  Chart { calendar, periods, columns, shared_boundaries }
}
