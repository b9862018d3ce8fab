// The finished table, before it's written in any format.
import ./calendars { Calendar }
import ./cells { Cell }
import ./series { Series }
import ./spans { Span }

pub data Chart { calendar: Calendar, periods: List<Span>, columns: List<Column> }

// It has a cell for each of the chart's periods.
pub data Column { series: Series, cells: List<Cell> }

pub fn Chart.new(
  calendar: Calendar,
  take periods: List<Span>,
  take all_series: List<Series>,
) -> Chart {
  var columns = List<Column>()
  for series in take all_series {
    cells = periods.map(period => series.cell(period))
    columns.push(Column { series, cells })
  }

  Chart { calendar, periods, columns }
}
