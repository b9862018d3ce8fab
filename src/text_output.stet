// Writes a chart's table for a person to read.
import unicode { Align }
import ./amounts { Places }
import ./cells { Cell }
import ./charts { Chart }
import ./labels

pub fn write(chart: Chart) -> Text {
  var rows: List<List<Text>> = [
    [chart.calendar.name()] + chart.columns.map(column => column.series.name),
  ]
  for at, period in chart.periods {
    values = chart.columns.map(column => cell_text(column.cells[at], column.series.places))
    rows.push([labels.write(chart.calendar, period)] + values)
  }

  unicode.format_table(rows, [Align.left] + List.filled(chart.columns.size, Align.right))
}

fn cell_text(cell: Cell, places: Places) -> Text {
  match cell {
    :exact(value) => amounts.grouped(value, places)
    :estimate(value, _) => "~{amounts.grouped(value, places)}"
    :missing(_) => "n/a"
  }
}
