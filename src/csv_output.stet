// Writes a chart's table for a charting program or a spreadsheet. Each cell's status and footnote
// are in the columns beside it, so that they can't be separated from the number.
import csv
import ./amounts { Places }
import ./cells { Cell, value_if_within }
import ./charts { Chart }
import ./columns { Column }
import ./footnotes
import ./input_errors { InputError }
import ./labels

pub fn write(chart: Chart) -> Text {
  var top = csv.Writer.for_people(',', line_ending: :lf)
  top.write_row(heading_row(chart))

  // That writer guards against formulas, but quotes the whole of a row that has a negative number.
  // The other rows need no guard, as long as no note repeats any text of the editor's.
  var out = top.take_text()
  for at, period in chart.periods {
    var row: List<Text> = [
      labels.write(chart.calendar, period),
      "{period.first_day()}",
      "{period.last_day()}",
    ]
    for column in chart.columns { row.append(fields(chart, column, at)) }
    csv.add_exact_row(edit out, row, ',', line_ending: :lf)
  }

  out
}

fn heading_row(chart: Chart) -> List<Text> {
  // A program that finds a column by its heading can't get the wrong one.
  claim if succeeds {
    every j in 0..result.size {
      every i in 0..j { result[i] != result[j] }
    }
  }

  row: List<Text> =
    [chart.calendar.name(), "first day", "last day"] + chart.columns.flat_map(headings)
  for at, heading in row {
    if row[..at].has(heading) {
      fail InputError {
        message: "the CSV would have two columns headed \"{heading}\", so rename the one in your file",
      }
    }
  }

  row
}

spec fn is_declared_total(column: Column) -> Bool {
  column.role is :declared and column.series.kind is :total
}

spec fn width_of(column: Column) -> Int {
  if is_declared_total(column) { 5 } else { 3 }
}

// Says whether the column's values are also shown as an exact part and an apportioned part.
fn has_parts(column: Column) -> Bool { column.role is :declared and column.series.kind is :total }

fn headings(column: Column) -> List<Text> {
  claim result.size == width_of(column)

  name = column.heading()
  var names: List<Text> = [name, "{name} status"]
  if has_parts(column) {
    names.append(["{name} exact part", "{name} apportioned part"])
  }

  names + ["{name} note"]
}

fn fields(chart: Chart, column: Column, row: Int) -> List<Text> {
  proved require chart.columns.has(column), 0 <= row < column.cells.size

  // The fields line up with the headings, and an empty cell never shows a number.
  spec cell = column.cells[row]
  spec places = column.series.places
  claim result.size == width_of(column)
  claim (result[1] == "estimate") == (cell is :estimate(_, _, _))
  claim (result[1] == "exact") == (cell is :exact(_))
  claim result[0] == if cell.value() is some(value) { amounts.plain(value, places) } else { "" }

  // A total's exact part is its whole source periods, and the rest is shown as apportioned.
  claim if is_declared_total(column) and cell.value() is some(value) {
    exact = if cell is :estimate(_, span, sources) {
      sources.sum(figure => value_if_within(figure, span))
    } else {
      value
    }

    result[2] == amounts.plain(exact, places) and result[3] == amounts.plain(value - exact, places)
  }

  var texts = value_and_status(column.cells[row], column.series.places)
  if has_parts(column) { texts.append(parts(column.cells[row], column.series.places)) }
  texts + [footnotes.explain(chart, column, row) else ""]
}

fn value_and_status(cell: Cell, places: Places) -> List<Text> {
  match cell {
    :exact(value) => [amounts.plain(value, places), "exact"]
    :estimate(value, _, _) => [amounts.plain(value, places), "estimate"]
    :missing(_) => ["", "missing"]
  }
}

fn parts(cell: Cell, places: Places) -> List<Text> {
  match cell {
    :exact(value) => [amounts.plain(value, places), amounts.plain(0, places)]
    :estimate(value, span, sources) => {
      exact = cells.exact_part(sources, span)
      [amounts.plain(exact, places), amounts.plain(value - exact, places)]
    }
    :missing(_) => ["", ""]
  }
}
