// Writes a chart's table for a charting program or a spreadsheet. Each cell's status and footnote
// are in the columns beside it, so that they can't be separated from the number.
import csv
import ./amounts { Places }
import ./cells { Cell, value_if_within }
import ./charts { Chart, Column }
import ./footnotes
import ./input_errors { InputError }
import ./labels
import ./running_totals { RunningTotal, is_running_total_of }
import ./series { Series }
import ./spans { Span }

pub fn write(chart: Chart) -> Text {
  var top = csv.Writer.for_people(',', line_ending: :lf)
  top.write_row(heading_row(chart))

  // That writer guards against formulas, but quotes the whole of a row that has a negative number.
  // The other rows need no guard, as long as no note repeats any text of the editor's.
  var out = top.take_text()
  for at, period in chart.periods {
    var row: List<Text> = [
      labels.write(chart.calendar, period),
      "{period.first_day()}",
      "{period.last_day()}",
    ]
    for column in chart.columns {
      row.append(fields(column.series, period, column.cells[at]))
      if column.running is some(running) { row.append(running_fields(chart, column, running, at)) }
    }

    csv.add_exact_row(edit out, row, ',', line_ending: :lf)
  }

  out
}

fn heading_row(chart: Chart) -> List<Text> {
  // A program that finds a column by its heading can't get the wrong one.
  claim if succeeds {
    every j in 0..result.size {
      every i in 0..j { result[i] != result[j] }
    }
  }

  row: List<Text> = [chart.calendar.name(), "first day", "last day"]
    + chart.columns.flat_map(column => headings(column.series) + running_headings(column))
  for at, heading in row {
    if row[..at].has(heading) {
      fail InputError {
        message: "the CSV would have two columns headed \"{heading}\", so rename the one in your file",
      }
    }
  }

  row
}

spec fn width_of(series: Series) -> Int {
  if series.kind is :total { 5 } else { 3 }
}

fn headings(series: Series) -> List<Text> {
  claim result.size == width_of(series)

  name = series.name
  var names: List<Text> = [name, "{name} status"]
  if series.kind is :total {
    names.append(["{name} exact part", "{name} apportioned part"])
  }

  names + ["{name} note"]
}

fn fields(series: Series, period: Span, cell: Cell) -> List<Text> {
  // The fields line up with the headings, and an empty cell never shows a number.
  claim result.size == width_of(series)
  claim (result[1] == "estimate") == (cell is :estimate(_, _, _))
  claim (result[1] == "exact") == (cell is :exact(_))
  claim result[0]
    == if cell.value() is some(value) { amounts.plain(value, series.places) } else { "" }

  // A total's exact part is its whole source periods, and the rest is shown as apportioned.
  claim if series.kind is :total and cell.value() is some(value) {
    exact = if cell is :estimate(_, span, sources) {
      sources.sum(figure => value_if_within(figure, span))
    } else {
      value
    }

    result[2] == amounts.plain(exact, series.places)
      and result[3] == amounts.plain(value - exact, series.places)
  }

  places = series.places
  var row = value_and_status(cell, places)
  if series.kind is :total {
    row.append(match cell {
      :exact(value) => [amounts.plain(value, places), amounts.plain(0, places)]
      :estimate(value, span, sources) => {
        exact = cells.exact_part(sources, span)
        [amounts.plain(exact, places), amounts.plain(value - exact, places)]
      }
      :missing(_) => ["", ""]
    })
  }

  row + [footnotes.explain(series, period, cell) else ""]
}

fn running_headings(column: Column) -> List<Text> {
  claim result.size == if column.running is none { 0 } else { 3 }

  if column.running is none { return [] }
  name = running_totals.heading(column.series)
  [name, "{name} status", "{name} note"]
}

fn running_fields(chart: Chart, column: Column, running: RunningTotal, row: Int) -> List<Text> {
  proved require is_running_total_of(running, column.series, chart.periods, column.cells)
  proved require 0 <= row < running.cells.size

  // The fields line up with the headings, and an empty cell never shows a number.
  spec cell = running.cells[row]
  claim result.size == 3
  claim (result[1] == "estimate") == (cell is :estimate(_, _, _))
  claim (result[1] == "exact") == (cell is :exact(_))
  claim result[0]
    == if cell.value() is some(value) { amounts.plain(value, column.series.places) } else { "" }

  note = footnotes.explain_running(chart, column, running, row) else ""
  value_and_status(running.cells[row], column.series.places) + [note]
}

fn value_and_status(cell: Cell, places: Places) -> List<Text> {
  match cell {
    :exact(value) => [amounts.plain(value, places), "exact"]
    :estimate(value, _, _) => [amounts.plain(value, places), "estimate"]
    :missing(_) => ["", "missing"]
  }
}
