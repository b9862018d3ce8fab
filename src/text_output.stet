// Writes a chart's table and footnotes for a person to read.
import printf
import unicode { Align }
import unicode/wrapping
import ./amounts { Places }
import ./cells { Cell }
import ./charts { Chart, Column }
import ./footnotes
import ./input_errors { InputError }
import ./labels
import ./running_totals { RunningTotal, is_running_total_of }
import ./spans { Span }

const page_width = 80

// It applies to the rows from `first` to `last` of one column.
data Footnote { first: Int, last: Int, text: Text }

// The table and the notes below it, which grow a column at a time.
type Page {
  headings: List<Text>,
  alignments: List<Align> = [:left],
  rows: List<List<Text>>,  // Each begins with its label.
  notes: Text = "",
  last_number: Int = 0,
}

fn Page.new(chart: Chart) -> Page {
  rows: List<List<Text>> = chart.periods.map(period => [labels.write(chart.calendar, period)])
  Page { headings: [chart.calendar.name()], rows }
}

fn Page.add_column(
  edit self,
  heading: Str,
  shown: [Cell],
  places: Places,
  summary: Str,
  notes: [Footnote],
) {
  var marks: List<Text> = List.filled(@rows.size, "")
  @notes.add("\n" + paragraph("", summary))
  for note in notes {
    @last_number += 1
    for at in note.first..=note.last { marks[at] = "[{@last_number}]" }
    through = if note.last > note.first { " to {@rows[note.last][0]}" } else { "" }
    @notes.add(paragraph("  [{@last_number}] ", "{@rows[note.first][0]}{through}: {note.text}"))
  }

  @headings.append([heading, ""])
  @alignments.append([:right, :left])
  for at, cell in shown { @rows[at].append([cell_text(cell, places), marks[at]]) }
}

// A reader would take one of the declared columns for a running total.
spec fn has_ambiguous_heading(chart: Chart) -> Bool {
  any column in chart.columns {
    column.running is not none
      and any other in chart.columns { other.series.name == running_totals.heading(column.series) }
  }
}

pub fn write(chart: Chart) -> Text {
  claim fails == has_ambiguous_heading(chart)

  check_headings(chart)
  var page = Page(chart)
  for column in chart.columns {
    series = column.series
    notes = footnotes_of(column, chart.periods)
    page.add_column(series.name, column.cells, series.places, footnotes.summarize(column), notes)
    if column.running is some(running) {
      page.add_column(
        running_totals.heading(series),
        running.cells,
        series.places,
        footnotes.summarize_running(chart, series, running),
        running_footnotes_of(chart, column, running),
      )
    }
  }

  page.rows.insert(0, page.headings)
  has_estimates = chart.columns.any(column => column.cells.any(cell => cell is :estimate(_, _, _)))
  key = if has_estimates { "~ marks an estimate." } else { "No value is an estimate." }
  in_common = if chart.columns.size > 1 {
    paragraph("", footnotes.list_shared(chart.shared_boundaries))
  } else {
    ""
  }

  "{unicode.format_table(page.rows, page.alignments)}\n{key}\n{in_common}{page.notes}"
}

fn check_headings(chart: Chart) {
  for column in chart.columns {
    if column.running is none { continue }
    heading = running_totals.heading(column.series)
    if chart.columns.any(other => other.series.name == heading) {
      fail InputError {
        message: "the table would have two columns headed \"{heading}\", so rename the one in your file",
      }
    }
  }
}

fn cell_text(cell: Cell, places: Places) -> Text {
  // Every estimate is marked, and an empty cell never shows a number.
  claim if cell is :estimate(value, _, _) { result == "~" + amounts.grouped(value, places) }

  claim if cell is :exact(value) { result == amounts.grouped(value, places) }
  claim if cell is :missing(_) { result == "n/a" }

  match cell {
    :exact(value) => amounts.grouped(value, places)
    :estimate(value, _, _) => "~{amounts.grouped(value, places)}"
    :missing(_) => "n/a"
  }
}

// Each cell that isn't exact is under just one footnote, and that's its own explanation.
spec fn are_notes_for(notes: [Footnote], shown: [Cell], explain: fn(Int) -> Text?) -> Bool {
  (every note in notes {
    0 <= note.first <= note.last < shown.size
      and every row in note.first..note.last + 1 { explain(row) == note.text }
  })
    and (every j in 0..notes.size {
      every i in 0..j { notes[i].last < notes[j].first }
    })
    and every row, cell in shown {
      if cell is not :exact(_) {
        any note in notes { note.first <= row <= note.last }
      }
    }
}

fn footnotes_of(column: Column, periods: [Span]) -> List<Footnote> {
  claim are_notes_for(
    result,
    column.cells,
    row => footnotes.explain(column.series, periods[row], column.cells[row]),
  )

  var notes = List<Footnote>()
  for at, cell in column.cells {
    text = footnotes.explain(column.series, periods[at], cell) else continue
    add_note(edit notes, at, text)
  }

  notes
}

fn running_footnotes_of(chart: Chart, column: Column, running: RunningTotal) -> List<Footnote> {
  proved require is_running_total_of(running, column.series, chart.periods, column.cells)
  claim are_notes_for(
    result,
    running.cells,
    row => footnotes.explain_running(chart, column, running, row),
  )

  var notes = List<Footnote>()
  for at in 0..running.cells.size {
    text = footnotes.explain_running(chart, column, running, at) else continue
    add_note(edit notes, at, text)
  }

  notes
}

// Neighboring cells with the same explanation share a footnote.
fn add_note(edit notes: List<Footnote>, row: Int, take text: Text) {
  if notes.last() is some(above) and above.last == row - 1 and above.text == text {
    notes[notes.size - 1].last = row
  } else {
    notes.push(Footnote { first: row, last: row, text })
  }
}

// Wraps the text, with its later lines indented as far as `lead`.
fn paragraph(lead: Str, text: Str) -> Text {
  width = F64(page_width - lead.size)
  lines =
    wrapping.at_spaces(printf.replace_control_chars(text), width, word => F64(word.char_count()))
  "{lead}{lines.join("\n" + " ".repeat(lead.size))}\n"
}
