// Writes a chart's table and footnotes for a person to read.
import printf
import unicode { Align }
import unicode/wrapping
import ./amounts { Places }
import ./cells { Cell }
import ./charts { Chart }
import ./columns { Column }
import ./footnotes
import ./input_errors { InputError }
import ./labels

const page_width = 80

// It applies to the rows from `first` to `last` of one column.
data Footnote { first: Int, last: Int, text: Text }

// The table and the notes below it, which grow a column at a time.
type Page {
  headings: List<Text>,
  alignments: List<Align> = [:left],
  rows: List<List<Text>>,  // Each begins with its label.
  notes: Text = "",
  last_number: Int = 0,
}

fn Page.new(chart: Chart) -> Page {
  rows: List<List<Text>> = chart.periods.map(period => [labels.write(chart.calendar, period)])
  Page { headings: [chart.calendar.name()], rows }
}

fn Page.add_column(edit self, column: Column, summary: Str, notes: [Footnote]) {
  var marks: List<Text> = List.filled(@rows.size, "")
  @notes.add("\n" + paragraph("", summary))
  for note in notes {
    @last_number += 1
    for at in note.first..=note.last { marks[at] = "[{@last_number}]" }
    through = if note.last > note.first { " to {@rows[note.last][0]}" } else { "" }
    @notes.add(paragraph("  [{@last_number}] ", "{@rows[note.first][0]}{through}: {note.text}"))
  }

  @headings.append([column.heading(), ""])
  @alignments.append([:right, :left])
  for at, cell in column.cells {
    @rows[at].append([cell_text(cell, column.series.places), marks[at]])
  }
}

// A reader would take one of the declared columns for a running total.
spec fn has_ambiguous_heading(chart: Chart) -> Bool {
  any column in chart.columns {
    column.role is not :declared and any other in chart.columns {
      other.role is :declared and other.series.name == column.heading()
    }
  }
}

pub fn write(chart: Chart) -> Text {
  claim fails == has_ambiguous_heading(chart)

  check_headings(chart)
  var page = Page(chart)
  for column in chart.columns {
    page.add_column(column, footnotes.summarize(chart, column), footnotes_of(chart, column))
  }

  page.rows.insert(0, page.headings)
  has_estimates = chart.columns.any(column => column.cells.any(cell => cell is :estimate(_, _, _)))
  key = if has_estimates { "~ marks an estimate." } else { "No value is an estimate." }
  in_common = if chart.columns.count(column => column.role is :declared) > 1 {
    paragraph("", footnotes.list_shared(chart.shared_boundaries))
  } else {
    ""
  }

  "{unicode.format_table(page.rows, page.alignments)}\n{key}\n{in_common}{page.notes}"
}

fn check_headings(chart: Chart) {
  var declared = Set<Text>()
  for done, column in chart.columns {
    invariant every name: Text {
      declared.has(name) == any other in chart.columns[..done] {
        other.role is :declared and other.series.name == name
      }
    }

    if column.role is :declared { declared.add(column.series.name) }
  }

  for column in chart.columns {
    if column.role is :declared { continue }
    heading = column.heading()
    if declared.has(heading) {
      fail InputError {
        message: "the table would have two columns headed \"{heading}\", so rename the one in your file",
      }
    }
  }
}

fn cell_text(cell: Cell, places: Places) -> Text {
  // Every estimate is marked, and an empty cell never shows a number.
  claim if cell is :estimate(value, _, _) { result == "~" + amounts.grouped(value, places) }

  claim if cell is :exact(value) { result == amounts.grouped(value, places) }
  claim if cell is :missing(_) { result == "n/a" }

  match cell {
    :exact(value) => amounts.grouped(value, places)
    :estimate(value, _, _) => "~{amounts.grouped(value, places)}"
    :missing(_) => "n/a"
  }
}

// Each cell that isn't exact is under just one footnote, and that's its own explanation.
spec fn are_notes_for(notes: [Footnote], shown: [Cell], explain: fn(Int) -> Text?) -> Bool {
  (every note in notes {
    0 <= note.first <= note.last < shown.size
      and every row in note.first..note.last + 1 { explain(row) == note.text }
  })
    and (every j in 0..notes.size {
      every i in 0..j { notes[i].last < notes[j].first }
    })
    and every row, cell in shown {
      if cell is not :exact(_) {
        any note in notes { note.first <= row <= note.last }
      }
    }
}

fn footnotes_of(chart: Chart, column: Column) -> List<Footnote> {
  proved require chart.columns.has(column)
  claim are_notes_for(result, column.cells, row => footnotes.explain(chart, column, row))

  var notes = List<Footnote>()
  for row in 0..column.cells.size {
    text = footnotes.explain(chart, column, row) else continue
    add_note(edit notes, row, text)
  }

  notes
}

// Neighboring cells with the same explanation share a footnote.
fn add_note(edit notes: List<Footnote>, row: Int, take text: Text) {
  if notes.last() is some(above) and above.last == row - 1 and above.text == text {
    notes[notes.size - 1].last = row
  } else {
    notes.push(Footnote { first: row, last: row, text })
  }
}

// Wraps the text, with its later lines indented as far as `lead`.
fn paragraph(lead: Str, text: Str) -> Text {
  width = F64(page_width - lead.size)
  lines =
    wrapping.at_spaces(printf.replace_control_chars(text), width, word => F64(word.char_count()))
  "{lead}{lines.join("\n" + " ".repeat(lead.size))}\n"
}
