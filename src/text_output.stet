// Writes a chart's table and footnotes for a person to read.
import printf
import unicode { Align }
import unicode/wrapping
import ./amounts { Places }
import ./cells { Cell }
import ./charts { Chart, Column }
import ./footnotes
import ./labels
import ./spans { Span }

const page_width = 80

// It applies to the rows from `first` to `last` of one column.
data Footnote { first: Int, last: Int, text: Text }

pub fn write(chart: Chart) -> Text {
  row_labels = chart.periods.map(period => labels.write(chart.calendar, period))
  var headings: List<Text> = [chart.calendar.name()], alignments: List<Align> = [:left]
  var rows: List<List<Text>> = row_labels.map(label => [label])
  var notes = "", number = 0
  for column in chart.columns {
    var marks: List<Text> = List.filled(rows.size, "")
    notes.add("\n" + paragraph("", footnotes.summarize(column)))
    for note in footnotes_of(column, chart.periods) {
      number += 1
      for at in note.first..=note.last { marks[at] = "[{number}]" }
      through = if note.last > note.first { " to {row_labels[note.last]}" } else { "" }
      notes.add(paragraph("  [{number}] ", "{row_labels[note.first]}{through}: {note.text}"))
    }

    headings.append([column.series.name, ""])
    alignments.append([:right, :left])
    for at, cell in column.cells {
      rows[at].append([cell_text(cell, column.series.places), marks[at]])
    }
  }

  rows.insert(0, headings)
  has_estimates = chart.columns.any(column => column.cells.any(cell => cell is :estimate(_, _)))
  key = if has_estimates { "~ marks an estimate." } else { "No value is an estimate." }
  in_common = if chart.columns.size > 1 {
    paragraph("", footnotes.list_shared(chart.shared_boundaries))
  } else {
    ""
  }

  "{unicode.format_table(rows, alignments)}\n{key}\n{in_common}{notes}"
}

fn cell_text(cell: Cell, places: Places) -> Text {
  // Every estimate is marked, and an empty cell never shows a number.
  claim if cell is :estimate(value, _) { result == "~" + amounts.grouped(value, places) }

  claim if cell is :exact(value) { result == amounts.grouped(value, places) }
  claim if cell is :missing(_) { result == "n/a" }

  match cell {
    :exact(value) => amounts.grouped(value, places)
    :estimate(value, _) => "~{amounts.grouped(value, places)}"
    :missing(_) => "n/a"
  }
}

spec fn is_note_for(text: Text, column: Column, periods: [Span], row: Int) -> Bool {
  opaque

  column.cells.get(row) is some(cell)
    and periods.get(row) is some(period)
    and footnotes.explain(column.series, period, cell) == text
}

spec fn are_notes_for(notes: [Footnote], column: Column, periods: [Span], rows: Int) -> Bool {
  (every note in notes {
    0 <= note.first <= note.last < rows
      and every row in note.first..note.last + 1 { is_note_for(note.text, column, periods, row) }
  })
    and (every j in 0..notes.size {
      every i in 0..j { notes[i].last < notes[j].first }
    })
    and every row, cell in column.cells {
      if row < rows and cell is not :exact(_) {
        any note in notes { note.first <= row <= note.last }
      }
    }
}

// Neighboring cells with the same explanation share a footnote.
fn footnotes_of(column: Column, periods: [Span]) -> List<Footnote> {
  // Each cell that isn't exact is under just one footnote, and that's its own explanation.
  claim are_notes_for(result, column, periods, column.cells.size)

  var notes = List<Footnote>()
  for at, cell in column.cells {
    text = footnotes.explain(column.series, periods[at], cell) else continue
    if notes.last() is some(above) and above.last == at - 1 and above.text == text {
      notes[notes.size - 1].last = at
    } else {
      notes.push(Footnote { first: at, last: at, text })
    }
  }

  notes
}

// Wraps the text, with its later lines indented as far as `lead`.
fn paragraph(lead: Str, text: Str) -> Text {
  width = F64(page_width - lead.size)
  lines =
    wrapping.at_spaces(printf.replace_control_chars(text), width, word => F64(word.char_count()))
  "{lead}{lines.join("\n" + " ".repeat(lead.size))}\n"
}
