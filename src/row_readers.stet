// Reads the rows of a CSV file whose first column has periods, whether it has figures or holidays.
import csv
import unicode
import ./calendars { Calendar }
import ./input_errors { InputError, error_at }
import ./labels
import ./spans { Span }

pub type RowReader {
  pub readonly calendar: Calendar,
  pub readonly headings: List<Text>,
  pub readonly untrimmed_headings: List<Text>,
  file: Str,
  source: csv.Reader,
}

// Reads the row of headings, whose first one names the calendar.
pub fn RowReader.new(file: Str, text: Str) -> RowReader {
  var source = csv.reader(text, ',')
  headings = next_cells(file, edit source) else fail InputError { message: "{file} is empty" }
  calendar = Calendar.from_name(headings[0]) else fail error_at(
    file,
    source.line,
    "the first heading is \"{headings[0]}\", but it has to name the periods, as in: {calendars.choices}",
  )

  RowReader { calendar, headings, untrimmed_headings: source.row, file, source }
}

// Returns the cells of the next row below the headings. Two ditto marks are the quotes around one
// cell, so a cell is refused if it would hide a row that starts between them.
pub fn RowReader.next_row(edit self) -> List<Text>? {
  cells = try next_cells(@file, edit @source)

  // These are the untrimmed cells, since trimming can take away a line break.
  for at, cell in @source.row {
    label = hidden_label(@calendar, cell) else continue
    fail error_at(
      @file,
      @line() + @source.row[..at].sum(earlier => earlier.count("\n")),
      "a quote opens a cell that would hide the row for {label}, so remove the quote if it's a ditto mark",
    )
  }

  cells
}

// Returns the line on which the latest row starts.
pub fn RowReader.line(self) -> Int { @source.line }

// `label` is the latest row's first cell.
pub fn RowReader.read_period(self, label: Str) -> Span {
  labels.read(@calendar, label) else fail error_at(
    @file,
    @line(),
    "\"{label}\" isn't clearly a {@calendar.name()}: {labels.hint(@calendar)}",
  )
}

// Returns the trimmed cells of the next row that has anything in it.
fn next_cells(file: Str, edit source: csv.Reader) -> List<Text>? {
  loop {
    has_row = source.next() catch e { fail error_at(file, e.line, "{e.kind.message()}") }
    if not has_row { return none }
    cells = source.row.map(cell => copy unicode.trim(cell))
    if cells.any(cell => not cell.is_empty()) { return cells }
  }
}

const line_breaks = ascii_set("\r\n")

// Looks for a line of the cell, after its first, that starts with a period's label and a comma.
fn hidden_label(calendar: Calendar, cell: Str) -> Str? {
  first_break = try cell.find_in(line_breaks)
  for line in cell[first_break..].split_in(line_breaks) {
    (start, some(_)) = line.cut(',') else continue
    label = unicode.trim(start)
    if labels.read(calendar, label) is not none { return label }
  }

  none
}
