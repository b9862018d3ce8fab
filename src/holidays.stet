// Reads a file of closed days.
import ./row_readers { RowReader }
import ./spans { Span }

// The periods may be in any order, and may overlap.
pub data Holidays { file: Text, periods: List<Span> }

// Only the first column is read, so a row can have any number of other cells.
pub fn Holidays.parse(file: Str, text: Str) -> Holidays {
  var reader = RowReader(file, text), periods = List<Span>()
  while reader.next_row() is some(cells) { periods.push(reader.read_period(cells[0])) }

  Holidays { file, periods }
}
