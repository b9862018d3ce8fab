// Reads a CSV file whose first column has periods, and whose other columns have series. Its cells
// stay as text until a column is declared.
import csv
import ./amounts { Amount }
import ./calendars { Calendar }
import ./input_errors { error_at }
import ./row_readers { RowReader }
import ./spans { Span }

pub type Sheet {
  pub readonly file: Text,
  pub readonly calendar: Calendar,
  pub readonly columns: List<Text>,
  // The same headings as recast's CSV meant them: untrimmed, and without the apostrophes that guard
  // against formulas. It gives one to "+5% status", but none to "+5%".
  pub readonly unescaped: List<Text>,
  pub readonly rows: List<Row>,
}

pub data Row { line: Int, period: Span, cells: List<Text> }

pub fn Sheet.parse(file: Str, text: Str) -> Sheet {
  var reader = RowReader(file, text), rows = List<Row>()
  width = reader.headings.size
  while reader.next_row() is some(cells) {
    line = reader.line()

    // An unquoted 1,234 makes an extra cell, and would otherwise be read as 1.
    if cells.size != width {
      fail error_at(file, line, "expected {width} cells, but found {cells.size}")
    }

    rows.push(Row { line, period: reader.read_period(cells[0]), cells: cells[1..] })
  }

  unescaped = reader.untrimmed_headings[1..].map(heading => csv.unescape_formula(heading))
  Sheet { file, calendar: reader.calendar, columns: reader.headings[1..], unescaped, rows }
}

// The number in a cell, for claims to use. It's read with `Amount.parse`, which is only tested.
pub spec fn amount_in(row: Row, column: Int) -> Amount? {
  opaque

  if row.cells.get(column) is some(cell) and Amount.parse(cell) returns amount {
    amount
  } else {
    none
  }
}
