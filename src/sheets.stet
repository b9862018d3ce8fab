// Reads a CSV file whose first column has periods, and whose other columns have series.
import csv
import ./amounts { Amount, Places }
import ./calendars { Calendar }
import ./faults { has_marked_estimate, loses_a_total, refuse_faults }
import ./input_errors { InputError, error_at }
import ./labels
import ./row_readers { RowReader }
import ./schedules { Schedule, span_for }
import ./series { Declaration, Series }
import ./spans { Span }
import ./timelines { Figure, Timeline }

pub type Sheet {
  pub readonly file: Text,
  pub readonly calendar: Calendar,
  pub readonly columns: List<Text>,
  // The same headings as recast's CSV meant them: untrimmed, and without the apostrophes that guard
  // against formulas. It gives one to "+5% status", but none to "+5%".
  pub readonly unescaped: List<Text>,
  pub readonly rows: List<Row>,
}

pub data Row { line: Int, period: Span, cells: List<Text> }

pub fn Sheet.parse(file: Str, text: Str) -> Sheet {
  var reader = RowReader(file, text), rows = List<Row>()
  width = reader.headings.size
  while reader.next_row() is some(cells) {
    line = reader.line()

    // An unquoted 1,234 makes an extra cell, and would otherwise be read as 1.
    if cells.size != width {
      fail error_at(file, line, "expected {width} cells, but found {cells.size}")
    }

    rows.push(Row { line, period: reader.read_period(cells[0]), cells: cells[1..] })
  }

  unescaped = reader.untrimmed_headings[1..].map(heading => csv.unescape_formula(heading))
  Sheet { file, calendar: reader.calendar, columns: reader.headings[1..], unescaped, rows }
}

// The terms that the claims use. They read a cell with `is_no_figure` and `Amount.parse`, which are
// only tested.

spec fn has_figure(row: Row, column: Int) -> Bool {
  row.cells.get(column) is some(cell) and not is_no_figure(cell)
}

pub spec fn amount_in(row: Row, column: Int) -> Amount? {
  opaque

  if row.cells.get(column) is some(cell) and Amount.parse(cell) returns amount {
    amount
  } else {
    none
  }
}

spec fn is_kept(row: Row, column: Int, schedule: Schedule) -> Bool {
  has_figure(row, column) and span_for(schedule, row.period) is not none
}

spec fn is_figure_of(
  figure: Figure,
  row: Row,
  column: Int,
  places: Int,
  schedule: Schedule,
) -> Bool {
  has_figure(row, column)
    and amount_in(row, column) is some(amount)
    and figure.period == row.period
    and figure.span == span_for(schedule, row.period)
    and amount.places <= places
    and figure.value == amounts.scaled(amount, places)
}

// Every number in the column is a figure for its row's period, with no digit lost, unless that has
// no working day. There are no other figures, so an empty cell is never a zero. Footnotes go by the
// sheet's file and calendar.
spec fn is_read_from(series: Series, sheet: Sheet, column: Int) -> Bool {
  figures = series.timeline.figures
  series.file == sheet.file
    and series.calendar == sheet.calendar
    and (every figure in figures {
      any row in sheet.rows {
        is_figure_of(figure, row, column, series.places, series.schedule)
      }
    })
    and every row in sheet.rows {
      if is_kept(row, column, series.schedule) {
        any figure in figures {
          is_figure_of(figure, row, column, series.places, series.schedule)
        }
      }
    }
}

// A series' figures are all taken as exact, so its file can't mark any of them as an estimate. Any
// total that's left out is zero.
pub spec fn is_declared(series: Series, sheets: [Sheet], declared: Declaration) -> Bool {
  series.name == declared.name
    and series.kind == declared.kind
    and series.schedule == declared.schedule
    and any sheet in sheets {
      any column, heading in sheet.columns {
        heading == declared.name
          and is_read_from(series, sheet, column)
          and not has_marked_estimate(sheet, column)
          and not loses_a_total(sheet, column, declared)
      }
    }
}

spec fn are_declared(
  all_series: [Series],
  sheets: [Sheet],
  declarations: [Declaration],
  min_places: Int,
) -> Bool {
  all_series.size == declarations.size and every at, one in all_series {
    is_declared(one, sheets, declarations[at]) and one.places >= min_places
  }
}

// Reads the declared columns, in the order of their declarations. Of the other columns, only their
// statuses are read.
pub fn find_series(
  sheets: [Sheet],
  declarations: [Declaration],
  min_places: Places,
) -> List<Series> {
  claim if succeeds { are_declared(result, sheets, declarations, min_places) }
  claim if succeeds {
    every j in 0..result.size {
      every i in 0..j { result[i].name != result[j].name }
    }
  }

  refuse_faults(sheets, declarations)
  var found = List<Series>()
  for declared in declarations {
    if found.any(earlier => earlier.name == declared.name) {
      fail InputError { message: "\"{declared.name}\" is declared twice" }
    }

    (sheet, column) = locate(sheets, declared.name)

    // A figure is checked as usual, even if it's about to be left out.
    if declared.schedule is :working(_) {
      _ = sheets[sheet].series(column, Declaration { ..declared, schedule: :every_day }, min_places)
    }

    found.push(sheets[sheet].series(column, declared, min_places))
  }

  for sheet in sheets {
    if not found.any(one => sheet.columns.has(one.name)) {
      fail InputError {
        message: "no column of {sheet.file} is declared with --total, --average or --snapshot",
      }
    }
  }

  found
}

// Returns the positions of the sheet and the column that have this heading.
fn locate(sheets: [Sheet], name: Str) -> (Int, Int) {
  claim if succeeds {
    sheets.get(result.0) is some(sheet) and sheet.columns.get(result.1) == name
  }

  var matches = List<(Int, Int)>()
  for at, sheet in sheets {
    for column, heading in sheet.columns {
      if heading == name { matches.push((at, column)) }
    }
  }

  match matches {
    [only] => only
    [] => {
      known = sheets.flat_map(sheet => sheet.columns.map(heading => "\"{heading}\""))
      choices = if known.is_empty() { "none after the periods" } else { known.join(", ") }
      fail InputError { message: "no column is headed \"{name}\". The files have {choices}" }
    }
    else => {
      files = matches.map(((at, _)) => sheets[at].file).join(", ")
      fail InputError {
        message: "more than one column is headed \"{name}\" (in {files}), so rename one",
      }
    }
  }
}

fn is_no_figure(cell: Str) -> Bool { cell.lower_ascii() is "" | "na" | "n/a" }

spec fn are_amounts_of(found: [(Int, Span, Amount)], rows: [Row], column: Int) -> Bool {
  found.size == rows.size and every at, row in rows {
    found[at].1 == row.period and amount_in(row, column) == found[at].2
  }
}

// Leaves out the figures that have no working day. The rest are counted in the finest place that
// any of them uses, or in `min_places`.
fn Sheet.series(self, column: Int, declared: Declaration, min_places: Places) -> Series {
  claim if succeeds {
    result.name == declared.name
      and result.kind == declared.kind
      and result.schedule == declared.schedule
  }

  claim if succeeds {
    is_read_from(result, self, column) and result.places >= min_places
  }

  Declaration { name, kind, schedule } = declared
  var found = List<(Int, Span, Amount)>(), places = min_places, left_out = 0
  for done, row in @rows {
    invariant places >= min_places and every entry in found { entry.2.places <= places }
    invariant are_amounts_of(
      found,
      @rows[..done].filter(one => is_kept(one, column, schedule)),
      column,
    )

    cell = row.cells[column]
    if is_no_figure(cell) { continue }
    if schedule.span_of(row.period) is none {
      left_out += 1
      continue
    }

    amount = Amount.parse(cell) catch e {
      problem = match e {
        :not_a_number => "isn't a number like -1234.5. Leave the cell empty if there's no figure"
        :too_many_digits => "has more than {amounts.max_digits} digits"
      }

      fail error_at(@file, row.line, "\"{cell}\" {problem}")
    }

    found.push((row.line, row.period, amount))
    places = max(places, amount.places)
  }

  if found.is_empty() {
    when = if left_out > 0 { " for a period with a working day" } else { "" }
    fail InputError { message: "{@file}: \"{name}\" has no figures{when}" }
  }

  figures = found.map(((line, period, amount)) => {
    value = amount.units_in(places) else fail error_at(
      @file,
      line,
      "with {places.with_noun("decimal place", "decimal places")}, \"{name}\" has more than {amounts.max_digits} digits",
    )
    span = schedule.span_of(period) else panic("the others were left out")
    Figure { period, span, value }
  })

  spec filled = @rows.filter(one => is_kept(one, column, schedule))
  prove are_amounts_of(found, filled, column)
  prove figures.size == filled.size
  prove every at, figure in figures { is_figure_of(figure, filled[at], column, places, schedule) }
  timeline = Timeline(figures) catch overlap {
    earlier = labels.describe(@calendar, overlap.earlier)
    later = labels.describe(@calendar, overlap.later)
    problem = if earlier == later {
      "two figures for {earlier}"
    } else {
      "figures for {earlier} and {later}, which overlap"
    }

    fail InputError { message: "{@file}: \"{name}\" has {problem}" }
  }

  Series { name, kind, file: @file, calendar: @calendar, places, timeline, schedule, left_out }
}
