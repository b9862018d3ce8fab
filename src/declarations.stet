// Finds each declared column in the sheets, and makes a series of it.
import ./amounts { Places }
import ./entries { Entry, are_in_date_order, finest_places, has_figure, read_entries }
import ./faults { has_marked_estimate, loses_a_total, refuse_faults }
import ./input_errors { InputError }
import ./schedules { Schedule, span_for }
import ./series { Declaration, Series }
import ./sheets { Row, Sheet, amount_in }
import ./timelines { Figure, Timeline }

// The terms that the claims use. They call none of the code below.

spec fn is_kept(row: Row, column: Int, schedule: Schedule) -> Bool {
  has_figure(row, column) and span_for(schedule, row.period) is not none
}

spec fn is_figure_of(
  figure: Figure,
  row: Row,
  column: Int,
  places: Int,
  schedule: Schedule,
) -> Bool {
  has_figure(row, column)
    and amount_in(row, column) is some(amount)
    and figure.period == row.period
    and figure.span == span_for(schedule, row.period)
    and amount.places <= places
    and figure.value == amounts.scaled(amount, places)
}

// Every number in the column is a figure for its row's period, with no digit lost, unless that has
// no working day. There are no other figures, so an empty cell is never a zero. Footnotes go by the
// sheet's file and calendar.
spec fn is_read_from(series: Series, sheet: Sheet, column: Int) -> Bool {
  figures = series.timeline.figures
  series.file == sheet.file
    and series.calendar == sheet.calendar
    and (every figure in figures {
      any row in sheet.rows {
        is_figure_of(figure, row, column, series.places, series.schedule)
      }
    })
    and every row in sheet.rows {
      if is_kept(row, column, series.schedule) {
        any figure in figures {
          is_figure_of(figure, row, column, series.places, series.schedule)
        }
      }
    }
}

// A series' figures are all taken as exact, so its file can't mark any of them as an estimate. Any
// total that's left out is zero.
pub spec fn is_declared(series: Series, sheets: [Sheet], declared: Declaration) -> Bool {
  series.name == declared.name
    and series.kind == declared.kind
    and series.schedule == declared.schedule
    and any sheet in sheets {
      any column, heading in sheet.columns {
        heading == declared.name
          and is_read_from(series, sheet, column)
          and not has_marked_estimate(sheet, column)
          and not loses_a_total(sheet, column, declared)
      }
    }
}

spec fn are_declared(
  all_series: [Series],
  sheets: [Sheet],
  declarations: [Declaration],
  min_places: Int,
) -> Bool {
  all_series.size == declarations.size and every at, one in all_series {
    is_declared(one, sheets, declarations[at]) and one.places >= min_places
  }
}

// Reads the declared columns, in the order of their declarations. Of the other columns, only their
// statuses are read.
pub fn find_series(
  sheets: [Sheet],
  declarations: [Declaration],
  min_places: Places,
) -> List<Series> {
  claim if succeeds { are_declared(result, sheets, declarations, min_places) }
  claim if succeeds {
    every j in 0..result.size {
      every i in 0..j { result[i].name != result[j].name }
    }
  }

  refuse_faults(sheets, declarations)
  var found = List<Series>()
  for declared in declarations {
    if found.any(earlier => earlier.name == declared.name) {
      fail InputError { message: "\"{declared.name}\" is declared twice" }
    }

    (sheet, column) = locate(sheets, declared.name)
    found.push(make_series(sheets[sheet], column, declared, min_places))
  }

  for sheet in sheets {
    if not found.any(one => sheet.columns.has(one.name)) {
      fail InputError {
        message: "no column of {sheet.file} is declared with --total, --average or --snapshot",
      }
    }
  }

  found
}

// Returns the positions of the sheet and the column that have this heading.
fn locate(sheets: [Sheet], name: Str) -> (Int, Int) {
  claim if succeeds {
    sheets.get(result.0) is some(sheet) and sheet.columns.get(result.1) == name
  }

  var matches = List<(Int, Int)>()
  for at, sheet in sheets {
    for column, heading in sheet.columns {
      if heading == name { matches.push((at, column)) }
    }
  }

  match matches {
    [only] => only
    [] => {
      known = sheets.flat_map(sheet => sheet.columns.map(heading => "\"{heading}\""))
      choices = if known.is_empty() { "none after the periods" } else { known.join(", ") }
      fail InputError { message: "no column is headed \"{name}\". The files have {choices}" }
    }
    else => {
      files = matches.map(((at, _)) => sheets[at].file).join(", ")
      fail InputError {
        message: "more than one column is headed \"{name}\" (in {files}), so rename one",
      }
    }
  }
}

// Leaves out the figures that have no working day. The rest are counted in the finest place that
// any of them uses, or in `min_places`.
fn make_series(sheet: Sheet, column: Int, declared: Declaration, min_places: Places) -> Series {
  claim if succeeds {
    result.name == declared.name
      and result.kind == declared.kind
      and result.schedule == declared.schedule
  }

  claim if succeeds {
    is_read_from(result, sheet, column) and result.places >= min_places
  }

  Declaration { name, kind, schedule } = declared
  var entries = read_entries(sheet, column, min_places)
  read_count = entries.size
  entries.retain(entry => schedule.span_of(entry.period) is not none)
  if entries.is_empty() {
    fail InputError {
      message: "{sheet.file}: \"{name}\" has no figures for a period with a working day",
    }
  }

  places = finest_places(entries, min_places)
  timeline = make_timeline(entries, places, schedule)
  left_out = read_count - entries.size
  Series {
    name,
    kind,
    file: sheet.file,
    calendar: sheet.calendar,
    places,
    timeline,
    schedule,
    left_out,
  }
}

fn make_timeline(entries: [Entry], places: Places, schedule: Schedule) -> Timeline {
  proved require are_in_date_order(entries)
  claim result.figures.size == entries.size and every at, figure in result.figures {
    figure.period == entries[at].period
      and figure.span == span_for(schedule, figure.period)
      and figure.value == amounts.scaled(entries[at].amount, places)
  }

  figures = entries.map(entry => Figure {
    period: entry.period,
    span: schedule.span_of(entry.period) else panic("the others were left out"),
    value: entry.amount.units_in(places) else panic("it fit in at least this many places"),
  })

  // Periods that are in order keep that order once the closed days are taken out.
  proof schedules.positions_never_fall(schedule)
  Timeline(figures)
}
