// Reads and checks the numbers in one column of a sheet. Working days play no part here, so a
// figure is checked in the same way even if it's about to be left out.
import ./amounts { Amount, Places }
import ./input_errors { InputError, error_at }
import ./labels
import ./sheets { Row, Sheet, amount_in }
import ./spans { Span }

// A number as its file has it.
pub data Entry { line: Int, period: Span, amount: Amount }

data Overlap { earlier: Span, later: Span }

// The terms that the claims use. They read a cell with `is_no_figure` and `Amount.parse`, which are
// only tested.

pub spec fn has_figure(row: Row, column: Int) -> Bool {
  row.cells.get(column) is some(cell) and not is_no_figure(cell)
}

spec fn is_entry_of(entry: Entry, row: Row, column: Int) -> Bool {
  has_figure(row, column) and entry.period == row.period and amount_in(row, column) == entry.amount
}

spec fn are_entries_of(entries: [Entry], rows: [Row], column: Int) -> Bool {
  (every entry in entries {
    any row in rows { is_entry_of(entry, row, column) }
  })
    and every row in rows {
      if has_figure(row, column) {
        any entry in entries { is_entry_of(entry, row, column) }
      }
    }
}

pub spec fn are_in_date_order(entries: [Entry]) -> Bool {
  every j in 0..entries.size {
    every i in 0..j { entries[i].period.end <= entries[j].period.start }
  }
}

spec fn share_a_day(one: Entry, other: Entry) -> Bool {
  one.period.start < other.period.end and other.period.start < one.period.end
}

// There's at least one entry, and each can be counted in the `finest_places` of them all.
pub fn read_entries(sheet: Sheet, column: Int, min_places: Places) -> List<Entry> {
  claim if succeeds {
    are_entries_of(result, sheet.rows, column) and are_in_date_order(result)
  }

  name = sheet.columns[column]
  var entries = parse_column(sheet, column)
  if entries.is_empty() {
    fail InputError { message: "{sheet.file}: \"{name}\" has no figures" }
  }

  places = finest_places(entries, min_places)
  if entries.first_where(entry => entry.amount.units_in(places) is none) is some(too_long) {
    fail error_at(
      sheet.file,
      too_long.line,
      "with {places.with_noun("decimal place", "decimal places")}, \"{name}\" has more than {amounts.max_digits} digits",
    )
  }

  sort_by_date(edit entries) catch overlap {
    earlier = labels.describe(sheet.calendar, overlap.earlier)
    later = labels.describe(sheet.calendar, overlap.later)
    problem = if earlier == later {
      "two figures for {earlier}"
    } else {
      "figures for {earlier} and {later}, which overlap"
    }

    fail InputError { message: "{sheet.file}: \"{name}\" has {problem}" }
  }

  entries
}

// Returns the most decimal places that any of the entries has, or `min_places` if that's more.
pub fn finest_places(entries: [Entry], min_places: Places) -> Places {
  claim result >= min_places and every entry in entries { entry.amount.places <= result }

  var places = min_places
  for entry in entries { places = max(places, entry.amount.places) }
  places
}

fn parse_column(sheet: Sheet, column: Int) -> List<Entry> {
  claim if succeeds { are_entries_of(result, sheet.rows, column) }

  var entries = List<Entry>()
  for row in sheet.rows {
    cell = row.cells[column]
    if is_no_figure(cell) { continue }
    amount = Amount.parse(cell) catch e {
      problem = match e {
        :not_a_number => "isn't a number like -1234.5. Leave the cell empty if there's no figure"
        :too_many_digits => "has more than {amounts.max_digits} digits"
      }

      fail error_at(sheet.file, row.line, "\"{cell}\" {problem}")
    }

    entries.push(Entry { line: row.line, period: row.period, amount })
  }

  entries
}

fn is_no_figure(cell: Str) -> Bool { cell.lower_ascii() is "" | "na" | "n/a" }

// Fails if two of the entries share a day.
fn sort_by_date(edit entries: List<Entry>) {
  claim is_permutation(entries, old entries)
  claim if succeeds { are_in_date_order(entries) }
  claim if fails {
    any entry in old entries { (old entries).count(other => share_a_day(entry, other)) > 1 }
  }

  entries.sort_by_int(entry => entry.period.start)
  for at in 1..entries.size {
    earlier = entries[at - 1].period
    later = entries[at].period
    if earlier.end > later.start { fail Overlap { earlier, later } }
  }
}
