// Refuses the figures that would make a table misleading, even though they're valid numbers.
import ./amounts { Amount }
import ./input_errors { error_at }
import ./schedules { span_for }
import ./series { Declaration }
import ./sheets { Row, Sheet, amount_in }

type Fault =
  | marked_estimate  // Its own file marks it as an estimate, but the table would call it exact.
  | lost_total       // It's a total other than zero, with no working day to put it on.

// `at` and `statuses` are the positions in a sheet of the column and of its status columns.
data DeclaredColumn { at: Int, statuses: List<Int>, declared: Declaration }

// The terms that the claims use. They call none of the code below.

spec fn is_status_of(status: Str, heading: Str) -> Bool {
  status.strip_suffix(" status") is some(name)
    and (heading == name
      or heading == name + " exact part"
      or heading == name + " apportioned part")
}

spec fn is_status_column(sheet: Sheet, status: Int, column: Int) -> Bool {
  is_status_in(sheet.columns, status, column) or is_status_in(sheet.unescaped, status, column)
}

spec fn is_status_in(headings: [Text], status: Int, column: Int) -> Bool {
  headings.get(status) is some(other)
    and headings.get(column) is some(heading)
    and is_status_of(other, heading)
}

spec fn is_marked(row: Row, column: Int, status: Int) -> Bool {
  amount_in(row, column) is not none
    and row.cells.get(status) is some(cell)
    and cell.equals_no_case_ascii("estimate")
}

pub spec fn has_marked_estimate(sheet: Sheet, column: Int) -> Bool {
  any status in 0..sheet.columns.size {
    is_status_column(sheet, status, column)
      and any row in sheet.rows { is_marked(row, column, status) }
  }
}

spec fn would_be_lost(row: Row, column: Int, declared: Declaration) -> Bool {
  declared.kind is :total
    and span_for(declared.schedule, row.period) is none
    and amount_in(row, column) is some(amount)
    and amount.units != 0
}

pub spec fn loses_a_total(sheet: Sheet, column: Int, declared: Declaration) -> Bool {
  any row in sheet.rows { would_be_lost(row, column, declared) }
}

spec fn is_faulty(row: Row, column: DeclaredColumn, fault: Fault) -> Bool {
  match fault {
    :marked_estimate => any status in column.statuses { is_marked(row, column.at, status) }
    :lost_total => would_be_lost(row, column.at, column.declared)
  }
}

spec fn has_fault(sheet: Sheet, columns: [DeclaredColumn], fault: Fault) -> Bool {
  any column in columns {
    match fault {
      :marked_estimate => has_marked_estimate(sheet, column.at)
      :lost_total => loses_a_total(sheet, column.at, column.declared)
    }
  }
}

spec fn has_any_fault(sheet: Sheet, declarations: [Declaration]) -> Bool {
  any column, heading in sheet.columns {
    any declared in declarations {
      declared.name == heading
        and (has_marked_estimate(sheet, column) or loses_a_total(sheet, column, declared))
    }
  }
}

spec fn are_statuses_of(statuses: [Int], sheet: Sheet, column: Int) -> Bool {
  every status: Int {
    statuses.has(status)
      == (0 <= status < sheet.columns.size and is_status_column(sheet, status, column))
  }
}

spec fn are_declared_in(
  columns: [DeclaredColumn],
  sheet: Sheet,
  declarations: [Declaration],
) -> Bool {
  (every column in columns {
    declarations.has(column.declared)
      and sheet.columns.get(column.at) == column.declared.name
      and are_statuses_of(column.statuses, sheet, column.at)
  })
    and every at, heading in sheet.columns {
      every declared in declarations {
        if declared.name == heading {
          any column in columns { column.at == at and column.declared == declared }
        }
      }
    }
}

// A marked estimate in any of the sheets is reported before a lost total.
pub fn refuse_faults(sheets: [Sheet], declarations: [Declaration]) {
  claim fails == any sheet in sheets { has_any_fault(sheet, declarations) }

  columns = sheets.map(sheet => declared_columns(sheet, declarations))
  for at, sheet in sheets { refuse(:marked_estimate, sheet, columns[at]) }
  for at, sheet in sheets { refuse(:lost_total, sheet, columns[at]) }
}

// Returns the sheet's declared columns, from left to right.
fn declared_columns(sheet: Sheet, declarations: [Declaration]) -> List<DeclaredColumn> {
  claim are_declared_in(result, sheet, declarations)

  var columns = List<DeclaredColumn>()
  for at, heading in sheet.columns {
    for declared in declarations {
      if declared.name != heading { continue }
      columns.push(DeclaredColumn { at, statuses: status_columns(sheet, at), declared })
    }
  }

  columns
}

fn status_columns(sheet: Sheet, column: Int) -> List<Int> {
  claim are_statuses_of(result, sheet, column)

  wanted = status_headings(sheet.columns[column])
  wanted_unescaped = status_headings(sheet.unescaped[column])
  var statuses = List<Int>()
  for at, heading in sheet.columns {
    if wanted.has(heading) or wanted_unescaped.has(sheet.unescaped[at]) { statuses.push(at) }
  }

  statuses
}

// In recast's own CSV, a total's two parts share its status.
fn status_headings(heading: Str) -> List<Text> {
  claim every status: Text { result.has(status) == is_status_of(status, heading) }

  var headings: List<Text> = ["{heading} status"]
  for part in [" exact part", " apportioned part"] {
    if heading.strip_suffix(part) is some(total) { headings.push("{total} status") }
  }

  headings
}

// Fails at the first line that has the fault, and names its leftmost such column.
fn refuse(fault: Fault, sheet: Sheet, columns: [DeclaredColumn]) {
  proved require every column in columns { are_statuses_of(column.statuses, sheet, column.at) }
  claim fails == has_fault(sheet, columns, fault)

  suspects = columns.filter(column => fault.can_be_in(column))
  for row in sheet.rows {
    column = suspects.first_where(suspect => fault.is_in(row, suspect)) else continue
    fail error_at(sheet.file, row.line, fault.describe(row, column))
  }
}

// Most columns can have neither fault, so their rows needn't be looked at.
fn Fault.can_be_in(self, column: DeclaredColumn) -> Bool {
  match self {
    :marked_estimate => not column.statuses.is_empty()
    :lost_total => column.declared.kind is :total and column.declared.schedule is :working(_)
  }
}

fn Fault.is_in(self, row: Row, column: DeclaredColumn) -> Bool {
  claim result == is_faulty(row, column, self)

  match self {
    :marked_estimate => column.statuses.any(at => row.cells[at].equals_no_case_ascii("estimate"))
      and number_in(row, column) is not none
    :lost_total => column.declared.kind is :total
      and column.declared.schedule.span_of(row.period) is none
      and number_in(row, column) is some(amount)
      and amount.units != 0
  }
}

// A cell that isn't a number has neither fault. Its own mistake is reported when it's read.
fn number_in(row: Row, column: DeclaredColumn) -> Amount? {
  claim result == amount_in(row, column.at)

  Amount.parse(row.cells[column.at]) catch _ { return none }
}

fn Fault.describe(self, row: Row, column: DeclaredColumn) -> Text {
  name = column.declared.name
  match self {
    :marked_estimate =>
      "the figure for \"{name}\" is marked as an estimate, so use the original figures"
    :lost_total =>
      "\"{name}\" has a total of {row.cells[column.at]}, but the period has no working day"
  }
}
