import ./helpers { dates, monday_to_friday, read_series }
import ./schedules { Schedule }
import ./series { Kind }

const weeks = "week,A\n2024-W01,700\n2024-W02,1400\n2024-W03,70\n2024-W04,7"

fn note(kind: Kind, first: Str, last: Str, schedule: Schedule = :every_day) -> Text? {
  source = read_series(kind, weeks, schedule)
  explain_recast(source, dates(first, last), source.cell(dates(first, last)))
}

// Returns the summary of a running total of `weeks`, and then each row's note.
fn running_notes(periods: [Span], schedule: Schedule = :every_day) -> List<Text> {
  all_series = [read_series(:total, weeks, schedule)]
  chart = Chart(:ranges, periods, all_series, ["A"])
  running = chart.columns[1]
  [summarize(chart, running)]
    + List.filled_by(periods.size, row => explain(chart, running, row) else "")
}

test "a total's note separates what's exact from what's apportioned" {
  expect note(:total, "2024-01-01", "2024-01-14") is none
  expect note(:total, "2024-01-06", "2024-01-22")
    == "Exact: 1,470 for 2024-W02 to 2024-W03. Apportioned by days: 200 of the 700 for 2024-W01 (2 of 7 days) and 1 of the 7 for 2024-W04 (1 of 7 days)."
  expect note(:total, "2024-01-07", "2024-01-08")
    == "Apportioned by days: 100 of the 700 for 2024-W01 (1 of 7 days) and 200 of the 1,400 for 2024-W02 (1 of 7 days)."
  expect note(:total, "2024-01-09", "2024-01-10")
    == "Apportioned by days from 2024-W02 (1,400 over 7 days)."
}

test "an average's note names the periods that were split" {
  expect note(:average, "2024-01-01", "2024-01-16")
    == "Weighted by days from 2024-W01 to 2024-W03, assuming no change within 2024-W03 (2 of 7 days)."
  expect note(:average, "2024-01-02", "2024-01-03")
    == "Assumed to equal the average for all of 2024-W01."
}

test "a snapshot's note gives both readings" {
  expect note(:snapshot, "2024-01-01", "2024-01-10")
    == "Interpolated by days between the readings on 2024-01-07 (700) and 2024-01-14 (1,400)."
}

test "an empty cell's note says why" {
  expect note(:total, "2024-01-01", "2024-01-31")
    == "No value, since the source covers only 28 of the 31 days."
  expect note(:average, "2024-02-01", "2024-02-29")
    == "No value, since the source has no figures for these days."
  expect note(:snapshot, "2024-01-01", "2024-01-31")
    == "No value, since the period ends before the first reading or after the last."
}

test "a working-day column's notes count working days" {
  open = monday_to_friday()
  expect note(:total, "2024-01-05", "2024-01-16", open)
    == "Exact: 1,400 for 2024-W02. Apportioned by working days: 140 of the 700 for 2024-W01 (1 of 5 working days) and 28 of the 70 for 2024-W03 (2 of 5 working days)."
  expect note(:average, "2024-01-01", "2024-01-16", open)
    == "Weighted by working days from 2024-W01 to 2024-W03, assuming no change within 2024-W03 (2 of 5 working days)."
  expect note(:snapshot, "2024-01-01", "2024-01-10", open)
    == "Interpolated by working days between the readings on 2024-01-05 (700) and 2024-01-12 (1,400)."
  expect note(:total, "2024-01-01", "2024-01-31", open)
    == "No value, since the source covers only 20 of the 23 working days."
  expect note(:average, "2024-02-01", "2024-02-29", open)
    == "No value, since the source has no figures for these working days."
}

test "a source period that only closed days cross into a row is wholly in or out" {
  expect note(each(Kind.all), "2024-01-06", "2024-01-12", monday_to_friday()) is none
  expect note(:total, "2024-01-06", "2024-01-09", monday_to_friday())
    == "Apportioned by working days from 2024-W02 (1,400 over 5 working days)."
}

test "a row with no working day is empty, whatever the kind" {
  expect note(each(Kind.all), "2024-01-06", "2024-01-07", monday_to_friday())
    == "No value, since the period has no working days."
}

test "a total's summary accounts for all of its source" {
  series = read_series(:total, weeks)
  expect summarize_declared(Column {
    series,
    cells: [series.cell(dates("2024-01-01", "2024-01-28"))],
  })
    == "A: totals by week, from a.csv. Estimated: 0 of 1 value. The column adds up to 2,177, as the source does."
  expect summarize_declared(Column {
    series,
    cells: [series.cell(dates("2024-01-01", "2024-01-08")), :missing(0)],
  })
    == "A: totals by week, from a.csv. Estimated: 1 of 1 value. The column adds up to 900. Another 1,277 falls on days with no value here, making the source's 2,177."
}

test "a summary writes both of its counts with commas" {
  series = read_series(:average, weeks)
  cell = series.cell(dates("2024-01-01", "2024-01-01"))
  expect summarize_declared(Column { series, cells: List.filled(1200, cell) })
    == "A: averages by week, from a.csv. Estimated: 1,200 of 1,200 values."
}

test "a running total's note names all of its sources, and those that it splits" {
  expect running_notes([
    dates("2024-01-01", "2024-01-03"),
    dates("2024-01-04", "2024-01-16"),
    dates("2024-01-17", "2024-01-21"),
  ])
    == [
      "A so far: running total of A from 2024-01-01..2024-01-03. Estimated: 2 of 3 values.",
      "Apportioned by days from 2024-W01 (700 over 7 days).",
      "Summed from 2024-W01 to 2024-W03, counting only part of 2024-W03 (70 over 7 days), apportioned by days.",
      "",
    ]
}

test "a running total's note names a period that its start splits, on every row" {
  periods = [
    dates("2024-01-03", "2024-01-09"),
    dates("2024-01-10", "2024-01-14"),
    dates("2024-01-15", "2024-01-21"),
  ]
  expect running_notes(periods, monday_to_friday())[1..] == [
    "Summed from 2024-W01 to 2024-W02, counting only part of 2024-W01 (700 over 5 working days) and 2024-W02 (1,400 over 5 working days), apportioned by working days.",
    "Summed from 2024-W01 to 2024-W02, counting only part of 2024-W01 (700 over 5 working days), apportioned by working days.",
    "Summed from 2024-W01 to 2024-W03, counting only part of 2024-W01 (700 over 5 working days), apportioned by working days.",
  ]
}

test "an empty running total has its total's note above its start, and names the gap below" {
  expect running_notes([
    dates("2023-12-31", "2024-01-07"),
    dates("2024-01-08", "2024-01-28"),
    dates("2024-01-29", "2024-01-31"),
    dates("2024-02-01", "2024-02-29"),
  ])
    == [
      "A so far: running total of A from 2024-01-08..2024-01-28. Estimated: 0 of 1 value.",
      "No value, since the source covers only 7 of the 8 days.",
      "",
      "No value, since the total has none for 2024-01-29..2024-01-31.",
      "No value, since the total has none for 2024-01-29..2024-01-31.",
    ]
}

test "a running total that never starts names no row" {
  expect running_notes([dates("2024-02-01", "2024-02-29")]) == [
    "A so far: running total of A, which has no value here. Estimated: 0 of 0 values.",
    "No value, since the source has no figures for these days.",
  ]
}

test "a long list of shared boundaries is shortened" {
  expect list_shared([]) == "The series share no boundary."
  expect list_shared([2_932_897]) == "The series share 1 boundary, at the start of 10000-01-01."
  expect list_shared([0, 1, 2, 3, 4, 5, 6])
    == "The series share 7 boundaries, at the start of 1970-01-01, 1970-01-02, ... 1970-01-07."
}
