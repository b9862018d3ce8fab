// Says in words where each cell that isn't exact came from.
import time
import ./amounts
import ./cells { Cell }
import ./charts { Chart }
import ./columns { Column }
import ./labels
import ./positions { PositionSpan }
import ./series { Series }
import ./spans { Boundary, Span }
import ./timelines { Figure }

// The terms that the claims use. They take a period's label from `labels.write`, which is only
// tested.

spec fn names(note: [u8], series: Series, figure: Figure) -> Bool {
  note.contains(labels.write(series.calendar, figure.period))
}

// A run of figures is named by its first and its last.
spec fn names_run(note: [u8], series: Series, figures: [Figure]) -> Bool {
  figures.size == 0
    or (names(note, series, figures[0]) and names(note, series, figures[figures.size - 1]))
}

spec fn is_whole(figure: Figure, span: PositionSpan) -> Bool {
  span.start <= figure.span.start and figure.span.end <= span.end
}

spec fn names_each_split(
  note: [u8],
  series: Series,
  span: PositionSpan,
  sources: [Figure],
) -> Bool {
  every figure in sources { is_whole(figure, span) or names(note, series, figure) }
}

spec fn names_sources(note: [u8], series: Series, span: PositionSpan, sources: [Figure]) -> Bool {
  match series.kind {
    :total => names_each_split(note, series, span, sources)
      and names_run(note, series, sources.filter(figure => is_whole(figure, span)))
    :average => names_each_split(note, series, span, sources) and names_run(note, series, sources)
    :snapshot => every reading in sources {
      note.contains("{series.schedule.period_of(reading.span).last_day()}")
    }
  }
}

pub fn explain(chart: Chart, column: Column, row: Int) -> Text? {
  proved require chart.columns.has(column), 0 <= row < column.cells.size

  // Every estimate and every empty cell has a note.
  spec cell = column.cells[row]
  claim (result is none) == (cell is :exact(_))

  // An estimate's note names its sources. A running total's names just the first and the last,
  // which are the only ones that it can split.
  claim if cell is :estimate(_, span, sources) {
    result is some(note) and match column.role {
      :declared => names_sources(note, column.series, span, sources)
      :running_total(_, _) => names_run(note, column.series, sources)
    }
  }

  if column.role is :running_total(start, end) and row >= start {
    return match column.cells[row] {
      :exact(_) => none
      :estimate(_, span, sources) => explain_sum(column.series, span, sources)
      :missing(_) =>
        "No value, since the total has none for {labels.write(chart.calendar, chart.periods[end])}."
    }
  }

  explain_recast(column.series, chart.periods[row], column.cells[row])
}

// Above its start, a running total has the same note as its total.
pub proof fn running_total_repeats_notes(chart: Chart, at: Int, row: Int) {
  require 0 <= at < chart.columns.size
  require chart.columns[at].role is :running_total(start, _) and 0 <= row < start
  claim explain(chart, chart.columns[at], row) == explain(chart, chart.columns[at - 1], row)
}

fn explain_recast(series: Series, period: Span, cell: Cell) -> Text? {
  // Every estimate and every empty cell has a note.
  claim (result is none) == (cell is :exact(_))

  // An estimate's note names the source periods that it came from.
  claim if cell is :estimate(_, span, sources) {
    result is some(note) and names_sources(note, series, span, sources)
  }

  match cell {
    :exact(_) => none
    :missing(days_covered) => explain_missing(series, period, days_covered)
    :estimate(_, span, sources) => match series.kind {
      :total => explain_total(series, span, sources)
      :average => explain_average(series, span, sources)
      :snapshot => explain_snapshot(series, sources)
    }
  }
}

fn explain_total(series: Series, span: PositionSpan, sources: [Figure]) -> Text {
  claim names_each_split(result, series, span, sources)
  claim names_run(result, series, sources.filter(figure => is_whole(figure, span)))

  days = series.schedule.days()

  // This leaves out the cell's own days, so that all the cells inside one figure share a note.
  if sources is [only] {
    return "Apportioned by {days} from {name_with_amount(series, only)}."
  }

  parts = split_figures(sources, span).map(figure => {
    part = amounts.grouped(cells.portion(figure, span), series.places)
    amount = amounts.grouped(figure.value, series.places)
    "{part} of the {amount} for {name_split(series, figure, span)}"
  })

  apportioned = "Apportioned by {days}: {parts.join(" and ")}."
  whole = sources.filter(figure => figure.span.is_within(span))
  if whole.is_empty() { return apportioned }
  exact = amounts.grouped(cells.exact_part(sources, span), series.places)
  "Exact: {exact} for {name_all(series, whole)}. {apportioned}"
}

fn explain_average(series: Series, span: PositionSpan, sources: [Figure]) -> Text {
  claim names_each_split(result, series, span, sources) and names_run(result, series, sources)

  used = name_all(series, sources)
  if sources.size == 1 { return "Assumed to equal the average for all of {used}." }
  parts = split_figures(sources, span).map(figure => name_split(series, figure, span))
  "Weighted by {series.schedule.days()} from {used}, assuming no change within {parts.join(" or ")}."
}

fn explain_snapshot(series: Series, readings: [Figure]) -> Text {
  claim every reading in readings {
    result.contains("{series.schedule.period_of(reading.span).last_day()}")
  }

  both = readings.map(
    reading => "{date_of(series, reading)} ({amounts.grouped(reading.value, series.places)})"
  )
  "Interpolated by {series.schedule.days()} between the readings on {both.join(" and ")}."
}

// A reading is taken on its period's last working day.
fn date_of(series: Series, reading: Figure) -> Text {
  "{series.schedule.period_of(reading.span).last_day()}"
}

fn explain_missing(series: Series, period: Span, days_covered: Int) -> Text {
  span =
    series.schedule.span_of(period) else return "No value, since the period has no working days."
  if series.kind is :snapshot {
    return "No value, since the period ends before the first reading or after the last."
  }

  days = series.schedule.days()
  if days_covered == 0 {
    return "No value, since the source has no figures for these {days}."
  }

  "No value, since the source covers only {days_covered} of the {span.days()} {days}."
}

// All the rows that end inside one figure share a note.
fn explain_sum(series: Series, span: PositionSpan, sources: [Figure]) -> Text {
  claim names_run(result, series, sources)

  if sources.size == 1 { return explain_total(series, span, sources) }

  // Only the ends can be split, and looking at every source on every row would take quadratic time.
  ends = [sources[0], sources[sources.size - 1]]
  parts = split_figures(ends, span).map(figure => name_with_amount(series, figure))
  "Summed from {name_all(series, sources)}, counting only part of {parts.join(" and ")}, apportioned by {series.schedule.days()}."
}

fn split_figures(sources: [Figure], span: PositionSpan) -> List<Figure> {
  sources.filter(figure => not figure.span.is_within(span))
}

fn name_split(series: Series, figure: Figure, span: PositionSpan) -> Text {
  claim names(result, series, figure)

  name = labels.describe(series.calendar, figure.period)
  "{name} ({figure.span.days_shared_with(span)} of {figure.span.days()} {series.schedule.days()})"
}

fn name_with_amount(series: Series, figure: Figure) -> Text {
  claim names(result, series, figure)

  name = labels.describe(series.calendar, figure.period)
  amount = amounts.grouped(figure.value, series.places)
  "{name} ({amount} over {figure.span.days()} {series.schedule.days()})"
}

fn name_all(series: Series, figures: [Figure]) -> Text {
  claim names_run(result, series, figures)

  labels.describe_run(series.calendar, figures[0].period, figures[figures.size - 1].period)
}

// Says what a column is and how much of it is estimated.
pub fn summarize(chart: Chart, column: Column) -> Text {
  match column.role {
    :declared => summarize_declared(column)
    :running_total(start, _) => summarize_running(chart, column, start)
  }
}

// For a total, it also accounts for the source.
fn summarize_declared(column: Column) -> Text {
  Series { name, kind, file, calendar, places, timeline, .. } = column.series
  summary = "{name}: {kind.name}s by {calendar.name()}, from {file}.{describe_schedule(column.series)} {count_estimates(column.cells)}"
  if kind is not :total { return summary }

  shown = column.cells.filter_map(cell => cell.value()).sum()
  source = timeline.figures.sum(figure => i128(figure.value))
  sum = "The column adds up to {amounts.grouped(shown, places)}"
  if shown == source { return "{summary} {sum}, as the source does." }
  rest = amounts.grouped(source - shown, places)
  "{summary} {sum}. Another {rest} falls on days with no value here, making the source's {amounts.grouped(source, places)}."
}

fn summarize_running(chart: Chart, column: Column, start_row: Int) -> Text {
  start = if chart.periods.get(start_row) is some(period) {
    " from {labels.write(chart.calendar, period)}"
  } else {
    ", which has no value here"
  }

  "{column.heading()}: running total of {column.series.name}{start}. {count_estimates(column.cells)}"
}

fn count_estimates(shown: [Cell]) -> Text {
  estimates = shown.count(cell => cell is :estimate(_, _, _))
  values = shown.count(cell => cell is not :missing(_))
  "Estimated: {estimates.with_commas()} of {values.with_noun("value", "values")}."
}

fn describe_schedule(series: Series) -> Text {
  :working(days) = series.schedule else return ""
  names = days.weekend.names()
  weekend = if names.is_empty() { "none" } else { names.join(", ") }
  var text = " By working days. Weekend: {weekend}."
  files = days.holidays.map(listed => listed.file)
  if not files.is_empty() { text.add(" Holidays: {files.join(", ")}.") }
  if series.left_out > 0 {
    text.add(" Left out: {series.left_out.with_noun("figure", "figures")} with no working day.")
  }

  text
}

const max_dates_listed = 6

pub fn list_shared(boundaries: [Boundary]) -> Text {
  if boundaries.is_empty() { return "The series share no boundary." }
  count = boundaries.size.with_noun("boundary", "boundaries")
  dates = if boundaries.size <= max_dates_listed {
    boundaries.map(day_after).join(", ")
  } else {
    "{boundaries[..2].map(day_after).join(", ")}, ... {day_after(boundaries[boundaries.size - 1])}"
  }

  "The series share {count}, at the start of {dates}."
}

fn day_after(boundary: Boundary) -> Text {
  number = time.DayNumber.of(boundary) else return "10000-01-01"  // A Date can't hold it.
  "{time.Date.from_day_number(number)}"
}
