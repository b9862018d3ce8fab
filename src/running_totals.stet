// Adds a column of totals up from the top of the table.
import ./cells { Cell }
import ./series { Series }
import ./spans { Span }
import ./timelines { Timeline }

// It has a cell for each of the table's rows, and those in `start..end` have values. An estimate
// keeps just the first and last of its sources, since keeping them all would take quadratic space.
pub data RunningTotal { start: Int, end: Int, cells: List<Cell> }

// It starts at the first of `totals` that has a value. It ends at a row that lacks a day's figure,
// since going on would count that day as zero.
pub fn RunningTotal.new(series: Series, periods: [Span], totals: [Cell]) -> RunningTotal {
  start = totals.find_where(cell => cell is not :missing(_)) else totals.size
  var so_far = List.filled(totals.size, Cell.missing(0)), sum: i128 = 0, end = start
  while end < totals.size {
    if totals[end].value() is some(value) {
      sum += value
    } else if series.schedule.span_of(periods[end]) is not none {
      break
    }

    so_far[end] = cell_from(series.timeline, span_of_rows(series, periods, start, end), sum)
    end += 1
  }

  RunningTotal { start, end, cells: so_far }
}

pub fn heading(series: Series) -> Text { "{series.name} so far" }

// Returns the days of the rows from `start` to `last`, as the series' schedule numbers them.
pub fn span_of_rows(series: Series, periods: [Span], start: Int, last: Int) -> Span {
  period = Span { start: periods[start].start, end: periods[last].end }
  series.schedule.span_of(period) else panic("the starting row has a working day")
}

// The parts of a source period add up exactly, so a split between two of the rows doesn't matter.
// Only one at either end of `span` makes the sum an estimate.
fn cell_from(timeline: Timeline, span: Span, sum: i128) -> Cell {
  sources = timeline.during(span)
  first = sources[0]
  last = sources[sources.size - 1]
  if first.span.is_within(span) and last.span.is_within(span) { return :exact(sum) }
  :estimate(sum, if sources.size == 1 { [first] } else { [first, last] })
}
