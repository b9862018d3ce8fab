// Works out one cell of the table: a series' value for one of the chosen periods.
// It goes by positions and never by dates, so for a working-day column a "day" here is a working
// day.
part proofs/cells

import ./positions { Position, PositionSpan }
import ./timelines { Figure, Timeline, is_in_order, touches }

// An estimate is for the days of `span`. Its `sources` are all of the figures that it draws on,
// which it borrows from their timeline.
pub type Cell =
  | exact(value: i128)
  | estimate(value: i128, span: PositionSpan, sources: [Figure])
  | missing(days_covered: Int)

pub fn Cell.value(self) -> i128? {
  match self {
    :exact(value) | :estimate(value, _, _) => value
    :missing(_) => none
  }
}

// The terms that the claims use. They look at every figure, and call none of the code below.

spec fn is_on(figure: Figure, day: Position) -> Bool { figure.span.start <= day < figure.span.end }

spec fn days_in(figure: Figure, start: Position, end: Position) -> Int {
  max(Int(min(figure.span.end, end) - max(figure.span.start, start)), 0)
}

spec fn days_with_figures(figures: [Figure], span: PositionSpan) -> Int {
  figures.sum(figure => days_in(figure, span.start, span.end))
}

pub spec fn is_covered(figures: [Figure], span: PositionSpan) -> Bool {
  days_with_figures(figures, span) == Int(span.end - span.start)
}

pub spec fn has_reading_on_each_side(figures: [Figure], position: Position) -> Bool {
  (any figure in figures { figure.span.end <= position })
    and (any figure in figures { figure.span.end >= position })
}

spec fn is_cut_at(figure: Figure, position: Position) -> Bool {
  figure.span.start < position < figure.span.end
}

pub spec fn splits_any(figures: [Figure], span: PositionSpan) -> Bool {
  any figure in figures { is_cut_at(figure, span.start) or is_cut_at(figure, span.end) }
}

// A total or an average is missing if a day has no figure. Otherwise it's an estimate just when it
// splits a source period, and then it names every figure that it draws on.
spec fn is_marked_truly(cell: Cell, figures: [Figure], span: PositionSpan) -> Bool {
  match cell {
    :missing(days) => not is_covered(figures, span) and days == days_with_figures(figures, span)
    :exact(_) => is_covered(figures, span) and not splits_any(figures, span)
    :estimate(_, own_span, sources) => own_span == span
      and is_covered(figures, span)
      and splits_any(figures, span)
      and sources == figures.filter(figure => touches(figure, span))
  }
}

// The whole number nearest to `amount / days`, with a half going away from zero.
spec fn nearest(amount: Int, days: Int) -> Int {
  opaque

  require days >= 1
  claim -days <= 2 * (result * days - amount) <= days

  if amount >= 0 { (2 * amount + days) / (2 * days) } else { -((days - 2 * amount) / (2 * days)) }
}

spec fn running_share(figure: Figure, position: Position) -> Int {
  opaque

  claim if position <= figure.span.start { result == 0 }
  claim if position >= figure.span.end { result == figure.value }

  elapsed = days_in(figure, figure.span.start, position)
  nearest(figure.value * elapsed, Int(figure.span.end - figure.span.start))
}

spec fn share(figure: Figure, span: PositionSpan) -> Int {
  running_share(figure, span.end) - running_share(figure, span.start)
}

pub spec fn value_if_within(figure: Figure, span: PositionSpan) -> Int {
  if span.start <= figure.span.start and figure.span.end <= span.end { figure.value } else { 0 }
}

spec fn weighted(figure: Figure, span: PositionSpan) -> Int {
  figure.value * days_in(figure, span.start, span.end)
}

spec fn are_nearest_readings(
  before: Figure,
  after: Figure,
  figures: [Figure],
  position: Position,
) -> Bool {
  figures.has(before)
    and figures.has(after)
    and before.span.end < position < after.span.end
    and every figure in figures { not (before.span.end < figure.span.end < after.span.end) }
}

// The earlier reading, plus as much of the change to the later one as the days since then account
// for. It's rounded once, at the end.
spec fn on_line(before: Figure, after: Figure, position: Position) -> Int {
  require before.span.end < after.span.end

  gap = Int(after.span.end - before.span.end)
  change = after.value - before.value
  nearest(before.value * gap + change * Int(position - before.span.end), gap)
}

// What a cell has to be, for each kind of series.

pub spec fn is_total(cell: Cell, figures: [Figure], span: PositionSpan) -> Bool {
  is_marked_truly(cell, figures, span)
    and if cell.value() is some(value) { value == figures.sum(figure => share(figure, span)) }
}

pub spec fn is_average(cell: Cell, figures: [Figure], span: PositionSpan) -> Bool {
  is_marked_truly(cell, figures, span)
    and if cell.value() is some(value) {
      value == nearest(figures.sum(figure => weighted(figure, span)), Int(span.end - span.start))
    }
}

// It's the reading on the last day if there is one, and otherwise lies between the nearest two.
pub spec fn is_snapshot(cell: Cell, figures: [Figure], span: PositionSpan) -> Bool {
  match cell {
    :exact(value) => any figure in figures { figure.span.end == span.end and figure.value == value }
    :missing(_) => not has_reading_on_each_side(figures, span.end)
    :estimate(value, own_span, sources) => own_span == span
      and sources is [before, after]
      and are_nearest_readings(before, after, figures, span.end)
      and value == on_line(before, after, span.end)
      and min(before.value, after.value) <= value <= max(before.value, after.value)
  }
}

// Rounds as a spreadsheet does.
fn divide(amount: i128, days: Int) -> i128 {
  require days >= 1
  claim result == nearest(amount, days)

  amount.div_round(days, :half_up) else never
}

// Returns the part of a total that has built up by `position`, if it's spread evenly over its days.
fn accrued(figure: Figure, position: Position) -> i128 {
  claim result == running_share(figure, position)

  days = Int(position - figure.span.start).clamp(0, figure.span.days())
  divide(figure.value * days, figure.span.days())
}

// Returns the part of a total that belongs to `span`. Rounding the running total, and not each
// part, makes the parts add up however the figure is cut.
pub fn portion(figure: Figure, span: PositionSpan) -> i128 {
  claim result == share(figure, span)

  // It's within one unit of the true share by days.
  spec days = Int(figure.span.end - figure.span.start)
  claim -days <= result * days - figure.value * days_in(figure, span.start, span.end) <= days

  // Rounding never turns a gain into a loss, or makes a part larger than the whole.
  claim min(figure.value, 0) <= result <= max(figure.value, 0)

  spec before = days_in(figure, figure.span.start, span.start)
  spec through = days_in(figure, figure.span.start, span.end)
  prove days_in(figure, span.start, span.end) == through - before
  prove running_share(figure, span.start) == nearest(figure.value * before, days)
  prove running_share(figure, span.end) == nearest(figure.value * through, days)
  accrued(figure, span.end) - accrued(figure, span.start)
}

pub fn total(timeline: Timeline, span: PositionSpan) -> Cell {
  spec figures = timeline.figures
  claim is_total(result, figures, span)

  sources = timeline.during(span)
  value = sources.sum(figure => portion(figure, span))
  proof sum_touching(figures, span, figure => share(figure, span))
  prove value == sources.sum(figure => share(figure, span))
  cell_with_status(timeline, span, value)
}

// Returns the part of an estimated total that comes from whole source periods.
pub fn exact_part(sources: [Figure], span: PositionSpan) -> i128 {
  claim result == sources.sum(figure => value_if_within(figure, span))

  sources.sum(figure => if figure.span.is_within(span) { i128(figure.value) } else { 0 })
}

pub fn average(timeline: Timeline, span: PositionSpan) -> Cell {
  spec figures = timeline.figures
  claim is_average(result, figures, span)

  sources = timeline.during(span)
  sum = sources.sum(figure => figure.value * figure.span.days_shared_with(span))

  // The figures outside the span have no weight.
  proof sum_touching(figures, span, figure => weighted(figure, span))
  prove sum == sources.sum(figure => weighted(figure, span))
  cell_with_status(timeline, span, divide(sum, span.days()))
}

// Returns the level at the close of the span's last day. Each figure is a reading taken at the
// close of its own last day, and the level is taken to move in a straight line between readings.
pub fn snapshot(timeline: Timeline, span: PositionSpan) -> Cell {
  claim is_snapshot(result, timeline.figures, span)

  // A reading on the last day is always used, and a cell with one on each side is never empty.
  spec figures = timeline.figures
  claim every figure in figures {
    if figure.span.end == span.end { result == :exact(figure.value) }
  }

  claim (result is :missing(_))
    == (figures.all(figure => figure.span.end < span.end)
      or figures.all(figure => figure.span.end > span.end))

  next = timeline.figures.partition_point(figure => figure.span.end < span.end)
  after = timeline.figures.get(next) else return :missing(0)
  if after.span.end == span.end { return :exact(after.value) }
  before = timeline.figures.get(next - 1) else return :missing(0)
  :estimate(interpolate(before, after, span.end), span, timeline.figures[next - 1..next + 1])
}

fn interpolate(before: Figure, after: Figure, position: Position) -> i128 {
  require before.span.end < position < after.span.end
  claim result == on_line(before, after, position)
  claim min(before.value, after.value) <= result <= max(before.value, after.value)

  days_since = Int(position - before.span.end)
  days_until = Int(after.span.end - position)
  sum = before.value * days_until + after.value * days_since
  divide(sum, days_since + days_until)
}

// Says how far a value that was worked out from the figures in `span` can be trusted.
fn cell_with_status(timeline: Timeline, span: PositionSpan, value: i128) -> Cell {
  claim is_marked_truly(result, timeline.figures, span)
  claim result is :missing(_) or result.value() == value

  sources = timeline.during(span)
  days_covered = sources.sum(figure => figure.span.days_shared_with(span))
  if days_covered != span.days() { return :missing(days_covered) }
  if sources.all(figure => figure.span.is_within(span)) { return :exact(value) }
  :estimate(value, span, sources)
}
