// A series' figures in date order, with no day in two of them.
import ./positions { PositionSpan }
import ./spans { Span }

// A number counted in its series' last decimal place, so that sums are exact. Thirty digits, times
// the days in ten thousand years, still fit in an i128.
pub const max_units: i128 = 999_999_999_999_999_999_999_999_999_999
pub type Units = i128 where -max_units <= it <= max_units

// `period` has the figure's dates, and `span` has those of its days that its series runs on.
pub data Figure { period: Span, span: PositionSpan, value: Units }

pub type Timeline { pub readonly figures: List<Figure> }
  // No day is counted twice.
  claim is_in_order(@figures)

pub spec fn is_in_order(figures: [Figure]) -> Bool {
  every j in 0..figures.size {
    every i in 0..j { figures[i].span.end <= figures[j].span.start }
  }
}

pub spec fn touches(figure: Figure, span: PositionSpan) -> Bool {
  figure.span.start < span.end and span.start < figure.span.end
}

pub fn Timeline.new(take figures: List<Figure>) -> Timeline {
  proved require is_in_order(figures)
  claim result.figures == old figures

  Timeline { figures }
}

// Returns the span from the first figure to the last, if there are any.
pub fn Timeline.extent(self) -> PositionSpan? {
  claim every figure in @figures { result is some(whole) and figure.span.is_within(whole) }

  PositionSpan { start: (try @figures.first()).span.start, end: (try @figures.last()).span.end }
}

// Returns the figures that share a day with `span`.
pub fn Timeline.during(self, span: PositionSpan) -> [Figure] {
  claim result == @figures.filter(figure => touches(figure, span))

  from = @figures.partition_point(figure => figure.span.end <= span.start)
  to = @figures.partition_point(figure => figure.span.start < span.end)

  // The figures before `from` and after `to` miss the span, and all of those between touch it.
  proof filter_none(@figures[..from], figure => touches(figure, span))
  proof filter_all(@figures[from..to], figure => touches(figure, span))
  proof filter_none(@figures[to..], figure => touches(figure, span))
  @figures[from..to]
}
