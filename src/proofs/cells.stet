// Rules about several cells at once, and the lemmas that the claims in cells.stet need.
part of cells

// How much of the source has built up by a boundary.
pub spec fn built_up(figures: [Figure], position: Position) -> Int {
  figures.sum(figure => running_share(figure, position))
}

pub proof fn gains_only_build_up(figures: [Figure], early: Position, late: Position) {
  require figures.all(figure => figure.value >= 0), early <= late
  claim 0 <= built_up(figures, early) <= built_up(figures, late)
  claim built_up(figures, late) <= figures.sum(figure => figure.value)

  prove every figure in figures {
    0 <= running_share(figure, early) <= running_share(figure, late) <= figure.value
  }
}

// An estimated total's exact part is all of the source periods that lie wholly within it. The rest
// is its shares of the ones that it splits, and nothing else.
pub proof fn parts_are_kept_apart(timeline: Timeline, span: PositionSpan) {
  spec figures = timeline.figures
  claim if total(timeline, span) is :estimate(value, _, sources) {
    exact_part(sources, span) == figures.sum(figure => value_if_within(figure, span))
      and value - exact_part(sources, span) == figures.sum(figure => share_if_split(figure, span))
  }

  shares_are_whole_or_split(figures, span)
}

proof fn shares_are_whole_or_split(figures: [Figure], span: PositionSpan) {
  claim figures.sum(figure => share(figure, span))
    == figures.sum(figure => value_if_within(figure, span))
      + figures.sum(figure => share_if_split(figure, span))
}

spec fn share_if_split(figure: Figure, span: PositionSpan) -> Int {
  if is_cut_at(figure, span.start) or is_cut_at(figure, span.end) { share(figure, span) } else { 0 }
}

// A cell is only given a value if each of its days has a figure.
pub proof fn no_day_is_left_out(timeline: Timeline, span: PositionSpan, day: Position) {
  require is_covered(timeline.figures, span), span.start <= day < span.end
  claim any figure in timeline.figures { is_on(figure, day) }

  if not any figure in timeline.figures { is_on(figure, day) } {
    covers_at_most(timeline.figures, span.start, day)
    covers_at_most(timeline.figures, day + 1, span.end)
    prove timeline.figures.sum(figure => days_in(figure, span.start, span.end))
      == timeline.figures.sum(figure => days_in(figure, span.start, day))
        + timeline.figures.sum(figure => days_in(figure, day + 1, span.end))
  }
}

// An average is never below the lowest figure in its period, or above the highest.
pub proof fn average_is_in_range(timeline: Timeline, span: PositionSpan, low: Int, high: Int) {
  require every figure in timeline.figures {
    if touches(figure, span) { low <= figure.value <= high }
  }

  claim if average(timeline, span).value() is some(value) { low <= value <= high }

  weighted_is_in_range(timeline.figures, span, low, high)
}

proof fn weighted_is_in_range(figures: [Figure], span: PositionSpan, low: Int, high: Int) {
  require every figure in figures {
    if touches(figure, span) { low <= figure.value <= high }
  }

  spec days = figures.sum(figure => days_in(figure, span.start, span.end))
  claim low * days <= figures.sum(figure => weighted(figure, span)) <= high * days

  if figures.size > 0 {
    weighted_is_in_range(figures[..figures.size - 1], span, low, high)
  }
}

proof fn covers_at_most(figures: [Figure], start: Position, end: Position) {
  require is_in_order(figures)
  claim figures.sum(figure => days_in(figure, start, end)) <= max(Int(end - start), 0)

  if figures.last() is some(last) {
    earlier = figures[..figures.size - 1]
    cut = min(end, last.span.start)
    covers_at_most(earlier, start, cut)
  }
}

// The figures outside a span can be left out of a sum to which they add nothing.
proof fn sum_touching(figures: [Figure], span: PositionSpan, term: fn(Figure) -> Int) {
  require every figure in figures { touches(figure, span) or term(figure) == 0 }
  claim figures.filter(figure => touches(figure, span)).sum(term) == figures.sum(term)
}
