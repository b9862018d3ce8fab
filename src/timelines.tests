import ./helpers { figure, span }

test "figures are put in date order" {
  expect Timeline([figure(7, 14, 2), figure(0, 7, 1)]).figures
    == [figure(0, 7, 1), figure(7, 14, 2)]
  expect Timeline([]).figures.is_empty()
}

test "figures that share a day are refused" {
  expect Timeline([figure(6, 13, 2), figure(0, 7, 1)]) fails Overlap {
    earlier: Span { start: 0, end: 7 },
    later: Span { start: 6, end: 13 },
  }

  expect Timeline([figure(0, 7, 1), figure(9, 10, 1), figure(0, 7, 1)]) fails Overlap { .. }
}

test "a span finds just the figures that it shares a day with" {
  timeline = Timeline([figure(0, 7, 1), figure(7, 14, 2), figure(21, 28, 3)])
  start = each(-2..30)
  wanted = span(start, start + each(1, 7, 20))
  expect timeline.during(wanted)
    == timeline.figures.filter(one => one.span.days_shared_with(wanted) > 0)
}
