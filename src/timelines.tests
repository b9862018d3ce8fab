import ./helpers { figure, span }

test "a span finds just the figures that it shares a day with" {
  timeline = Timeline([figure(0, 7, 1), figure(7, 14, 2), figure(21, 28, 3)])
  start = each(-2..30)
  wanted = span(start, start + each(1, 7, 20))
  expect timeline.during(wanted)
    == timeline.figures.filter(one => one.span.days_shared_with(wanted) > 0)
}
