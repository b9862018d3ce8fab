import ./helpers { figure, span }

test "whole source periods give an exact total" {
  weeks = Timeline([figure(0, 7, 70), figure(7, 14, 140), figure(14, 21, 7)])
  expect total(weeks, span(0, 14)) == :exact(210)
}

test "a total that splits a source period is an estimate, even if the split is even or of zero" {
  weeks = Timeline([figure(0, 7, 70), figure(7, 14, 140), figure(14, 21, 0)])
  expect total(weeks, span(0, 9)) == :estimate(110, weeks.figures[..2])
  expect total(weeks, span(2, 3)) == :estimate(10, weeks.figures[..1])
  expect total(weeks, span(7, 15)) == :estimate(140, weeks.figures[1..])
}

test "parts that don't divide evenly still add up" {
  sign = each(1, -1)
  timeline = Timeline([figure(0, 3, sign * 100)])
  expect total(timeline, span(0, 1)).value() == sign * 33
  expect total(timeline, span(1, 2)).value() == sign * 34
  expect total(timeline, span(2, 3)).value() == sign * 33
}

test "a total isn't given for a period with a day that has no figure" {
  weeks = Timeline([figure(0, 7, 70), figure(14, 21, 7)])
  expect total(weeks, span(0, 21)) == :missing(14)
  expect total(weeks, span(-1, 7)) == :missing(7)
  expect total(weeks, span(7, 14)) == :missing(0)
}

test "the largest total can be split over the longest span" {
  timeline = Timeline([figure(-719_528, 2_932_897, timelines.max_units)])
  most = total(timeline, span(-719_528, 2_932_896)).value() else panic("it's covered")
  expect total(timeline, span(2_932_896, 2_932_897)).value() == timelines.max_units - most
}
