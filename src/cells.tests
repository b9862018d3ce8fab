import ./helpers { figure, span }

test "whole source periods give an exact total" {
  weeks = Timeline([figure(0, 7, 70), figure(7, 14, 140), figure(14, 21, 7)])
  expect total(weeks, span(0, 14)) == :exact(210)
}

test "a total that splits a source period is an estimate, even if the split is even or of zero" {
  weeks = Timeline([figure(0, 7, 70), figure(7, 14, 140), figure(14, 21, 0)])
  expect total(weeks, span(0, 9)) == :estimate(110, span(0, 9), weeks.figures[..2])
  expect total(weeks, span(2, 3)) == :estimate(10, span(2, 3), weeks.figures[..1])
  expect total(weeks, span(7, 15)) == :estimate(140, span(7, 15), weeks.figures[1..])
}

test "parts that don't divide evenly still add up" {
  sign = each(1, -1)
  timeline = Timeline([figure(0, 3, sign * 100)])
  expect total(timeline, span(0, 1)).value() == sign * 33
  expect total(timeline, span(1, 2)).value() == sign * 34
  expect total(timeline, span(2, 3)).value() == sign * 33
}

test "a total isn't given for a period with a day that has no figure" {
  weeks = Timeline([figure(0, 7, 70), figure(14, 21, 7)])
  expect total(weeks, span(0, 21)) == :missing(14)
  expect total(weeks, span(-1, 7)) == :missing(7)
  expect total(weeks, span(7, 14)) == :missing(0)
}

test "the largest total can be split over the longest span" {
  timeline = Timeline([figure(-719_528, 2_932_897, timelines.max_units)])
  most = total(timeline, span(-719_528, 2_932_896)).value() else panic("it's covered")
  expect total(timeline, span(2_932_896, 2_932_897)).value() == timelines.max_units - most
}

test "an average is weighted by days" {
  months = Timeline([figure(0, 31, 1000), figure(31, 59, 2000)])
  expect average(months, span(0, 59)) == :exact(1475)  // The plain mean would be 1500.
  expect average(months, span(30, 34)) == :estimate(1750, span(30, 34), months.figures)
}

test "an average for part of a source period is an estimate, though its value is the same" {
  year = Timeline([figure(0, 365, 42)])
  expect average(year, span(0, 31)) == :estimate(42, span(0, 31), year.figures)
  expect average(year, span(360, 370)) == :missing(5)
}

test "half a unit rounds away from zero" {
  sign = each(1, -1)
  days = Timeline([figure(0, 1, sign * 2), figure(1, 2, sign * 3)])
  expect average(days, span(0, 2)) == :exact(sign * 3)
}

test "the largest average can be weighted over the longest span" {
  all_time = span(-719_528, 2_932_897)
  timeline = Timeline([figure(-719_528, 2_932_897, -timelines.max_units)])
  expect average(timeline, all_time) == :exact(-timelines.max_units)
}

test "a snapshot is the reading on the period's last day, and never a sum" {
  months = Timeline([figure(0, 31, 100), figure(31, 59, 110), figure(59, 90, 90)])
  expect snapshot(months, span(0, 90)) == :exact(90)
  expect snapshot(months, span(-100, 59)) == :exact(110)
}

test "a snapshot between readings is estimated by days, even across a gap" {
  readings = Timeline([figure(0, 10, 100), figure(49, 50, 20)])
  expect snapshot(readings, span(0, 20)) == :estimate(80, span(0, 20), readings.figures)
}

test "a snapshot isn't guessed before the first reading or after the last" {
  readings = Timeline([figure(0, 10, 100), figure(10, 20, 20)])
  expect snapshot(readings, span(0, 9)) == :missing(0)
  expect snapshot(readings, span(0, 21)) == :missing(0)
  expect snapshot(Timeline([]), span(0, 1)) == :missing(0)
}

test "the largest readings can be interpolated over the longest span" {
  readings = Timeline([
    figure(-719_528, -719_527, -timelines.max_units),
    figure(2_932_896, 2_932_897, timelines.max_units),
  ])
  expect snapshot(readings, span(0, 1_106_685))
    == :estimate(0, span(0, 1_106_685), readings.figures)
}
