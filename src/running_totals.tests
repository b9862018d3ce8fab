import ./helpers { dates, figure, monday_to_friday, numbered_days, read_series, series_of, span }

fn add_up(series: Series, periods: [Span]) -> Column {
  from series

  with_running_total(Column.recast(series, periods), periods).1
}

fn values(running: Column) -> List<i128?> { running.cells.map(cell => cell.value()) }

test "it starts at the first value, and a loss takes it down" {
  series = series_of(:total, [figure(7, 14, 5), figure(14, 21, -8)])
  expect add_up(series, [numbered_days(0, 8), numbered_days(8, 14), numbered_days(14, 21)]).role
    is :running_total(1, _)
  expect add_up(series, [numbered_days(0, 7), numbered_days(7, 14), numbered_days(14, 21)])
    == Column { series, cells: [:missing(0), :exact(5), :exact(-3)], role: :running_total(1, 3) }
}

test "it's exact again once a split period has been counted in full" {
  series = series_of(:total, [figure(0, 3, 100), figure(3, 4, 1), figure(4, 6, 0)])
  figures = series.timeline.figures
  expect add_up(series, List.filled_by(6, day => numbered_days(day, day + 1))).cells == [
    :estimate(33, span(0, 1), figures[..1]),
    :estimate(67, span(0, 2), figures[..1]),
    :exact(100),
    :exact(101),
    :estimate(101, span(0, 5), figures),
    :exact(101),
  ]
}

test "it stays an estimate if its start splits a period" {
  series = series_of(:total, [figure(0, 7, 70), figure(7, 14, 5)])
  figures = series.timeline.figures
  expect add_up(series, [numbered_days(5, 7), numbered_days(7, 14)]).cells
    == [:estimate(20, span(5, 7), figures[..1]), :estimate(25, span(5, 14), figures)]
}

test "it never counts a day with no figure as zero" {
  series = series_of(:total, [figure(0, 7, 1), figure(each(8, 14), 15, 2), figure(15, 21, 4)])
  running = add_up(series, [numbered_days(0, 7), numbered_days(7, 14), numbered_days(14, 21)])
  expect running.role == :running_total(0, 1) and values(running) == [1, none, none]
}

test "it's empty if the total has no value" {
  series = series_of(:total, [figure(0, 3, 1)])
  expect add_up(series, [numbered_days(0, 7)])
    == Column { series, cells: [:missing(3)], role: :running_total(1, 1) }
}

test "a row with no working day repeats the cell above, once it has started" {
  series = read_series(:total, "period,A\n2024-06-07..2024-06-10,11", monday_to_friday())
  days = ["07", "08", "09", "10"].map(day => dates("2024-06-{day}", "2024-06-{day}"))
  friday = Cell.estimate(6, try series.schedule.span_of(days[0]), series.timeline.figures)
  expect add_up(series, days).cells == [friday, friday, friday, :exact(11)]
  expect values(add_up(series, days[1..])) == [none, none, 5]
}

test "it can have more digits than any figure" {
  series = series_of(:total, [figure(0, 1, timelines.max_units), figure(1, 2, timelines.max_units)])
  expect add_up(series, [numbered_days(0, 1), numbered_days(1, 2)]).cells[1]
    == :exact(2 * timelines.max_units)
}
