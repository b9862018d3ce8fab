import ./helpers { dates, figure, monday_to_friday, numbered_days, series_of }
import ./series { Kind }
import ./timelines { Figure }

fn by_working_days(kind: Kind, periods: [Span]) -> Series {
  schedule = monday_to_friday()
  figures =
    periods.filter_map(period => Figure { period, span: try schedule.span_of(period), value: 1 })
  Series { ..series_of(kind, figures), schedule }
}

test "a boundary is shared only if every series has it" {
  twos = series_of(:total, [figure(0, 2, 1), figure(2, 4, 1), figure(4, 6, 1), figure(6, 8, 1)])
  threes = series_of(:average, [figure(0, 3, 1), figure(3, 6, 1)])
  expect shared_by([twos]) == [0, 2, 4, 6, 8]
  expect shared_by([twos, threes]) == [0, 6]
  expect shared_by([threes, twos, series_of(:total, [figure(1, 5, 1)])]).is_empty()
}

test "after a gap, a total can start again, but a snapshot has no reading" {
  figures = [figure(0, 2, 1), figure(4, 6, 1)]
  expect shared_by([series_of(:total, figures)]) == [0, 2, 4, 6]
  expect shared_by([series_of(:snapshot, figures)]) == [0, 2, 6]
}

// Day 4 is a Monday.
test "a working-day series has a boundary on each side of every closed day beside its own" {
  weeks = by_working_days(each(Kind.all), [numbered_days(4, 11), numbered_days(11, 18)])
  days = series_of(:total, List.filled_by(21, day => figure(day, day + 1, 1)))
  expect shared_by([weeks, days]) == [2, 3, 4, 9, 10, 11, 16, 17, 18]
  expect shared_by([days, weeks]) == shared_by([weeks, days])
}

test "if every series is by working days, just the last of those boundaries is kept" {
  from_monday = by_working_days(each(Kind.all), [numbered_days(4, 11), numbered_days(11, 18)])
  from_saturday = by_working_days(:total, [numbered_days(2, 9), numbered_days(9, 16)])
  expect shared_by([from_saturday]) == [4, 11, 18]
  expect shared_by([from_saturday, from_monday]) == [4, 11, 18]
}

test "shared boundaries reach both ends of time" {
  all_time = by_working_days(:total, [dates("0000-01-01", "9999-12-31")])
  expect shared_by([all_time]) == [dates("0000-01-03", "9999-12-31").start, end_of_time]
}
