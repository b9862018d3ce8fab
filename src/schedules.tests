import time { Date }
import ./helpers { dates, numbered_days, span }

fn working(weekend: Weekend, periods: [Span]) -> Schedule {
  :working(Frozen.of(WorkingDays(weekend, [Holidays { file: "", periods: copy periods }])))
}

test "a period's span has a day for each of its working days" {
  easter = working(saturday_and_sunday, [dates("2024-03-29", "2024-04-01")])
  expect easter.span_of(dates("2024-03-01", "2024-03-31"))?.days() == 20
  expect easter.span_of(dates("2024-04-01", "2024-04-30"))?.days() == 21
  expect easter.span_of(dates("2024-03-29", "2024-04-01")) is none
  expect Schedule.every_day.span_of(numbered_days(2, 4)) == span(2, 4)
}

test "just the working days move the position, whatever the weekend and the holidays" (
  is_closed: [Bool; 7],
  holidays: List<(u8, u8)>,
) {
  origin = each(start_of_time, -30, end_of_time - 60)
  periods =
    holidays.map(((at, days)) => numbered_days(origin + at % 55, origin + at % 55 + days % 6 + 1))
  schedule = working(Weekend { is_closed }, periods)
  expect schedule.position(start_of_time) == start_of_time
  for day in origin..origin + 60 {
    is_off = is_closed[Date.from_day_number(day).weekday() - 1]
      or periods.any(period => period.start <= day < period.end)
    position = schedule.position(day)
    expect schedule.position(day + 1) == position + if is_off { 0 } else { 1 }
    if not is_off {
      expect schedule.period_of(PositionSpan { start: position, end: position + 1 })
        == numbered_days(day, day + 1)
    }
  }
}

test "no boundary reaches a position after the last working day" {
  schedule = each(Schedule.every_day, working(saturday_and_sunday, []))
  expect schedule.first_at(start_of_time) == start_of_time
  expect schedule.first_at(Int(schedule.position(end_of_time)) + 1) == end_of_time + 1
}

test "a weekend is up to six weekdays by their full names, or none" {
  expect Weekend.read("SUNDAY, Saturday,sunday") == saturday_and_sunday
  expect Weekend.read("saturday,friday")?.text() == "Friday,Saturday"
  expect Weekend.read(each("none", "None"))?.text() == "none"
  expect Weekend.read(weekday_names[1..].join(",")) is not none
  expect Weekend.read(weekday_names.join(",")) is none
  expect Weekend.read(each("", "sat", "saturdays", "friday,", "none,friday")) is none
}
