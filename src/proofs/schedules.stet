// The lemmas that the claims in schedules.stet need, and that other modules use.
part of schedules

// An ordinary series' positions are its dates.
pub proof fn every_day_moves_nothing() {
  claim every boundary: Boundary { Int(position_of(:every_day, boundary)) == boundary }
}

pub proof fn positions_never_fall(schedule: Schedule) {
  claim every early: Boundary {
    every late: Boundary {
      if early <= late { position_of(schedule, early) <= position_of(schedule, late) }
    }
  }
}

// Two dates have one position just when only closed days separate them.
pub proof fn closed_days_take_no_room(schedule: Schedule, early: Boundary, late: Boundary) {
  require early <= late
  claim (position_of(schedule, early) == position_of(schedule, late))
    == is_closed_throughout(schedule, early, late)
  decreases late - early

  if early < late { closed_days_take_no_room(schedule, early, late - 1) }
}

// Counts from the Monday that's 3 days before day 0.
spec fn weekends_before(weekend: Weekend, boundary: Int) -> Int {
  opaque

  weeks = (boundary + 3).floor_div(7)
  rest = (boundary + 3).floor_mod(7)
  weeks * weekend.is_closed.count(closed => closed)
    + weekend.is_closed[..rest].count(closed => closed)
}

proof fn weekends_step(weekend: Weekend, day: Int) {
  claim weekends_before(weekend, day + 1)
    == weekends_before(weekend, day) + if is_weekend(weekend, day) { 1 } else { 0 }
}

proof fn count_of_first(days_off: [Boundary], boundary: Int, count: Int) {
  require 0 <= count <= days_off.size
  require every at, off in days_off { (off < boundary) == (at < count) }
  claim days_off.count(off => off < boundary) == count

  if days_off.size > 0 {
    count_of_first(days_off[..days_off.size - 1], boundary, min(count, days_off.size - 1))
  }
}

// Taking out the weekends and the other days off is the same as counting a day at a time.
proof fn closed_days_add_up(schedule: Schedule, boundary: Boundary) {
  claim if schedule is :working(days) {
    Int(position_of(schedule, boundary))
      == boundary
        - (weekends_before(days.weekend, boundary) - weekends_before(days.weekend, start_of_time))
        - days.days_off.count(off => off < boundary)
  }

  decreases boundary - start_of_time

  if schedule is :working(days) and boundary > start_of_time {
    closed_days_add_up(schedule, boundary - 1)
    weekends_step(days.weekend, boundary - 1)
  }
}
