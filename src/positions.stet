// Time as one series counts it, with its closed days taken out. Positions aren't dates: only the
// series' Schedule can turn one into the other.
import ./spans { end_of_time, start_of_time }

// Where a boundary would be if the closed days before it weren't there. It's an i32 to keep a Cell
// small, since a table can have millions.
pub type Position = distinct i32 where start_of_time <= it <= end_of_time

// A series' own days from `start` up to, but not including, `end`.
pub data PositionSpan { start: Position, end: Position } where start < end

pub spec fn are_rising(positions: [Position]) -> Bool {
  every j in 0..positions.size {
    every i in 0..j { positions[i] < positions[j] }
  }
}

pub fn PositionSpan.days(self) -> Int { Int(@end - @start) }

pub fn PositionSpan.is_within(self, other: PositionSpan) -> Bool {
  other.start <= @start and @end <= other.end
}

pub fn PositionSpan.days_shared_with(self, other: PositionSpan) -> Int {
  max(Int(min(@end, other.end) - max(@start, other.start)), 0)
}

test "spans that only touch share no days" {
  week = PositionSpan { start: 0, end: 7 }
  expect week.days_shared_with(PositionSpan { start: 7, end: 14 }) == 0
  expect week.days_shared_with(PositionSpan { start: 6, end: 14 }) == 1
  expect week.days_shared_with(PositionSpan { start: -9, end: 14 }) == 7
}
