import ./helpers { figure }
import ./series { Kind }
import ./timelines { Figure, Timeline }

fn series_of(kind: Kind, figures: [Figure]) -> Series {
  Series { name: "", kind, file: "", calendar: :ranges, places: 0, timeline: Timeline(figures) }
}

test "a boundary is shared only if every series has it" {
  twos = series_of(:total, [figure(0, 2, 1), figure(2, 4, 1), figure(4, 6, 1), figure(6, 8, 1)])
  threes = series_of(:average, [figure(0, 3, 1), figure(3, 6, 1)])
  expect shared_by([twos]) == [0, 2, 4, 6, 8]
  expect shared_by([twos, threes]) == [0, 6]
  expect shared_by([threes, twos, series_of(:total, [figure(1, 5, 1)])]).is_empty()
}

test "after a gap, a total can start again, but a snapshot has no reading" {
  figures = [figure(0, 2, 1), figure(4, 6, 1)]
  expect shared_by([series_of(:total, figures)]) == [0, 2, 4, 6]
  expect shared_by([series_of(:snapshot, figures)]) == [0, 2, 6]
}
