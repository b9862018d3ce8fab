import ./helpers { dates }

test "only the first column of a holidays file is read" {
  expect Holidays.parse("h.csv", "month,name\n2024-08\n\nAugust 2024,shut,all month").periods
    == List.filled(2, dates("2024-08-01", "2024-08-31"))
  expect Holidays.parse("h.csv", "date\n").periods.is_empty()
}
