// The tests of marked estimates are in end_to_end/statuses.tests.
import ./declarations { find_series }
import ./helpers { monday_to_friday, refusal }
import ./input_errors { InputError }

test "a total with no working day is refused, unless it's zero" {
  weekdays = monday_to_friday()
  friday = "day,A\n2024-06-07,5\n"
  expect refusal("{friday}2024-06-08,{each("0", "-0.00", "", "NA")}", :total, weekdays)
    == "accepted"
  expect refusal("{friday}2024-06-09,-0.5\n2024-06-08,0.5", :total, weekdays)
    == "a.csv, line 3: \"A\" has a total of -0.5, but the period has no working day"
  expect refusal("day,A\n2024-06-08,2", :total, weekdays).starts_with("a.csv, line 2: ")
}

test "the first line that would lose a total is named, whichever column was declared first" {
  sheet = Sheet.parse("a.csv", "day,A,B\n2024-06-07,1,1\n2024-06-08,0,2\n2024-06-09,3,0")
  schedule = monday_to_friday()
  both = ["A", "B"].map(name => Declaration { name, kind: :total, schedule })
  expect find_series([sheet], both, 0) fails InputError {
    message: "a.csv, line 3: \"B\" has a total of 2, but the period has no working day",
  }
}
