import ./timelines { max_units }

test "numbers keep the places that they were written with" {
  expect Amount.parse("1,234.50") == Amount { units: 123_450, places: 2 }
  expect Amount.parse("-.05") == Amount { units: -5, places: 2 }
  expect Amount.parse("+007") == Amount { units: 7, places: 0 }
}

test "anything that might be misread is refused" {
  text = each(
    "",
    "-",
    ".",
    "1,5",
    "0,125",
    "1.234,5",
    "1234,567",
    ",123",
    "1e3",
    "$5",
    "5%",
    "-+5",
    "1 000",
    "1.2.3",
  )
  expect Amount.parse(text) fails :not_a_number
}

test "thirty digits fit, and thirty-one don't" {
  expect Amount.parse("9".repeat(30)).units == max_units
  expect Amount.parse("1" + "0".repeat(30)) fails :too_many_digits
  expect Amount.parse("0." + "0".repeat(31)) fails :too_many_digits
  expect Amount.parse("1.5").units_in(3) == 1500
  expect Amount.parse("1.5").units_in(30) is none
}

test "numbers are written with all of their places" {
  expect plain(-5, 2) == "-0.05"
  expect plain(0, 1) == "0.0"
  expect grouped(-1_234_567_891, 4) == "-123,456.7891"
}

test "what's written reads back" (amount: Amount) {
  expect Amount.parse(plain(amount.units, amount.places)) == amount
  expect Amount.parse(grouped(amount.units, amount.places)) == amount
}
