// Decimal numbers as they're written. No float is involved, so no digit is lost.
import ./timelines { Units, max_units }

pub const max_digits = 30  // That's what Units can hold.

pub type Places = Int where 0 <= it <= max_digits

// The number is `units` / 10^`places`.
pub data Amount { units: Units, places: Places }

pub type AmountError = not_a_number | too_many_digits

// Reads a number such as -12, .5 or 1,234.50.
pub fn Amount.parse(text: Str) -> Amount {
  unsigned = text.strip_prefix("-") else text.trim_prefix("+")
  (whole, after_point) = unsigned.cut('.')
  fraction = after_point else ""
  digits = whole.replace(",", "") + fraction
  if digits.is_empty()
      or not digits.bytes.all(byte => byte.is_digit())
      or not is_grouped_well(whole) {
    fail AmountError.not_a_number
  }

  var units: Units = 0
  for digit in digits.bytes {
    units = Units.of(units * 10 + (digit - '0')) else fail AmountError.too_many_digits
  }

  places = Places.of(fraction.size) else fail AmountError.too_many_digits
  Amount { units: if text.starts_with("-") { -units } else { units }, places }
}

// Commas may only separate thousands, so that a decimal comma, as in 1,5 or 0,125, is refused.
fn is_grouped_well(whole: Str) -> Bool {
  (first, some(rest)) = whole.cut(',') else return true
  1 <= first.size <= 3
    and not first.starts_with("0")
    and rest.split(',').all(group => group.size == 3)
}

// The same amount, counted in the last of `places` decimal places.
pub spec fn scaled(amount: Amount, places: Int) -> Int {
  amount.units * 10.power(max(places - amount.places, 0))
}

// Counts the same amount in a finer decimal place, or returns none if that takes too many digits.
pub fn Amount.units_in(self, places: Places) -> Units? {
  require places >= @places
  claim (result is not none) == (-max_units <= scaled(self, places) <= max_units)
  claim if result is some(units) { units == scaled(self, places) }

  var units = @units
  for place in @places..places {
    invariant units == scaled(self, place)

    proof never_shrinks(self, place + 1, places)
    units = try Units.of(units * 10)
  }

  units
}

proof fn never_shrinks(amount: Amount, places: Int, more_places: Int) {
  require amount.places <= places <= more_places
  claim scaled(amount, places).abs() <= scaled(amount, more_places).abs()
  decreases more_places

  if places < more_places { never_shrinks(amount, places, more_places - 1) }
}

// Writes a number for a charting program, as in -1234.50.
pub fn plain(units: i128, places: Places) -> Text {
  sign = if units < 0 { "-" } else { "" }
  digits = units.abs().text().pad_start(places + 1, '0')
  if places == 0 { return "{sign}{digits}" }
  point = digits.size - places
  "{sign}{digits[..point]}.{digits[point..]}"
}

// Writes a number for a person, as in -1,234.50.
pub fn grouped(units: i128, places: Places) -> Text { plain(units, places).with_commas() }
