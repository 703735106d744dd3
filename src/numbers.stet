// Reads and writes decimal numbers without going through floats, so that totals and errors are
// exact.

pub const max_value = 999_999_999_999_999_999
pub const max_places = 18

// A sample, as a count of its last decimal place: 12.5 is 1250 in a series with two places.
pub type Value = Int where -max_value <= it <= max_value
pub type Places = Int where 0 <= it <= max_places

// `is_cut` means that digits were dropped from the end of the fraction to make the number fit.
pub data Number { value: Value, places: Places, is_cut: Bool = false }

const powers_of_ten: List<Int> = List.filled_by(max_places + 1, n => Int(10).pow(n))

// Reads a number such as 12, -0.50 or 1.5e-3, with as few places as it needs. Returns none for
// anything else, and for a number with more than 18 digits before its point.
pub fn parse(text: [u8]) -> Number? {
  var digits: Value = 0, scale = 0, has_digit = false, has_point = false, is_cut = false
  var at = if text.first() is some('-' | '+') { 1 } else { 0 }
  while at < text.size {
    byte = text[at]
    if byte.is_digit() {
      has_digit = true
      if digits <= max_value / 10 {
        digits = digits * 10 + Int(byte - '0')
        if has_point { scale += 1 }
      } else {
        if not has_point { scale -= 1 }
        if byte != '0' { is_cut = true }
      }
    } else if byte == '.' and not has_point {
      has_point = true
    } else if byte is 'e' | 'E' {
      scale -= try i16.of(try text[at + 1..].to_int())
      break
    } else {
      return none
    }

    at += 1
  }

  if not has_digit { return none }
  normalized(if text[0] == '-' { -digits } else { digits }, scale, is_cut)
}

// Returns `digits` divided by ten to the power of `scale`.
fn normalized(digits: Value, scale: Int, is_cut: Bool) -> Number? {
  var value = digits, places = scale, has_lost_digits = is_cut
  while places < 0 {
    value = try Value.of(i128(value) * 10)
    places += 1
  }

  // A number that was cut keeps its last zeros, or it would seem to have lost a larger digit.
  while places > max_places or (places > 0 and value % 10 == 0 and not has_lost_digits) {
    if value % 10 != 0 { has_lost_digits = true }
    value /= 10
    places -= 1
  }

  Number { value, places, is_cut: has_lost_digits }
}

// Returns the number with that many places, cut toward zero, or none if it would be too long.
pub fn Number.with_places(self, places: Places) -> Number? {
  if places >= @places {
    value = try Value.of(i128(@value) * powers_of_ten[places - @places])
    return Number { value, places, is_cut: @is_cut }
  }

  divisor = powers_of_ten[@places - places]
  Number { value: @value / divisor, places, is_cut: @is_cut or @value % divisor != 0 }
}

// Appends the value with exactly that many places.
pub fn write(edit output: List<u8>, value: Int, places: Places) {
  if places == 0 { return output.extend_number(value, 10) }
  if value < 0 { output.push('-') }
  one = powers_of_ten[places]
  output.extend_number(value.abs() / one, 10)

  // A leading 1 keeps the fraction's zeros, and the point then takes its place.
  point = output.size
  output.extend_number(one + value.abs() % one, 10)
  output[point] = '.'
}

pub fn text(value: Int, places: Places) -> Text {
  var output = List<u8>()
  write(edit output, value, places)
  output.into_text_lossy()
}

// Converts an amount of the last decimal place to the series' own unit.
pub fn in_whole_units(amount: F64, places: Places) -> F64 { amount / F64(powers_of_ten[places]) }
