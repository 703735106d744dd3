// Reads and writes decimal numbers without going through floats, so that totals and errors are
// exact.
part proofs/numbers

pub const max_value = 999_999_999_999_999_999
pub const max_places = 18

// A sample, as a count of its last decimal place: 12.5 is 1250 in a series with two places.
pub type Value = Int where -max_value <= it <= max_value
pub type Places = Int where 0 <= it <= max_places

// `is_cut` means that digits were dropped from the end of the fraction to make the number fit.
pub data Number { value: Value, places: Places, is_cut: Bool = false }

const powers_of_ten: List<Int> = List.filled_by(max_places + 1, n => Int(10).pow(n))

// A number with no limit on its size or places: `digits` divided by ten to the power of `scale`.
pub spec data Unrounded { digits: Int, scale: Int }

// The number as a count of that decimal place, cut toward zero.
pub spec fn Unrounded.in_places(self, places: Int) -> Int {
  @digits * pow10(places - @scale) / pow10(@scale - places)
}

pub spec fn Unrounded.needs_more_than(self, places: Int) -> Bool {
  @digits % pow10(@scale - places) != 0
}

// Whether it's that number cut to its own places, and says truly whether that lost anything.
pub spec fn Number.stands_for(self, exact: Unrounded) -> Bool {
  @value == exact.in_places(@places) and @is_cut == exact.needs_more_than(@places)
}

// Whether there's no room for another place.
pub spec fn is_full(value: Int, places: Int) -> Bool {
  places == max_places or value.abs() > max_value / 10
}

// Whether it's that number, with no digit cut that there was room for.
pub spec fn Number.is_read_from(self, exact: Unrounded) -> Bool {
  @stands_for(exact) and (not @is_cut or is_full(@value, @places))
}

spec fn Number.has_no_spare_place(self) -> Bool { @is_cut or @places == 0 or @value % 10 != 0 }

pub spec fn Number.unrounded(self) -> Unrounded { Unrounded { digits: @value, scale: @places } }

spec fn digits_in(text: [u8]) -> [u8] { text.filter(byte => '0' <= byte <= '9') }

spec fn exponent_start(text: [u8]) -> Int {
  text.find_where(byte => byte is 'e' | 'E') else text.size
}

// What a number's text means.
pub spec fn spelled_by(text: [u8]) -> Unrounded {
  end = exponent_start(text)
  size = value_of_digits(digits_in(text[..end]), 10)
  decimals = if text[..end].find('.') is some(point) { end - point - 1 } else { 0 }
  exponent = if end < text.size { parsed_int(text[end + 1..]) else 0 } else { 0 }
  Unrounded { digits: if text.first() == '-' { -size } else { size }, scale: decimals - exponent }
}

// Reads a number such as 12, -0.50 or 1.5e-3, with as few places as it needs. Returns none for
// anything else, and for a number with more than 18 digits before its point.
pub fn parse(text: [u8]) -> Number? {
  claim if result is some(number) { number.is_read_from(spelled_by(text)) }
  claim if result is some(number) { number.has_no_spare_place() }

  var digits: Value = 0, scale = 0, has_digit = false, has_point = false, is_cut = false
  var at = if text.first() is some('-' | '+') { 1 } else { 0 }

  // The proof follows all the digits so far, how many are after the point, and how many didn't fit.
  spec var read = 0
  spec var decimals = 0
  spec var dropped = 0
  while at < text.size {
    invariant every byte in text[..at] { byte != 'e' and byte != 'E' }
    invariant read == value_of_digits(digits_in(text[..at]), 10)
    invariant if has_point {
      0 <= decimals < at
        and text[at - decimals - 1] == '.'
        and not text[..at - decimals - 1].has('.')
    } else {
      decimals == 0 and not text[..at].has('.')
    }

    invariant dropped >= 0 and scale == decimals - dropped and digits >= 0
    invariant dropped == 0 or digits > max_value / 10
    invariant digits * pow10(dropped) <= read < (digits + 1) * pow10(dropped)
    invariant is_cut == (read != digits * pow10(dropped))

    byte = text[at]
    if byte.is_digit() {
      spec read = read * 10 + (byte - '0')
      spec decimals += Int(has_point)
      spec dropped += Int(digits > max_value / 10)
      has_digit = true
      if digits <= max_value / 10 {
        digits = digits * 10 + Int(byte - '0')
        if has_point { scale += 1 }
      } else {
        if not has_point { scale -= 1 }
        if byte != '0' { is_cut = true }
      }
    } else if byte == '.' and not has_point {
      has_point = true
    } else if byte is 'e' | 'E' {
      scale -= try i16.of(try text[at + 1..].to_int())
      break
    } else {
      return none
    }

    at += 1
  }

  if not has_digit { return none }
  proof leading_digits(spelled_by(text), digits, dropped)
  normalized(if text[0] == '-' { -digits } else { digits }, scale, is_cut)
}

// Returns `digits` divided by ten to the power of `scale`.
fn normalized(digits: Value, scale: Int, is_cut: Bool) -> Number? {
  proved require not is_cut or digits.abs() > max_value / 10
  claim if result is some(number) { not number.is_cut or is_full(number.value, number.places) }
  claim if result is some(number) { number.has_no_spare_place() }
  claim every exact: Unrounded {
    if digits == exact.in_places(scale) and is_cut == exact.needs_more_than(scale) {
      if result is some(number) { number.stands_for(exact) }
    }
  }

  var value = digits, places = scale, has_lost_digits = is_cut
  while places < 0 {
    prove every exact: Unrounded { drops_a_digit(exact, places + 1) } by {
      one_place_less(exact, places + 1)
    }

    value = try Value.of(i128(value) * 10)
    places += 1
  }

  // A number that was cut keeps its last zeros, or it would seem to have lost a larger digit.
  while places > max_places or (places > 0 and value % 10 == 0 and not has_lost_digits) {
    // At each number of places, it still stands for the number that it began as.
    invariant every exact: Unrounded {
      if digits == exact.in_places(scale) and is_cut == exact.needs_more_than(scale) {
        value == exact.in_places(places) and has_lost_digits == exact.needs_more_than(places)
      }
    }

    prove every exact: Unrounded { drops_a_digit(exact, places) }

    if value % 10 != 0 { has_lost_digits = true }
    value /= 10
    places -= 1
  }

  Number { value, places, is_cut: has_lost_digits }
}

// Returns the number with that many places, cut toward zero, or none if it would be too long.
pub fn Number.with_places(self, places: Places) -> Number? {
  claim (result is none) == (@value.abs() * pow10(places - @places) > max_value)
  claim if result is some(number) {
    number.places == places and number.value == @unrounded().in_places(places)
  }

  // Cutting a number again is the same as cutting it just once.
  claim every exact: Unrounded {
    if @is_read_from(exact) and result is some(number) { number.stands_for(exact) }
  }

  prove every exact: Unrounded {
    if @stands_for(exact) and (places <= @places or not @is_cut) {
      exact.in_places(places) == @unrounded().in_places(places)
        and exact.needs_more_than(places) == (@is_cut or @unrounded().needs_more_than(places))
    }
  } by {
    by_way_of(exact, @places, places)
  }

  // Stating this makes the proof much quicker.
  prove every n in 0..=max_places { powers_of_ten[n] == pow10(n) }
  prove @unrounded().in_places(places)
    == if places >= @places {
      @value * pow10(places - @places)
    } else {
      @value / pow10(@places - places)
    }

  if places >= @places {
    value = try Value.of(i128(@value) * powers_of_ten[places - @places])
    return Number { value, places, is_cut: @is_cut }
  }

  divisor = powers_of_ten[@places - places]
  Number { value: @value / divisor, places, is_cut: @is_cut or @value % divisor != 0 }
}

// Appends the value with exactly that many places.
pub fn write(edit output: List<u8>, value: Int, places: Places) {
  if places == 0 { return output.extend_number(value, 10) }
  if value < 0 { output.push('-') }
  one = powers_of_ten[places]
  output.extend_number(value.abs() / one, 10)

  // A leading 1 keeps the fraction's zeros, and the point then takes its place.
  point = output.size
  output.extend_number(one + value.abs() % one, 10)
  output[point] = '.'
}

pub fn text(value: Int, places: Places) -> Text {
  var output = List<u8>()
  write(edit output, value, places)
  output.into_text_lossy()
}

// Converts an amount of the last decimal place to the series' own unit.
pub fn in_whole_units(amount: F64, places: Places) -> F64 { amount / F64(powers_of_ten[places]) }
