test "numbers get as few places as they need" {
  expect parse("12") == Number { value: 12, places: 0 }
  expect parse("+5.00") == Number { value: 5, places: 0 }
  expect parse("-0.050") == Number { value: -5, places: 2 }
  expect parse(".5") == Number { value: 5, places: 1 }
  expect parse("1.5e-3") == Number { value: 15, places: 4 }
  expect parse("1.2E+10") == Number { value: 12_000_000_000, places: 0 }
  expect parse("999999999999999999") == Number { value: max_value, places: 0 }
}

test "a fraction that's too long is cut, and says so" {
  expect parse("1.2345678901234567891")
    == Number { value: 123456789012345678, places: 17, is_cut: true }
  expect parse("1e-30") == Number { value: 0, places: 18, is_cut: true }
  expect parse("1.0000000000000000001")
    == Number { value: 100000000000000000, places: 17, is_cut: true }
  expect parse("1.000000000000000000000000") == Number { value: 1, places: 0 }
}

test "anything else is refused" {
  expect parse(each("", "-", ".", "1.2.3", "1e", "e5", "1 ", "0x10", "inf", "1e18", "1e99999"))
    is none
  expect parse("1000000000000000000") is none
}

test "changing the places" {
  number = Number { value: -125, places: 2 }
  expect number.with_places(4) == Number { value: -12500, places: 4 }
  expect number.with_places(1) == Number { value: -12, places: 1, is_cut: true }
  expect number.with_places(18) is none
}

expect text(-5, 3) == "-0.005" and text(1250, 2) == "12.50" and text(-7, 0) == "-7"

test "what's written reads back the same" (value: Value, places: Places) {
  expect parse(text(value, places))?.with_places(places) == Number { value, places }
}

test "no text makes the parser panic" (text: List<u8>) { _ = parse(text) }
