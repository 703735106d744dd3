test "the code, worked by hand" {
  var writer = Writer([]), field = Field()

  // 5 is three bits wider than expected: 000 101. Then 6 and 1 fit in three: 1 110 and 1 001. By
  // then the field expects two bits, so 3 is 1 11.
  for number in [u64(5), 6, 1, 3] { writer.unsigned(edit field, number) }
  expect writer.finish() == [0b000101_11, 0b10_1001_11, 0b1_0000000]
}

test "what's written reads back the same" (items: List<(u64, Int, Bool)>, name: Text) {
  var writer = Writer([]), first = Field(), second = Field()
  writer.text(name)
  for (unsigned, signed, flag) in items {
    writer.unsigned(edit first, unsigned)
    writer.signed(edit second, signed)
    writer.lone(signed)
    writer.flag(flag)
  }

  bytes = writer.finish()
  var reader = Reader(bytes)
  (first, second) = (Field(), Field())
  expect reader.text() == name
  for (unsigned, signed, flag) in items {
    expect reader.unsigned(edit first) == unsigned
    expect reader.signed(edit second) == signed
    expect reader.lone() == signed
    expect reader.flag() == flag
  }

  reader.finish()
}

test "a number that's too wide, or cut short, is refused" {
  bytes: List<u8> = each([], [0b0000_0001], List.filled(9, u8(0)) + List.filled(20, u8(255)))
  var reader = Reader(bytes), field = Field()
  expect reader.unsigned(edit field) fails Malformed {}
}
