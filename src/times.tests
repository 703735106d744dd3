test "each spelling of a time" {
  spelling = each(
    "1772357400",
    "2026-03-01T09:30:00Z",
    "2026-03-01T10:30:00.000+01:00",
    "2026-03-01 09:30:00",
    "2026-03-01T09:30",
  )

  expect parse(spelling) == 1772357400
}

expect parse("1970-01-02") == day
expect day_of(-1) == -1 and day_of(day - 1) == 0
expect text(earliest) == "0000-01-01T00:00:00Z" and text(latest) == "9999-12-31T23:59:59Z"

test "fractions of a second, milliseconds and impossible dates are refused" {
  expect parse(
    each("", "2026-03-01T09:30:00.5Z", "1772357400000", "2026-02-30", "2026-03-01x09:30")
  ) is none
}

test "what's written reads back the same" (moments: List<Time>, style: Style) {
  var writer = Writer(style)
  for moment in moments {
    var output = List<u8>()
    writer.write(edit output, moment)
    expect parse(output) == moment and style_of(output) == style
  }
}
