test "each spelling of a time" {
  spelling = each(
    "1772357400",
    "2026-03-01T09:30:00Z",
    "2026-03-01T10:30:00.000+01:00",
    "2026-03-01 09:30:00",
    "2026-03-01T09:30",
  )

  expect parse(spelling) == 1772357400
}

expect parse("1970-01-02") == day
expect day_of(-1) == -1 and day_of(day - 1) == 0
expect text(earliest) == "0000-01-01T00:00:00Z" and text(latest) == "9999-12-31T23:59:59Z"

test "fractions of a second, milliseconds and impossible dates are refused" {
  expect parse(
    each("", "2026-03-01T09:30:00.5Z", "1772357400000", "2026-02-30", "2026-03-01x09:30")
  ) is none
}

test "now, alone or with each unit of offset" {
  (spelling, offset) = each(
    ("now", 0),
    ("now-0d", 0),
    ("now+45s", 45),
    ("now-090m", -5400),
    ("now+2h", 7200),
    ("now-30d", -2_592_000),
    ("now+3w", 1_814_400),
  )

  expect parse_relative(spelling, Moment.from_ms(1_772_357_400_900)) == 1_772_357_400 + offset
}

test "an offset needs one sign, one whole number and one unit" {
  offset = each("-", "-d", "30d", "-30", "-1y", "-1D", "-1.5h", "+-1d", " -1d", "-1d+2h")

  expect parse_relative("now{offset}", Moment.epoch()) is none
}

test "an offset stays within the years 0 to 9999" {
  expect parse_relative("now+253402300799s", Moment.epoch()) == latest
  offset = each("+253402300800s", "-62167219201s", "+{Int.max_value()}w", "-99999999999999999999s")
  expect parse_relative("now{offset}", Moment.epoch()) is none
}

test "what's written reads back the same" (moments: List<Time>, style: Style) {
  var writer = Writer(style)
  for moment in moments {
    var output = List<u8>()
    writer.write(edit output, moment)
    expect parse(output) == moment and style_of(output) == style
  }
}
