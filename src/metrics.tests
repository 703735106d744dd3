fn parse(text: [u8]) -> Metrics {
  var reader = Reader()
  for line in text.lines() { reader.add_line(line) }
  reader.finish()
}

fn problem(text: Str) -> Text {
  _ = parse(text) catch e { return e.message }
  "none"
}

test "each column gets its own places, times and step" {
  metrics = parse("at,hits,\"load, 5m\"\n0,3,1.5\n60, 4.0 ,\n\n120,\"5\",0.25\n240,NaN,2\n")
  expect metrics.time_column == "at" and metrics.time_style == :unix
  expect metrics.series == [
    Series { name: "hits", moments: [0, 60, 120], values: [3, 4, 5] },
    Series { name: "load, 5m", places: 2, moments: [0, 120, 240], values: [150, 25, 200] },
  ]

  expect metrics.series.map(series => series.step()) == [60, 120]
}

test "a column keeps as many places as fit, whichever row comes first" {
  rows = each("0,0.123456789012345678\n1,1234.5", "0,1234.5\n1,0.123456789012345678")
  series = parse("t,x\n{rows}").series[0]
  expect series.places == 14 and series.is_cut
  expect series.values.sorted() == [12345678901234, 123450000000000000]
}

test "each problem is explained" {
  expect problem("") == "there's no header"
  expect problem("t,x\n") == "there are no samples"
  expect problem(each("t", "0,1")).starts_with("line 1: expected a header")
  expect problem("t,x,") == "line 1: a series has no name"
  expect problem("t,x,x") == "line 1: two series are called x"
  expect problem("t,\"x").starts_with("line 1: ")
  expect problem("t,x\n0") == "line 2: there are fewer cells than in the header"
  expect problem("t,x\n0,1,2") == "line 2: there are more cells than in the header"
  expect problem("t,x\nnoon,1").starts_with("line 2: expected a time")
  expect problem("t,x\n0,many").starts_with("line 2: x isn't a number")
  expect problem("t,x\n5,1\n5,1") == "line 3: the time isn't later than the one before"
  expect problem("t,x\n0,1\n60,1\n121,1")
    == "the times aren't regular: some are 60 s apart, but 121 is 61 s after the one before"
}

test "a value is exact, or else less than a last place away in a series that says so" (
  cells: List<(Value, Places)>,
) {
  var text = "t,x\n0,0\n"
  for i, (value, places) in cells { text.add("{i + 1},{numbers.text(value, places)}\n") }
  series = parse(text).series[0]
  for i, (value, places) in cells {
    kept = i128(series.values[i + 1]) * Int(10).pow(places)
    exact = i128(value) * Int(10).pow(series.places)
    expect kept == exact or (series.is_cut and (kept - exact).abs() < Int(10).pow(places))
  }
}

test "damaged input doesn't make the reader panic" (position: u8, byte: u8) {
  var text = copy "t,\"a b\",c\n2026-03-01T09:30:00Z,1.5e2,\n2026-03-01 09:31,\"-3\",7\n".bytes
  text[Int(position) % text.size] = byte
  _ = parse(text) catch _ {}
}
