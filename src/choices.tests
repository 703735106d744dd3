import ./examples { Power }

fn column(take values: List<Value>, places: numbers.Places = 0) -> metrics.Series {
  metrics.Series { name: "a=b", places, moments: List.filled_by(values.size, i => i), values }
}

fn with_errors(errors: [Str]) -> Choices {
  var choices = Choices {}
  for error in errors { expect choices.add_error(error) }
  choices
}

test "only nonnegative whole numbers are counts, and only if the user doesn't object" {
  expect Choices {}.kind_of(column([0, 7])) == :count
  expect Choices {}.kind_of(column([0, -7])) == :gauge
  expect Choices {}.kind_of(column([0, 75], places: 1)) == :gauge
  expect Choices { gauges: ["a=b"] }.kind_of(column([0, totals.max_count + 1])) == :gauge
  expect Choices {}.kind_of(column([0, totals.max_count + 1])) fails Invalid { .. }
}

test "an error is rounded down to the series' last place" {
  series = column([10_000, -30_000], places: 2)
  expect Choices {}.tolerance_of(series) == 200
  expect with_errors(["2.5%"]).tolerance_of(series) == 500
  expect with_errors(["0.259"]).tolerance_of(series) == 25
  expect with_errors(["a=b=0", "7"]).tolerance_of(series) == 0
  expect with_errors([each("1e17", "9e17%")]).tolerance_of(series) == numbers.max_value
}

type Tame = Int where -100 <= it <= 100
type Wild = Value where it.abs() > 10_000

test "wild readings leave the error as it was without them" (
  tame: List<Tame>,
  wild: List<(u8, Wild)>,
  percent: u16,
) {
  var values: List<Value> = tame.map(value => Value(value))
  choices = with_errors(["{percent}%"])
  without = choices.tolerance_of(column(values))

  // If there were more of them than of the others, they would be the usual size.
  for (at, value) in wild.first_items(tame.count(value => value != 0)) {
    values.insert(at % (values.size + 1), value)
  }

  expect choices.tolerance_of(column(values)) == without
}

test "a percentage is of the samples within 100 times the median" (samples: List<(i8, Power)>) {
  values: List<Value> = samples.map(((digits, power)) => Value(Int(digits) * Int(10).pow(power)))
  sizes = values.map(value => i128(value.abs())).sorted()
  nonzero = sizes.filter(size => size != 0)
  median = nonzero.get((nonzero.size - 1) / 2) else 0
  tame = sizes.filter(size => size <= 100 * median)
  expect with_errors(["100%"]).tolerance_of(column(values)) == tame.sum() / max(tame.size, 1)
}

test "digits that were cut count against the error" {
  series = metrics.Series { ..column([5], places: 2), is_cut: true }
  expect with_errors(["0.1"]).tolerance_of(series) == 9
  expect with_errors(["0"]).tolerance_of(series) fails Invalid { .. }
}

test "errors that make no sense" {
  var choices = Choices {}
  expect not choices.add_error(each("", "-1", "%", "5%%", "x=", "much"))
}

test "a misspelled name isn't ignored" {
  original = Metrics { time_column: "t", time_style: :unix, series: [column([1])] }
  choices = each(Choices { gauges: ["b"] }, with_errors(["b=1"]))
  expect choices.pack(original) fails Invalid { message: "there's no series called b" }
}
