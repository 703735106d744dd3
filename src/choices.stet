// Applies the user's choices to each series: whether it's a count, and how much error it may have.
import parallel
import ./days { Kind }
import ./metrics { Invalid, Metrics }
import ./numbers { Number, Value }
import ./packing
import ./recipes { Recipe }
import ./rounding { Tolerance }
import ./totals

// An amount in the series' own unit, or a percentage of the average size of its samples.
pub data Allowance { amount: Number, is_percent: Bool }

const default_allowance = Allowance { amount: Number { value: 1, places: 0 }, is_percent: true }

pub data Choices {
  error: Allowance = default_allowance,
  errors_by_name: Map<Text, Allowance> = Map(),
  gauges: List<Text> = [],
  seed: u32 = 0,
}

// Takes a choice such as 0.5, 2% or latency=0.5. Returns false if it's none of those.
pub fn Choices.add_error(edit self, choice: Str) -> Bool {
  (before, after) = choice.cut_last('=')
  text = after else before
  amount = numbers.parse(text.trim_suffix("%")) else return false
  if amount.value < 0 { return false }
  allowance = Allowance { amount, is_percent: text.ends_with("%") }
  if after is none { @error = allowance } else { @errors_by_name[before] = allowance }
  true
}

pub fn Choices.pack(self, original: Metrics) -> Recipe {
  for name in @gauges + @errors_by_name.keys() {
    if not original.series.any(series => series.name == name) {
      fail Invalid { message: "there's no series called {name}" }
    }
  }

  series = parallel.map(
    original.series,
    each => packing.pack(each, @kind_of(each), @tolerance_of(each), @seed),
  )
  Recipe { time_column: original.time_column, time_style: original.time_style, series }
}

fn Choices.kind_of(self, series: metrics.Series) -> Kind {
  is_whole = series.places == 0 and not series.is_cut
  if @gauges.has(series.name) or not is_whole or series.values.any(value => value < 0) {
    return :gauge
  }

  if series.values.any(value => value > totals.max_count) {
    fail Invalid {
      message: "{series.name} is above 10^14, which is too large for a count: name it in --gauge",
    }
  }

  :count
}

fn Choices.tolerance_of(self, series: metrics.Series) -> Tolerance {
  allowance = @errors_by_name.get(series.name) else @error
  wanted = if allowance.is_percent {
    percent_of_average(allowance.amount, series.values)
  } else {
    allowance.amount.with_places(series.places)?.value
  }

  // An allowance that's too large to hold is met by any smaller one.
  tolerance = wanted else numbers.max_value

  // Digits that were cut as the series was read have used up to one last place already.
  Tolerance.of(tolerance - Int(series.is_cut)) else fail Invalid {
    message: "{series.name} needs more than 18 digits to stay within its error",
  }
}

// Rounds down, and returns none if the answer is too large to be a value.
fn percent_of_average(percent: Number, values: [Value]) -> Value? {
  if values.is_empty() { return 0 }
  sum = values.sum(value => i128(value.abs()))
  divisor = i128(values.size) * 100 * Int(10).pow(percent.places)
  Value.of(try sum.mul_div(percent.value, divisor, :down))
}
