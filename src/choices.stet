// Applies the user's choices to each series: whether it's a count, and how much error it may have.
import parallel
import ./bounds { Verdict }
import ./days { Kind }
import ./metrics { Invalid, Metrics }
import ./numbers { Number, Unrounded, Value }
import ./packing
import ./recipes { Recipe }
import ./recording
import ./rounding { Tolerance }
import ./totals

// An amount in the series' own unit, or a percentage of the average size of its samples that aren't
// wild.
pub data Allowance { amount: Number, is_percent: Bool } where amount.value >= 0

// Whether it's more than 100 times the size of at least half of the nonzero samples. That's the
// same as 100 times their median size, which of two middle ones is the lower.
spec fn is_wild(value: Int, values: [Value]) -> Bool {
  dwarfed = values.count(other => other != 0 and 100 * other.abs() < value.abs())
  value != 0 and 2 * dwarfed >= values.count(other => other != 0)
}

// Whether that many of the series' last place are no more than the allowance. The division that
// this takes is multiplied out, so nothing is rounded.
pub spec fn Allowance.covers(self, last_places: Int, series: metrics.Series) -> Bool {
  miss = last_places * pow10(@amount.places)
  if @is_percent {
    tame = series.values.filter(value => not is_wild(value, series.values))
    miss * 100 * max(tame.size, 1) <= @amount.value * tame.sum(value => value.abs())
  } else {
    miss <= @amount.value * pow10(series.places)
  }
}

const default_allowance = Allowance { amount: Number { value: 1, places: 0 }, is_percent: true }

pub data Choices {
  error: Allowance = default_allowance,
  errors_by_name: Map<Text, Allowance> = Map(),
  gauges: List<Text> = [],
  seed: u32 = 0,
}

// Takes a choice such as 0.5, 2% or latency=0.5. Returns false if it's none of those.
pub fn Choices.add_error(edit self, choice: Str) -> Bool {
  (before, after) = choice.cut_last('=')
  text = after else before
  amount = numbers.parse(text.trim_suffix("%")) else return false
  if amount.value < 0 { return false }
  allowance = Allowance { amount, is_percent: text.ends_with("%") }
  if after is none { @error = allowance } else { @errors_by_name[before] = allowance }
  true
}

// Whether the recipe is that series', with the kind that was chosen and no more than the error.
spec fn Choices.are_met_by(self, recipe: recipes.Series, series: metrics.Series) -> Bool {
  recipe.name == series.name
    and recipe.is_sound()
    and recording.is_made_from(recipe, series)
    and (series.values.is_empty()
      or (recipe.places == series.places
        and (recipe.layout.kind is :count) == @is_count(series)
        and @allowance_for(series.name).covers(recipe.layout.error + Int(series.is_cut), series)))
}

// `verdicts` says how each series stands with the bounds on rare events.
pub data Packed { recipe: Recipe, verdicts: List<Verdict> }

pub fn Choices.pack(self, original: Metrics) -> Packed {
  claim if succeeds {
    result.recipe.series.size == original.series.size
      and every i, series in original.series { @are_met_by(result.recipe.series[i], series) }
  }

  claim if succeeds {
    result.verdicts.size == original.series.size and every i, series in original.series {
      result.verdicts[i].is_true_of(result.recipe.series[i], series)
    }
  }

  for name in @gauges + @errors_by_name.keys() {
    if not original.series.any(series => series.name == name) {
      fail Invalid { message: "there's no series called {name}" }
    }
  }

  made = parallel.map(original.series, each => @recipe_for(each))
  series = made.map(each => copy each.0)
  Packed {
    recipe: Recipe { time_column: original.time_column, time_style: original.time_style, series },
    verdicts: made.map(each => copy each.1),
  }
}

fn Choices.recipe_for(self, series: metrics.Series) -> (recipes.Series, Verdict) {
  claim if succeeds {
    @are_met_by(result.0, series) and result.1.is_true_of(result.0, series)
  }

  var recipe = packing.pack(series, @kind_of(series), @tolerance_of(series), @seed)
  verdict = bounds.enforce(edit recipe, series)
  (recipe, verdict)
}

pub spec fn Choices.is_count(self, series: metrics.Series) -> Bool {
  not @gauges.has(series.name)
    and series.places == 0
    and not series.is_cut
    and every value in series.values { value >= 0 }
}

fn Choices.kind_of(self, series: metrics.Series) -> Kind {
  claim if succeeds { (result is :count) == @is_count(series) }
  claim fails == (@is_count(series) and any value in series.values { value > totals.max_count })

  is_whole = series.places == 0 and not series.is_cut
  if @gauges.has(series.name) or not is_whole or series.values.any(value => value < 0) {
    return :gauge
  }

  if series.values.any(value => value > totals.max_count) {
    fail Invalid {
      message: "{series.name} is above 10^14, which is too large for a count: name it in --gauge",
    }
  }

  :count
}

pub spec fn Choices.allowance_for(self, name: Text) -> Allowance {
  if @errors_by_name.has(name) { @errors_by_name[name] } else { @error }
}

fn Choices.tolerance_of(self, series: metrics.Series) -> Tolerance {
  // It's the most that the user's choice allows, once a last place is set aside for any cut digits.
  spec chosen = @allowance_for(series.name)
  spec cut = Int(series.is_cut)
  claim fails == not chosen.covers(cut, series)
  claim if succeeds { chosen.covers(result + cut, series) }
  claim if succeeds and result + cut < numbers.max_value {
    not chosen.covers(result + cut + 1, series)
  }

  allowance = @errors_by_name.get(series.name) else @error
  tolerance = allowance.in_last_places(series)

  // Digits that were cut as the series was read have used up to one last place already.
  Tolerance.of(tolerance - Int(series.is_cut)) else fail Invalid {
    message: "{series.name} needs more than 18 digits to stay within its error",
  }
}

fn Allowance.in_last_places(self, series: metrics.Series) -> Tolerance {
  claim @covers(result, series)
  claim result == numbers.max_value or not @covers(result + 1, series)

  wanted = if @is_percent {
    percent_of_average(@amount, without_wild(series.values))
  } else {
    @amount.with_places(series.places)?.value
  }

  prove @amount.unrounded().in_places(series.places)
      == @amount.value * pow10(series.places) / pow10(@amount.places) by {
    numbers.as_fraction(@amount.unrounded(), series.places)
  }

  // An allowance that's too large to hold is met by any smaller one.
  wanted else numbers.max_value
}

fn without_wild(values: [Value]) -> List<Value> {
  claim result == values.filter(value => not is_wild(value, values))

  limit = 100 * i128(median_size(values))
  values.filter(value => value.abs() <= limit)
}

// Returns the least size that at least half of the nonzero samples are within, or 0 if there are
// none. Bisection finds it without a sorted copy.
fn median_size(values: [Value]) -> Value {
  spec nonzero = values.count(value => value != 0)
  claim result >= 0 and 2 * count_within(values, result) >= nonzero
  claim result == 0 or 2 * count_within(values, result - 1) < nonzero

  wanted = values.count(value => value != 0)
  var low = 0, high = 0
  for value in values { high = max(high, value.abs()) }
  while low < high {
    middle = (low + high) / 2
    if 2 * count_within(values, middle) >= wanted { high = middle } else { low = middle + 1 }
  }

  low
}

fn count_within(values: [Value], size: Int) -> Size {
  values.count(value => value != 0 and value.abs() <= size)
}

// Rounds down, and returns none if the answer is too large to be a value.
fn percent_of_average(percent: Number, values: [Value]) -> Value? {
  require percent.value >= 0
  spec top = percent.value * values.sum(value => value.abs())
  spec bottom = pow10(percent.places) * 100 * max(values.size, 1)
  claim if result is some(whole) {
    whole >= 0 and whole * bottom <= top < (whole + 1) * bottom
  } else {
    numbers.max_value * bottom <= top
  }

  prove every n in 0..=numbers.max_places { Int(10).power(n) == pow10(n) }
  if values.is_empty() { return 0 }
  sum = values.sum(value => i128(value.abs()))
  divisor = i128(values.size) * 100 * Int(10).pow(percent.places)
  prove sum >= 0 and sum * percent.value == top and divisor == bottom
  share = try sum.mul_div(percent.value, divisor, :down)
  prove share * bottom <= top
  prove if share > numbers.max_value { numbers.max_value * bottom <= share * bottom }
  Value.of(share)
}

// A sample that's restored within the tolerance is within the chosen amount of what the file said,
// even if digits were cut from that.
pub proof fn cut_digits_count(
  choices: Choices,
  series: metrics.Series,
  at: Int,
  exact: Unrounded,
  restored: Int,
) {
  require series.holds(at, exact)

  // This is the distance between the two, in places that are fine enough for both.
  spec unit = pow10(exact.scale - series.places)
  spec miss = (restored * unit - exact.digits * pow10(series.places - exact.scale)).abs()
  claim if choices.tolerance_of(series) returns tolerance {
    if (restored - series.values[at]).abs() <= tolerance {
      miss <= (tolerance + Int(series.is_cut)) * unit
    }
  }
}
