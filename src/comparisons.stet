// Sets regenerated samples beside the originals, and checks the recipe's promises against them.
import parallel
import printf
import unicode
import ./metrics { Invalid, Metrics }
import ./numbers { Places, Value }
import ./recipes { Recipe, Samples }
import ./rounding
import ./stats
import ./times { Time, Window }

// A check of the whole days that a window touches. Only a count's days have totals.
data Audit {
  incident_samples: Size = 0,
  worst_error: Int = 0,
  totals: Size = 0,
  wrong_totals: Size = 0,
}

// `jitter` and `persistence` are the standard deviation of the ordinary samples' distance from the
// baseline, and how each of those distances correlates with the next.
data Figures {
  mean: F64,
  deviation: F64,
  min: Value,
  median: F64,
  p99: F64,
  max: Value,
  jitter: F64?,
  persistence: F64?,
}

// `figures` has the original's and then the restored ones, unless the window has no samples.
data Comparison { sample_count: Size, figures: (Figures, Figures)?, audit: Audit }

pub data Report { text: Text, keeps_promises: Bool }

fn Audit.passes(self, series: recipes.Series) -> Bool {
  @worst_error <= series.layout.error and @wrong_totals == 0
}

// Fails if the original's samples in those days aren't at the same moments as the recipe's.
fn audit(original: metrics.Series, series: recipes.Series, window: Window) -> Audit {
  mismatch = Invalid { message: "the recipe's {series.name} wasn't made from these metrics" }
  if original.places != series.places { fail mismatch }
  var found = Audit {}, (start, end) = window.whole_days().span_in(original.moments)
  for day in series.days_in(window) {
    restored = series.restore(Window.of_day(day.number))
    if not original.moments[start..end].starts_with(restored.moments) { fail mismatch }
    values = original.values[start..start + restored.values.size]
    start += values.size
    for i, value in values {
      if not restored.is_incident[i] { continue }
      found.incident_samples += 1
      found.worst_error = max(found.worst_error, (restored.values[i] - value).abs())
    }

    if series.layout.kind is :count {
      found.totals += 1
      if values.sum(value => i128(value)) != restored.values.sum() { found.wrong_totals += 1 }
    }
  }

  if start != end { fail mismatch }
  found
}

// Audits every day of a recipe that was just made from `original`.
pub fn passes_audit(original: Metrics, recipe: Recipe) -> Bool {
  passes = parallel.filled_by(original.series.size, i => {
    found = audit(original.series[i], recipe.series[i], Window {}) catch _ { return false }
    found.passes(recipe.series[i])
  })

  passes.all(has_passed => has_passed)
}

pub fn report(original: Metrics, recipe: Recipe, window: Window) -> Report {
  sections = parallel.map(recipe.series, series => {
    source = original.series.first_where(each => each.name == series.name)
      else fail Invalid { message: "the metrics have no series called {series.name}" }

    comparison = compare(source, series, window)
    Report { text: comparison.text(series), keeps_promises: comparison.audit.passes(series) }
  })

  Report {
    text: sections.map(section => section.text).join("\n"),
    keeps_promises: sections.all(section => section.keeps_promises),
  }
}

fn compare(original: metrics.Series, series: recipes.Series, window: Window) -> Comparison {
  found = audit(original, series, window)
  (start, end) = window.span_in(original.moments)
  if start == end {
    return Comparison { sample_count: 0, figures: none, audit: found }
  }

  restored = series.restore(window)
  expected = series.expected_at(restored.moments)
  before = figures_of(original.values[start..end], expected, restored.is_incident)
  after = figures_of(restored.values, expected, restored.is_incident)
  Comparison { sample_count: end - start, figures: (before, after), audit: found }
}

fn figures_of(values: [Value], expected: [F64], is_incident: [Bool]) -> Figures {
  floats = values.map(value => F64(value))
  var misses = List<F64>()
  for i, value in floats {
    if not is_incident[i] { misses.push(value - expected[i]) }
  }

  ranks = stats.quantiles(floats, [0.5, 0.99])
  range = rounding.range_of(values)
  Figures {
    mean: stats.mean(floats),
    deviation: stats.deviation(floats),
    min: range.low,
    median: ranks[0],
    p99: ranks[1],
    max: range.high,
    jitter: if misses.is_empty() { none } else { stats.deviation(misses) },
    persistence: stats.correlation_with_next(misses),
  }
}

fn Comparison.text(self, series: recipes.Series) -> Text {
  var text = "{printf.replace_control_chars(series.name)} ({series.layout.kind.name}, {@sample_count.with_noun("sample")})\n"
  (before, after) = @figures else return text
  rows: List<List<Text>> = [
    ["", "mean", "std dev", "min", "median", "99%", "max", "jitter", "persistence"],
    before.cells("original", series.places),
    after.cells("restored", series.places),
  ]

  alignments: List<unicode.Align> =
    List.filled_by(rows[0].size, i => if i == 0 { :left } else { :right })
  text.add(unicode.format_table(rows, alignments))
  if @audit.incident_samples > 0 {
    worst = numbers.text(@audit.worst_error, series.places)
    allowed = numbers.text(series.layout.error, series.places)
    text.add(
      "incidents: {@audit.incident_samples.with_noun("sample")}, off by at most {worst} ({allowed} allowed)\n"
    )
  }

  if @audit.totals > 0 {
    text.add("daily totals: {@audit.totals - @audit.wrong_totals} of {@audit.totals} exact\n")
  }

  text
}

fn Figures.cells(self, label: Str, places: Places) -> List<Text> {
  [
    label,
    amount_text(@mean, places),
    amount_text(@deviation, places),
    numbers.text(@min, places),
    amount_text(@median, places),
    amount_text(@p99, places),
    numbers.text(@max, places),
    @jitter.map(jitter => amount_text(jitter, places)) else "-",
    @persistence.map(persistence => persistence.to_fixed(2)) else "-",
  ]
}

// A statistic gets two more places than the samples have.
fn amount_text(amount: F64, places: Places) -> Text {
  numbers.in_whole_units(amount, places).to_fixed(places + 2)
}
