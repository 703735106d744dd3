// Works out the recipe for a series.
import crc
import ./baselines
import ./days { Day, Grid, Kind, Layout }
import ./metrics
import ./noise { Noise }
import ./numbers { Value }
import ./incidents
import ./recipes
import ./rounding { Range, Tolerance }
import ./spreads { Residuals, Spread }
import ./stats
import ./times { Step, Window }
import ./tuning

// A count's samples have to be `totals.Count`s.
pub fn pack(series: metrics.Series, kind: Kind, error: Tolerance, seed: u32) -> recipes.Series {
  if series.values.is_empty() { return empty(series.name) }
  step = series.step()
  values = series.values.map(value => F64(value))
  baseline = baselines.fit(series.moments, values, step)
  moments: List<Int> = series.moments.map(moment => Int(moment))
  expected = baseline.at(moments)
  misses = List.filled_by(values.size, i => values[i] - expected[i])
  var residuals = Residuals { moments, expected, misses }
  is_incident = incidents.find(residuals, step)

  residuals.keep_where(i => not is_incident[i])
  spread = spreads.fit(residuals, step, has_incidents: false)

  // Each series has its own seed, or they would all jitter in step.
  jitter = fit_noise(residuals, spread, step, crc.crc32(seed, series.name))

  range = rounding.range_of(series.values)
  grid = Grid { step, phase: series.moments[0].floor_mod(step) }
  layout = Layout {
    kind,
    grid,
    error,
    range,
    usual: usual_range(series.values, is_incident) else range,
  }

  recorded = record_days(layout, series, is_incident)
  var recipe = recipes.Series {
    name: series.name,
    places: series.places,
    layout,
    baseline,
    spread,
    noise: jitter,
    days: recorded,
  }

  if recipes.is_coarse(spread.at(moments, expected)) { tuning.tune(edit recipe, series) }
  recipe
}

fn empty(name: Str) -> recipes.Series {
  range = Range { low: 0, high: 0 }
  recipes.Series {
    name,
    places: 0,
    layout: Layout {
      kind: :gauge,
      grid: Grid { step: times.day, phase: 0 },
      error: 0,
      range,
      usual: range,
    },
    baseline: baselines.Baseline { is_proportional: false },
    spread: Spread {},
    noise: noise.fit([], [], [], times.day, 0),
    days: [],
  }
}

fn fit_noise(take residuals: Residuals, spread: Spread, step: Step, seed: u32) -> Noise {
  if residuals.misses.is_empty() { return noise.fit([], [], [], step, seed) }
  deviations = spread.at(residuals.moments, residuals.expected)
  for i, deviation in deviations { residuals.misses[i] /= deviation }

  // Where there's next to no jitter, what's left is the baseline's error, and nothing to imitate.
  least = stats.root_mean_square(deviations) / 10.0
  residuals.keep_where(i => deviations[i] > least)

  // Wide jitter is what shows on a chart, so its persistence is the one to match.
  weights =
    deviations.filter_map(deviation => if deviation > least { deviation * deviation } else { none })
  noise.fit(residuals.moments, residuals.misses, weights, step, seed)
}

fn usual_range(values: [Value], is_incident: [Bool]) -> Range? {
  var ordinary = List<Value>()
  for i, value in values {
    if not is_incident[i] { ordinary.push(value) }
  }

  if ordinary.is_empty() { none } else { rounding.range_of(ordinary) }
}

fn record_days(layout: Layout, series: metrics.Series, is_incident: [Bool]) -> List<Day> {
  var recorded = List<Day>(), start = 0
  while start < series.moments.size {
    (_, end) = Window.of_day(times.day_of(series.moments[start])).span_in(series.moments)
    recorded.push(
      days.record(
        layout,
        series.moments[start..end],
        series.values[start..end],
        is_incident[start..end],
      )
    )
    start = end
  }

  recorded
}
