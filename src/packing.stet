// Works out the recipe for a series.
import crc
import ./curves { Curve }
import ./days { Grid, Kind, Layout }
import ./metrics
import ./noise { Noise }
import ./numbers { Value }
import ./parts { Part }
import ./quiet_hours
import ./recipes { Model }
import ./recording { is_made_from, record_days }
import ./rounding { Range, Tolerance }
import ./spreads { Residuals, Spread }
import ./stats
import ./times { Step }
import ./trials { Miss, Trial }
import ./tuning

// A count's samples have to be `totals.Count`s.
pub fn pack(series: metrics.Series, kind: Kind, error: Tolerance, seed: u32) -> recipes.Series {
  require series.values.size == series.moments.size
  require every i in 1..series.moments.size { series.moments[i - 1] < series.moments[i] }
  claim is_made_from(result, series) and result.name == series.name
  claim if kind is :gauge or series.values.all(value => value >= 0) { result.is_sound() }
  claim if not series.values.is_empty() {
    result.layout.kind == kind and result.layout.error == error and result.places == series.places
  }

  if series.values.is_empty() { return empty(series.name) }
  step = series.step()
  divided = parts.divide(series, kind)
  owners = parts.owners(series, divided)
  is_incident = owners.map(owner => owner is none)
  range = rounding.range_of(series.values)
  grid = Grid { step, phase: series.moments[0].floor_mod(step) }
  layout = Layout {
    kind,
    grid,
    error,
    range,
    usual: usual_range(series.values, is_incident) else range,
    is_quiet: quiet_hours.find(series, is_incident),
  }

  // Each series has its own seed, or they would all jitter in step.
  own_seed = crc.crc32(seed, series.name)
  has_blips = kind is :gauge and series.is_mostly_zero()
  var models = List<Model>()
  for part in take divided {
    // Without its idle days, a gauge that's mostly 0 may not be any longer, and still has blips.
    is_rare = part.samples.is_mostly_zero() or (has_blips and part.samples.values.has(0))
    models.push(model_of(part, is_rare, layout, own_seed))
  }

  recipes.Series {
    name: series.name,
    places: series.places,
    layout,
    models,
    turns: parts.turns(series, owners, kind),
    days: record_days(layout, series, is_incident),
  }
}

// Textures are tried out on a recipe of the part alone.
fn model_of(take part: Part, is_rare: Bool, shared: Layout, seed: u32) -> Model {
  require part.samples.values.size == part.samples.moments.size
  require every i in 1..part.samples.moments.size {
    part.samples.moments[i - 1] < part.samples.moments[i]
  }

  Part { samples, baseline, expected, is_incident, residuals } = take part
  usual = usual_range(samples.values, is_incident) else shared.usual
  layout = Layout { ..shared, usual }
  var recipe = recipes.Series {
    name: samples.name,
    places: samples.places,
    layout,
    models: [Model { baseline, texture: Model.blank().texture, usual }],
    days: record_days(layout, samples, is_incident),
  }

  // Only a rare series that has events outside its incidents can have them scattered.
  is_hit = List.filled_by(is_incident.size, i => samples.values[i] != 0 and not is_incident[i])
  if not is_rare or not is_hit.has(true) {
    add_jitter(edit recipe, samples, expected, residuals, seed)
    return recipe.models[0]
  }

  // A gauge's trend is in its own unit, and not in events.
  trend = if layout.kind is :count { baseline.trend } else { Curve {} }
  trial = Trial(samples, layout.kind, is_incident, trend, seed)
  var noisy = copy recipe
  miss = match layout.kind {
    :count => trial.scatter(edit recipe, arrivals => :events(arrivals))
    :gauge => scatter_blips(edit recipe, trial, samples.only(i => is_hit[i]), samples.pace(), seed)
  }

  // If the events aren't independent, noise may come closer.
  if miss.is_close() { return recipe.models[0] }
  add_jitter(edit noisy, samples, expected, residuals, seed)
  if miss.beats(trial.miss(noisy)) { recipe.models[0] } else { noisy.models[0] }
}

// The blips' baseline and jitter are fitted to them alone, as if the zeros were gaps.
fn scatter_blips(
  edit recipe: recipes.Series,
  trial: Trial,
  hits: metrics.Series,
  pace: Step,
  seed: u32,
) -> Miss {
  baseline = parts.baseline_of(hits)
  residuals = Residuals.around(baseline, hits)
  spread = spreads.fit(residuals, pace, has_incidents: false)
  jitter = fit_noise(residuals, spread, pace, seed).stretched(pace / recipe.layout.grid.step)
  recipe.models[0].baseline = baseline
  trial.scatter(edit recipe, arrivals => :blips(arrivals, spread, jitter))
}

fn add_jitter(
  edit recipe: recipes.Series,
  original: metrics.Series,
  expected: [F64],
  take residuals: Residuals,
  seed: u32,
) {
  claim recipe == recipes.Series { ..old recipe, models: recipe.models }

  pace = original.pace()
  spread = spreads.fit(residuals, pace, has_incidents: false)
  jitter = fit_noise(residuals, spread, pace, seed).stretched(pace / recipe.layout.grid.step)
  recipe.models[0].texture = :jitter(spread, jitter)
  if recipes.is_coarse(spread.at(original.moments, expected)) {
    tuning.tune(edit recipe, original, spread, jitter)
  }
}

fn empty(name: Str) -> recipes.Series {
  range = Range { low: 0, high: 0 }
  recipes.Series {
    name,
    places: 0,
    layout: Layout {
      kind: :gauge,
      grid: Grid { step: times.day, phase: 0 },
      error: 0,
      range,
      usual: range,
    },
    models: [Model.blank()],
    days: [],
  }
}

fn fit_noise(take residuals: Residuals, spread: Spread, pace: Step, seed: u32) -> Noise {
  if residuals.misses.is_empty() { return noise.fit([], [], [], pace, seed) }
  deviations = spread.at(residuals.moments, residuals.expected)
  for i, deviation in deviations { residuals.misses[i] /= deviation }

  // Where there's next to no jitter, what's left is the baseline's error, and nothing to imitate.
  least = stats.root_mean_square(deviations) / 10.0
  residuals.keep_where(i => deviations[i] > least)

  // Wide jitter is what shows on a chart, so its persistence is the one to match.
  weights =
    deviations.filter_map(deviation => if deviation > least { deviation * deviation } else { none })
  noise.fit(residuals.moments, residuals.misses, weights, pace, seed)
}

fn usual_range(values: [Value], is_incident: [Bool]) -> Range? {
  claim if result is some(usual) { values.has(usual.low) and values.has(usual.high) }

  var ordinary = List<Value>()
  for i, value in values {
    if not is_incident[i] { ordinary.push(value) }
  }

  if ordinary.is_empty() { none } else { rounding.range_of(ordinary) }
}
