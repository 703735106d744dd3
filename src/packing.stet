// Works out the recipe for a series.
import crc
import ./baselines
import ./curves { Curve }
import ./days { Day, Grid, Kind, Layout }
import ./metrics
import ./noise { Noise }
import ./numbers { Value }
import ./parts { Part }
import ./recipes { Model }
import ./rounding { Range, Tolerance }
import ./spreads { Residuals, Spread }
import ./stats
import ./times { Step, Window }
import ./trials { Miss, Trial }
import ./tuning

// Whether the recipe has each of the original's days and no other, and the ends of its range.
pub spec fn is_made_from(recipe: recipes.Series, original: metrics.Series) -> Bool {
  original.values.size == original.moments.size
    and times.is_rising(original.moments)
    and every day in recipe.days { is_record_of(day, recipe.layout, original) }
    and every moment in original.moments {
      any day in recipe.days { times.is_on_day(moment, day.number) }
    }
    and (original.values.is_empty()
      or (original.values.has(recipe.layout.range.low)
        and original.values.has(recipe.layout.range.high)))
    and every value in original.values {
      recipe.layout.range.low <= value <= recipe.layout.range.high
    }
    and knows_quiet_hours(recipe.layout, original)
}

// Whether it's 0 in most samples, covers 14 days, and never had an event in that hour of the day.
pub spec fn sleeps_in(original: metrics.Series, hour: Int) -> Bool {
  2 * original.values.count(value => value == 0) > original.values.size
    and original.moments.first() is some(first)
    and original.moments.last() is some(last)
    and last.floor_div(86_400) - first.floor_div(86_400) >= 13
    and every i, moment in original.moments {
      if moment.floor_mod(86_400) / 3600 == hour { original.values.get(i) == 0 }
    }
}

spec fn knows_quiet_hours(layout: Layout, original: metrics.Series) -> Bool {
  every hour in 0..24 {
    if sleeps_in(original, hour) { layout.is_quiet[hour] }
  }
}

pub spec fn is_record_of(day: Day, layout: Layout, original: metrics.Series) -> Bool {
  (start, end) = (original.start_of_day(day.number), original.start_of_day(day.number + 1))
  start < end <= original.values.size
    and day.keeps(layout, original.moments[start..end], original.values[start..end])
}

// A count's samples have to be `totals.Count`s.
pub fn pack(series: metrics.Series, kind: Kind, error: Tolerance, seed: u32) -> recipes.Series {
  require series.values.size == series.moments.size
  require every i in 1..series.moments.size { series.moments[i - 1] < series.moments[i] }
  claim is_made_from(result, series) and result.name == series.name
  claim if kind is :gauge or series.values.all(value => value >= 0) { result.is_sound() }
  claim if not series.values.is_empty() {
    result.layout.kind == kind and result.layout.error == error and result.places == series.places
  }

  if series.values.is_empty() { return empty(series.name) }
  step = series.step()
  divided = parts.divide(series, kind)
  owners = parts.owners(series, divided)
  is_incident = owners.map(owner => owner is none)
  range = rounding.range_of(series.values)
  grid = Grid { step, phase: series.moments[0].floor_mod(step) }
  layout = Layout {
    kind,
    grid,
    error,
    range,
    usual: usual_range(series.values, is_incident) else range,
    is_quiet: if has_quiet_hours(series) { quiet_hours(series, is_incident) } else { [false; 24] },
  }

  // Each series has its own seed, or they would all jitter in step.
  own_seed = crc.crc32(seed, series.name)
  has_blips = kind is :gauge and series.is_mostly_zero()
  var models = List<Model>()
  for part in take divided {
    // Without its idle days, a gauge that's mostly 0 may not be any longer, and still has blips.
    is_rare = part.samples.is_mostly_zero() or (has_blips and part.samples.values.has(0))
    models.push(model_of(part, is_rare, layout, own_seed))
  }

  recipes.Series {
    name: series.name,
    places: series.places,
    layout,
    models,
    turns: parts.turns(series, owners, kind),
    days: record_days(layout, series, is_incident),
  }
}

// Textures are tried out on a recipe of the part alone.
fn model_of(take part: Part, is_rare: Bool, shared: Layout, seed: u32) -> Model {
  require part.samples.values.size == part.samples.moments.size
  require every i in 1..part.samples.moments.size {
    part.samples.moments[i - 1] < part.samples.moments[i]
  }

  Part { samples, baseline, expected, is_incident, residuals } = take part
  usual = usual_range(samples.values, is_incident) else shared.usual
  layout = Layout { ..shared, usual }
  var recipe = recipes.Series {
    name: samples.name,
    places: samples.places,
    layout,
    models: [Model { baseline, texture: no_texture(), usual }],
    days: record_days(layout, samples, is_incident),
  }

  // Only a rare series that has events outside its incidents can have them scattered.
  is_hit = List.filled_by(is_incident.size, i => samples.values[i] != 0 and not is_incident[i])
  if not is_rare or not is_hit.has(true) {
    add_jitter(edit recipe, samples, expected, residuals, seed)
    return recipe.models[0]
  }

  // A gauge's trend is in its own unit, and not in events.
  trend = if layout.kind is :count { baseline.trend } else { Curve {} }
  trial = Trial(samples, layout.kind, is_incident, trend, seed)
  var noisy = copy recipe
  miss = match layout.kind {
    :count => trial.scatter(edit recipe, arrivals => :events(arrivals))
    :gauge => scatter_blips(edit recipe, trial, samples.only(i => is_hit[i]), samples.pace(), seed)
  }

  // If the events aren't independent, noise may come closer.
  if miss.is_close() { return recipe.models[0] }
  add_jitter(edit noisy, samples, expected, residuals, seed)
  if miss.beats(trial.miss(noisy)) { recipe.models[0] } else { noisy.models[0] }
}

// The blips' baseline and jitter are fitted to them alone, as if the zeros were gaps.
fn scatter_blips(
  edit recipe: recipes.Series,
  trial: Trial,
  hits: metrics.Series,
  pace: Step,
  seed: u32,
) -> Miss {
  baseline = parts.baseline_of(hits)
  residuals = Residuals.around(baseline, hits)
  spread = spreads.fit(residuals, pace, has_incidents: false)
  jitter = fit_noise(residuals, spread, pace, seed).stretched(pace / recipe.layout.grid.step)
  recipe.models[0].baseline = baseline
  trial.scatter(edit recipe, arrivals => :blips(arrivals, spread, jitter))
}

// Whether each nonzero sample is an incident's, with no error, and all that's ordinary is 0.
pub spec fn is_exact(recipe: recipes.Series, original: metrics.Series) -> Bool {
  recipe.layout.error == 0
    and every hour in 0..24 { recipe.layout.is_quiet[hour] }
    and every day in recipe.days {
      day.flags()
        == original.values.map(value => value != 0)[
          original.start_of_day(day.number)..original.start_of_day(day.number + 1)
        ]
    }
}

// Remakes a recipe so that it gives every sample as it was. Each nonzero one becomes an
// incident with no error, which leaves every hour quiet and nothing to imitate.
pub fn made_exact(recipe: recipes.Series, original: metrics.Series) -> recipes.Series {
  proved require is_made_from(recipe, original) and recipe.is_sound()
  proved require original.values.has(0)
  claim is_made_from(result, original) and result.is_sound() and is_exact(result, original)
  claim result.name == recipe.name and result.places == recipe.places
  claim result.layout.kind == recipe.layout.kind

  layout = Layout {
    ..recipe.layout,
    error: 0,
    usual: Range { low: 0, high: 0 },
    is_quiet: [true; 24],
  }

  recipes.Series {
    name: recipe.name,
    places: recipe.places,
    layout,
    models: [no_model()],
    days: record_days(layout, original, original.values.map(value => value != 0)),
  }
}

fn no_model() -> Model {
  Model {
    baseline: baselines.Baseline { is_proportional: false },
    texture: no_texture(),
    usual: Range { low: 0, high: 0 },
  }
}

fn no_texture() -> recipes.Texture { :jitter(Spread {}, noise.fit([], [], [], times.day, 0)) }

fn add_jitter(
  edit recipe: recipes.Series,
  original: metrics.Series,
  expected: [F64],
  take residuals: Residuals,
  seed: u32,
) {
  claim recipe == recipes.Series { ..old recipe, models: recipe.models }

  pace = original.pace()
  spread = spreads.fit(residuals, pace, has_incidents: false)
  jitter = fit_noise(residuals, spread, pace, seed).stretched(pace / recipe.layout.grid.step)
  recipe.models[0].texture = :jitter(spread, jitter)
  if recipes.is_coarse(spread.at(original.moments, expected)) {
    tuning.tune(edit recipe, original, spread, jitter)
  }
}

fn empty(name: Str) -> recipes.Series {
  range = Range { low: 0, high: 0 }
  recipes.Series {
    name,
    places: 0,
    layout: Layout {
      kind: :gauge,
      grid: Grid { step: times.day, phase: 0 },
      error: 0,
      range,
      usual: range,
    },
    models: [no_model()],
    days: [],
  }
}

fn fit_noise(take residuals: Residuals, spread: Spread, pace: Step, seed: u32) -> Noise {
  if residuals.misses.is_empty() { return noise.fit([], [], [], pace, seed) }
  deviations = spread.at(residuals.moments, residuals.expected)
  for i, deviation in deviations { residuals.misses[i] /= deviation }

  // Where there's next to no jitter, what's left is the baseline's error, and nothing to imitate.
  least = stats.root_mean_square(deviations) / 10.0
  residuals.keep_where(i => deviations[i] > least)

  // Wide jitter is what shows on a chart, so its persistence is the one to match.
  weights =
    deviations.filter_map(deviation => if deviation > least { deviation * deviation } else { none })
  noise.fit(residuals.moments, residuals.misses, weights, pace, seed)
}

fn usual_range(values: [Value], is_incident: [Bool]) -> Range? {
  claim if result is some(usual) { values.has(usual.low) and values.has(usual.high) }

  var ordinary = List<Value>()
  for i, value in values {
    if not is_incident[i] { ordinary.push(value) }
  }

  if ordinary.is_empty() { none } else { rounding.range_of(ordinary) }
}

// In a shorter history, many an hour is empty by chance, and noise that's kept out of them all is
// squeezed out of shape.
const min_days_for_quiet = 14

// Whether it's 0 in most samples, and covers 14 days.
pub fn has_quiet_hours(series: metrics.Series) -> Bool {
  series.is_mostly_zero()
    and times.day_of(series.moments[series.moments.size - 1]) - times.day_of(series.moments[0]) + 1
      >= min_days_for_quiet
}

// Returns whether each hour of the day never had an event, outside incidents.
fn quiet_hours(series: metrics.Series, is_incident: [Bool]) -> [Bool; 24] {
  claim every hour in 0..24 {
    result[hour] or any i, moment in series.moments {
      times.hour_of(moment) == hour and series.values.get(i) != 0
    }
  }

  var is_quiet = [true; 24]
  for i, value in series.values {
    if value != 0 and not is_incident[i] { is_quiet[times.hour_of(series.moments[i])] = false }
  }

  is_quiet
}

fn record_days(layout: Layout, series: metrics.Series, is_incident: [Bool]) -> List<Day> {
  proved require times.is_rising(series.moments) and series.values.size == series.moments.size
  claim recipes.are_sound(result, layout)
  claim every day in result { is_record_of(day, layout, series) }
  claim every moment in series.moments {
    any day in result { times.is_on_day(moment, day.number) }
  }

  // No incident is dropped or moved.
  claim every day in result {
    day.flags() == is_incident[series.start_of_day(day.number)..series.start_of_day(day.number + 1)]
  }

  var recorded = List<Day>(), start = 0
  while start < series.moments.size {
    invariant 0 <= start <= series.moments.size and start <= is_incident.size

    // Each day is recorded whole, so the samples that are left are all on later days.
    invariant every day in recorded {
      every moment in series.moments[start..] { moment >= (day.number + 1) * times.day }
    }

    number = times.day_of(series.moments[start])
    (_, end) = Window.of_day(number).span_in(series.moments)
    proof times.count_below(series.moments, (number + 1) * times.day)
    prove start == series.start_of_day(number) and end == series.start_of_day(number + 1)
    recorded.push(
      days.record(
        layout,
        series.moments[start..end],
        series.values[start..end],
        is_incident[start..end],
      )
    )
    start = end
  }

  recorded
}
