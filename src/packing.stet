// Works out the recipe for a series.
import crc
import ./days { Grid, Kind, Layout }
import ./metrics
import ./parts
import ./quiet_hours
import ./recipes { Model }
import ./recording { is_made_from, record_days, usual_range }
import ./rounding { Range, Tolerance }
import ./textures
import ./times

// A count's samples have to be `totals.Count`s.
pub fn pack(series: metrics.Series, kind: Kind, error: Tolerance, seed: u32) -> recipes.Series {
  require series.values.size == series.moments.size
  require every i in 1..series.moments.size { series.moments[i - 1] < series.moments[i] }
  claim is_made_from(result, series) and result.name == series.name
  claim if kind is :gauge or series.values.all(value => value >= 0) { result.is_sound() }
  claim if not series.values.is_empty() {
    result.layout.kind == kind and result.layout.error == error and result.places == series.places
  }

  if series.values.is_empty() { return empty(series.name) }
  step = series.step()
  divided = parts.divide(series, kind)
  owners = parts.owners(series, divided)
  is_incident = owners.map(owner => owner is none)
  range = rounding.range_of(series.values)
  grid = Grid { step, phase: series.moments[0].floor_mod(step) }
  layout = Layout {
    kind,
    grid,
    error,
    range,
    usual: usual_range(series.values, is_incident) else range,
    is_quiet: quiet_hours.find(series, is_incident),
  }

  // Each series has its own seed, or they would all jitter in step.
  own_seed = crc.crc32(seed, series.name)
  var models = List<Model>()
  for part in take divided { models.push(textures.model_of(part, layout, own_seed)) }

  recipes.Series {
    name: series.name,
    places: series.places,
    layout,
    models,
    turns: parts.turns(series, owners, kind),
    days: record_days(layout, series, is_incident),
  }
}

fn empty(name: Str) -> recipes.Series {
  range = Range { low: 0, high: 0 }
  recipes.Series {
    name,
    places: 0,
    layout: Layout {
      kind: :gauge,
      grid: Grid { step: times.day, phase: 0 },
      error: 0,
      range,
      usual: range,
    },
    models: [Model.blank()],
    days: [],
  }
}
