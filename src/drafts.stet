// A draft is the recipe of one part of a series, without its model. Candidate models are tried out
// in it, by regenerating its days and setting them beside the real ones.
import ./baselines { Baseline }
import ./days { Day, Layout }
import ./metrics
import ./recipes { Model, Texture }
import ./recording

pub data Draft { layout: Layout, days: List<Day> }

// `shared` is the layout of the series that the samples are from.
pub fn Draft.new(shared: Layout, samples: metrics.Series, is_incident: [Bool]) -> Draft {
  require samples.values.size == samples.moments.size
  require every i in 1..samples.moments.size { samples.moments[i - 1] < samples.moments[i] }

  usual = recording.usual_range(samples.values, is_incident) else shared.usual
  layout = Layout { ..shared, usual }
  Draft { layout, days: recording.record_days(layout, samples, is_incident) }
}

// Returns a model that keeps to the range of the draft's ordinary samples.
pub fn Draft.model(self, take baseline: Baseline, take texture: Texture) -> Model {
  Model { baseline, texture, usual: @layout.usual }
}

pub fn Draft.recipe_with(self, take model: Model) -> recipes.Series {
  recipes.Series { name: "", places: 0, layout: @layout, models: [model], days: @days }
}

// Keeps just the middle day of each `stride`.
pub fn Draft.thinned(self, stride: Size) -> Draft {
  Draft { layout: @layout, days: @days.chunks(stride).map(group => copy group[group.size / 2]) }
}
