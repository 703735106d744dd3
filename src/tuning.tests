import random
import ./examples
import ./packing
import ./recipe_files
import ./recipes { Recipe }

fn reads_back(series: recipes.Series) -> Bool {
  recipe = Recipe { time_column: "t", time_style: :unix, series: [series] }
  recipe_files.decode(recipe_files.encode(recipe)) == recipe
}

// Returns a count that's drawn afresh at each `hold` samples, and is 1 by that chance, or else 0.
fn switch(size: Size, step: Step, chance: F64, hold: Int, seed: u32) -> metrics.Series {
  var rng = random.new(seed), value = 0
  examples.series_every("x", step, size * step, moment => {
    if moment / step % hold == 0 { value = Int(rng.chance(chance)) }
    value
  })
}

test "tuned noise can be saved, at any step and in a history of any length" {
  step = each(1, 60, 4099, 6 * times.hour, 6 * times.hour + 1, times.day)
  original = switch(each(1, 40, 900), step, each(0.05, 0.5), each(1, 15), 1)
  expect reads_back(packing.pack(original, :count, 0, 1))
}

test "a spread that has no knots is left alone" {
  original = switch(100, 60, 0.0, 1, 1)
  var series = packing.pack(original, :count, 0, 1)
  draft = Draft { layout: series.layout, days: series.days }
  fitted = noise.fit([], [], [], 60, 1)
  series.models = [tuned_model(draft, original, series.models[0].baseline, Spread {}, fitted)]
  expect reads_back(series)
}
