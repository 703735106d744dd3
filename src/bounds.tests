import random
import ./examples
import ./packing
import ./rare_events
import ./recipe_files

// Returns a count whose first samples hold one event each.
fn series_of(step: Int, size: Size, events: Size) -> metrics.Series {
  examples.series_every("x", step, size * step, moment => Int(moment < events * step))
}

test "the bounds are for a series that's mostly 0, with 14 days and 200 events" {
  expect apply_to(series_of(1800, 14 * 48, 200), :count)
  expect apply_to(series_of(1800, 14 * 48, 200), :gauge)
  expect not apply_to(series_of(1800, 14 * 48, 199), :count)
  expect not apply_to(series_of(1800, 13 * 48, 200), :count)
  expect apply_to(series_of(1800, 14 * 48, 7 * 48 - 1), :count)
  expect not apply_to(series_of(1800, 14 * 48, 7 * 48), :count)
  expect not apply_to(series_of(1800, 0, 0), :count)
}

test "and for a step from a minute to an hour" {
  (step, is_covered) = each((59, false), (60, true), (3600, true), (3601, false))
  expect apply_to(series_of(step, 20 * times.day / step, 200), :count) == is_covered
}

test "each of a gauge's nonzero samples is one event, whatever its size" {
  (nonzero, size) = (each(199, 200), each(-7, 7))
  var series = series_of(1800, 14 * 48, nonzero)
  for edit value in series.values { value *= size }
  expect apply_to(series, :gauge) == (nonzero == 200)
}

test "a gauge has no bound on unevenness" {
  var original = series_of(300, 14 * 288, 0)
  for i in 0..original.values.size by 7 { original.values[i..i + 2].fill(1) }
  expect missed_by(packing.pack(original, :count, 0, 0), original) is [:unevenness(_)]
  expect missed_by(packing.pack(original, :gauge, 0, 0), original) == []
}

test "up to 5,000 nonzero samples are kept exactly, in a few bytes each" {
  (nonzero, period) = (each(5000, 5001), each(7, 97))
  var original = series_of(60, period * 5001, 0), rng = random.new(1)
  for i in 0..nonzero { original.values[period * i] = rng.between(1, 3) }
  closest = packing.pack(original, :count, 5, 0)
  var recipe = copy closest
  verdict = enforce(edit recipe, original)
  if nonzero > 5000 {
    expect verdict is :misses(_) and recipe == closest
    return
  }

  expect verdict is :kept_exactly and recipe.restore(Window {}).values == original.values
  file =
    recipe_files.encode(recipes.Recipe { time_column: "t", time_style: :unix, series: [recipe] })
  expect file.size <= 3 * nonzero
}

// Compares two days, each of which is given as its events in each hour.
fn misses_of(original: [Value], restored: [Value]) -> List<Miss> {
  compare(List.filled_by(24, hour => hour * times.hour), original, restored)
}

// Returns a day with 5 events in each hour, and more in some.
fn day_with(extras: [(Int, Int)]) -> List<Value> {
  var values: List<Value> = List.filled(24, 5)
  for (hour, extra) in extras { values[hour] += extra }
  values
}

test "the busiest hours may lose 15 points, and no more" {
  original = day_with(List.filled_by(8, i => ((20 + i) % 24, 10)))
  var restored = copy original
  (restored[23], restored[0], restored[1], restored[12]) = (5, 5, 5, 35)
  expect misses_of(original, restored) == []
  (restored[23], restored[12]) = (4, 36)
  expect misses_of(original, restored) == [:busy_hours(15.5)]
}

test "the busiest hours needn't be next to each other" {
  original = day_with(List.filled_by(8, i => (3 * i, 10)))
  expect misses_of(original, day_with(List.filled_by(8, i => (3 * i + 1, 10))))
    == [:busy_hours(40.0)]
}

test "six hours that never had an event may only have one in the hour at either end" {
  (hour, is_stray) = each((22, false), (23, true), (2, true), (4, false))
  original = day_with([22, 23, 0, 1, 2, 3].map(empty => (empty, -5)))
  var restored = copy original
  restored[12] -= 1
  restored[hour] += 1
  expect misses_of(original, restored).has(:empty_hours(1)) == is_stray
}

test "unevenness is about the waits between nonzero samples" {
  expect unevenness([0, 1, 2, 3, 4], [7, 0, 1, 0, 2]) == 0.0
  expect unevenness([0, 1, 2, 3, 4], [7, 1, 0, 0, 2]) == 1.0
  expect unevenness([0, 1, 2], [0, 200, 0]) == 0.0
}

type Share = Int where 0 <= it <= 40

test "a bound is missed just when the plain version says so" (
  clumps: rare_events.Clumps,
  moved_percent: Share,
  reach: u8,
) {
  original = clumps.series() else return
  var restored = copy original, rng = random.new(clumps.luck)
  for i, value in original.values {
    if value == 0 or rng.below(100) >= moved_percent { continue }
    restored.values[i] -= value
    restored.values[(i + rng.below(Int(reach) + 1)) % original.values.size] += value
  }

  expect compare(original.moments, original.values, restored.values).is_empty()
    == rare_events.keeps_bounds(original, restored, :count)
}
