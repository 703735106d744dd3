import math { tau }
import random
import ./examples { Pace, Piece }
import ./numbers { Value }
import ./stats
import ./times { Time, Window }

fn daily_totals(moments: [Time], values: [Value]) -> Map<Int, Int> {
  var totals = Map<Int, Int>()
  for i, moment in moments {
    totals.get_or_insert(moment.floor_div(86_400), 0) += values[i]
  }

  totals
}

test "an outage is kept, and the rest is imitated" {
  original = examples.traffic()
  restored = pack(original, :count, 5, 1).restore(Window {})
  var incident_moments = List<Int>(), misses = List<F64>()
  for i, value in restored.values {
    if restored.is_incident[i] {
      incident_moments.push(restored.moments[i])
    } else {
      misses.push(F64(value - original.values[i]))
    }
  }

  expect incident_moments == List.filled_by(6, i => 60 * times.hour + 600 * i)

  // Two unrelated jitters of 30 differ by 42.
  expect stats.root_mean_square(misses).is_near(42.0, 8.0)
}

test "the seed and the name each change the jitter" {
  original = examples.traffic()
  values = pack(original, :count, 5, 1).restore(Window {}).values
  expect pack(original, :count, 5, 2).restore(Window {}).values != values
  renamed = metrics.Series { ..original, name: "other" }
  expect pack(renamed, :count, 5, 1).restore(Window {}).values != values
}

test "any series keeps its times, range, incidents and totals" (
  pieces: List<Piece>,
  pace: Pace,
  start: i32,
  kind: Kind,
  error: Tolerance,
) {
  original = examples.made_of(pieces, pace, start, kind is :count)
  restored = pack(original, kind, error, 1).restore(Window {})
  expect restored.moments == original.moments
  (low, high) = (original.values.min() else 0, original.values.max() else 0)
  for i, value in restored.values {
    expect low <= value <= high
    if restored.is_incident[i] { expect (value - original.values[i]).abs() <= error }
  }

  if kind is :count {
    expect daily_totals(restored.moments, restored.values)
      == daily_totals(original.moments, original.values)
  }
}

test "any window is that part of the whole" (
  pieces: List<Piece>,
  pace: Pace,
  kind: Kind,
  edges: List<(u16, u16)>,
) {
  recipe = pack(examples.made_of(pieces, pace, -1000, kind is :count), kind, 3, 1)
  whole = recipe.restore(Window {})
  for (skipped, length) in edges.first_items(4) {
    from = -2000 + skipped * pace.step / 16
    to = from + length * pace.step / 16
    inside = List.filled_by(whole.moments.size, i => i).filter(i => from <= whole.moments[i] < to)
    part = recipe.restore(Window { from, to })
    expect part.moments == inside.map(i => whole.moments[i])
    expect part.values == inside.map(i => whole.values[i])
  }
}

// Returns a week of counts by the minute, and what its recipe makes of them.
fn counts_and_imitation(count: fn(Int) -> Int) -> (List<Value>, List<Value>) {
  original = examples.series_every("x", 60, times.week, count)
  (original.values, pack(original, :count, 0, 1).restore(Window {}).values)
}

fn wave(moment: Int) -> F64 { (tau * F64(moment) / F64(times.day)).sin() }

test "small counts jitter as widely as they did" {
  var rng = random.new(1)
  (original, restored) = counts_and_imitation(
    moment => List.filled_by(10, _ => Int(rng.chance(0.05 + 0.04 * wave(moment)))).sum()
  )
  wanted = stats.deviation(original.map(value => F64(value)))
  expect stats.deviation(restored.map(value => F64(value))).is_near(wanted, 0.04 * wanted)
}

test "a count that seldom changes doesn't flicker" {
  (original, restored) = counts_and_imitation(moment => {
    (6.0 + 2.5 * wave(moment) + 0.15 * wave(moment * 3 / 7)).to_int_clamped()
  })

  expect restored.chunks_by(value => value).size <= 3 * original.chunks_by(value => value).size
}

test "the first and last moments that there are, and the largest values" {
  moments: List<Time> = [times.earliest, times.latest]
  original = metrics.Series { name: "x", moments, values: [-numbers.max_value, numbers.max_value] }
  expect pack(original, :gauge, 0, 1).restore(Window {}).moments == moments
}

test "plateaus that are many powers of ten apart" {
  plateaus = [(250, 1), (50, 100_000_000_000_000), (250, 1), (200, 100_000_000_000), (250, 0)]
  values: List<Value> = plateaus.flat_map(((size, level)) => List.filled(size, Value(level)))
  original = examples.series_every(
    "x",
    times.day,
    values.size * times.day,
    moment => values[moment / times.day],
  )
  expect pack(original, :count, 0, 0).restore(Window {}).values == values
}
