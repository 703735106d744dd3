import random
import ./days
import ./examples
import ./packing

fn by_the_minute(day_count: Size, count_at: fn(Int) -> Int) -> metrics.Series {
  examples.series_every("x", 60, day_count * times.day, count_at)
}

fn is_scattered(original: metrics.Series, kind: days.Kind = :count) -> Bool {
  packing.pack(original, kind, 0, 1).models[0].texture is not :jitter(_, _)
}

test "independent events are scattered, however short their history, in a count or a gauge" {
  var rng = random.new(1)
  original = by_the_minute(each(1, 3, 14), _ => Int(rng.chance(0.05)))
  expect is_scattered(original) and is_scattered(original, :gauge)
}

test "a state that's mostly off keeps its noise, and its long runs" {
  var rng = random.new(each(0..3)), level = 0.0
  original = by_the_minute(each(2, 7, 14), _ => {
    level = 0.99 * level + 0.141 * rng.normal()
    Int(level > 0.5)
  })

  expect not is_scattered(original)
  restored = packing.pack(original, :count, 0, 1).restore(Window {}).values
  expect restored.chunks_by(value => value).size
    <= 3 * original.values.chunks_by(value => value).size
}

test "events that come in batches, or on a timer, aren't scattered" {
  var rng = random.new(2)
  expect not is_scattered(by_the_minute(14, _ => if rng.chance(0.1) {
    rng.between(1, 8)
  } else {
    0
  }))

  expect not is_scattered(by_the_minute(14, moment => Int(moment % (97 * 60) == 0)))
}

test "events that aren't close are kept if noise is no closer, or loses their hours" {
  far = Discrepancy { hours: 0.5, unevenness: 0.5, moves: 1.0, clumps: 6.0 }
  noise = Discrepancy { hours: 1.0, unevenness: 1.0, moves: 1.0, clumps: 3.0 }
  expect Discrepancy { ..far, clumps: 2.0 }.beats(noise) and not far.beats(noise)
  expect not far.beats(Discrepancy { ..noise, clumps: 9.0 })
  expect far.beats(Discrepancy { ..noise, hours: 2.0 })

  // A state that flickers is worse than one that's in the wrong hours.
  expect not Discrepancy { ..far, moves: 5.0 }.beats(Discrepancy { ..noise, hours: 2.0 })
}
