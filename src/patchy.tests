// Series whose samples are mostly further apart than their shortest interval.
import math { tau }
import random
import ./metrics
import ./numbers
import ./packing
import ./stats
import ./times { Time, Window, day, hour }

// A daily rhythm, with lower weekends.
fn level_at(moment: Int) -> F64 {
  weekend = if times.weekday_of(moment / day) >= 5 { 600.0 } else { 1000.0 }
  weekend * (1.5 - (tau * F64(moment) / F64(day)).cos() / 2.0)
}

// Returns a gauge whose jitter is 20 wide, and keeps that share of itself after `interval`.
fn sampled_at(moments: [Time], memory: F64, interval: Int, luck: u32) -> metrics.Series {
  var rng = random.new(luck), jitter = 0.0, previous = -times.week
  values: List<numbers.Value> = moments.map(moment => {
    kept = memory.pow(F64(moment - previous) / F64(interval))
    jitter = kept * jitter + (1.0 - kept * kept).sqrt() * rng.normal()
    previous = moment
    (level_at(moment) + 20.0 * jitter).to_int_clamped(0, 9999)
  })

  metrics.Series { name: "x", moments, values }
}

// Returns the jitter's width, and the usual size of its moves over `interval`.
fn jitter_of(series: metrics.Series, interval: Int) -> (F64, F64) {
  var misses = Map<Int, F64>()
  for i, moment in series.moments { misses[moment] = F64(series.values[i]) - level_at(moment) }
  moves =
    misses.filter_map((moment, miss) => misses.get(moment - interval).map(last => miss - last))
  (stats.root_mean_square(misses.values()), stats.root_mean_square(moves))
}

// A lost rhythm shows as jitter that's many times as wide.
fn expect_alike(original: metrics.Series, interval: Int) {
  values = packing.pack(original, :gauge, 0, 1).restore(Window {}).values
  (width, move) = jitter_of(original, interval)
  (new_width, new_move) = jitter_of(metrics.Series { ..original, values }, interval)
  expect new_width.is_near(width, 0.25 * width)
  expect new_move.is_near(move, 0.25 * move)
}

test "one sample that's off the hour doesn't spoil the rest" {
  var moments: List<Time> = List.filled_by(60 * 24, i => i * hour)
  moments.insert(721, 720 * hour + 60)
  expect_alike(sampled_at(moments, each(0.0, 0.7), hour, 1), hour)
}
