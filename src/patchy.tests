// Series whose samples are mostly further apart than their shortest interval.
import math { tau }
import random
import ./examples { series_at }
import ./metrics
import ./packing
import ./recipe_files
import ./recipes { Recipe }
import ./stats
import ./times { Time, Window, day, hour }

// A daily rhythm, with lower weekends.
fn level_at(moment: Int) -> F64 {
  swing = if times.weekday_of(moment / day) >= 5 { 300.0 } else { 500.0 }
  1000.0 + swing * (1.0 - (tau * F64(moment) / F64(day)).cos())
}

// Returns a gauge whose jitter is 20 wide, and keeps that share of itself after `interval`.
fn sampled_at(moments: [Time], memory: F64, interval: Int, luck: u32) -> metrics.Series {
  var rng = random.new(luck), jitter = 0.0, previous = -times.week
  series_at("x", moments, moment => {
    kept = memory.pow(F64(moment - previous) / F64(interval))
    jitter = kept * jitter + (1.0 - kept * kept).sqrt() * rng.normal()
    previous = moment
    (level_at(moment) + 20.0 * jitter).to_int_clamped(0, 9999)
  })
}

// Returns the jitter's width, and the usual size of its moves over `interval`.
fn jitter_of(series: metrics.Series, interval: Int) -> (F64, F64) {
  var misses = Map<Int, F64>()
  for i, moment in series.moments { misses[moment] = F64(series.values[i]) - level_at(moment) }
  moves =
    misses.filter_map((moment, miss) => misses.get(moment - interval).map(last => miss - last))
  (stats.root_mean_square(misses.values()), stats.root_mean_square(moves))
}

// A lost rhythm shows as jitter that's many times as wide. At a step of nearly an hour that doesn't
// divide a day, the rhythms are coarse enough to add a third or so.
fn expect_alike(original: metrics.Series, interval: Int) {
  values = packing.pack(original, :gauge, 0, 1).restore(Window {}).values
  (width, move) = jitter_of(original, interval)
  (new_width, new_move) = jitter_of(metrics.Series { ..original, values }, interval)
  expect 0.7 * width < new_width < 2.0 * width
  expect 0.7 * move < new_move < 2.0 * move
}

test "one sample that's off the hour doesn't spoil the rest" {
  var moments: List<Time> = List.filled_by(60 * 24, i => i * hour)
  moments.insert(721, 720 * hour + 60)
  expect_alike(sampled_at(moments, each(0.0, 0.7), hour, 1), hour)
}

type CoarseMinutes = Int where 5 <= it <= 60
type Extra = Int where 0 <= it < 40 * 1440

// Six weeks at a coarse step, with some readings in between, and maybe the last days by the minute.
test "any series keeps its rhythms and jitter, whatever finer samples it has too" (
  minutes: CoarseMinutes,
  extras: List<Extra>,
  has_fine_days: Bool,
  is_persistent: Bool,
  luck: u32,
) {
  interval = 60 * minutes
  var moments: List<Time> = List.filled_by(42 * day / interval, i => i * interval)
  for minute in extras.first_items(20) { moments.push(60 * minute) }
  if has_fine_days {
    moments.append(List.filled_by(4 * 1440, i => 42 * day + 60 * i))
  }

  moments.sort()
  moments.dedup()
  expect_alike(sampled_at(moments, if is_persistent { 0.7 } else { 0.0 }, interval, luck), interval)
}

// Without its rhythms, it would be about 450 off.
test "a series that has a sample in only a few minutes keeps its rhythms" {
  (day_count, percent) = (each(10, 30, 60), each(2, 5))
  var rng = random.new(1)
  moments: List<Time> =
    List.filled_by(day_count * 1440, i => Time(60 * i)).filter(_ => rng.below(100) < percent)
  original = sampled_at(moments, 0.0, 60, 2)
  values = packing.pack(original, :gauge, 0, 1).restore(Window {}).values
  expect stats.root_mean_square(
    List.filled_by(values.size, i => F64(values[i] - original.values[i]))
  ) < 150.0
}

fn file_of(series: metrics.Series) -> List<u8> {
  packed = packing.pack(series, :gauge, 4, 1)
  recipe_files.encode(Recipe { time_column: "t", time_style: :unix, series: [packed] })
}

// A latency of 40.0, which is ten times that for two hours on the eleventh day.
fn latency_at(moments: [Time]) -> metrics.Series {
  var rng = random.new(1)
  series = series_at("latency_ms", moments, moment => {
    is_slow = 254 * hour <= moment < 256 * hour
    ((if is_slow { 4000.0 } else { 400.0 }) + 20.0 * rng.normal()).to_int_clamped(0, 9999)
  })

  metrics.Series { ..series, places: 1 }
}

test "one stray sample doesn't swell a recipe" {
  var moments: List<Time> = List.filled_by(30 * 1440, i => 60 * i)
  moments.insert(25 * 1440 + 1, 25 * day + each(30, 1))
  expect file_of(latency_at(moments)).size < 2000
}

test "nor does a change from five minutes to one" {
  coarse: List<Time> = List.filled_by(60 * 288, i => 300 * i)
  fine: List<Time> = List.filled_by(30 * 1440, i => 60 * day + 60 * i)
  expect file_of(latency_at(coarse + fine)).size < 2000
}

// A time in which samples come at one interval. The last is followed by a pause.
data Leg {
  interval: Int where 60 <= it <= hour,
  hours: Int where 1 <= it <= 72,
  pause: Int where 0 <= it < day,
}

test "a recipe grows with its days and its changes of beat, and not with its samples" (
  legs: List<Leg>,
  strays: List<u32>,
) {
  var moments = List<Time>(), start = 0
  for leg in legs.first_items(6) {
    for moment in start..start + leg.hours * hour by leg.interval { moments.push(moment) }
    start += leg.hours * hour + leg.pause
  }

  for stray in strays.first_items(10) { moments.push(stray % (start + 1)) }
  moments.sort()
  moments.dedup()
  changes = min(legs.size, 6) + min(strays.size, 10)
  series = series_at("x", moments, _ => 7)
  expect file_of(series).size <= 100 + 4 * start / day + 30 * changes
}
