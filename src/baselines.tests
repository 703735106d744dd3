import math { tau }
import random

const step = 600

fn wave(moment: Int) -> F64 { (tau * F64(moment) / F64(day)).sin() }

// Fits samples of `truth` that have jitter of 10 and a three-hour outage. Returns the baseline, and
// the root mean square of its error.
fn fitted(days: Size, truth: fn(Int) -> F64) -> (Baseline, F64) {
  var rng = random.new(3)
  moments: List<Time> = List.filled_by(days * day / step, i => i * step)
  values = moments.map(moment => {
    is_out = days > 2 and 30 * hour <= moment < 33 * hour
    if is_out { 0.0 } else { truth(moment) + 10.0 * rng.normal() }
  })

  baseline = fit(moments, values, step)
  expected = baseline.at(moments)
  (
    baseline,
    stats.root_mean_square(List.filled_by(moments.size, i => expected[i] - truth(moments[i]))),
  )
}

test "a rhythm that grows with its trend, and is lower at weekends" {
  (baseline, error) = fitted(35, moment => {
    weekday_share = if moment % week >= 5 * day { 0.7 } else { 1.0 }
    (500.0 + F64(moment) / 6000.0) * (1.0 + 0.5 * weekday_share * wave(moment))
  })

  expect baseline.is_proportional and error < 4.0
  expect baseline.trend.knots.size < 6
}

test "a rhythm of a fixed size, over a trend that crosses zero" {
  (baseline, error) = fitted(14, moment => F64(moment) / 2000.0 - 300.0 + 100.0 * wave(moment))
  expect not baseline.is_proportional and error < 4.0
}

test "a nightly job is rhythm, and a lasting drop is trend" {
  (baseline, error) = fitted(14, moment => {
    (if moment < 8 * day { 900.0 } else { 600.0 })
      + if moment % day == 2 * hour { 400.0 } else { 0.0 }
  })

  expect error < 6.0
  around = baseline.at([10 * day + 2 * hour, 10 * day + 2 * hour + step])
  expect around[0].is_near(1000.0, 15.0) and around[1].is_near(600.0, 15.0)
}

test "office hours stay level, though they end a sample later every other day" {
  (baseline, _) = fitted(8, moment => {
    closes = 17 * hour + step * (moment / day % 2)
    if 9 * hour <= moment % day < closes { 4000.0 } else { 1000.0 }
  })

  for hours, level in baseline.at(List.filled_by(24, i => 6 * day + i * hour + hour / 2)) {
    expect level.is_near(if 9 <= hours < 17 { 4000.0 } else { 1000.0 }, 20.0)
  }
}

test "a holiday's low peak is followed, though it never repeats" {
  (_, error) = fitted(10, moment => {
    500.0 + (if moment / day == 6 { 100.0 } else { 400.0 }) * (1.0 - wave(moment + 6 * hour))
  })

  expect error < 8.0
}

test "in a history too short for a rhythm, the trend follows the day" {
  (baseline, error) = fitted(2, moment => 500.0 + 100.0 * wave(moment))
  expect baseline.daily == Curve {} and error < 10.0
}
