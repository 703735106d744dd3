import random

const pace = 600

// Four weeks in which the level climbs from 100 to 1,000 each day.
fn residuals_with(spread: fn(Int, F64) -> F64) -> Residuals {
  var rng = random.new(2)
  moments = List.filled_by(4 * times.week / pace, i => i * pace)
  expected = moments.map(moment => 100.0 + F64(moment % times.day) / 96.0)
  misses = List.filled_by(moments.size, i => spread(moments[i], expected[i]) * rng.normal())
  Residuals { moments, expected, misses }
}

test "the spread follows the level, whatever incidents there are" {
  var residuals = residuals_with((_, level) => level / 10.0)
  residuals.misses[1000..1030].fill(1e6)
  found = fit(residuals, pace, has_incidents: true).at([times.week, times.week], [200.0, 800.0])
  expect found[0].is_near(20.0, 3.0) and found[1].is_near(80.0, 12.0)
}

test "the spread follows a lasting change" {
  residuals = residuals_with((moment, _) => if moment < 3 * times.week { 10.0 } else { 40.0 })
  found = fit(residuals, pace, has_incidents: true).at([times.week, 25 * times.day], [500.0, 500.0])
  expect found[0].is_near(10.0, 2.0) and found[1].is_near(40.0, 8.0)
}

test "no jitter, no spread" {
  spread = fit(residuals_with((_, _) => 0.0), pace, has_incidents: each(false, true))
  expect spread.at([0], [500.0]) == [0.0]
}

test "levels that differ only in a float's last bits still give knots in order" {
  var residuals = residuals_with((_, _) => 1.0), rng = random.new(each(0..20))
  for edit level in residuals.expected { level = 99_999_999_999_999.0 + rng.float() / 10.0 }
  xs = fit(residuals, pace, has_incidents: false).by_level.knots.map(knot => knot.x)
  expect xs.is_sorted()
}
