import random

const sample_count = 10_000

fn jitter(memory: F64) -> List<F64> {
  var rng = random.new(4), value = 0.0
  List.filled_by(sample_count, _ => {
    value = memory * value + (1.0 - memory * memory).sqrt() * rng.normal()
    10.0 * value
  })
}

// Returns the positions of the incidents' samples.
fn found_in(take misses: List<F64>) -> List<Int> {
  moments = List.filled_by(misses.size, i => 60 * i)
  is_incident = find(Residuals { moments, expected: List.filled(misses.size, 500.0), misses }, 60)
  List.filled_by(is_incident.size, i => i).filter(i => is_incident[i])
}

test "ordinary jitter has no incidents, however persistent" {
  expect found_in(jitter(each(0.0, 0.7, 0.95))) == []
}

test "a long tail is ordinary too" {
  expect found_in(jitter(0.0).map(miss => 10.0 * (miss / 25.0).exp() - 11.0)).size <= 3
}

test "spikes and dips are found, even at the ends" {
  var misses = jitter(0.0)
  (misses[0], misses[5000], misses[sample_count - 1]) = (90.0, 1e12, -90.0)
  expect found_in(misses) == [0, 5000, sample_count - 1]
}

test "a mild shift is found if it lasts" {
  var misses = jitter(0.0)
  for edit miss in misses[3000..3200] { miss += 20.0 }
  found = found_in(misses)
  expect found.count(i => 3000 <= i < 3200) >= 195 and found.all(i => 2980 <= i < 3220)
}

test "a long outage keeps its sharp edges" {
  var misses = jitter(0.0).map(miss => miss.clamp(-15.0, 15.0))
  misses[3000..3600].fill(-500.0)
  expect found_in(misses) == List.filled_by(600, i => 3000 + i)
}

// A shift, in a stretch where the baseline was pulled to another level.
data Bend {
  start: Int where 0 <= it < 9000,
  size: Int where 10 <= it <= 900,
  pull: i16,
  depth: Int where 300 <= it <= 30_000,
  is_dip: Bool,
}

test "a large shift is found, wherever it has pulled the baseline" (bend: Bend) {
  var misses = jitter(0.0), expected = List.filled(sample_count, 500.0)
  for i in bend.start..bend.start + bend.size {
    expected[i] += F64(bend.pull)
    misses[i] += F64(if bend.is_dip { -bend.depth } else { bend.depth })
  }

  // Less than a fiftieth of the chart's height doesn't show.
  if 50 * bend.depth < Int(bend.pull).abs() { return }
  moments = List.filled_by(sample_count, i => 60 * i)
  is_incident = find(Residuals { moments, expected, misses }, 60)
  expect not is_incident[bend.start..bend.start + bend.size].has(false)
}

test "in a flat series, any change is an incident" {
  var misses = List.filled(sample_count, 0.0)
  (misses[10], misses[13]) = (-1.0, -1.0)
  expect found_in(misses) == [10, 11, 12, 13]
}

test "rare events that happen all the time aren't" {
  var rng = random.new(6)
  expect found_in(List.filled_by(sample_count, _ => if rng.chance(0.02) { 0.98 } else { -0.02 }))
    == []
}

test "a flutter in a usually still hour isn't, if other hours jitter more" {
  moments = List.filled_by(sample_count, i => 60 * i)
  expected = moments.map(moment => if moment % times.day < 8 * times.hour { 100.0 } else { 60.0 })
  var misses = jitter(0.0)
  for i, level in expected {
    if level == 100.0 { misses[i] = 0.0 }
  }

  misses[200] = -8.0
  expect not find(Residuals { moments, expected, misses }, 60).has(true)
}
