import random

const sample_count = 20_000

// The textbook noise, in which each value is the share `memory` of the last, plus something new.
fn textbook_noise(memory: F64) -> List<F64> {
  var rng = random.new(5), value = 0.0
  List.filled_by(sample_count, _ => {
    value = memory * value + (1.0 - memory * memory).sqrt() * rng.normal()
    value
  })
}

fn imitation_of(values: [F64]) -> List<F64> {
  fit(List.filled_by(values.size, i => 60 * i), values, List.filled(values.size, 1.0), 60, 1)
    .generate(-500, values.size)
}

fn correlation(values: [F64], lag: Size) -> F64 {
  center = stats.mean(values)
  products =
    List.filled_by(values.size - lag, i => (values[i] - center) * (values[i + lag] - center))
  stats.mean(products) / stats.deviation(values).powi(2)
}

test "the imitation is as wide and as persistent" {
  original = textbook_noise(each(0.0, 0.5, 0.9, 0.97))
  imitation = imitation_of(original)
  expect stats.deviation(imitation).is_near(stats.deviation(original), 0.06)
  expect correlation(imitation, 1).is_near(correlation(original, 1), 0.02)
  for lag in [3, 10, 50] {
    expect correlation(imitation, lag).is_near(correlation(original, lag), 0.08)
  }
}

test "the imitation is as skewed" {
  original = textbook_noise(0.5).map(value => (0.7 * value).exp())
  wanted = stats.quantiles(original, [0.01, 0.5, 0.9, 0.99])
  for i, found in stats.quantiles(imitation_of(original), [0.01, 0.5, 0.9, 0.99]) {
    expect found.is_near(wanted[i], 0.08 * wanted[i])
  }
}

test "a slow drift under fresh noise is kept" {
  var rng = random.new(9)
  original = textbook_noise(0.99).map(slow => 0.5 * slow + 0.87 * rng.normal())
  expect correlation(imitation_of(original), 20).is_near(correlation(original, 20), 0.06)
}

test "the values with the most weight decide the persistence" {
  values = textbook_noise(0.0) + textbook_noise(0.9)
  weights = List.filled_by(values.size, i => if i < sample_count { 1.0 } else { 100.0 })
  noise = fit(List.filled_by(values.size, i => 60 * i), values, weights, 60, 1)
  expect correlation(noise.generate(0, sample_count), 1).is_near(0.9, 0.03)
}

test "slowed noise is as wide, and more persistent" {
  values = textbook_noise(each(0.0, 0.9))
  noise =
    fit(List.filled_by(values.size, i => 60 * i), values, List.filled(values.size, 1.0), 60, 1)
  slow = noise.slowed(0.1, 100).generate(0, 10 * sample_count)
  expect stats.deviation(slow).is_near(stats.deviation(values), 0.06)
  expect correlation(slow, 1).is_near(0.985, 0.01)
}

test "values of any size give noise that's no larger, however it's scaled" (
  numbers: List<Int>,
  factor: u8,
) {
  values = numbers.map(number => F64(number))
  largest = values.map(value => value.abs()).max() else 0.0
  noise = fit(List.filled_by(values.size, i => i), values, List.filled(values.size, 1.0), 1, 1)
  for value in noise.scaled(F64(factor)).generate(0, 20) {
    expect value.abs() <= 1.001 * F64(factor) * largest
  }
}

test "another seed gives other noise" {
  noise = fit([0, 1, 2, 3], [-1.0, 1.0, 0.5, -0.5], List.filled(4, 1.0), 1, 1)
  expect noise.generate(0, 10) != Noise { ..noise, seed: 2 }.generate(0, 10)
}

// Follows the description at the top of noise.stet, for one slot and with no running sums.
fn plain_value(noise: Noise, slot: Int) -> F64 {
  var fresh = 0
  for byte in splitmix.mix(plain_hash(noise, slot)).le_bytes() { fresh += 2 * Int(byte) - 255 }
  var value = F64(fresh) * scale_of(noise.fresh, 8)
  for lane, layer in noise.layers {
    var sum = 0
    for age in 0..layer.width {
      sum += 2 * Int(plain_hash(noise, slot - age).le_bytes()[lane]) - 255
    }

    value += F64(sum) * scale_of(layer.strength, layer.width)
  }

  noise.shaped(value)
}

fn plain_hash(noise: Noise, slot: Int) -> u64 {
  splitmix.mix(splitmix.mix(noise.seed) +% u64.wrap(slot) *% splitmix.increment)
}

test "a value depends on its slot, and not on where the run began" (
  seed: u32,
  fresh: u8,
  sizes: List<(u8, u8)>,
  first_slot: i32,
) {
  layers = sizes.first_items(max_layers)
    .map(((width, strength)) => Layer { width: Int(width) + 1, strength })
  var noise = Noise { seed, fresh, layers, shape: [0; shape_size] }
  for entry in 0..shape_size { noise.shape[entry] = i32(entry * entry) }
  expect noise.generate(first_slot, 12)
    == List.filled_by(12, i => plain_value(noise, first_slot + i))
}
