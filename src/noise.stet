// Seeded noise that has a given distribution and persistence, and can start anywhere.
//
// The usual way to make noise persist is to feed each value into the next, but then a value needs
// all those before it. Here every slot of time has random bytes that come from a hash of its
// number, and a layer adds up one of those bytes over the latest `width` slots. A layer's
// correlation falls in a straight line to 0 at its width, so a mix of layers can follow any
// correlation that falls ever more slowly. The sums are integers, so they're the same wherever a
// run starts.
import math
import splitmix
import ./stats
import ./times { Step }

// Each layer has one byte of a slot's hash.
pub const max_layers = 8

// Whatever lasts longer is the trend's.
pub const longest_memory = 12 * times.hour

// The shape has an entry for each quarter of a standard deviation, from -4 to 4.
pub const shape_size = 33
const entries_per_deviation = 4.0
const middle_entry = 16.0
const shape_unit = 1.0 / 128.0

pub type Width = Int where 1 <= it <= longest_memory

// `strength` is the layer's standard deviation, where 255 is 1.
pub data Layer { width: Width, strength: u8 }

// `fresh` is the strength of the part that's new in each slot. Together with the layers, it makes
// noise that's about normal, which `shape` then bends to the original's skew and tails.
pub data Noise { seed: u32, fresh: u8, layers: List<Layer>, shape: [i32; shape_size] }
  where layers.size <= max_layers

// Returns the noise in `count` slots.
pub fn Noise.generate(self, first_slot: Int, count: Size) -> List<F64> {
  lead = @layers.map(layer => layer.width).max() else 0
  key = splitmix.mix(@seed) +% u64.wrap(first_slot - lead) *% splitmix.increment
  hashes = List.filled_by(lead + count, i => splitmix.mix(key +% u64(i) *% splitmix.increment))

  fresh_scale = scale_of(@fresh, 8)
  var values =
    hashes[lead..].map(hash => F64(2 * byte_sum(splitmix.mix(hash)) - 8 * 255) * fresh_scale)
  for lane, layer in @layers {
    add_layer(edit values, hashes[lead - layer.width..], lane, layer)
  }

  for edit value in values { value = @shaped(value) }
  values
}

// `hashes` begins `layer.width` slots before `values` does.
fn add_layer(edit values: [F64], hashes: [u64], lane: Int, layer: Layer) {
  require 0 <= lane < max_layers, hashes.size == values.size + layer.width

  scale = scale_of(layer.strength, layer.width)
  var sum = hashes[..layer.width].sum(hash => centered_byte(hash, lane))
  for i in 0..values.size {
    sum += centered_byte(hashes[i + layer.width], lane) - centered_byte(hashes[i], lane)
    values[i] += F64(sum) * scale
  }
}

// Returns an odd number from -255 to 255.
fn centered_byte(hash: u64, lane: Int) -> Int { 2 * Int(u8.wrap(hash >> (8 * lane))) - 255 }

// Returns what to multiply a sum of that many centered bytes by, to give it that strength.
fn scale_of(strength: u8, byte_count: Int) -> F64 {
  byte_variance = (256.0 * 256.0 - 1.0) / 3.0
  F64(strength) / 255.0 / (F64(byte_count) * byte_variance).sqrt()
}

fn byte_sum(word: u64) -> Int {
  pairs = (word & 0x00ff_00ff_00ff_00ff) +% ((word >> 8) & 0x00ff_00ff_00ff_00ff)
  Int((pairs *% 0x0001_0001_0001_0001) >> 48)
}

fn Noise.shaped(self, normal: F64) -> F64 {
  position = (normal * entries_per_deviation + middle_entry).clamp(0.0, F64(shape_size - 1))
  entry = position.to_int_clamped(0, shape_size - 2)
  (low, high) = (F64(@shape[entry]), F64(@shape[entry + 1]))
  (low + (high - low) * (position - F64(entry))) * shape_unit
}

// Returns the same noise, with its width multiplied by `factor`.
pub fn Noise.scaled(self, factor: F64) -> Noise {
  var noise = copy self
  for edit entry in noise.shape { entry = entry_of(F64(entry) * factor) }
  noise
}

// An entry holds up to 16 million spreads. Only where the spread was far too narrow is a miss
// wider, and then any noise is a poor imitation, but the recipe still keeps its promises.
fn entry_of(units: F64) -> i32 {
  i32(units.round().to_int_clamped(i32.min_value(), i32.max_value()))
}

// Returns the same noise, for slots that are `factor` times shorter.
pub fn Noise.stretched(self, factor: Int) -> Noise {
  Noise { ..self, layers: @layers.map(layer => Layer { ..layer, width: layer.width * factor }) }
}

// Returns noise that's as wide, but whose quick parts have only that share of their strength. The
// rest goes to a layer of `width` slots, which takes the place of the widest.
pub fn Noise.slowed(self, share: F64, width: Width) -> Noise {
  var noise = Noise { ..self, fresh: strength_of(F64(@fresh) * share) }
  _ = noise.layers.pop()
  for edit layer in noise.layers { layer.strength = strength_of(F64(layer.strength) * share) }
  lost = F64(@squared_strength() - noise.squared_strength())
  noise.layers.push(Layer { width, strength: strength_of(lost.sqrt()) })
  noise
}

fn Noise.squared_strength(self) -> Int {
  Int(@fresh).pow(2) + @layers.sum(layer => Int(layer.strength).pow(2))
}

fn strength_of(amount: F64) -> u8 { u8(amount.round().to_int_clamped(0, 255)) }

// Fits noise to values whose standard deviation is near 1. The moments may have gaps. Where the
// persistence varies, the values with the most weight decide it.
pub fn fit(moments: [Int], values: [F64], weights: [F64], pace: Step, seed: u32) -> Noise {
  var noise = Noise { seed, fresh: 255, layers: [], shape: [0; shape_size] }
  if values.is_empty() { return noise }
  fractions = List.filled_by(shape_size, entry => {
    (1.0 + ((F64(entry) - middle_entry) / entries_per_deviation / F64(2).sqrt()).erf()) / 2.0
  })

  for entry, quantile in stats.quantiles(values, fractions) {
    noise.shape[entry] = entry_of(quantile / shape_unit)
  }

  mean = math.dot(values, weights) / math.sum(weights)
  variance = math.sum_of_pairs(
    values,
    weights,
    (value, weight) => weight * (value - mean) * (value - mean),
  ) / math.sum(weights)
  if variance == 0.0 { return noise }
  lags = lags_up_to(min(longest_memory / pace, values.size / 8))
  var forgotten = lags.map(lag => forgotten_after(moments, values, weights, lag * pace, variance))
  forgotten[lags.size - 1] = 1.0
  noise.follow(lags, forgotten)
  noise
}

// Returns 1, and then a width for each layer, each about the same multiple of the one before.
fn lags_up_to(longest: Int) -> List<Width> {
  var lags: List<Width> = [1]
  for layer in 1..=max_layers {
    even = F64(longest).pow(F64(layer) / F64(max_layers)).round().to_int_clamped()
    lag = max(even, lags[lags.size - 1] + 1)
    if lag <= longest { lags.push(lag) }
  }

  lags
}

// Returns 1 minus the correlation of the values that are `delay` seconds apart, and at most 1.
fn forgotten_after(
  moments: [Int],
  values: [F64],
  weights: [F64],
  delay: Int,
  variance: F64,
) -> F64 {
  var squares = 0.0, total_weight = 0.0, earlier = 0
  for i, moment in moments {
    while moments[earlier] < moment - delay { earlier += 1 }
    if moments[earlier] == moment - delay {
      squares += weights[i] * (values[i] - values[earlier]) * (values[i] - values[earlier])
      total_weight += weights[i]
    }
  }

  if total_weight == 0.0 { 1.0 } else { min(squares / total_weight / (2.0 * variance), 1.0) }
}

// Chooses the layers that forget that much after each lag. Each layer forgets at a steady rate
// until its width, so its variance is the drop in the total rate there, times that width.
fn Noise.follow(edit self, lags: [Width], forgotten: [F64]) {
  var rates: List<F64> = [forgotten[0]], reached = forgotten[0]
  for k in 1..lags.size {
    // The rate can't rise again, so it has to be enough for the later lags too.
    var rate = 0.0
    for later in k..lags.size {
      rate = max(rate, (forgotten[later] - reached) / F64(lags[later] - lags[k - 1]))
    }

    rates.push(min(rate, rates[k - 1]))
    reached += rates[k] * F64(lags[k] - lags[k - 1])
  }

  rates.push(0.0)
  for k, width in lags {
    strength = strength_of(255.0 * (F64(width) * (rates[k] - rates[k + 1])).sqrt())
    if k == 0 { @fresh = strength } else if strength > 0 { @layers.push(Layer { width, strength }) }
  }
}
