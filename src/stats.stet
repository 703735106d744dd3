// Statistics of lists that aren't empty.
import math
import sorted

// For a normal distribution, the standard deviation is this many times the median deviation.
pub const deviations_per_median = 1.4826

pub fn mean(xs: [F64]) -> F64 { math.sum(xs) / F64(xs.size) }

pub fn root_mean_square(xs: [F64]) -> F64 { (math.dot(xs, xs) / F64(xs.size)).sqrt() }

pub fn deviation(xs: [F64]) -> F64 {
  center = mean(xs)
  (math.sum_of(xs, x => (x - center) * (x - center)) / F64(xs.size)).sqrt()
}

// Returns none if the items don't vary, or there are none.
pub fn correlation_with_next(xs: [F64]) -> F64? {
  if xs.is_empty() or range(xs) == 0.0 { return none }
  center = mean(xs)
  products = math.sum_of_pairs(xs[1..], xs[..xs.size - 1], (x, y) => (x - center) * (y - center))
  products / math.sum_of(xs, x => (x - center) * (x - center))
}

pub fn range(xs: [F64]) -> F64 {
  var low = xs[0], high = xs[0]
  for x in xs { (low, high) = (min(low, x), max(high, x)) }
  high - low
}

pub fn quantiles(xs: [F64], fractions: [F64]) -> List<F64> {
  sorted.quantiles(xs, fractions) else panic("there are numbers to rank")
}

pub fn median(xs: [F64]) -> F64 { quantiles(xs, [0.5])[0] }

// Returns the median around each item, `reach` items either way. Near an end, the window stops
// sliding and keeps its size, so that an outlier there is still outvoted.
pub fn running_medians(xs: [F64], reach: Size) -> List<F64> {
  width = min(2 * reach + 1, xs.size)
  var window = xs[..width].sorted()
  List.filled_by(xs.size, i => {
    if i > reach and i + reach < xs.size {
      window.remove(window.partition_point(x => x < xs[i - reach - 1]))
      window.insert(window.partition_point(x => x < xs[i + reach]), xs[i + reach])
    }

    (window[(width - 1) / 2] + window[width / 2]) / 2.0
  })
}

expect deviation([2.0, 4.0, 4.0, 4.0, 5.0, 5.0, 7.0, 9.0]) == 2.0
expect running_medians([9.0, 1.0, 1.0, 5.0, 5.0, 5.0], 1) == [1.0, 1.0, 1.0, 5.0, 5.0, 5.0]

test "running medians match a plain version" (items: List<i8>, reach: u8) {
  xs = items.map(item => F64(item))
  if xs.is_empty() { return }
  width = min(2 * Int(reach) + 1, xs.size)
  expect running_medians(xs, reach) == List.filled_by(xs.size, i => {
    start = (i - reach).clamp(0, xs.size - width)
    median(xs[start..start + width])
  })
}
