// Rounds the samples of incidents as coarsely as the chosen error allows.
import ./numbers { Value, max_value }

// How far a restored sample may be from the original, in the series' last decimal place.
pub type Tolerance = Int where 0 <= it <= max_value

pub data Range { low: Value, high: Value } where low <= high

pub fn Range.has(self, value: Int) -> Bool { @low <= value <= @high }

// The smallest range that holds the values, of which there is at least one.
pub fn range_of(values: [Value]) -> Range {
  require not values.is_empty()
  claim every value in values { result.low <= value <= result.high }
  claim values.has(result.low) and values.has(result.high)

  var low = values[0], high = values[0]
  for value in values { (low, high) = (min(low, value), max(high, value)) }
  Range { low, high }
}

// A ruler whose marks are just close enough together that every value is within `error` of one.
pub data Ruler { error: Tolerance, range: Range }

pub fn Ruler.nearest_mark(self, value: Value) -> Int { (value + @error).floor_div(2 * @error + 1) }

// A mark that's outside the range stands for the range's end, so a gauge that was stuck at 100%
// doesn't come back as 101%, or an outage as -1 requests.
pub fn Ruler.value_at(self, mark: Int) -> Value {
  Int((i128(mark) * (2 * @error + 1)).clamp(@range.low, @range.high))
}

pub fn Ruler.round(self, value: Value) -> Value {
  require @range.has(value)
  claim value - @error <= result <= value + @error
  claim @range.low <= result <= @range.high
  claim value != 0 or result == 0

  // Saving a rounded value as its mark loses nothing more.
  claim @value_at(@nearest_mark(result)) == result

  @value_at(@nearest_mark(value))
}

test "values go to the nearest mark, or the end of the range" {
  ruler = Ruler { error: 2, range: Range { low: -7, high: 14 } }
  values: List<Value> = [-7, -3, -2, 2, 3, 12, 13, 14]
  expect values.map(value => ruler.round(value)) == [-5, -5, 0, 0, 5, 10, 14, 14]
}
