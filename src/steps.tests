import ./examples
import ./numbers { max_value }
import ./packing
import ./totals { max_count }

test "a gauge's average is rounded to the nearest, with halves away from zero" {
  sign = each(1, -1)
  expect cell_of(:gauge, [2 * sign, 3 * sign]) == 3 * sign
  expect cell_of(:gauge, [sign, 0]) == sign
  expect cell_of(:gauge, [sign, 0, 0]) == 0
  expect cell_of(:gauge, [sign, sign, 0]) == sign
}

test "a full day of the largest samples is exact" {
  counts: List<Value> = List.filled(times.day, max_count)
  expect cell_of(:count, counts) == 8_640_000_000_000_000_000

  sign = each(1, -1)
  gauges: List<Value> = List.filled_by(times.day, i => sign * (max_value - Int(i % 3 != 0)))
  expect cell_of(:gauge, gauges) == sign * (max_value - 1)
}

const uneven = Samples { moments: [-61, -60, -1, 0, 59, 200], values: [1, 2, 4, 8, 16, 32] }

test "a step starts on its boundary, and has no cell if it has no samples" {
  expect thin(uneven, :count, Window {}, 60)
    == Column { moments: [-120, -60, 0, 180], values: [1, 6, 24, 32] }
  expect thin(uneven, :gauge, Window {}, 60).values == [1, 3, 12, 32]
  expect thin(Samples {}, each(:count, :gauge), Window {}, 60) == Column {}
}

test "a window has the steps that start in it, with all of their samples" {
  expect thin(uneven, :count, Window { from: -61, to: 1 }, 60)
    == Column { moments: [-60, 0], values: [6, 24] }
  expect thin(uneven, :count, Window { from: -59, to: 0 }, 60) == Column {}
}

test "a day's steps add up to its total" {
  original = examples.traffic()
  series = packing.pack(original, :count, 5, 0)
  column = column_on(series, 2, Window {}, each(1, 600, 5400, times.day))
  expect column.values.sum() == original.values[2 * 144..3 * 144].sum()
}
