import ./metrics
import ./packing

// Returns a recipe with a series for each list of moments.
fn recipe_at(columns: [List<Time>]) -> Recipe {
  series = columns.map(moments => {
    original = metrics.Series { name: "x", moments, values: moments.map(_ => 1) }
    packing.pack(original, :count, 0, 1)
  })

  Recipe { time_column: "t", time_style: :unix, series }
}

test weeks_to_reach {
  100, 100                  => 0
  100, 101                  => 1
  100, 100 + times.week     => 1
  100, 101 - times.week     => 0
  100, 100 - 3 * times.week => -3
}

test "the end is the last sample of any series" {
  recipe = recipe_at([[0, 60], [], [30, times.day + 30], [times.day]])
  expect Timeline(recipe, times.day + 30).weeks == 0
  expect Timeline(recipe, times.day + 31).weeks == 1
}

test "a recipe with no samples isn't moved" {
  expect Timeline(recipe_at([[]]), times.latest) == Timeline {}
}

test "a sample can be moved to the first or last second of the years 0 to 9999, but not past it" {
  (first, last) = (times.earliest + 1000 * times.week, times.latest - 1000 * times.week)
  expect Timeline(recipe_at([[first + 60], [first]]), times.earliest).weeks == -1000
  expect Timeline(recipe_at([[first + 60], [first - 1]]), times.earliest) fails Invalid { .. }
  expect Timeline(recipe_at([[last - 60], [last]]), times.latest).weeks == 1000
  expect Timeline(recipe_at([[last - 60], [last + 1]]), times.latest) fails Invalid { .. }
}
