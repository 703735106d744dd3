import ./examples
import ./packing

// Returns a recipe with a series for each list of moments.
fn recipe_at(columns: [List<Time>]) -> Recipe {
  series =
    columns.map(moments => packing.pack(examples.series_at("x", moments, _ => 1), :count, 0, 1))
  Recipe { time_column: "t", time_style: :unix, series }
}

test weeks_to_reach {
  100, 100                  => 0
  100, 101                  => 1
  100, 100 + times.week     => 1
  100, 101 - times.week     => 0
  100, 100 - 3 * times.week => -3
}

test "the end is the last sample of any series" {
  recipe = recipe_at([[0, 60], [], [30, times.day + 30], [times.day]])
  expect Timeline(recipe, times.day + 30).weeks == 0
  expect Timeline(recipe, times.day + 31).weeks == 1
}

test "a recipe with no samples isn't moved" {
  expect Timeline(recipe_at([[]]), times.latest) == Timeline {}
}

test "a sample can be moved to the first or last second of the years 0 to 9999, but not past it" {
  (first, last) = (times.earliest + 1000 * times.week, times.latest - 1000 * times.week)
  expect Timeline(recipe_at([[first + 60], [first]]), times.earliest).weeks == -1000
  expect Timeline(recipe_at([[first + 60], [first - 1]]), times.earliest) fails Invalid { .. }
  expect Timeline(recipe_at([[last - 60], [last]]), times.latest).weeks == 1000
  expect Timeline(recipe_at([[last - 60], [last + 1]]), times.latest) fails Invalid { .. }
}

test "the first and last days are whole if any series has a sample in their outer hours" {
  (start, first) = each((0, 0), (times.hour - 1, 0), (times.hour, 1), (-1, 0))
  (end, last) = each((-1, 9), (-times.hour, 9), (-times.hour - 1, 8), (0, 9))
  recipe = recipe_at([[5 * times.day, 10 * times.day + end], [start, 6 * times.day]])
  expect Timeline(recipe, none, true) == Timeline { looped: Loop { first, last } }
}

test "a loop needs seven whole days, with or without samples" {
  expect Timeline(recipe_at([[0, 7 * times.day - 1]]), none, true) succeeds
  expect Timeline(recipe_at([[-1, 7 * times.day]]), times.latest, true) succeeds
  moments = each<List<Time>>([], [0], [times.hour, 7 * times.day - 1], [0, 6 * times.day])
  expect Timeline(recipe_at([moments]), none, true) fails Invalid { .. }
}

test "a loop ends on the last second of its last whole day" {
  recipe = recipe_at([[0, 7 * times.day + times.hour]])
  expect Timeline(recipe, 7 * times.day - 1, true).weeks == 0
  expect Timeline(recipe, 7 * times.day, true).weeks == 1
}

test "a loop's move is refused for a whole day's sample, and not for a partial day's" {
  start = times.earliest + 1000 * times.week
  goal = times.earliest + times.week - 1
  partial = recipe_at([[start - 1, start, start + times.week - 1]])
  expect Timeline(partial, goal, true).weeks == -1000
  whole = recipe_at([[start - times.day, start, start + times.week - 1]])
  expect Timeline(whole, goal, true) fails Invalid { .. }
}

test "with 16 whole days, the day after them shows the third, and the day before the fourteenth" {
  passes = Timeline { looped: Loop { first: 1, last: 16 } }.passes_in(Window.of_days(0, 17))
  expect passes.map(pass => pass.recorded_in(Window.of_days(0, 17)))
    == [Window.of_day(14), Window.of_days(1, 16), Window.of_day(3)]
}
