import random
import ./calendars { Beat }
import ./examples
import ./packing

fn incident_list(recipe: Recipe, window: Window) -> Text {
  var output = List<u8>()
  write_incidents(recipe, Timeline {}, window, piece => output.extend(piece))
  output.into_text_lossy()
}

test "an incident that crosses midnight is listed once, in any window that it touches" {
  var original = examples.traffic()
  original.values[143..145].copy_from([4000, 3000])
  recipe = Recipe {
    time_column: "t",
    time_style: :unix,
    series: [packing.pack(original, :count, 0, 1)],
  }

  header = "series,first,last,samples,min,max\n"
  expect incident_list(recipe, Window.of_day(each(0, 1)))
    == header + "requests,85800,86400,2,3000,4000\n"
  expect incident_list(recipe, Window.of_day(4)) == header
  expect overview(recipe).lines()[1].words().list() == ["requests", "count", "720", "2", "0"]
}

// A plain version of the list, which goes through the restored samples. It returns the positions of
// each incident's.
fn grouped(samples: recipes.Samples, step: Int) -> List<List<Int>> {
  var groups = List<List<Int>>()
  for i, moment in samples.moments {
    if not samples.is_incident[i] { continue }
    is_joined = i > 0
      and samples.is_incident[i - 1]
      and (moment - samples.moments[i - 1] <= 86_400 or moment - samples.moments[i - 1] <= step)
    if not is_joined { groups.push([]) }
    groups[groups.size - 1].push(i)
  }

  groups
}

test "each incident sample is in just one incident, which any window that overlaps it lists whole" (
  seed: u32,
  beat: Beat,
) {
  var recipe = calendars.drawn_recipe(seed, beat), rng = random.new(seed)
  recipe.series.truncate(1)
  samples = recipe.series[0].restore(Window {})
  rows = grouped(samples, recipe.series[0].layout.grid.step).map(group => {
    (first, last) = (samples.moments[group[0]], samples.moments[group[group.size - 1]])
    values = group.map(i => samples.values[i]).sorted()
    (first, last, "a,{first},{last},{group.size},{values[0]},{values[values.size - 1]}\n")
  })

  header = "series,first,last,samples,min,max\n"
  expect incident_list(recipe, Window {}) == header + rows.map(row => copy row.2).join("")
  expect overview(recipe).lines()[1].words().list()[3] == "{rows.size}"

  // Many of these windows are inside a gap, or end next to a sample.
  for moment in samples.moments.first_items(200) {
    from = moment + [-1, 0, 1, rng.below(times.day)][rng.below(4)]
    to = from + [1, beat.step - 1, beat.step, 1 + rng.below(times.day)][rng.below(4)]
    listed = rows.filter(((first, last, _)) => first < to and from <= last).map(row => copy row.2)
    expect incident_list(recipe, Window { from, to }) == header + listed.join("")
  }
}

test "a series gets one line, with each bound that it misses" {
  series = packing.pack(examples.orders(), :count, 0, 1)
  recipe = Recipe {
    time_column: "t",
    time_style: :unix,
    series: ["a", "b", "c"].map(name => Series { ..series, name }),
  }

  misses: List<Miss> = [:busy_hours(61.04), :empty_hours(3), :unevenness(1.634)]
  expect notices(recipe, [:misses(misses), :fine, :kept_exactly]).lines() == [
    "recipe: a misses the bound on the busiest eight hours: their share is 61.0 points off"
      + " (15 allowed), and the bound on hours that had no event: they get 3 (0 allowed), and the"
      + " bound on unevenness: it's 1.63 off (0.25 allowed)",
    "recipe: c is kept exactly, since an imitation would break a bound on rare events",
  ]
}
