import ./examples
import ./packing

fn incident_list(recipe: Recipe, window: Window) -> Text {
  var output = List<u8>()
  write_incidents(recipe, Timeline {}, window, piece => output.extend(piece))
  output.into_text_lossy()
}

test "an incident that crosses midnight is listed once, in any window that it touches" {
  var original = examples.traffic()
  original.values[143..145].copy_from([4000, 3000])
  recipe = Recipe {
    time_column: "t",
    time_style: :unix,
    series: [packing.pack(original, :count, 0, 1)],
  }

  header = "series,first,last,samples,min,max\n"
  expect incident_list(recipe, Window.of_day(each(0, 1)))
    == header + "requests,85800,86400,2,3000,4000\n"
  expect incident_list(recipe, Window.of_day(4)) == header
  expect overview(recipe).lines()[1].words().list() == ["requests", "count", "720", "2", "0"]
}

test "a series gets one line, with each bound that it misses" {
  series = packing.pack(examples.orders(), :count, 0, 1)
  recipe = Recipe {
    time_column: "t",
    time_style: :unix,
    series: ["a", "b", "c"].map(name => Series { ..series, name }),
  }

  misses: List<Miss> = [:busy_hours(61.04), :empty_hours(3), :unevenness(1.634)]
  expect notices(recipe, [:misses(misses), :fine, :kept_exactly]).lines() == [
    "recipe: a misses the bound on the busiest eight hours: their share is 61.0 points off"
      + " (15 allowed), and the bound on hours that had no event: they get 3 (0 allowed), and the"
      + " bound on unevenness: it's 1.63 off (0.25 allowed)",
    "recipe: c is kept exactly, since an imitation would break a bound on rare events",
  ]
}
