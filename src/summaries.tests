import ./examples
import ./packing

test "an incident that crosses midnight is listed once, in any window that it touches" {
  var original = examples.traffic()
  original.values[143..145].copy_from([4000, 3000])
  recipe = Recipe {
    time_column: "t",
    time_style: :unix,
    series: [packing.pack(original, :count, 0, 1)],
  }

  header = "series,first,last,samples,min,max\n"
  expect incident_list(recipe, Window.of_day(each(0, 1)))
    == header + "requests,85800,86400,2,3000,4000\n"
  expect incident_list(recipe, Window.of_day(4)) == header
  expect overview(recipe).lines()[1].words().list() == ["requests", "count", "720", "2", "0"]
}
