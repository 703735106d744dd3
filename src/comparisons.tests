import ./examples
import ./packing

test "figures, worked by hand" {
  figures =
    figures_of([10, 30, 10, 30, 220], List.filled(5, 20.0), [false, false, false, false, true])
  expect figures.cells("x", 1)
    == ["x", "6.000", "8.050", "1.0", "3.000", "21.240", "22.0", "1.000", "-0.75"]
}

test "a window of nothing but an incident has no jitter" {
  original = examples.traffic()
  window = Window { from: 60 * times.hour, to: 61 * times.hour }
  comparison = compare(original, packing.pack(original, :count, 5, 1), window)
  expect comparison.sample_count == 6
  expect comparison.figures is some((before, _)) and before.jitter is none
  expect comparison.audit.incident_samples == 6 and comparison.audit.totals == 1
}

test "an audit notices a changed incident, total or moment" {
  original = examples.traffic()
  series = packing.pack(original, :count, 5, 1)
  expect audit(original, series, Window {}).passes(series)

  var moved = copy original
  moved.values[360] += 11
  moved.values[361] -= 11
  expect audit(moved, series, Window {}).wrong_totals == 0
  expect not audit(moved, series, Window {}).passes(series)

  var raised = copy original
  raised.values[0] += 1
  expect audit(raised, series, Window {}).wrong_totals == 1

  var longer = copy original
  longer.moments.push(6 * times.day)
  longer.values.push(1)
  expect audit(longer, series, Window {}) fails Invalid { .. }
}

test "metrics with other moments or places aren't the recipe's" {
  original = examples.traffic()
  series = packing.pack(original, :count, 5, 1)
  var other = copy original
  match each(0..3) {
    0 => other.moments[400] += 1
    1 => other.places = 1
    else => {
      other.moments.remove(400)
      other.values.remove(400)
    }
  }

  expect audit(other, series, Window {}) fails Invalid { .. }
  expect audit(other, series, Window.of_day(2)) fails Invalid { .. }
}

test "a new recipe fails its audit if any one series does" {
  original = examples.traffic()
  series = packing.pack(original, :count, 5, 1)
  recipe = Recipe { time_column: "t", time_style: :unix, series: [series, series] }
  var source = Metrics { time_column: "t", time_style: :unix, series: [original, original] }
  expect passes_audit(source, recipe)

  edit changed = source.series[each(0, 1)]
  if each(false, true) { changed.values[0] += 1 } else { changed.moments[0] += 1 }
  expect not passes_audit(source, recipe)
}
