// Tells the user what's in a recipe.
import printf
import unicode
import ./bounds { Miss, Verdict }
import ./exports
import ./numbers { Value }
import ./recipes { Recipe, Series }
import ./timelines { Timeline }
import ./times { Time, Window }

// A run of incident samples with no ordinary one among them, and their lowest and highest restored
// values.
data Incident { first: Time, last: Time, sample_count: Size, low: Value, high: Value }

// Returns the incidents of the days that the window touches. One that crosses midnight is stored in
// two days, and is joined again here.
fn incidents_of(series: Series, window: Window) -> List<Incident> {
  longest_gap = max(times.day, series.layout.grid.step)
  var found = List<Incident>(), is_open = false
  for day in series.days_in(window) {
    if day.incidents.is_empty() {
      if day.size_of(:ordinary) > 0 { is_open = false }
      continue
    }

    (moments, is_incident) = day.samples(series.layout.grid)
    var seen = 0
    for i, moment in moments {
      follows_one = replace(edit is_open, is_incident[i])
      if not is_incident[i] { continue }
      value = day.incidents[seen]
      seen += 1
      if follows_one and edit found.last() is some(open) and moment - open.last <= longest_gap {
        open.last = moment
        open.sample_count += 1
        (open.low, open.high) = (min(open.low, value), max(open.high, value))
      } else {
        found.push(Incident {
          first: moment,
          last: moment,
          sample_count: 1,
          low: value,
          high: value,
        })
      }
    }
  }

  found
}

// Passes `add` a CSV of the incidents that have any part in the window, in pieces. Each pass has
// its own, so an incident stops at a seam.
pub fn write_incidents<E>(
  recipe: Recipe,
  timeline: Timeline,
  window: Window,
  add: fn([u8]) fails E,
) {
  add(exports.csv_row(["series", "first", "last", "samples", "min", "max"]))
  passes = timeline.passes_in(window)
  for series in recipe.series {
    // A loop shows the same days many times over, and their incidents are only found once.
    for repeats in passes.chunks_by(pass => pass.recorded_in(Window {})) {
      incidents = incidents_of(series, repeats[0].recorded_in(Window {}))
      for pass in repeats {
        part = pass.recorded_in(window)
        rows = incidents
          .filter(incident => max(incident.first, part.from) < min(incident.last + 1, part.to))
          .map(incident => incident.row(series, pass.shift(), recipe.time_style))
        if not rows.is_empty() { add(rows.join("")) }
      }
    }
  }
}

fn Incident.row(self, series: Series, shift: Int, style: times.Style) -> Text {
  exports.csv_row([
    series.name,
    times.text(@first + shift, style),
    times.text(@last + shift, style),
    "{@sample_count}",
    numbers.text(@low, series.places),
    numbers.text(@high, series.places),
  ])
}

// Returns a table with a line for each series.
pub fn overview(recipe: Recipe) -> Text {
  var rows: List<List<Text>> = [["series", "kind", "samples", "incidents", "error"]]
  for series in recipe.series {
    rows.push([
      printf.replace_control_chars(series.name),
      series.layout.kind.name,
      series.days.sum(day => Int(day.size_of(:ordinary) + day.size_of(:incident))).with_commas(),
      incidents_of(series, Window {}).size.with_commas(),
      numbers.text(series.layout.error, series.places),
    ])
  }

  unicode.format_table(rows, [:left, :left, :right, :right, :right])
}

// Returns a line for each series that's kept exactly, or that misses a bound on rare events.
pub fn notices(recipe: Recipe, verdicts: [Verdict]) -> Text {
  var text = ""
  for i, verdict in verdicts {
    news = match verdict {
      :fine => continue
      :kept_exactly => "is kept exactly, since an imitation would break a bound on rare events"
      :misses(misses) => "misses " + misses.map(miss => describe(miss)).join(", and ")
    }

    text.add("recipe: {printf.replace_control_chars(recipe.series[i].name)} {news}\n")
  }

  text
}

fn describe(miss: Miss) -> Text {
  match miss {
    :busy_hours(points) => "the bound on the busiest eight hours: their share is {points.to_fixed(1)} points off ({bounds.max_points} allowed)"
    :empty_hours(events) => "the bound on hours that had no event: they get {events} (0 allowed)"
    :unevenness(difference) =>
      "the bound on unevenness: it's {difference.to_fixed(2)} off ({bounds.max_unevenness} allowed)"
  }
}
