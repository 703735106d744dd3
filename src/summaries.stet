// Tells the user what's in a recipe.
import printf
import unicode
import ./bounds { Miss, Verdict }
import ./exports
import ./numbers { Value }
import ./recipes { Recipe, Series }
import ./timelines { Timeline }
import ./times { Time, Window }

// An unbroken run of an incident's samples, with their lowest and highest restored values.
data Incident { first: Time, last: Time, sample_count: Size, low: Value, high: Value }

// An incident that crosses midnight is stored in two days, and is joined again here.
fn incidents_of(series: Series) -> List<Incident> {
  var found = List<Incident>()
  for day in series.days {
    if day.incidents.is_empty() { continue }
    (moments, is_incident) = day.samples(series.layout.grid)
    var seen = 0
    for i, moment in moments {
      if not is_incident[i] { continue }
      value = day.incidents[seen]
      seen += 1
      if edit found.last() is some(open) and moment - open.last == series.layout.grid.step {
        open.last = moment
        open.sample_count += 1
        (open.low, open.high) = (min(open.low, value), max(open.high, value))
      } else {
        found.push(Incident {
          first: moment,
          last: moment,
          sample_count: 1,
          low: value,
          high: value,
        })
      }
    }
  }

  found
}

// Returns a CSV of the incidents that have any part in the window.
pub fn incident_list(recipe: Recipe, timeline: Timeline, shown: Window) -> Text {
  window = timeline.unmoved(shown)
  var text = exports.csv_row(["series", "first", "last", "samples", "min", "max"])
  for series in recipe.series {
    for incident in incidents_of(series) {
      if max(incident.first, window.from) >= min(incident.last + 1, window.to) { continue }
      text.add(exports.csv_row([
        series.name,
        times.text(incident.first + timeline.shift(), recipe.time_style),
        times.text(incident.last + timeline.shift(), recipe.time_style),
        "{incident.sample_count}",
        numbers.text(incident.low, series.places),
        numbers.text(incident.high, series.places),
      ]))
    }
  }

  text
}

// Returns a table with a line for each series.
pub fn overview(recipe: Recipe) -> Text {
  var rows: List<List<Text>> = [["series", "kind", "samples", "incidents", "error"]]
  for series in recipe.series {
    rows.push([
      printf.replace_control_chars(series.name),
      series.layout.kind.name,
      series.days.sum(day => day.size_of(:ordinary) + day.size_of(:incident)).with_commas(),
      incidents_of(series).size.with_commas(),
      numbers.text(series.layout.error, series.places),
    ])
  }

  unicode.format_table(rows, [:left, :left, :right, :right, :right])
}

// Returns a line for each series that's kept exactly, or that misses a bound on rare events.
pub fn notices(recipe: Recipe, verdicts: [Verdict]) -> Text {
  var text = ""
  for i, verdict in verdicts {
    news = match verdict {
      :fine => continue
      :kept_exactly => "is kept exactly, since an imitation would break a bound on rare events"
      :misses(misses) => "misses " + misses.map(miss => describe(miss)).join(", and ")
    }

    text.add("recipe: {printf.replace_control_chars(recipe.series[i].name)} {news}\n")
  }

  text
}

fn describe(miss: Miss) -> Text {
  match miss {
    :busy_hours(points) => "the bound on the busiest eight hours: their share is {points.to_fixed(1)} points off ({bounds.max_points} allowed)"
    :empty_hours(events) => "the bound on hours that had no event: they get {events} (0 allowed)"
    :unevenness(difference) =>
      "the bound on unevenness: it's {difference.to_fixed(2)} off ({bounds.max_unevenness} allowed)"
  }
}
