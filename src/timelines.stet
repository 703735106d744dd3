// Decides on which dates a recorded history is shown. Samples are always regenerated at their
// recorded times, and only moved as they're written, so a move can't change a value.
import ./metrics { Invalid }
import ./recipes { Recipe }
import ./times { Time, Window }

// The history is shown that many weeks later than it was recorded.
pub data Timeline { weeks: Int = 0 }

// The moments of a first and a last sample.
data Span { first: Time, last: Time }

// `recipe` needs all of its series, so that the timeline doesn't depend on which are shown.
pub fn Timeline.new(recipe: Recipe, until: Time?) -> Timeline {
  goal = until else return Timeline {}
  span = span_of(recipe) else return Timeline {}
  timeline = Timeline { weeks: weeks_to_reach(span.last, goal) }
  if span.first + timeline.shift() < times.earliest or span.last + timeline.shift() > times.latest {
    fail Invalid { message: "--until would move a sample outside the years 0 to 9999" }
  }

  timeline
}

fn weeks_to_reach(end: Time, goal: Time) -> Int { (goal - end).ceil_div(times.week) }

// Returns the span of all the series' samples, if there are any.
fn span_of(recipe: Recipe) -> Span? {
  var ends = List<Time>()
  for series in recipe.series {
    sampled = series.days.filter(day => day.stretches.any(each => each.content is not :missing))
    if sampled.is_empty() { continue }
    for day in [sampled[0], sampled[sampled.size - 1]] {
      (moments, _) = day.samples(series.layout.grid)
      ends.extend([moments[0], moments[moments.size - 1]])
    }
  }

  Span { first: try ends.min(), last: try ends.max() }
}

// The seconds from when a sample was recorded to when it's shown.
pub fn Timeline.shift(self) -> Int { @weeks * times.week }

// Returns the recorded times that are moved into the window.
pub fn Timeline.unmoved(self, window: Window) -> Window { window.moved(-@shift()) }
