// Decides on which dates a recorded history is shown. Samples are always regenerated at their
// recorded times, and only moved as they're written, so a move or a loop can't change a value.
import ./days { Day }
import ./metrics { Invalid }
import ./recipes { Recipe }
import ./times { DayNumber, Time, Window }

// The history is shown that many weeks later than it was recorded. With a loop, only its whole days
// are, and they're repeated in both directions.
pub data Timeline { weeks: Int = 0, looped: Loop? = none }

// The first and last whole days, as they were recorded.
pub data Loop { first: DayNumber, last: DayNumber } where last - first + 1 >= 7

// The time from one seam to the next. It shows what was recorded that many weeks earlier.
pub data Pass { shown: Window, weeks: Int }

// The moments of a first and a last sample.
data Span { first: Time, last: Time }

// `recipe` needs all of its series, so that the timeline doesn't depend on which are shown.
pub fn Timeline.new(recipe: Recipe, until: Time?, is_loop: Bool = false) -> Timeline {
  var timeline = Timeline {}
  if is_loop {
    timeline.looped = span_of(recipe, Window {})?.whole_days()
      else fail Invalid { message: "--loop needs at least seven whole days of history" }
  }

  goal = until else return timeline
  used = timeline.looped?.window() else Window {}
  span = span_of(recipe, used)
  end = if is_loop { used.to - 1 } else { span?.last else return timeline }
  timeline.weeks = weeks_to_reach(end, goal)
  if span is some(samples) and not samples.can_move(timeline.weeks) {
    fail Invalid { message: "--until would move a sample outside the years 0 to 9999" }
  }

  timeline
}

fn weeks_to_reach(end: Time, goal: Time) -> Int { (goal - end).ceil_div(times.week) }

// Returns the span of all the series' samples, in the days that the window touches.
fn span_of(recipe: Recipe, window: Window) -> Span? {
  var ends = List<Time>()
  for series in recipe.series {
    recorded = series.days_in(window)
    first = recorded.first_where(has_samples) else continue
    last = recorded.last_where(has_samples) else continue
    (opening, _) = first.samples(series.layout.grid)
    (closing, _) = last.samples(series.layout.grid)
    ends.extend([opening[0], closing[closing.size - 1]])
  }

  Span { first: try ends.min(), last: try ends.max() }
}

fn has_samples(day: Day) -> Bool {
  day.stretches.any(stretch => stretch.content is not :missing)
}

fn Span.can_move(self, weeks: Int) -> Bool {
  @first + weeks * times.week >= times.earliest and @last + weeks * times.week <= times.latest
}

// Returns none if there are fewer than seven.
fn Span.whole_days(self) -> Loop? {
  first = times.day_of(@first) + Int(times.hour_of(@first) != 0)
  last = times.day_of(@last) - Int(times.hour_of(@last) != 23)
  if last - first + 1 < 7 { none } else { Loop { first, last } }
}

fn Loop.window(self) -> Window { Window.of_days(@first, @last) }

// The loop's length.
fn Loop.weeks(self) -> Int { (@last - @first + 1) / 7 }

// Returns the recorded days that are repeated around that day, and how many weeks later than they
// were recorded. After the whole days come their last weeks, and before them their first.
fn Loop.lap_on(self, number: Int) -> (Window, Int) {
  length = 7 * @weeks()
  if number > @last {
    (Window.of_days(@last - length + 1, @last), (number - @last).ceil_div(length) * @weeks())
  } else if number < @first {
    (Window.of_days(@first, @first + length - 1), (number - @first).floor_div(length) * @weeks())
  } else {
    (@window(), 0)
  }
}

fn Timeline.pass_at(self, moment: Time) -> Pass {
  looped = @looped else return Pass { shown: Window {}, weeks: @weeks }
  (recorded, weeks_on) = looped.lap_on(times.day_of(moment) - 7 * @weeks)
  weeks = @weeks + weeks_on
  Pass { shown: recorded.moved(weeks * times.week), weeks }
}

// Returns the passes that have any part in the window, in order.
pub fn Timeline.passes_in(self, window: Window) -> List<Pass> {
  var passes = List<Pass>(), next: Int = window.from
  while next < window.to {
    pass = @pass_at(next)
    passes.push(pass)
    next = pass.shown.to
  }

  passes
}

// Returns the recorded times that are moved into the window, if there's no loop.
pub fn Timeline.unmoved(self, window: Window) -> Window {
  require @looped is none

  window.moved(-@weeks * times.week)
}

// The seconds from when a sample was recorded to when it's shown.
pub fn Pass.shift(self) -> Int { @weeks * times.week }

// Returns the recorded times that the pass shows in the window.
pub fn Pass.recorded_in(self, window: Window) -> Window { @shown.within(window).moved(-@shift()) }
