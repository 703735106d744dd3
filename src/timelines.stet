// Decides on which dates a recorded history is shown. Samples are always regenerated at their
// recorded times, and only moved as they're written, so a move or a loop can't change a value.
part proofs/timelines

import ./days { Day }
import ./metrics { Invalid }
import ./recipes { Recipe }
import ./times { DayNumber, Time, Window }

// The history is shown that many weeks later than it was recorded. With a loop, only its whole days
// are, and they're repeated in both directions.
pub data Timeline { weeks: Int = 0, looped: Loop? = none }

// The first and last whole days, as they were recorded.
pub data Loop { first: DayNumber, last: DayNumber } where last - first + 1 >= 7

// The time from one seam to the next. It shows what was recorded that many weeks earlier.
pub data Pass { shown: Window, weeks: Int }

// The moments of a first and a last sample.
data Span { first: Time, last: Time }

// Whether it's a whole day, and a multiple of the loop's length from the other.
spec fn Loop.could_show(self, number: Int, other: Int) -> Bool {
  count = @last - @first + 1
  @first <= number <= @last and (other - number).floor_mod(count - count % 7) == 0
}

// Whether it's the nearest of the whole days that could be shown on the other.
spec fn Loop.is_nearest(self, number: Int, other: Int) -> Bool {
  @could_show(number, other) and every rival: Int {
    if @could_show(rival, other) { (other - number).abs() <= (other - rival).abs() }
  }
}

// Whether that day is to show the recorded one.
pub spec fn Timeline.shows(self, number: Int, recorded: Int) -> Bool {
  unmoved = number - 7 * @weeks
  if @looped is some(looped) { looped.is_nearest(recorded, unmoved) } else { recorded == unmoved }
}

// Whether the pass is all of the days that are to show what was recorded that many weeks earlier.
// So it has no seam inside it, and only stops at one or at an end of the calendar.
spec fn Timeline.has_pass(self, pass: Pass) -> Bool {
  pass.shown.from % times.day == 0 and pass.shown.to % times.day == 0 and every number: DayNumber {
    pass.shown.touches(number) == @shows(number, number - 7 * pass.weeks)
  }
}

// Whether that's the fewest weeks that take the end to the goal, or past it.
spec fn just_reaches(end: Int, weeks: Int, goal: Int) -> Bool {
  end + (weeks - 1) * 604_800 < goal <= end + weeks * 604_800
}

// `recipe` needs all of its series, so that the timeline doesn't depend on which are shown.
pub fn Timeline.new(recipe: Recipe, until: Time?, is_loop: Bool = false) -> Timeline {
  claim if succeeds {
    (result.looped is not none) == is_loop
      and (not is_loop or result.looped == span_of(recipe, Window {})?.whole_days())
  }

  claim if succeeds {
    if until is not some(goal) {
      result.weeks == 0
    } else if result.looped is some(looped) {
      just_reaches(looped.last * 86_400 + 86_399, result.weeks, goal)
    } else if span_of(recipe, Window {}) is some(span) {
      just_reaches(span.last, result.weeks, goal)
    }
  }

  var timeline = Timeline {}
  if is_loop {
    timeline.looped = span_of(recipe, Window {})?.whole_days()
      else fail Invalid { message: "--loop needs at least seven whole days of history" }
  }

  goal = until else return timeline
  used = timeline.looped?.window() else Window {}
  span = span_of(recipe, used)
  end = if is_loop { used.to - 1 } else { span?.last else return timeline }
  timeline.weeks = weeks_to_reach(end, goal)
  if span is some(samples) and not samples.can_move(timeline.weeks) {
    fail Invalid { message: "--until would move a sample outside the years 0 to 9999" }
  }

  timeline
}

fn weeks_to_reach(end: Time, goal: Time) -> Int { (goal - end).ceil_div(times.week) }

// Returns the span of all the series' samples, in the days that the window touches.
fn span_of(recipe: Recipe, window: Window) -> Span? {
  var ends = List<Time>()
  for series in recipe.series {
    recorded = series.days_in(window)
    first = recorded.first_where(has_samples) else continue
    last = recorded.last_where(has_samples) else continue
    (opening, _) = first.samples(series.layout.grid)
    (closing, _) = last.samples(series.layout.grid)
    ends.extend([opening[0], closing[closing.size - 1]])
  }

  Span { first: try ends.min(), last: try ends.max() }
}

fn has_samples(day: Day) -> Bool {
  day.stretches.any(stretch => stretch.content is not :missing)
}

fn Span.can_move(self, weeks: Int) -> Bool {
  @first + weeks * times.week >= times.earliest and @last + weeks * times.week <= times.latest
}

// Whether the samples begin before that day's first hour is over, and last into its last hour.
spec fn Span.is_whole(self, number: Int) -> Bool {
  @first < number * 86_400 + 3600 and @last >= number * 86_400 + 23 * 3600
}

// Returns none if there are fewer than seven.
fn Span.whole_days(self) -> Loop? {
  claim if result is some(whole) {
    every number: Int { (whole.first <= number <= whole.last) == @is_whole(number) }
  } else {
    every number: Int { not (@is_whole(number) and @is_whole(number + 6)) }
  }

  first = times.day_of(@first) + Int(times.hour_of(@first) != 0)
  last = times.day_of(@last) - Int(times.hour_of(@last) != 23)
  if last - first + 1 < 7 { none } else { Loop { first, last } }
}

fn Loop.window(self) -> Window { Window.of_days(@first, @last) }

// The loop's length.
fn Loop.weeks(self) -> Int { (@last - @first + 1) / 7 }

// Returns the recorded days that are repeated around that day, and how many weeks later than they
// were recorded. After the whole days come their last weeks, and before them their first.
fn Loop.lap_on(self, number: Int) -> (Window, Int) {
  claim result.0.from % times.day == 0 and result.0.to % times.day == 0
  claim result.0.touches(number - 7 * result.1)
  claim every recorded: Int {
    result.0.touches(recorded) == @is_nearest(recorded, recorded + 7 * result.1)
  } by {
    nearest_is_in_an_outer_lap(self, recorded, recorded + 7 * result.1)
  }

  length = 7 * @weeks()
  if number > @last {
    (Window.of_days(@last - length + 1, @last), (number - @last).ceil_div(length) * @weeks())
  } else if number < @first {
    (Window.of_days(@first, @first + length - 1), (number - @first).floor_div(length) * @weeks())
  } else {
    (@window(), 0)
  }
}

fn Timeline.pass_at(self, moment: Time) -> Pass {
  claim result.shown.has(moment) and @has_pass(result)

  looped = @looped else return Pass { shown: Window {}, weeks: @weeks }
  (recorded, weeks_on) = looped.lap_on(times.day_of(moment) - 7 * @weeks)
  weeks = @weeks + weeks_on
  Pass { shown: recorded.moved(weeks * times.week), weeks }
}

// Returns the passes that have any part in the window, in order.
pub fn Timeline.passes_in(self, window: Window) -> List<Pass> {
  claim every pass in result { @has_pass(pass) }

  // Each moment of the window is in just one of them.
  claim every moment: Time {
    if window.has(moment) {
      any pass in result { pass.shown.has(moment) }
    }
  }

  claim every j, pass in result {
    every i in 0..j { result[i].shown.to <= pass.shown.from }
  }

  var passes = List<Pass>(), next: Int = window.from
  while next < window.to {
    invariant every pass in passes { @has_pass(pass) and pass.shown.from < pass.shown.to <= next }

    pass = @pass_at(next)
    proof passes_meet(self, passes.last() else pass, pass)
    passes.push(pass)
    next = pass.shown.to
  }

  passes
}

// Returns the recorded times that are moved into the window, if there's no loop.
pub fn Timeline.unmoved(self, window: Window) -> Window {
  require @looped is none

  window.moved(-@weeks * times.week)
}

// The seconds from when a sample was recorded to when it's shown.
pub fn Pass.shift(self) -> Int { @weeks * times.week }

// Returns the recorded times that the pass shows in the window.
pub fn Pass.recorded_in(self, window: Window) -> Window {
  claim every moment: Time {
    result.has(moment) == (@shown.has(moment + @shift()) and window.has(moment + @shift()))
  }

  @shown.within(window).moved(-@shift())
}
