// Holds the recipe of a series of rare events to the bounds that README.md gives. A gauge has none
// on unevenness.
import ./days { Kind }
import ./exact
import ./metrics
import ./numbers { Value }
import ./quiet_hours
import ./recipes
import ./recording
import ./rhythms { minutes_per_day }
import ./times { Window }

const min_events = 200
pub const max_points = 15
pub const max_unevenness = 0.25

// A series with more nonzero samples than this is too large to keep exactly.
const max_exact_samples = 5000

// A bound that's missed, and how far off it is.
pub type Miss = busy_hours(points: F64) | empty_hours(events: i128) | unevenness(difference: F64)

// It's fine if the bounds are kept, or don't apply.
pub type Verdict = fine | kept_exactly | misses(List<Miss>)

// Whether the verdict is true of that recipe, going by what `missed_by` measures.
pub spec fn Verdict.is_true_of(self, recipe: recipes.Series, original: metrics.Series) -> Bool {
  is_small = original.values.count(value => value != 0) <= 5000
  match self {
    :fine => missed_by(recipe, original) returns _ and missed_by(recipe, original).is_empty()
    :kept_exactly => is_small and exact.is_exact(recipe, original)
    :misses(misses) => not is_small
      and not misses.is_empty()
      and missed_by(recipe, original) returns _
      and identical(missed_by(recipe, original), misses)
  }
}

// Makes the recipe exact if it misses a bound, unless that would be too large.
pub fn enforce(edit recipe: recipes.Series, original: metrics.Series) -> Verdict {
  proved require recording.is_made_from(recipe, original) and recipe.is_sound()
  claim recording.is_made_from(recipe, original) and recipe.is_sound()
  claim recipe.name == old recipe.name and recipe.places == old recipe.places
  claim recipe.layout.kind == old recipe.layout.kind
    and recipe.layout.error <= old recipe.layout.error
  claim result.is_true_of(recipe, original)
  claim result is :kept_exactly or identical(recipe, old recipe)

  misses = missed_by(recipe, original)
  if misses.is_empty() { return :fine }
  if original.values.count(value => value != 0) > max_exact_samples { return :misses(misses) }
  recipe = exact.made_exact(recipe, original)
  :kept_exactly
}

fn apply_to(series: metrics.Series, kind: Kind) -> Bool {
  quiet_hours.is_long_and_mostly_zero(series)
    and series.values.sum(value => i128(kind.events_in(value))) >= min_events
    and 60 <= series.step() <= times.hour
}

// Returns the bounds that apply to the original, and that its recipe misses.
fn missed_by(recipe: recipes.Series, original: metrics.Series) -> List<Miss> {
  kind = recipe.layout.kind
  if not apply_to(original, kind) { return [] }
  restored = recipe.restore(Window {}).values
  compare(original.moments, kind.events_of(original.values), kind.events_of(restored))
    .filter(miss => kind is :count or miss is not :unevenness(_))
}

fn compare(moments: [Int], original: [Value], restored: [Value]) -> List<Miss> {
  (before, after) = (Profile(moments, original), Profile(moments, restored))
  var misses = List<Miss>()
  (moved, total) = (busy_hours_change(before, after), before.events_in(0, minutes_per_day))
  if 100 * moved > max_points * total { misses.push(:busy_hours(100.0 * F64(moved) / F64(total))) }

  strays = strays_in_empty_hours(before, after)
  if strays > 0 { misses.push(:empty_hours(strays)) }

  difference = (unevenness(moments, restored) - unevenness(moments, original)).abs()
  if difference > max_unevenness { misses.push(:unevenness(difference)) }
  misses
}

// The events of all days, by their time of day. `earlier` has how many come before each minute, and
// goes on through a second day, so that a stretch can cross midnight.
type Profile { earlier: List<i128> }

fn Profile.new(moments: [Int], values: [Value]) -> Profile {
  var by_minute = List.filled(minutes_per_day, i128(0))
  for i, value in values { by_minute[rhythms.minute_of(moments[i])] += value }
  var earlier: List<i128> = [0]
  for minute in 0..2 * minutes_per_day {
    earlier.push(earlier[minute] + by_minute[minute % minutes_per_day])
  }

  Profile { earlier }
}

fn Profile.events_in(self, start: Int, minutes: Int) -> i128 {
  @earlier[start + minutes] - @earlier[start]
}

// The events that a part of the day had, and how many more it has when it's restored.
data Period { events: i128, gain: i128 }

fn Period.new(before: Profile, after: Profile, start: Int, minutes: Int) -> Period {
  events = before.events_in(start, minutes)
  Period { events, gain: after.events_in(start, minutes) - events }
}

// Returns the most events that the busiest eight hours gain or lose, whether they're taken as one
// stretch or one by one, and whichever are taken of those that tie.
fn busy_hours_change(before: Profile, after: Profile) -> i128 {
  stretches = List.filled_by(minutes_per_day, start => Period(before, after, start, 8 * 60))
  worst =
    stretches.max_by(period => (period.events, period.gain.abs())) else panic("a day has minutes")
  hours = List.filled_by(24, hour => Period(before, after, 60 * hour, 60))
  gained = hours.sorted_by(period => (-period.events, -period.gain))[..8].sum(period => period.gain)
  lost = hours.sorted_by(period => (-period.events, period.gain))[..8].sum(period => -period.gain)
  max(worst.gain.abs(), max(gained, lost))
}

// Counts the restored events that are over an hour inside any six hours that never had one.
fn strays_in_empty_hours(before: Profile, after: Profile) -> i128 {
  var is_inside = List.filled(minutes_per_day, false)
  for start in 0..minutes_per_day {
    if before.events_in(start, 6 * 60) > 0 { continue }
    for minute in start + 60..start + 5 * 60 { is_inside[minute % minutes_per_day] = true }
  }

  var strays = i128(0)
  for minute, is_stray in is_inside {
    if is_stray { strays += after.events_in(minute, 1) }
  }

  strays
}

// Averages how much each wait between nonzero samples differs from the next. It's 0 for a clock,
// and about 1 for chance.
pub fn unevenness(moments: [Int], values: [Value]) -> F64 {
  var hits = List<Int>(), sum = 0.0
  for i, value in values {
    if value != 0 { hits.push(moments[i]) }
  }

  for i in 2..hits.size {
    (wait, next) = (hits[i - 1] - hits[i - 2], hits[i] - hits[i - 1])
    sum += 2.0 * F64((wait - next).abs()) / F64(wait + next)
  }

  sum / F64(max(hits.size - 2, 1))
}
