// How the rate of events goes through a day, as a weight for each piece of it.
//
// Each hour keeps the rate that it really had. Smoothing that would move events between hours, and
// a few hundred events are too few to tell what's only chance.
import ./times

pub const minutes_per_day = 1440

pub type Minute = Int where 0 <= it < minutes_per_day

pub fn minute_of(moment: Int) -> Minute { moment.floor_mod(times.day) / 60 }

// A piece lasts until the next one starts.
pub data Piece { start: Minute, weight: u32 }

// The pieces are in order, and the weight is 0 before the first.
pub data Rhythm { pieces: List<Piece> = [] }

// Returns the weight at each moment. They rise, and are all on one day.
pub fn Rhythm.at(self, moments: [Int]) -> List<F64> {
  var weights = List<F64>(), next = 0, weight = 0.0
  for moment in moments {
    while @pieces.get(next) is some(piece) and piece.start <= minute_of(moment) {
      weight = F64(piece.weight)
      next += 1
    }

    weights.push(weight)
  }

  weights
}

// The events in some samples, and how many there would have been at a weight of 1.
pub data Tally { events: F64 = 0.0, exposure: F64 = 0.0 }

pub fn Tally.add(edit self, other: Tally) {
  @events += other.events
  @exposure += other.exposure
}

fn Tally.rate(self) -> F64 {
  if @events == 0.0 { 0.0 } else { @events / @exposure }
}

// The log of how likely the events are at their own rate, but for a part that no cut changes.
fn Tally.likelihood(self) -> F64 {
  if @events == 0.0 { 0.0 } else { @events * @rate().ln() }
}

fn sum_of(tallies: [Tally]) -> Tally {
  var sum = Tally {}
  for tally in tallies { sum.add(tally) }
  sum
}

// Some days of the week, and their tallies together.
type Group { weekdays: List<Int>, minutes: List<Tally> }

// Fits a rhythm for each day of the week, to a tally for each of its minutes. Days share one unless
// their hours clearly differ.
pub fn fit_week(take week: List<List<Tally>>) -> List<Rhythm> {
  var groups = List<Group>()
  for weekday, minutes in take week {
    if edit groups.min_by(group => contrast(group.minutes, minutes)) is some(nearest)
        and contrast(nearest.minutes, minutes) < clear_contrast {
      nearest.weekdays.push(weekday)
      for i, tally in minutes { nearest.minutes[i].add(tally) }
    } else {
      groups.push(Group { weekdays: [weekday], minutes })
    }
  }

  var fitted = List.filled(7, Rhythm {})
  for group in groups {
    rhythm = fit(group.minutes)
    for weekday in group.weekdays { fitted[weekday] = rhythm }
  }

  fitted
}

pub const clear_contrast = 4.0

// Returns how differently two sets of days share their events among the hours. It's Pearson's
// chi-squared, in standard deviations above what chance gives. The tallies are by the hour or
// minute.
pub fn contrast(first: [Tally], second: [Tally]) -> F64 {
  width = first.size / 24
  var excess = 0.0, hours = 0.0
  for start in 0..first.size by width {
    (a, b) = (sum_of(first[start..start + width]), sum_of(second[start..start + width]))
    variance = a.exposure * b.exposure * (a.events + b.events)
    if variance <= 0.0 { continue }
    excess += (a.events * b.exposure - b.events * a.exposure).powi(2) / variance - 1.0
    hours += 1.0
  }

  if hours == 0.0 { 0.0 } else { excess / (2.0 * hours).sqrt() }
}

// Fits a rhythm to a tally for each minute of the day.
pub fn fit(minutes: [Tally]) -> Rhythm {
  require minutes.size == minutes_per_day

  var starts = List<Int>()
  for start in 0..minutes_per_day by 60 { starts.append(piece_starts(minutes, start, start + 60)) }
  ends = starts[1..] + [minutes_per_day]
  rates = List.filled_by(starts.size, i => sum_of(minutes[starts[i]..ends[i]]).rate())

  // The lowest rate above 0 gets a weight of 32, unless the highest wouldn't fit then.
  used = rates.filter(rate => rate > 0.0).sorted()
  lowest = used.first() else return Rhythm {}
  unit = max(lowest / 32.0, used[used.size - 1] / 4e9)
  var pieces =
    List.filled_by(starts.size, i => Piece { start: starts[i], weight: weight_of(rates[i] / unit) })

  pieces.dedup_by(piece => piece.weight)
  Rhythm { pieces }
}

// Only a rate of 0 gets a weight of 0.
fn weight_of(units: F64) -> u32 {
  if units == 0.0 {
    0
  } else {
    u32(max(units.round(), 1.0).to_int() else panic("it's finite"))
  }
}

// A cut has to add this much to the log of the likelihood, which chance seldom does. In a busy hour
// it also has to add this much for each event, which takes a change of about a tenth.
const cut_cost = 8.0
const cut_cost_per_event = 0.001

// Cuts the minutes from `start` to `end` wherever the rate clearly changes.
fn piece_starts(minutes: [Tally], start: Int, end: Int) -> List<Int> {
  whole = sum_of(minutes[start..end])
  var best: Int? = none, to_beat = whole.likelihood() + cut_cost + cut_cost_per_event * whole.events
  for cut in start + 1..end {
    likelihood = sum_of(minutes[start..cut]).likelihood() + sum_of(minutes[cut..end]).likelihood()
    if likelihood > to_beat { (best, to_beat) = (cut, likelihood) }
  }

  cut = best else return [start]
  piece_starts(minutes, start, cut) + piece_starts(minutes, cut, end)
}
