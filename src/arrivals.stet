// Independent events, such as signups, in a series that's 0 in most samples.
//
// Noise can't imitate those, since it nearly all rounds to 0. So a day's events are dropped into
// its samples one at a time, each at random, at the rates that the hours of the day really had.
//
// A *season* is a time in which those hours stay the same. schedules.stet finds changes of hours
// too, but it compares medians, which for rare events are nearly all 0 on both sides of a change.
// So this has its own search, which adds up the events of many days by the hour. A season only has
// its own rates, while each of that module's terms has a whole model, which may have seasons.
import math
import random
import ./curves { Curve }
import ./rhythms { Rhythm, Tally, minutes_per_day }
import ./times
import ./totals { Count }

// `week` has a rhythm for each day, from Monday.
pub data Season { first_day: times.DayNumber, week: List<Rhythm> } where week.size == 7

// A new season begins when the hours change for good. The days' totals already follow the trend
// from one day to the next, so `trend` is for a change within a day, such as a launch at noon.
pub data Arrivals { seed: u32, seasons: List<Season>, trend: Curve = Curve {} }
  where seasons.size > 0

// Some samples of one day, of which there is at least one, and how many events they share.
pub data Allotment { moments: [Int], events: Int }

fn Allotment.day(self) -> Int { @moments[0].floor_div(times.day) }

// A trend is made of medians, which can be 0 or less where there were events. So this share of the
// day's average is added to it.
const cushion = 0.0625

// Returns each sample's weight, and how many events to expect in it for each unit of that.
fn Arrivals.factors(self, allotment: Allotment) -> (List<F64>, List<F64>) {
  season = @seasons.last_where(each => each.first_day <= allotment.day()) else @seasons[0]
  weights = season.week[times.weekday_of(allotment.day())].at(allotment.moments)
  least = cushion * F64(allotment.events) / F64(allotment.moments.size)
  var levels = @trend.heights(allotment.moments.map(moment => F64(moment)))
  for edit level in levels { level = max(level, 0.0) + least }
  sum = math.dot(weights, levels)
  scale = if sum > 0.0 { F64(allotment.events) / sum } else { 0.0 }
  for edit level in levels { level *= scale }
  (weights, levels)
}

// Returns how many events to expect in each sample.
pub fn Arrivals.rates(self, allotment: Allotment) -> List<F64> {
  (weights, exposures) = @factors(allotment)
  List.filled_by(weights.size, i => weights[i] * exposures[i])
}

// At this rate, a sample's count is near enough to normal to be drawn all at once.
const busy_rate = 10.0

// A full sample turns an event away. After this many tries for each, the rest are left to settling.
const tries_per_event = 16

// Returns a count for each sample, which is at most `high` unless it's busy. They add up to the
// total, or nearly.
pub fn Arrivals.scatter(self, allotment: Allotment, high: Count) -> List<F64> {
  var rng = random.stream(@seed, allotment.day())
  var counts = List.filled(allotment.moments.size, 0.0)
  var ends = List<F64>(), end = 0.0, wanted = 0.0
  for i, rate in @rates(allotment) {
    if rate >= busy_rate {
      counts[i] = rate + rate.sqrt() * rng.normal()
    } else {
      wanted += rate
      end += if high == 1 { pull_of(rate) } else { rate }
    }

    ends.push(end)
  }

  var left = wanted.round().to_int() else panic("each rate is small")
  for _ in 0..tries_per_event * left {
    if left == 0 { break }
    point = rng.float() * end
    edit count = counts[ends.partition_point(each => each <= point)]
    if count < F64(high) {
      count += 1.0
      left -= 1
    }
  }

  counts
}

// If a sample holds just one event, it takes about this many to fill it by that chance.
fn pull_of(chance: F64) -> F64 { chance / max(1.0 - chance, 0.01).sqrt() }

// A day of the original, with the events in each of its ordinary samples.
pub data Observed { allotment: Allotment, counts: [Int] }

// With fewer days than these, a rhythm would only be a copy of what happened.
const min_days = 3
const min_days_for_weekdays = 14

// Fits arrivals to at least one day. Where events are few, the trend is mostly chance, so it's only
// followed if that helps.
pub fn fit(days: [Observed], trend: Curve, seed: u32) -> Arrivals {
  fits = fits_with(days, Curve {}, seed) + fits_with(days, trend, seed)
  copy fits.min_by(each => each.misfit(days)) else panic("each gives a fit")
}

// Returns a fit with one season, and another with more if the hours seem to have changed.
fn fits_with(days: [Observed], trend: Curve, seed: u32) -> List<Arrivals> {
  flat = Rhythm { pieces: [rhythms.Piece { start: 0, weight: 1 }] }
  var usual = Arrivals {
    seed,
    seasons: [Season { first_day: 0, week: List.filled(7, flat) }],
    trend,
  }

  if days.size < min_days { return [usual] }

  // A day that lacks its busy hours would pass for a slow one, so the usual rhythm is found first.
  usual.seasons[0].week = List.filled(7, rhythms.fit(usual.tallies(days, minutes_per_day)))
  has_weeks =
    days[days.size - 1].allotment.day() - days[0].allotment.day() + 1 >= min_days_for_weekdays
  whole = Arrivals { ..usual, seasons: [usual.season_of(days, has_weeks)] }
  middle = usual.season_change(days) else return [whole]

  // Looking at each side once more finds a change that was later undone. With more seasons than
  // that, bursts would be copied one by one.
  var edges: List<Int> = [0, middle, days.size]
  if usual.season_change(days[middle..]) is some(cut) { edges.insert(2, middle + cut) }
  if usual.season_change(days[..middle]) is some(cut) { edges.insert(1, cut) }
  seasons =
    List.filled_by(edges.size - 1, i => usual.season_of(days[edges[i]..edges[i + 1]], has_weeks))
  [whole, Arrivals { ..usual, seasons }]
}

fn Arrivals.misfit(self, days: [Observed]) -> F64 {
  var squares = 0.0
  for day in days {
    for i, rate in @rates(day.allotment) { squares += (F64(day.counts[i]) - rate).powi(2) }
  }

  squares
}

fn Arrivals.season_of(self, days: [Observed], has_weeks: Bool) -> Season {
  first_day = days[0].allotment.day()
  if not has_weeks {
    return Season { first_day, week: List.filled(7, rhythms.fit(@tallies(days, minutes_per_day))) }
  }

  week = List.filled_by(7, weekday => {
    @tallies(days.filter(day => times.weekday_of(day.allotment.day()) == weekday), minutes_per_day)
  })

  Season { first_day, week: rhythms.fit_week(week) }
}

// Returns where a new season begins: where the days before differ most from those after, if that's
// clearly more than chance.
fn Arrivals.season_change(self, days: [Observed]) -> Int? {
  var before = List.filled(24, Tally {}), after = @tallies(days, 24)
  var best: Int? = none, to_beat = 1.5 * rhythms.clear_contrast
  for cut in 1..=days.size - min_days {
    for hour, tally in @tallies(days[cut - 1..cut], 24) {
      before[hour].add(tally)
      after[hour].add(Tally { events: -tally.events, exposure: -tally.exposure })
    }

    contrast = rhythms.contrast(before, after)
    if cut >= min_days and contrast > to_beat { (best, to_beat) = (cut, contrast) }
  }

  best
}

// Returns a tally for each of that many equal parts of the day.
fn Arrivals.tallies(self, days: [Observed], parts: Size) -> List<Tally> {
  var tallies = List.filled(parts, Tally {})
  for day in days {
    for i, exposure in @factors(day.allotment).1 {
      part = rhythms.minute_of(day.allotment.moments[i]) * parts / minutes_per_day
      tallies[part].add(Tally { events: F64(day.counts[i]), exposure })
    }
  }

  tallies
}
