// Independent events, such as signups, in a count that's 0 in most samples.
//
// Noise can't imitate those, since it nearly all rounds to 0. So a day's events are dropped into
// its samples one at a time, each at random, at the rates that the hours of the day really had.
import math
import random
import ./curves { Curve }
import ./rhythms { Rhythm, Tally }
import ./times
import ./totals { Count }

// `week` has a rhythm for each day, from Monday. The days' totals already follow the trend from one
// day to the next, so `trend` is for a change within a day, such as a launch at noon.
pub data Arrivals { seed: u32, week: List<Rhythm>, trend: Curve = Curve {} } where week.size == 7

// Some samples of one day, of which there is at least one, and how many events they share.
pub data Span { moments: [Int], total: Int }

fn Span.day(self) -> Int { @moments[0].floor_div(times.day) }

// A trend is made of medians, which can be 0 or less where there were events. So this share of the
// day's average is added to it.
const cushion = 0.0625

// Returns each sample's weight, and how many events to expect in it for each unit of that.
fn Arrivals.factors(self, span: Span) -> (List<F64>, List<F64>) {
  weights = @week[times.weekday_of(span.day())].at(span.moments)
  least = cushion * F64(span.total) / F64(span.moments.size)
  var levels = @trend.heights(span.moments.map(moment => F64(moment)))
  for edit level in levels { level = max(level, 0.0) + least }
  sum = math.dot(weights, levels)
  scale = if sum > 0.0 { F64(span.total) / sum } else { 0.0 }
  for edit level in levels { level *= scale }
  (weights, levels)
}

// Returns how many events to expect in each sample.
pub fn Arrivals.rates(self, span: Span) -> List<F64> {
  (weights, exposures) = @factors(span)
  List.filled_by(weights.size, i => weights[i] * exposures[i])
}

// At this rate, a sample's count is near enough to normal to be drawn all at once.
const busy_rate = 10.0

// A full sample turns an event away. After this many tries for each, the rest are left to settling.
const tries_per_event = 16

// Returns a count for each sample, which is at most `high` unless it's busy. They add up to the
// total, or nearly.
pub fn Arrivals.scatter(self, span: Span, high: Count) -> List<F64> {
  var rng = random.stream(@seed, span.day())
  var counts = List.filled(span.moments.size, 0.0)
  var ends = List<F64>(), end = 0.0, wanted = 0.0
  for i, rate in @rates(span) {
    if rate >= busy_rate {
      counts[i] = rate + rate.sqrt() * rng.normal()
    } else {
      wanted += rate
      end += if high == 1 { pull_of(rate) } else { rate }
    }

    ends.push(end)
  }

  var left = wanted.round().to_int() else panic("each rate is small")
  for _ in 0..tries_per_event * left {
    if left == 0 { break }
    point = rng.float() * end
    edit count = counts[ends.partition_point(each => each <= point)]
    if count < F64(high) {
      count += 1.0
      left -= 1
    }
  }

  counts
}

// If a sample holds just one event, it takes about this many to fill it by that chance.
fn pull_of(chance: F64) -> F64 { chance / max(1.0 - chance, 0.01).sqrt() }

// `counts` has the events in each sample of the spans.
pub fn fit(spans: [Span], counts: [Int], trend: Curve, seed: u32) -> Arrivals {
  flat = Rhythm { pieces: [rhythms.Piece { start: 0, weight: 1 }] }
  var fitted = Arrivals { seed, week: List.filled(7, flat), trend }

  // A day that lacks its busy hours would pass for a slow one, so the usual rhythm is found first.
  fitted.week = List.filled(7, rhythms.fit(fitted.tallies(spans, counts, 1)[0]))
  fitted.week = rhythms.fit_week(fitted.tallies(spans, counts, 7))
  fitted
}

// Returns a tally for each minute of each day in a period, which is one day or a week.
fn Arrivals.tallies(self, spans: [Span], counts: [Int], period: Size) -> List<List<Tally>> {
  var days = List.filled(period, List.filled(rhythms.minutes_per_day, Tally {})), done = 0
  for span in spans {
    edit minutes = days[times.weekday_of(span.day()) % period]
    for i, exposure in @factors(span).1 {
      tally = Tally { events: F64(counts[done + i]), exposure }
      minutes[rhythms.minute_of(span.moments[i])].add(tally)
    }

    done += span.moments.size
  }

  days
}
