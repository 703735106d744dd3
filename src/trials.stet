// Decides whether a series that's 0 in most samples is made of independent events, by scattering
// them and setting the result beside the original. Bursts, schedules and states don't come out
// alike.
import math
import ./arrivals { Allotment, Arrivals, Observed }
import ./bounds
import ./curves { Curve }
import ./days { Kind }
import ./drafts { Draft }
import ./metrics
import ./numbers { Value }
import ./recipes { Model }
import ./rhythms { minutes_per_day }
import ./times { Window }

// `rates` has how many events `arrivals` expects in each ordinary sample.
pub type Trial { arrivals: Arrivals, rates: List<F64>, original: Portrait }

// At least one of the original's events has to be outside its incidents.
pub fn Trial.new(
  original: metrics.Series,
  kind: Kind,
  is_incident: [Bool],
  trend: Curve,
  seed: u32,
) -> Trial {
  values = kind.events_of(original.values)
  var moments = List<Int>(), counts = List<Int>()
  for i, value in values {
    if is_incident[i] { continue }
    moments.push(original.moments[i])
    counts.push(value)
  }

  var observed = List<Observed>(), start = 0
  for one_day in moments.chunks_by(moment => moment.floor_div(times.day)) {
    by_sample = counts[start..start + one_day.size]
    allotment = Allotment { moments: one_day, events: by_sample.sum() }
    observed.push(Observed { allotment, counts: by_sample })
    start += one_day.size
  }

  fitted = arrivals.fit(observed, trend, seed)
  rates = observed.flat_map(day => fitted.rates(day.allotment))
  portrait = Portrait(original.moments, values, is_incident, rates)
  Trial { arrivals: fitted, rates, original: portrait }
}

// How far an imitation is from the original in each respect, where up to 1 is close enough.
// `clumps` covers the jitter's width, its persistence and the longest run.
pub type Discrepancy { hours: F64, unevenness: F64, moves: F64, clumps: F64 }

fn Discrepancy.size(self) -> F64 { max(max(@hours, @unevenness), max(@moves, @clumps)) }

pub fn Discrepancy.is_close(self) -> Bool { @size() <= 1.0 }

// It's further off than chance would explain.
fn Discrepancy.is_hopeless(self) -> Bool { @size() > 4.0 }

// README.md's bounds on rare events are half as much again as what's close enough.
fn Discrepancy.keeps_bounds(self) -> Bool { max(@hours, @unevenness) <= 1.5 }

// Whether scattered events that aren't close are still better than noise. If the original moves
// from one sample to the next as they do, it's only their rate that they don't follow, and then
// their hours and spacing come first.
pub fn Discrepancy.beats(self, noise: Discrepancy) -> Bool {
  if @moves <= 2.0 and @keeps_bounds() and not noise.keeps_bounds() { return true }
  not @is_hopeless() and @size() <= noise.size()
}

// A few hundred events can fall badly by mere chance, so up to this many seeds are tried.
const max_tries = 24

// Returns the closest of the models that `model_with` makes of the arrivals, and how far off it is.
pub fn Trial.scatter(
  self,
  draft: Draft,
  model_with: fn(Arrivals) -> Model,
) -> (Model, Discrepancy) {
  var best = model_with(@arrivals), least = @discrepancy(draft, best)
  for tried in 1..max_tries {
    if least.is_close() or least.is_hopeless() { break }
    seed = @arrivals.seed +% u32(tried) *% 0x9e37_79b9
    model = model_with(Arrivals { ..@arrivals, seed })
    found = @discrepancy(draft, model)
    if found.size() < least.size() { (best, least) = (model, found) }
  }

  (best, least)
}

pub fn Trial.discrepancy(self, draft: Draft, model: Model) -> Discrepancy {
  restored = draft.recipe_with(model).restore(Window {})
  events = draft.layout.kind.events_of(restored.values)
  (before, after) = (@original, Portrait(restored.moments, events, restored.is_incident, @rates))

  // Each sum may be off by a share of itself or the variance, and by two of its standard
  // deviations.
  holds_one = draft.layout.kind is :gauge or draft.layout.usual.high == 1
  variances = @rates.map(rate => if holds_one { rate * (1.0 - rate).abs() } else { rate })
  luck = 2.0 * math.dot(variances, variances).sqrt() + 1.0
  width = (after.squares - before.squares).abs() / (0.08 * before.squares + 1.4 * luck)
  persistence = (after.products - before.products).abs() / (0.03 * before.squares + luck)
  Discrepancy {
    hours: before.busy_share_miss(after) / 0.1,
    unevenness: (after.unevenness - before.unevenness).abs() / 0.15,
    moves: (after.moves() - before.moves()).abs() / (0.1 * before.moves() + 3.5 * luck),
    clumps: max(max(width, persistence), F64(after.longest_run) / F64(2 * before.longest_run)),
  }
}

// What a chart of events looks like. `by_minute` has the events in each minute of the day.
// `squares` and `products` add up each ordinary sample's distance from its rate, times itself and
// times the last.
type Portrait {
  by_minute: List<F64>,
  unevenness: F64,
  longest_run: Size,
  squares: F64,
  products: F64,
}

fn Portrait.new(moments: [Int], values: [Value], is_incident: [Bool], rates: [F64]) -> Portrait {
  var by_minute = List.filled(minutes_per_day, 0.0), distances = List<F64>()
  var run = 0, longest_run = 0
  for i, value in values {
    run = if value == 0 { 0 } else { run + 1 }
    longest_run = max(longest_run, run)
    if not is_incident[i] { distances.push(F64(value) - rates[distances.size]) }
    if value == 0 { continue }
    by_minute[rhythms.minute_of(moments[i])] += F64(value)
  }

  Portrait {
    by_minute,
    unevenness: bounds.unevenness(moments, values),
    longest_run,
    squares: math.dot(distances, distances),
    products: math.dot(distances[1..], distances[..distances.size - 1]),
  }
}

// Adds up the squares of the changes from each of those distances to the next.
fn Portrait.moves(self) -> F64 { 2.0 * (@squares - @products) }

// Returns the share of the events that's gained or lost by the busiest eight hours, or by any eight
// in a row if that's more.
fn Portrait.busy_share_miss(self, other: Portrait) -> F64 {
  gains = List.filled_by(minutes_per_day, minute => other.by_minute[minute] - @by_minute[minute])
  busiest = List
    .filled_by(24, hour => 60 * hour)
    .sorted_by(start => -math.sum(@by_minute[start..start + 60]))
  var worst = math.sum(busiest[..8].flat_map(start => copy gains[start..start + 60])).abs()
  var gain = math.sum(gains[..480])
  for start in 0..minutes_per_day {
    worst = max(worst, gain.abs())
    gain += gains[(start + 480) % minutes_per_day] - gains[start]
  }

  worst / math.sum(@by_minute)
}
