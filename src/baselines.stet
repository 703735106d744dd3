// A baseline is what a series would do without jitter or incidents: a slow trend, a daily rhythm,
// and what each day of the week adds to that.
import ./curves { Curve, Point }
import ./stats
import ./times { Step, Time, day, hour, week }

// A proportional baseline's rhythms are fractions of the trend, so they grow with it, as traffic's
// do. Otherwise they're amounts. The curves' x is in seconds: of Unix time, the day and the week.
pub data Baseline {
  is_proportional: Bool,
  trend: Curve = Curve {},
  daily: Curve = Curve {},
  weekly: Curve = Curve {},
}

// Returns the expected value at each moment.
pub fn Baseline.at(self, moments: [Int]) -> List<F64> {
  var values = @trend_at(moments)
  for i, rhythm in @rhythm_at(moments) { values[i] += @gain(values[i]) * rhythm }
  values
}

fn Baseline.gain(self, trend: F64) -> F64 {
  if @is_proportional { trend } else { 1.0 }
}

fn Baseline.trend_at(self, moments: [Int]) -> List<F64> {
  @trend.heights(moments.map(moment => F64(moment)))
}

fn Baseline.rhythm_at(self, moments: [Int]) -> List<F64> {
  var rhythm = @daily.heights(moments.map(moment => F64(moment.floor_mod(day))))
  for i, extra in @weekly.heights(moments.map(moment => F64(moment.floor_mod(week)))) {
    rhythm[i] += extra
  }

  rhythm
}

// With fewer repeats than this, a rhythm couldn't be told from an incident.
const min_repeats = 3

// Nobody would see an error of this much of a chart's height, or of a value's last digit.
const invisible_share = 0.002
const invisible_amount = 0.02

// A trend is a running median of hours, 12 either way. So a change that lasts for more than half a
// day is trend, even a sudden one, and a shorter one is left over to be an incident.
const trend_reach = 12

// Samples, or their averages over periods of `width` seconds.
pub data Signal { moments: List<Int>, values: List<F64>, width: Step }

// Fits a baseline to at least one sample. It uses medians, so incidents hardly affect it.
pub fn fit(moments: [Time], values: [F64], step: Step) -> Baseline {
  samples = averages(moments, values, step, 60)
  covered = values.size * step
  if covered < min_repeats * day {
    // The trend has to follow the days' ups and downs itself, so it's given a narrower window.
    blocks = samples.averaged(covered / (64 * trend_reach))
    reach = (blocks.values.size / 64).clamp(1, trend_reach)
    return Baseline {
      is_proportional: false,
      trend: slow_curve(blocks.moments, blocks.values, reach),
    }
  }

  has_weeks = covered >= min_repeats * week
  additive = fit_rhythms(samples, has_weeks, is_proportional: false)
  if values.any(value => value < 0.0) { return additive }
  proportional = fit_rhythms(samples, has_weeks, is_proportional: true)
  if misfit(proportional, samples) < misfit(additive, samples) { proportional } else { additive }
}

fn misfit(baseline: Baseline, samples: Signal) -> F64 {
  var total = 0.0
  for i, expected in baseline.at(samples.moments) { total += (samples.values[i] - expected).abs() }
  total
}

// Each part is fitted in turn to what the others leave. The first trend is made of whole days, in
// which the daily rhythm cancels out.
fn fit_rhythms(samples: Signal, has_weeks: Bool, is_proportional: Bool) -> Baseline {
  days = samples.averaged(day)
  trend = slow_curve(days.moments, days.values, if has_weeks { 3 } else { 1 })
  var baseline = Baseline { is_proportional, trend }
  for _ in 0..3 {
    baseline.daily = Curve {}
    baseline.daily = curves.fit(baseline.folded(samples, samples.width, day))
    if has_weeks {
      baseline.weekly = Curve {}
      baseline.weekly = curves.fit(without_usual_day(baseline.folded(samples, hour / 2, week)))
    }

    baseline.trend = baseline.refitted_trend(samples)
  }

  baseline
}

// Returns what the baseline usually leaves unexplained at each phase of the period.
fn Baseline.folded(self, samples: Signal, width: Step, period: Step) -> List<Point> {
  trend = @trend_at(samples.moments)
  usual_gain = stats.mean(trend.map(level => @gain(level)))
  var moments = List<Int>(), leftovers = List<F64>()
  for i, rhythm in @rhythm_at(samples.moments) {
    // While a service is all but idle, its values say nothing about proportions.
    gain = @gain(trend[i])
    if gain <= max(usual_gain / 20.0, invisible_amount / 100.0) { continue }
    moments.push(samples.moments[i])
    leftovers.push((samples.values[i] - trend[i]) / gain - rhythm)
  }

  if moments.is_empty() { return [] }
  blocks = averages(moments, leftovers, samples.width, width)
  var phases = List.filled(period.ceil_div(blocks.width), List<F64>())
  for i, moment in blocks.moments {
    phases[moment.floor_mod(period) / blocks.width].push(blocks.values[i])
  }

  digit = 1.0 / max(usual_gain, invisible_amount)
  offset = blocks.moments[0].floor_mod(period) % blocks.width
  var points = List<Point>()
  for i, repeats in phases {
    if repeats.size >= min_repeats {
      points.push(consensus(i * blocks.width + offset, repeats, digit))
    }
  }

  if points.is_empty() { return [] }

  // An error that comes from a few repeats can be small by luck, so its neighbors have a say.
  nearby = stats.running_medians(points.map(point => point.error), 7)
  invisible =
    max(invisible_share * stats.range(points.map(point => point.y)), invisible_amount * digit)
  for i in 0..points.size {
    points[i].error = max(max(points[i].error, nearby[i]), invisible)
  }

  points
}

// Averages the repeats, leaving out the wild ones. A median would be 0 for any count that's
// usually 0, so a difference of a few in the last `digit` is never wild.
fn consensus(x: Int, repeats: [F64], digit: F64) -> Point {
  middle = stats.median(repeats)
  usual = stats.deviations_per_median * stats.median(repeats.map(y => (y - middle).abs()))
  tame = repeats.filter(y => (y - middle).abs() <= 5.0 * usual + 3.0 * digit)
  Point { x, y: stats.mean(tame), error: stats.deviation(tame) / F64(max(tame.size - 1, 1)).sqrt() }
}

// Leaves what all the days have in common to the daily curve, where it's stored just once.
fn without_usual_day(points: [Point]) -> List<Point> {
  by_time_of_day = points.group_by(point => point.x % day)
  points.map(point => {
    same_time = by_time_of_day.get(point.x % day) else panic("each point is in a group")
    if same_time.size < min_repeats { return point }
    Point { ..point, y: point.y - stats.median(same_time.map(other => other.y)) }
  })
}

fn Baseline.refitted_trend(self, samples: Signal) -> Curve {
  hours = samples.averaged(hour)
  rhythms = averages(samples.moments, @rhythm_at(samples.moments), samples.width, hour).values
  var moments = List<Int>(), levels = List<F64>()
  for i, rhythm in rhythms {
    // Dividing by the rhythm of a dead hour would only magnify its jitter.
    if @is_proportional and 1.0 + rhythm < 0.2 { continue }
    moments.push(hours.moments[i])
    levels.push(
      if @is_proportional { hours.values[i] / (1.0 + rhythm) } else { hours.values[i] - rhythm }
    )
  }

  if moments.is_empty() { return @trend }
  slow_curve(moments, levels, (levels.size / 4).clamp(1, trend_reach))
}

// Fits a curve to the running median of at least one value.
pub fn slow_curve(moments: [Int], values: [F64], reach: Size) -> Curve {
  // A median flattens the ends of a ramp and the tips of a sawtooth, unless their slope is taken
  // out first.
  slope = usual_slope(moments, values, max(reach / 2, 1))
  ramp = moments.map(moment => slope * F64(moment - moments[0]))
  var smooth = stats.running_medians(List.filled_by(values.size, i => values[i] - ramp[i]), reach)
  for i, rise in ramp { smooth[i] += rise }

  misses = List.filled_by(values.size, i => (values[i] - smooth[i]).abs())
  errors = stats.running_medians(misses, 4 * reach)
  invisible = max(invisible_share * stats.range(smooth), invisible_amount)
  curves.fit(List.filled_by(values.size, i => Point {
    x: moments[i],
    y: smooth[i],
    error: max(errors[i], invisible),
  }))
}

fn usual_slope(moments: [Int], values: [F64], lag: Size) -> F64 {
  if values.size <= 4 * lag { return 0.0 }
  stats.median(List.filled_by(values.size - lag, i => {
    (values[i + lag] - values[i]) / F64(moments[i + lag] - moments[i])
  }))
}

fn Signal.averaged(self, width: Int) -> Signal { averages(@moments, @values, @width, width) }

// Averages the values over periods of about `wanted_width` seconds. Each average is placed at the
// middle of its period even if samples are missing, since evenly spaced knots take fewer bits.
pub fn averages(moments: [Int], values: [F64], step: Step, wanted_width: Int) -> Signal {
  width = max(wanted_width / step, 1) * step
  middle = moments[0].floor_mod(step) + (width - step) / 2
  var signal = Signal { moments: [], values: [], width }, first = 0
  while first < moments.size {
    start = moments[first].round_down(width)
    var end = first, sum = 0.0
    while end < moments.size and moments[end] < start + width {
      sum += values[end]
      end += 1
    }

    signal.moments.push(start + middle)
    signal.values.push(sum / F64(end - first))
    first = end
  }

  signal
}
