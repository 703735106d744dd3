// A baseline is what a series would do without jitter or incidents: a slow trend, a daily rhythm,
// what each day of the week adds to that, and how strongly each particular day followed them.
import ./curves { Curve, Point }
import ./metrics
import ./stats
import ./times { Step, Time, day, hour, week }

// A proportional baseline's rhythms are fractions of the trend, so they grow with it, as traffic's
// do. Otherwise they're amounts. `swing` is the share by which the rhythms rise further than usual
// above the day's low point, as in -0.5 on a holiday. Each curve's x is in seconds: of the day or
// the week for a rhythm, and otherwise of Unix time.
pub data Baseline {
  is_proportional: Bool,
  trend: Curve = Curve {},
  daily: Curve = Curve {},
  weekly: Curve = Curve {},
  swing: Curve = Curve {},
}

// Returns the expected value at each moment.
pub fn Baseline.at(self, moments: [Int]) -> List<F64> {
  var values = @trend_at(moments)
  for i, rhythm in @rhythm_at(moments) { values[i] += @gain(values[i]) * rhythm }
  values
}

fn Baseline.gain(self, trend: F64) -> F64 {
  if @is_proportional { trend } else { 1.0 }
}

fn Baseline.trend_at(self, moments: [Int]) -> List<F64> {
  @trend.heights(moments.map(moment => F64(moment)))
}

fn Baseline.swing_at(self, moments: [Int]) -> List<F64> {
  @swing.heights(moments.map(moment => F64(moment)))
}

fn Baseline.rhythm_at(self, moments: [Int]) -> List<F64> {
  var rhythm = @usual_rhythm_at(moments)
  (_, trough) = @daily.lowest() else return rhythm
  for i, swing in @swing_at(moments) { rhythm[i] += swing * (rhythm[i] - trough) }
  rhythm
}

fn Baseline.usual_rhythm_at(self, moments: [Int]) -> List<F64> {
  var rhythm = repeated(@daily, day, moments)
  for i, extra in repeated(@weekly, week, moments) { rhythm[i] += extra }
  rhythm
}

inline fn repeated(curve: Curve, period: Step, moments: [Int]) -> List<F64> {
  curve.heights(moments.map(moment => F64(moment.floor_mod(period))))
}

// With fewer repeats than this, a rhythm couldn't be told from an incident.
pub const min_repeats = 3

// Nobody would see an error of this much of a chart's height, or of a value's last digit.
const invisible_share = 0.002
const invisible_amount = 0.02

// A trend is a running median of hours, 12 either way. So a change that lasts for more than half a
// day is trend, even a sudden one, and a shorter one is left over to be an incident.
pub const trend_reach = 12

// A day that swings further than this is an incident.
const max_swing = 3.0

// With fewer days, one that an outage has flattened can spoil the rhythm of them all.
const min_days_for_swing = 7

// Samples, or their averages over periods of `width` seconds.
pub data Signal { moments: List<Int>, values: List<F64>, width: Size }

// Returns when the period of that average begins.
pub fn Signal.start_of(self, position: Int) -> Int { @moments[position].round_down(@width) }

// There has to be a sample.
pub fn fit_series(samples: metrics.Series) -> Baseline {
  fit(samples.moments, samples.values.map(value => F64(value)), samples.step())
}

// Fits a baseline to at least one sample. It uses medians, so incidents hardly affect it.
fn fit(moments: [Time], values: [F64], step: Step) -> Baseline {
  samples = averages(moments, values, step, 60)
  covered = seconds_covered(moments, step)
  if covered < min_repeats * day {
    // The trend has to follow the days' ups and downs itself, so it's given a narrower window.
    blocks = samples.averaged(covered / (64 * trend_reach))
    reach = (blocks.values.size / 64).clamp(1, trend_reach)
    return Baseline {
      is_proportional: false,
      trend: slow_curve(blocks.moments, blocks.values, reach),
    }
  }

  additive = fit_rhythms(samples, covered, is_proportional: false)
  if values.any(value => value < 0.0) { return additive }
  proportional = fit_rhythms(samples, covered, is_proportional: true)
  if misfit(proportional, samples) < misfit(additive, samples) { proportional } else { additive }
}

// Each sample covers the time to its nearest neighbor, up to a day or a step. So a gap doesn't
// count, but samples that are all far apart do.
fn seconds_covered(moments: [Time], step: Step) -> Int {
  var covered = 0
  for i, moment in moments {
    var nearest = max(step, day)
    if i > 0 { nearest = min(nearest, moment - moments[i - 1]) }
    if moments.get(i + 1) is some(next) { nearest = min(nearest, next - moment) }
    covered += nearest
  }

  covered
}

fn misfit(baseline: Baseline, samples: Signal) -> F64 {
  var total = 0.0
  for i, expected in baseline.at(samples.moments) { total += (samples.values[i] - expected).abs() }
  total
}

// Each part is fitted in turn to what the others leave. The first trend is made of whole days, in
// which the daily rhythm cancels out. The samples cover that many seconds.
fn fit_rhythms(samples: Signal, covered: Int, is_proportional: Bool) -> Baseline {
  var days = samples.averaged(day), reach = 3

  // It doesn't in parts of days, such as those of a load that runs from noon to noon now and then.
  if 5 * covered < 3 * day * days.values.size { (days, reach) = (samples.averaged(week), 1) }
  trend = slow_curve(days.moments, days.values, reach)
  var baseline = Baseline { is_proportional, trend }
  day_width = samples.phase_width(samples.width, day, covered)
  week_width = samples.phase_width(hour / 2, week, covered)
  for _ in 0..4 {
    baseline.daily = curves.fit(baseline.folded(samples, baseline.daily, day_width, day))
    if covered >= min_repeats * week {
      baseline.weekly =
        curves.fit(without_usual_day(baseline.folded(samples, baseline.weekly, week_width, week)))
    }

    if covered >= min_days_for_swing * day { baseline.swing = baseline.refitted_swing(samples) }
    baseline.trend = baseline.refitted_trend(samples)
  }

  baseline
}

// Returns how finely to divide a period. Samples that come only now and then need wider parts than
// `finest`, or most parts would have too few repeats.
fn Signal.phase_width(self, finest: Step, period: Step, covered: Int) -> Step {
  wanted = (3 * covered / (4 * period)).clamp(min_repeats, 21)
  var width = finest
  while width < hour {
    var repeats = List.filled(period.ceil_div(width), 0)
    for moment in @moments { repeats[moment.floor_mod(period) / width] += 1 }
    if 2 * repeats.filter(count => count >= wanted).sum() >= @moments.size { break }
    width *= 2
  }

  width
}

// Returns what `part`, which is one of the rhythms, should be at each phase of its period.
fn Baseline.folded(self, samples: Signal, part: Curve, width: Step, period: Step) -> List<Point> {
  (trend, swing) = (@trend_at(samples.moments), @swing_at(samples.moments))
  so_far = repeated(part, period, samples.moments)
  usual_gain = stats.mean(trend.map(level => @gain(level)))
  var moments = List<Int>(), leftovers = List<F64>()
  for i, rhythm in @rhythm_at(samples.moments) {
    gain = @gain(trend[i])
    if is_idle(gain, usual_gain) or swing[i] < -0.75 { continue }
    moments.push(samples.moments[i])
    leftovers.push(so_far[i] + ((samples.values[i] - trend[i]) / gain - rhythm) / (1.0 + swing[i]))
  }

  if moments.is_empty() { return [] }
  blocks = averages(moments, leftovers, samples.width, width)
  var phases = List.filled(period.ceil_div(blocks.width), List<F64>())
  for i, moment in blocks.moments {
    phases[moment.floor_mod(period) / blocks.width].push(blocks.values[i])
  }

  digit = 1.0 / max(usual_gain, invisible_amount)

  // Samples that are far apart needn't be in the middle of their blocks.
  positions = moments.map(moment => F64(moment.floor_mod(period) % blocks.width))
  offset = stats.median(positions).to_int_clamped()
  var points = List<Point>()
  for i, repeats in phases {
    if repeats.size >= min_repeats {
      points.push(consensus(i * blocks.width + offset, repeats, digit))
    }
  }

  if points.is_empty() { return [] }

  // An error that comes from a few repeats can be small by luck, so its neighbors have a say.
  nearby = stats.running_medians(points.map(point => point.error), 7)
  invisible =
    max(invisible_share * stats.range(points.map(point => point.y)), invisible_amount * digit)
  for i in 0..points.size {
    points[i].error = max(max(points[i].error, nearby[i]), invisible)
  }

  points
}

// While a service is all but idle, its values say nothing about proportions.
fn is_idle(gain: F64, usual_gain: F64) -> Bool {
  gain <= max(usual_gain / 20.0, invisible_amount / 100.0)
}

// Averages the repeats, leaving out the wild ones. A median would be 0 for any count that's
// usually 0, so a difference of a few in the last `digit` is never wild.
fn consensus(x: Int, repeats: [F64], digit: F64) -> Point {
  middle = stats.median(repeats)
  usual = stats.deviations_per_median * stats.median(repeats.map(y => (y - middle).abs()))
  tame = repeats.filter(y => (y - middle).abs() <= 5.0 * usual + 3.0 * digit)
  Point { x, y: stats.mean(tame), error: stats.deviation(tame) / F64(max(tame.size - 1, 1)).sqrt() }
}

// Leaves what all the days have in common to the daily curve, where it's stored just once.
fn without_usual_day(points: [Point]) -> List<Point> {
  by_time_of_day = points.group_by(point => point.x % day)
  points.map(point => {
    same_time = by_time_of_day.get(point.x % day) else panic("each point is in a group")

    // Among fewer days than five, a weekend could pass for the usual.
    if same_time.size < 5 { return point }
    Point { ..point, y: point.y - stats.median(same_time.map(other => other.y)) }
  })
}

// An hour's height above the day's low point: what the rhythms usually give, and what it had extra.
data Rise { moment: Int, usual: F64, extra: F64 }

// A rhythm's edges only matter if it's this many times as high as a typical hour's miss.
const clear_rhythm = 8.0

// Here a day runs from one low point to the next, where a change of swing doesn't show.
fn Baseline.refitted_swing(self, samples: Signal) -> Curve {
  (trough_time, trough) = @daily.lowest() else return Curve {}
  hours = samples.averaged(hour)
  rhythms = averages(samples.moments, @usual_rhythm_at(samples.moments), samples.width, hour).values
  trend = @trend_at(hours.moments)
  usual_gain = stats.mean(trend.map(level => @gain(level)))
  var rises = List<Rise>()
  for i, moment in hours.moments {
    gain = @gain(trend[i])
    if is_idle(gain, usual_gain) { continue }
    extra = (hours.values[i] - trend[i]) / gain - rhythms[i]
    rises.push(Rise { moment, usual: rhythms[i] - trough, extra })
  }

  if rises.is_empty() { return Curve {} }
  var day_start = trough_time.to_int_clamped().round_down(hour)
  if stats.range(rises.map(rise => rise.usual))
      > clear_rhythm * stats.median(rises.map(rise => rise.extra.abs())) {
    day_start = @quiet_hour_near(day_start)
  }

  var points = List<Point>()
  for one_day in rises.chunks_by(rise => (rise.moment - day_start).floor_div(day)) {
    (swing, error) = swing_of(one_day) else continue
    start = day_start + (one_day[0].moment - day_start).round_down(day)
    for x in [start + 2 * hour, start + 22 * hour] { points.push(Point { x, y: swing, error }) }
  }

  if points.is_empty() { return Curve {} }
  for i, error in stats.running_medians(points.map(point => point.error), 14) {
    points[i].error = max(error, invisible_share)
  }

  curves.fit(points)
}

// The swing changes over two hours either way from a day's start. An office's low point may be
// right next to its opening time, so this returns the nearest hour that has no steep rise that
// close.
fn Baseline.quiet_hour_near(self, low_point: Int) -> Int {
  starts = List.filled_by(24, i => low_point + (i - 12) * hour)
  peaks = starts.map(start => {
    repeated(@daily, day, List.filled_by(17, i => start + (i - 8) * hour / 4)).max()
      else panic("it has 17")
  })

  heights = repeated(@daily, day, starts)
  halfway = (heights.min() else panic("it has 24")) + stats.range(heights) / 2.0
  nearest = List.filled_by(24, i => i).filter(i => peaks[i] <= halfway).min_by(i => (i - 12).abs())
  starts[nearest else 12]
}

// Returns the slope of the extra against the usual, and its standard error. It's the median slope
// between a busy hour and a quiet one, which an incident of a few hours doesn't move.
fn swing_of(rises: [Rise]) -> (F64, F64)? {
  heights = rises.map(rise => rise.usual)
  height = stats.range(heights)
  if rises.size < 12 or height < invisible_share { return none }
  var slopes = List<F64>()
  for busy in rises {
    for quiet in rises {
      if busy.usual - quiet.usual > height / 4.0 {
        slopes.push((busy.extra - quiet.extra) / (busy.usual - quiet.usual))
      }
    }
  }

  slope = stats.median(slopes)
  misses = rises.map(rise => rise.extra - slope * rise.usual)
  middle = stats.median(misses)
  scatter = stats.deviations_per_median * stats.median(misses.map(miss => (miss - middle).abs()))

  // Neighboring hours share some of their jitter, so only about half of them count.
  (slope.clamp(-1.0, max_swing), scatter / (stats.deviation(heights) * F64(rises.size / 2).sqrt()))
}

fn Baseline.refitted_trend(self, samples: Signal) -> Curve {
  hours = samples.averaged(hour)
  rhythms = averages(samples.moments, @rhythm_at(samples.moments), samples.width, hour).values
  var moments = List<Int>(), levels = List<F64>()
  for i, rhythm in rhythms {
    // Dividing by the rhythm of a dead hour would only magnify its jitter.
    if @is_proportional and 1.0 + rhythm < 0.2 { continue }
    moments.push(hours.moments[i])
    levels.push(
      if @is_proportional { hours.values[i] / (1.0 + rhythm) } else { hours.values[i] - rhythm }
    )
  }

  if moments.is_empty() { return @trend }
  slow_curve(moments, levels, (levels.size / 4).clamp(1, trend_reach))
}

// Fits a curve to the running median of at least one value.
pub fn slow_curve(moments: [Int], values: [F64], reach: Size) -> Curve {
  // A median flattens the ends of a ramp and the tips of a sawtooth, unless their slope is taken
  // out first.
  slope = usual_slope(moments, values, max(reach / 2, 1))
  ramp = moments.map(moment => slope * F64(moment - moments[0]))
  var smooth = stats.running_medians(List.filled_by(values.size, i => values[i] - ramp[i]), reach)
  for i, rise in ramp { smooth[i] += rise }

  misses = List.filled_by(values.size, i => (values[i] - smooth[i]).abs())
  errors = stats.running_medians(misses, 4 * reach)
  invisible = max(invisible_share * stats.range(smooth), invisible_amount)
  curves.fit(List.filled_by(values.size, i => Point {
    x: moments[i],
    y: smooth[i],
    error: max(errors[i], invisible),
  }))
}

fn usual_slope(moments: [Int], values: [F64], lag: Size) -> F64 {
  if values.size <= 4 * lag { return 0.0 }
  stats.median(List.filled_by(values.size - lag, i => {
    (values[i + lag] - values[i]) / F64(moments[i + lag] - moments[i])
  }))
}

fn Signal.averaged(self, width: Int) -> Signal { averages(@moments, @values, @width, width) }

// Averages the values over periods of about `wanted_width` seconds. Each average is placed at the
// middle of its period even if samples are missing, since evenly spaced knots take fewer bits.
pub fn averages(moments: [Int], values: [F64], step: Step, wanted_width: Int) -> Signal {
  width = max(wanted_width / step, 1) * step
  middle = moments[0].floor_mod(step) + (width - step) / 2
  var signal = Signal { moments: [], values: [], width }, first = 0
  while first < moments.size {
    start = moments[first].round_down(width)
    var end = first, sum = 0.0
    while end < moments.size and moments[end] < start + width {
      sum += values[end]
      end += 1
    }

    signal.moments.push(start + middle)
    signal.values.push(sum / F64(end - first))
    first = end
  }

  signal
}
