// How wide a series' jitter is. That depends on the level, since busy hours jitter more than quiet
// ones, and it can also change over the months.
import ./baselines { Baseline }
import ./curves { Curve, Point }
import ./metrics
import ./stats
import ./times { Step }

// `by_level` gives a standard deviation for each expected value, and `by_time` the share by which
// each moment is louder than that.
pub data Spread { by_level: Curve = Curve {}, by_time: Curve = Curve {} }

// No period is taken to be quieter than this share of the usual.
const min_loudness = 0.125

// Returns the jitter's standard deviation at each moment.
pub fn Spread.at(self, moments: [Int], expected: [F64]) -> List<F64> {
  var spreads = @by_level.heights(copy expected)
  for i, extra in @by_time.heights(moments.map(moment => F64(moment))) {
    spreads[i] *= max(1.0 + extra, min_loudness)
  }

  spreads
}

// Samples, as what was expected and how far off that was.
pub data Residuals { moments: List<Int>, expected: List<F64>, misses: List<F64> }

pub fn Residuals.around(baseline: Baseline, samples: metrics.Series) -> Residuals {
  moments: List<Int> = samples.moments.map(moment => Int(moment))
  expected = baseline.at(moments)
  misses = List.filled_by(moments.size, i => F64(samples.values[i]) - expected[i])
  Residuals { moments, expected, misses }
}

pub fn Residuals.keep_where(edit self, is_kept: fn(Int) -> Bool) {
  var size = 0
  for i in 0..@misses.size {
    if not is_kept(i) { continue }
    (@moments[size], @expected[size], @misses[size]) = (@moments[i], @expected[i], @misses[i])
    size += 1
  }

  @moments.truncate(size)
  @expected.truncate(size)
  @misses.truncate(size)
}

// `has_incidents` says that some samples may be wild, and mustn't count.
pub fn fit(residuals: Residuals, pace: Step, has_incidents: Bool) -> Spread {
  if residuals.misses.is_empty() { return Spread {} }
  by_level = fit_by_level(residuals, has_incidents)
  Spread { by_level, by_time: fit_by_time(residuals, by_level, pace) }
}

// The samples are put in bands by their expected values, with an edge at each of these quantiles.
const band_edges = [0.01, 0.05, 0.15, 0.3, 0.5, 0.7, 0.85, 0.95, 0.99]
const min_band_size = 48

// `moves` has how far each miss is from that of the sample before it.
type Band { level_sum: F64 = 0.0, misses: List<F64> = [], moves: List<F64> = [] }

fn fit_by_level(residuals: Residuals, has_incidents: Bool) -> Curve {
  edges = stats.quantiles(residuals.expected, band_edges)
  var bands = List.filled(edges.size + 1, Band {})
  for i, level in residuals.expected {
    edit band = bands[edges.count(edge => edge < level)]
    band.level_sum += level
    band.misses.push(residuals.misses[i])
    band.moves.push((residuals.misses[i] - residuals.misses[max(i - 1, 0)]).abs())
  }

  bands = with_small_ones_merged(bands)
  levels = bands.map(band => band.level_sum / F64(band.misses.size))
  largest = levels.map(level => level.abs()).max() else 0.0
  x_exponent = curves.exponent_for(max(max(stats.range(levels) / 512.0, largest / 1e15), 1e-6))
  spreads = if has_incidents {
    usual_spreads(bands)
  } else {
    bands.map(band => stats.root_mean_square(band.misses))
  }

  var points = List<Point>()
  for i, spread in spreads {
    x = curves.coordinate(levels[i], x_exponent)
    points.push(Point { x, y: spread, error: max(spread / 16.0, 0.01) })
  }

  // Rounding errors can swap or merge the levels of bands that are all but equal.
  points.sort_by(point => point.x)
  points.dedup_by(point => point.x)
  Curve { ..curves.rounded(points), x_exponent }
}

fn with_small_ones_merged(take bands: List<Band>) -> List<Band> {
  var merged = List<Band>()
  for band in take bands {
    if edit merged.last() is some(last)
        and min(last.misses.size, band.misses.size) < min_band_size {
      last.level_sum += band.level_sum
      last.misses.extend(band.misses)
      last.moves.extend(band.moves)
    } else {
      merged.push(band)
    }
  }

  merged
}

// A long incident can pull the baseline to a level that nothing else has, and so fill a small band.
// But wide jitter makes wide moves too, which a shift doesn't. So a band is only taken to be much
// wider than the large ones as far as its moves are.
fn usual_spreads(bands: [Band]) -> List<F64> {
  spreads = bands.map(band => usual_size(band.misses))
  moves = bands.map(band => stats.median(band.moves))
  average_size = bands.sum(band => band.misses.size) / bands.size
  large = List
    .filled_by(bands.size, i => i)
    .filter(i => bands[i].misses.size >= average_size and moves[i] > 0.0)
  if large.is_empty() { return spreads }

  // Jitter of a last digit or two makes no move at all in most samples.
  typical = max(stats.median(large.map(i => spreads[i])), 1.0)
  spread_per_move = stats.median(large.map(i => spreads[i] / moves[i]))
  List.filled_by(bands.size, i => min(spreads[i], 2.0 * max(typical, spread_per_move * moves[i])))
}

// Returns the root mean square of a typical stretch, which an incident elsewhere doesn't change.
fn usual_size(misses: [F64]) -> F64 {
  stats.median(
    misses.chunks((misses.size / 16).clamp(1, 32)).map(part => stats.root_mean_square(part))
  )
}

// Loudness is a running median of quarter days, so a change has to last for a day and a half.
const loudness_period = 6 * times.hour
const loudness_reach = 6

fn fit_by_time(residuals: Residuals, by_level: Curve, pace: Step) -> Curve {
  var moments = List<Int>(), squares = List<F64>()
  for i, spread in by_level.heights(copy residuals.expected) {
    if spread == 0.0 { continue }
    moments.push(residuals.moments[i])
    squares.push((residuals.misses[i] / spread).powi(2))
  }

  if moments.is_empty() { return Curve {} }
  periods = baselines.averages(moments, squares, pace, max(loudness_period, 24 * pace))
  usual = stats.median(periods.values)
  if periods.values.size < 4 * loudness_reach or usual == 0.0 { return Curve {} }
  extras = periods.values.map(square => (square / usual).sqrt() - 1.0)
  baselines.slow_curve(periods.moments, extras, loudness_reach)
}
