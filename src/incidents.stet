// Finds the samples that are too far from the baseline to be jitter.
//
// Jitter is seldom normal, so what counts as too far is learned from the series: twice as far as
// a typical stretch of it ever gets. That's tried on single samples, which finds spikes, and on
// averages of ever more of them, which finds shifts that are mild but last.
import ./spreads { Residuals }
import ./stats
import ./times { Step }

const longest_average = 4 * times.hour
const min_stretch = 256

// However tame a series is, an incident is at least this many standard deviations out.
pub const min_deviations = 5.0

// An incident goes on while its neighbors are this many standard deviations out on the same side,
// and across lulls of this many samples.
const fringe = 2.0
const max_lull = 3

// Returns whether each sample is part of an incident. There has to be at least one sample. `pace`
// is the usual time between two, as `metrics.Series.pace` gives it.
pub fn find(residuals: Residuals, pace: Step) -> List<Bool> {
  spread = spreads.fit(residuals, pace, has_incidents: true)
  deviations = spread.at(residuals.moments, residuals.expected)

  // A miss means nothing if it's within the baseline's own accuracy, well under a last digit, or
  // small beside the jitter at other hours.
  still = max(0.15, 0.4 * stats.mean(deviations))
  least_spread = max(0.002 * stats.range(residuals.expected), still)
  var scores = List<F64>(), lively = List<F64>()
  for i, deviation in deviations {
    scores.push(residuals.misses[i] / max(deviation, least_spread))
    if deviation > still { lively.push(scores[i]) }
  }

  // Hours in which nothing moves would make the rest of the day look wild. The baseline's accuracy
  // has no say in which those are, or a tall surge could leave only its own hours to learn from.
  if lively.size < scores.size / 20 or lively.is_empty() { lively = copy scores }

  digit = 1.0 / max(stats.mean(deviations), least_spread)
  var is_incident = List.filled(scores.size, false), width = 1
  while width == 1 or (width * pace <= longest_average and 32 * width <= lively.size) {
    (below, above) = thresholds(lively, width)

    // Where events are rare, two or three close together double an average by mere chance.
    chance = if width == 1 { 0.0 } else { 2.0 * digit / F64(width) }
    mark_beyond(edit is_incident, edit scores, width, -1.0, below + chance)
    mark_beyond(edit is_incident, edit scores, width, 1.0, above + chance)
    width *= 4
  }

  bridge_lulls(edit is_incident)
  is_incident
}

// Calls `visit` with the start and the average of each run of `width` scores.
fn each_average(scores: [F64], width: Int, visit: fn(Int, F64)) {
  share = 1.0 / F64(width)
  var sum = 0.0
  for i, score in scores {
    sum += score
    if i + 1 >= width {
      visit(i + 1 - width, sum * share)
      sum -= scores[i + 1 - width]
    }
  }
}

// Returns how far below and how far above 0 an average of `width` scores can ordinarily be.
fn thresholds(scores: [F64], width: Int) -> (F64, F64) {
  var depths = List<F64>(), heights = List<F64>(), sizes = List<F64>()
  for stretch in scores.chunks(min(max(min_stretch, 16 * width), max(scores.size / 8, 1))) {
    if stretch.size < width { continue }
    var low = 0.0, high = 0.0, squares = 0.0
    each_average(stretch, width, (_, average) => {
      (low, high) = (min(low, average), max(high, average))
      squares += average * average
    })

    depths.push(-low)
    heights.push(high)
    sizes.push((squares / F64(stretch.size - width + 1)).sqrt())
  }

  least = min_deviations * max(stats.median(sizes), 1.0 / F64(width).sqrt())
  (max(2.0 * stats.median(depths), least), max(2.0 * stats.median(heights), least))
}

// Marks where an average of `width` scores is beyond the threshold, on the side that `sign` gives.
fn mark_beyond(
  edit is_incident: [Bool],
  edit scores: [F64],
  width: Int,
  sign: F64,
  threshold: F64,
) {
  var regions = List<(Int, Int)>()
  each_average(scores, width, (start, average) => {
    if sign * average > threshold {
      if edit regions.last() is some(last) and start <= last.1 {
        last.1 = start + width
      } else {
        regions.push((start, start + width))
      }
    }
  })

  for (start, end) in regions {
    (first, last) = strongest_part(scores[start..end], sign, threshold / 2.0)
    var from = start + first, to = start + last
    while from > 0 and not is_incident[from - 1] and sign * scores[from - 1] > fringe { from -= 1 }
    while to < scores.size and not is_incident[to] and sign * scores[to] > fringe { to += 1 }
    is_incident[from..to].fill(true)

    // Longer averages mustn't find this again, as they would blur its edges. But a short part may
    // be the peak of something longer, so it still counts for a little.
    limit = if to - from < 4 * width { threshold } else { 0.0 }
    for edit score in scores[from..to] { score = score.clamp(-limit, limit) }
  }
}

// Returns the start and end of the run that's furthest beyond `level` in total. It leaves out the
// ordinary samples that shared an average with an incident.
fn strongest_part(scores: [F64], sign: F64, level: F64) -> (Int, Int) {
  var best = (0, 0), best_sum = 0.0, start = 0, sum = 0.0
  for i, score in scores {
    if sum <= 0.0 { (start, sum) = (i, 0.0) }
    sum += sign * score - level
    if sum > best_sum { (best, best_sum) = ((start, i + 1), sum) }
  }

  best
}

fn bridge_lulls(edit is_incident: [Bool]) {
  var latest: Int? = none
  for i in 0..is_incident.size {
    if not is_incident[i] { continue }
    if latest is some(previous) and i - previous <= max_lull + 1 {
      is_incident[previous..i].fill(true)
    }

    latest = i
  }
}
