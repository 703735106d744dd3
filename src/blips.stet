// Tells the incidents of a gauge that's mostly 0 from its blips, which are its usual nonzero
// samples.
import ./baselines
import ./incidents { min_deviations }
import ./metrics
import ./spreads { Residuals }
import ./times { Time, day_of, hour_of }

// Blips are usual in an hour that has them on a quarter of the days, and on at least this many.
const min_days = 7

// Beside the zeros, any blip can look wild. So this clears each incident that only has blips of a
// usual size, in their usual hours, and about as many of them as chance would bring.
pub fn clear_usual(edit is_incident: [Bool], samples: metrics.Series) {
  blips = samples.only(i => samples.values[i] != 0)
  if blips.values.is_empty() or not is_incident.has(true) { return }
  is_odd = incidents.find(Residuals.around(baselines.fit_series(blips), blips), blips.pace())
  odd_sizes = Set.of(blips.only(i => is_odd[i]).moments)
  chances = hourly_chances(samples, blips.moments)
  var start = 0
  for size in is_incident.chunks_by(flag => flag).map(run => run.size) {
    (first, end) = (start, start + size)
    start = end
    if not is_incident[first] or samples.values[first..end].all(value => value == 0) { continue }
    var excess = 0.0, variance = 0.0, is_unusual = false
    for i in first..end {
      (is_blip, chance) = (samples.values[i] != 0, chances[hour_of(samples.moments[i])])
      excess += F64(Int(is_blip)) - chance
      variance += chance * (1.0 - chance)
      if is_blip and (chance == 0.0 or odd_sizes.has(samples.moments[i])) { is_unusual = true }
    }

    // Where blips are few, one or two more than expected are many deviations, but still chance.
    is_chance =
      -min_deviations * variance.sqrt() < excess <= min_deviations * (variance + 1.0).sqrt()
    if is_chance and not is_unusual { is_incident[first..end].fill(false) }
  }
}

// Returns the share of each hour's samples that are blips, on the days that have any. It's 0 for an
// hour in which they aren't usual.
fn hourly_chances(samples: metrics.Series, blips: [Time]) -> List<F64> {
  day_count = samples.moments.chunks_by(moment => day_of(moment)).size
  busy_days = Set.of(blips.map(moment => day_of(moment)))
  var sizes = [0; 24], hits = [0; 24], days_hit = [0; 24]
  for moment in samples.moments { sizes[hour_of(moment)] += Int(busy_days.has(day_of(moment))) }
  for one_hour in blips.chunks_by(moment => moment.floor_div(times.hour)) {
    hits[hour_of(one_hour[0])] += one_hour.size
    days_hit[hour_of(one_hour[0])] += 1
  }

  List.filled_by(24, hour => {
    if days_hit[hour] < max(day_count / 4, min_days) {
      0.0
    } else {
      F64(hits[hour]) / F64(sizes[hour])
    }
  })
}
