// Finds the hours of the day in which a series that's mostly 0 never had an event. Those come back
// as 0, whatever its texture would put there.
import ./days { Layout }
import ./metrics
import ./times

// Whether it's 0 in most samples, covers 14 days, and never had an event in that hour of the day.
pub spec fn sleeps_in(original: metrics.Series, hour: Int) -> Bool {
  2 * original.values.count(value => value == 0) > original.values.size
    and original.moments.first() is some(first)
    and original.moments.last() is some(last)
    and last.floor_div(86_400) - first.floor_div(86_400) >= 13
    and every i, moment in original.moments {
      if moment.floor_mod(86_400) / 3600 == hour { original.values.get(i) == 0 }
    }
}

pub spec fn are_known(layout: Layout, original: metrics.Series) -> Bool {
  every hour in 0..24 {
    if sleeps_in(original, hour) { layout.is_quiet[hour] }
  }
}

// In a shorter history, many an hour is empty by chance, and noise that's kept out of them all is
// squeezed out of shape.
const min_days = 14

pub fn is_long_and_mostly_zero(series: metrics.Series) -> Bool {
  series.is_mostly_zero()
    and times.day_of(series.moments[series.moments.size - 1]) - times.day_of(series.moments[0]) + 1
      >= min_days
}

// Returns whether each hour of the day is quiet. None is, unless the series is long and mostly 0.
pub fn find(series: metrics.Series, is_incident: [Bool]) -> [Bool; 24] {
  claim every hour in 0..24 {
    if sleeps_in(series, hour) { result[hour] }
  }

  claim not result.has(true) or series.values.has(0)

  if is_long_and_mostly_zero(series) {
    hours_without_events(series, is_incident)
  } else {
    [false; 24]
  }
}

// Returns whether each hour of the day never had an event, outside incidents.
fn hours_without_events(series: metrics.Series, is_incident: [Bool]) -> [Bool; 24] {
  claim every hour in 0..24 {
    result[hour] or any i, moment in series.moments {
      times.hour_of(moment) == hour and series.values.get(i) != 0
    }
  }

  var is_quiet = [true; 24]
  for i, value in series.values {
    if value != 0 and not is_incident[i] { is_quiet[times.hour_of(series.moments[i])] = false }
  }

  is_quiet
}
