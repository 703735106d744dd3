// The rules in NOTES.md, as proofs about what `restore` returns. Nothing here runs, and nothing is
// said of a call that panics. `decode` only gives sound series.
import ./bounds { Verdict }
import ./metrics
import ./quiet_hours
import ./recipes { Series }
import ./recording
import ./steps
import ./timelines { Pass, Timeline }
import ./times { DayNumber, Time, Window }

// Rule 1. Two windows agree on each moment that they share: on whether it has a sample, on its
// value, and on whether it's an incident's.
pub proof fn overlapping_requests_agree(
  series: Series,
  first: Window,
  second: Window,
  moment: Time,
) {
  require series.is_sound(), first.has(moment), second.has(moment)
  claim if series.restore(first) returns one {
    if series.restore(second) returns other { one.at(moment) == other.at(moment) }
  }
}

// Rule 1, for a move or a loop. Two windows take a moment that they share from the same recorded
// moment. By `a_pass_shows_what_was_recorded`, both then have what it has unmoved.
pub proof fn moved_requests_agree(
  timeline: Timeline,
  first: Window,
  second: Window,
  one: Pass,
  other: Pass,
  moment: Time,
) {
  require one.shown.has(moment), other.shown.has(moment)
  claim if timeline.passes_in(first) returns ones {
    if timeline.passes_in(second) returns others {
      if ones.has(one) and others.has(other) { one.weeks == other.weeks }
    }
  }

  spec number = times.day_of(moment)
  prove one.shown.touches(number) and other.shown.touches(number)
}

// A window has no moment twice or out of order, and none from outside it.
pub proof fn a_request_keeps_to_its_window(series: Series, window: Window) {
  require series.is_sound()
  claim if series.restore(window) returns restored {
    restored.is_in_order() and every moment in restored.moments { window.has(moment) }
  }
}

// Rule 3, for any recipe that decodes. Values are whole numbers by their type.
pub proof fn counts_are_never_negative(series: Series, window: Window) {
  require series.is_sound(), series.layout.kind is :count
  claim if series.restore(window) returns restored {
    every value in restored.values { value >= 0 }
  }
}

// Rule 2. An incident's sample comes back at its own time, within the series' error.
pub proof fn incidents_stay_within_the_error(
  series: Series,
  original: metrics.Series,
  window: Window,
) {
  require series.is_sound(), recording.is_made_from(series, original)
  claim if series.restore(window) returns restored {
    every i, moment in original.moments {
      if restored.at(moment) is some((value, true)) {
        (value - original.values[i]).abs() <= series.layout.error
      }
    }
  }
}

// The total of the first `count` samples, as far as they're on that day.
spec fn total_on(original: metrics.Series, number: Int, count: Int) -> Int {
  range_list(0, count).sum(i => {
    is_on_day = original.moments.get(i) is some(moment) and moment.floor_div(86_400) == number
    if is_on_day { Int(original.values.get(i) else 0) } else { 0 }
  })
}

// Rule 3. A count's day adds up to what the original's did.
pub proof fn daily_totals_are_exact(series: Series, original: metrics.Series, number: DayNumber) {
  require series.is_sound(), recording.is_made_from(series, original), series.layout.kind is :count

  spec window = Window { from: number * 86_400, to: (number + 1) * 86_400 }
  claim if series.restore(window) returns restored {
    restored.values.sum() == total_on(original, number, original.values.size)
  }

  spec start = original.start_of_day(number)
  spec end = original.start_of_day(number + 1)
  times.count_below(original.moments, number * times.day)
  times.count_below(original.moments, (number + 1) * times.day)
  prove start <= end
  prove every count in 0..original.values.size + 1 {
    total_on(original, number, count) == original.values[min(start, count)..min(end, count)].sum()
  }

  if series.days.first_where(day => day.number == number) is some(day) {
    prove day.aggregate is :total(total) and total == original.values[start..end].sum()
  }
}

// Rule 4. Just the window's moments that had a sample get one, and it's in the original's range.
pub proof fn nothing_is_invented_or_lost(series: Series, original: metrics.Series, window: Window) {
  require series.is_sound(), recording.is_made_from(series, original)
  claim if series.restore(window) returns restored {
    every moment: Time {
      restored.moments.has(moment) == (window.has(moment) and original.moments.has(moment))
    }
  }

  claim if series.restore(window) returns restored {
    every value in restored.values {
      original.values.any(low => low <= value) and original.values.any(high => high >= value)
    }
  }

  prove every i, moment in original.moments {
    any day in series.days {
      times.is_on_day(moment, day.number) and day.moments(series.layout.grid).has(moment)
    }
  } by {
    if series.days.first_where(day => times.is_on_day(moment, day.number)) is some(day) {
      times.count_below(original.moments, day.number * times.day)
      times.count_below(original.moments, (day.number + 1) * times.day)
      prove day.moments(series.layout.grid)[i - original.start_of_day(day.number)] == moment
    }
  }
}

// Rule 6. Outside incidents, a count or a gauge that's mostly 0 is 0 in an hour of the day that
// never had an event.
pub proof fn quiet_hours_stay_quiet(
  series: Series,
  original: metrics.Series,
  window: Window,
  moment: Time,
) {
  require series.is_sound(), recording.is_made_from(series, original)
  require quiet_hours.sleeps_in(original, moment.floor_mod(86_400) / 3600)
  claim if series.restore(window) returns restored {
    if restored.at(moment) is some((value, false)) { value == 0 }
  }
}

// Rule 5. A UTC day on which a gauge was always 0 comes back as 0.
pub proof fn idle_days_stay_at_zero(
  series: Series,
  original: metrics.Series,
  window: Window,
  moment: Time,
) {
  spec number = moment.floor_div(86_400)

  require series.is_sound(), recording.is_made_from(series, original), series.layout.kind is :gauge
  require every i, other in original.moments {
    if other.floor_div(86_400) == number { original.values.get(i) == 0 }
  }

  claim if series.restore(window) returns restored {
    if restored.at(moment) is some((value, _)) { value == 0 }
  }
}

// Rule 6. A series that's said to be kept exactly comes back with every sample as it was.
pub proof fn exact_series_come_back_whole(
  series: Series,
  original: metrics.Series,
  verdict: Verdict,
  window: Window,
  at: Int,
) {
  require series.is_sound(), recording.is_made_from(series, original)
  require verdict is :kept_exactly, verdict.is_true_of(series, original)
  require 0 <= at < original.moments.size, window.has(original.moments[at])

  spec moment = original.moments[at]
  claim if series.restore(window) returns restored {
    restored.at(moment) is some((value, _)) and value == original.values[at]
  }

  if series.days.first_where(day => times.is_on_day(moment, day.number)) is some(day) {
    times.count_below(original.moments, day.number * times.day)
    times.count_below(original.moments, (day.number + 1) * times.day)
    spec start = original.start_of_day(day.number)
    spec end = original.start_of_day(day.number + 1)
    prove recording.is_record_of(day, series.layout, original)
    prove start <= at < end
    prove day.moments(series.layout.grid) == original.moments[start..end]
    prove day.moments(series.layout.grid)[at - start] == moment
    prove day.flags()[at - start] == (original.values[at] != 0)
    prove if original.values[at] != 0 { day.incident_at(at - start) == original.values[at] }
    prove series.layout.is_quiet[times.hour_of(moment)]
  }
}

// Rule 8. A pass that shows a moment takes its whole day from one recorded day on the same
// weekday, which is the one that the timeline calls for. Nothing here depends on a series.
pub proof fn a_day_is_one_recorded_day(timeline: Timeline, window: Window, moment: Time) {
  spec number = moment.floor_div(86_400)
  claim every pass in timeline.passes_in(window) {
    if pass.shown.has(moment) {
      spec recorded = (moment - pass.shift()).floor_div(86_400)
      timeline.shows(number, recorded)
        and (number - recorded) % 7 == 0
        and pass.shift() == (number - recorded) * 86_400
        and pass.shown.has(number * 86_400)
        and pass.shown.has(number * 86_400 + 86_399)
    }
  }
}

// Rule 8. Each moment of a pass has what it has unmoved: its gap or value, and whether that's an
// incident's.
pub proof fn a_pass_shows_what_was_recorded(
  series: Series,
  pass: Pass,
  window: Window,
  recorded: Time,
) {
  spec moment = recorded + pass.weeks * times.week

  require series.is_sound(), pass.shown.has(moment), window.has(moment)

  claim if pass.recorded_in(window) returns part {
    if series.restore(part) returns shown {
      if series.restore(Window {}) returns unmoved { shown.at(recorded) == unmoved.at(recorded) }
    }
  }
}

// Rule 1, with --step. Two windows agree on each row that they share, wherever they cut its step.
pub proof fn stepped_requests_agree(
  series: Series,
  number: DayNumber,
  first: Window,
  second: Window,
  length: steps.Length,
  moment: Time,
) {
  require series.is_sound(), first.has(moment), second.has(moment)
  claim if steps.column_on(series, number, first, length) returns one {
    if steps.column_on(series, number, second, length) returns other {
      one.at(moment) == other.at(moment)
    }
  }

  if steps.column_on(series, number, first, length) returns one {
    if steps.column_on(series, number, second, length) returns other {
      if series.restore(Window.of_day(number)) returns whole {
        spec kind = series.layout.kind
        steps.cell_is_settled(one, other, whole, kind, first, second, length, moment)
        steps.cell_is_settled(other, one, whole, kind, second, first, length, moment)
      }
    }
  }
}

// A day's steps are counted from its midnight, and end by the next.
pub proof fn steps_keep_to_their_day(
  series: Series,
  number: DayNumber,
  window: Window,
  length: steps.Length,
) {
  require series.is_sound()
  claim if steps.column_on(series, number, window, length) returns column {
    every start in column.moments {
      (start - number * 86_400) % length == 0
        and number * 86_400 <= start
        and start + length <= (number + 1) * 86_400
    }
  }
}

// Rule 3, with --step. A count's cells for a day add up to what the original's samples did.
pub proof fn a_days_steps_add_up(
  series: Series,
  original: metrics.Series,
  number: DayNumber,
  window: Window,
  length: steps.Length,
) {
  require series.is_sound(), recording.is_made_from(series, original), series.layout.kind is :count
  require window.from <= number * 86_400, (number + 1) * 86_400 <= window.to
  claim if steps.column_on(series, number, window, length) returns column {
    column.values.sum() == total_on(original, number, original.values.size)
  }

  daily_totals_are_exact(series, original, number)
  if series.restore(Window.of_day(number)) returns whole {
    prove every moment in whole.moments { window.has(moment - moment.floor_mod(length)) } by {
      steps.starts_on_its_day(moment, number, length)
    }
  }
}

// Rule 4. A gauge's cell is never below all of its step's samples, or above them all.
pub proof fn an_average_is_among_its_samples(
  series: Series,
  number: DayNumber,
  window: Window,
  length: steps.Length,
) {
  require series.is_sound(), series.layout.kind is :gauge
  claim if steps.column_on(series, number, window, length) returns column {
    if series.restore(Window.of_day(number)) returns restored {
      every i, start in column.moments {
        spec values = steps.values_between(restored, start, start + length)
        values.any(low => low <= column.values[i]) and values.any(high => high >= column.values[i])
      }
    }
  }
}
