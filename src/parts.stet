// Divides a series into the parts that each need a model of their own.
import ./baselines { Baseline }
import ./blips
import ./days { Kind }
import ./incidents
import ./metrics
import ./recipes { Turn }
import ./schedules
import ./spells
import ./spreads { Residuals }
import ./times { Window }

// Some of a series' samples. `expected` and `is_incident` have an item for each, and `residuals`
// for each that's ordinary. If it `is_rare`, it has few events, and some are outside its incidents.
pub data Part {
  samples: metrics.Series,
  baseline: Baseline,
  expected: List<F64>,
  is_incident: List<Bool>,
  residuals: Residuals,
  is_rare: Bool,
}

// Returns at least one part, of a series that has samples. No sample is in two.
pub fn divide(series: metrics.Series, kind: Kind) -> List<Part> {
  has_blips = kind is :gauge and series.is_mostly_zero()
  var parts = List<Part>()
  for samples in take spells.split(series) {
    whole = Part(samples, kind, has_blips)
    changes = schedules.changes(whole.samples, whole.expected)
    if changes.is_empty() {
      parts.push(whole)
      continue
    }

    for i, from in [times.earliest] + changes {
      term = Window { from, to: changes.get(i) else (times.latest + 1) }
      parts.push(Part(whole.samples.inside([term]), kind, has_blips))
    }
  }

  parts
}

// `has_blips` says that the samples are from a gauge that's mostly 0.
fn Part.new(take samples: metrics.Series, kind: Kind, has_blips: Bool) -> Part {
  // Without its idle days, such a gauge may not be mostly 0 any longer, and still has blips.
  is_mostly_zero = samples.is_mostly_zero()
  has_few_events = is_mostly_zero or (has_blips and samples.values.has(0))

  baseline = baselines.fit_series(samples)
  var residuals = Residuals.around(baseline, samples)
  expected = copy residuals.expected
  var is_incident = incidents.find(residuals, samples.pace())
  if kind is :gauge and is_mostly_zero { blips.clear_usual(edit is_incident, samples) }
  residuals.keep_where(i => not is_incident[i])
  is_rare = has_few_events
    and is_incident.size.any_below(i => samples.values[i] != 0 and not is_incident[i])
  Part { samples, baseline, expected, is_incident, residuals, is_rare }
}

// Returns which part each of the series' samples is an ordinary one of, or none for an incident's.
// A sample that's in no part is an incident's too.
pub fn owners(series: metrics.Series, parts: [Part]) -> List<u16?> {
  var found: List<u16?> = List.filled(series.moments.size, none)
  for number, part in parts {
    var at = 0
    for i, moment in part.samples.moments {
      while series.moments[at] < moment { at += 1 }
      if not part.is_incident[i] { found[at] = u16(number) }
    }
  }

  found
}

// Returns a turn at each ordinary sample that isn't in the same part as the last.
pub fn turns(series: metrics.Series, owners: [u16?], kind: Kind) -> List<Turn> {
  var found = List<Turn>(), model = 0
  for i, owner in owners {
    if owner is some(number) and number != model {
      model = number
      found.push(Turn { at: series.moments[i], model })
    }
  }

  for i in 0..found.size {
    (at, whole) = (found[i].at, Window.of_day(times.day_of(found[i].at)))
    (from, to) = (found.get(i - 1)?.at else times.earliest, found.get(i + 1)?.at else whole.to)
    found[i].before = events_in(series, owners, whole.within(Window { from, to: at }), kind)
    found[i].after = events_in(series, owners, whole.within(Window { from: at, to }), kind)
  }

  found
}

fn events_in(series: metrics.Series, owners: [u16?], window: Window, kind: Kind) -> Int {
  (start, end) = window.span_in(series.moments)
  var total = 0
  for i in start..end {
    if owners[i] is not none { total += kind.events_in(series.values[i]) }
  }

  total
}
