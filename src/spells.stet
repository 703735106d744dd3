// Finds the spells that dwarf the rest of a series, and the days on which it's idle.
//
// A baseline and its jitter are only fitted to within a share of the chart's height. Beside a day
// that's a thousand times the usual, everything else would be too small to matter. So such spells
// are set apart, and fitted by themselves. So are the times between idle days, whose sudden edges
// would otherwise be taken for jitter.
import ./baselines { Signal, min_repeats, trend_reach }
import ./metrics
import ./stats
import ./times { Window, day, hour, week }

// A spell gets to this many times a usual day's peak, and lasts while it's over the lower number.
const towering = 8.0
const raised = 3.0

// One that's in fewer hours of the clock doesn't bend a baseline, unless it comes weekly.
const min_hours = 4

// A shorter run of nonzero samples may come weekly by chance.
const min_run = 2 * hour

// Some samples in a row. `hours` is how many of the clock's have any, and `size` is their average.
data Spell { window: Window, hours: Size, size: F64 }

fn Spell.new(series: metrics.Series, start: Int, end: Int) -> Spell {
  moments = series.moments[start..end]
  Spell {
    window: Window { from: moments[0], to: moments[moments.size - 1] + 1 },
    hours: moments.chunks_by(moment => moment.floor_div(hour)).size,
    size: stats.mean(series.values[start..end].map(value => F64(value.abs()))),
  }
}

fn Spell.length(self) -> Int { @window.to - @window.from }

// Whether the trend would follow it.
fn Spell.is_lasting(self) -> Bool { @hours > trend_reach and @length() > trend_reach * hour }

// Whether brief spells come at its time of the week often enough to shape a series' weekly rhythm.
fn Spell.is_weekly(self, spells: [Spell], series: metrics.Series) -> Bool {
  weeks = (series.moments[series.moments.size - 1] - series.moments[0]) / week
  middle = @window.from + @length() / 2
  spells.count(
    other => not other.is_lasting()
      and (middle - other.window.from).floor_mod(week) < other.length()
  ) >= max(weeks / 3, min_repeats)
}

// Splits a series that has samples into groups of a like size. It leaves out the towering spells
// that are neither trend nor rhythm, and so are incidents.
pub fn split(series: metrics.Series) -> List<metrics.Series> {
  working = working_times(series)
  if working.is_empty() { return split_by_size(series) }
  split_by_size(series.outside(working)) + split_by_size(series.inside(working))
}

fn split_by_size(take series: metrics.Series) -> List<metrics.Series> {
  spells = towering_spells(series)
  if spells.is_empty() { return [series] }
  lasting = spells.filter(spell => spell.is_lasting())
  calm = series.outside(windows_of(lasting))
  if calm.moments.is_empty() { return [series] }
  split_off_brief(calm)
    + by_size(lasting).flat_map(group => split_by_size(series.inside(windows_of(group))))
}

// This looks afresh, since a lasting spell can hide the brief ones near it.
fn split_off_brief(take series: metrics.Series) -> List<metrics.Series> {
  found = towering_spells(series).filter(spell => not spell.is_lasting())
  spells = found.filter(spell => spell.hours >= min_hours or spell.is_weekly(found, series))
  rest = series.outside(windows_of(spells))
  if rest.moments.is_empty() { return [series] }
  rhythms = by_size(spells).map(group => group.filter(spell => spell.is_weekly(group, series)))
  [rest]
    + rhythms.filter(group => not group.is_empty()).map(group => series.inside(windows_of(group)))
}

fn windows_of(spells: [Spell]) -> List<Window> { spells.map(spell => spell.window) }

// If a series is ever 0 for 24 hours on end, returns the times between in which it's at work. Those
// have a spell above or below 0 that's trend or rhythm. Whatever else it does there is an incident.
fn working_times(series: metrics.Series) -> List<Window> {
  moments = series.moments
  var awake = List<(Int, Int)>()
  var is_awake = false
  var has_idled = false
  var long_runs = List<Spell>()
  var start = 0
  for run in series.values.chunks_by(value => value == 0) {
    end = start + run.size
    if run[0] != 0 {
      if not replace(edit is_awake, true) { awake.push((start, end)) }
      awake[awake.size - 1].1 = end
      if moments[end - 1] - moments[start] >= min_run { long_runs.push(Spell(series, start, end)) }
    } else if moments[min(end, moments.size - 1)] - moments[max(start - 1, 0)] >= day
        and Spell(series, start, end).is_lasting() {
      (is_awake, has_idled) = (false, true)
    }

    start = end
  }

  if not has_idled { return [] }
  regular = long_runs.filter(run => run.is_lasting() or run.is_weekly(long_runs, series))
  awake
    .map(((first, end)) => Spell(series, first, end).window)
    .filter(window => regular.any(run => window.from <= run.window.from < window.to))
}

// Returns each group of spells that are about as large, in order of time.
fn by_size(spells: [Spell]) -> List<List<Spell>> {
  var groups = List<List<Spell>>(), limit = 0.0
  for spell in spells.sorted_by(each => each.size) {
    if groups.is_empty() or spell.size > limit {
      groups.push([])
      limit = raised * spell.size
    }

    groups[groups.size - 1].push(spell)
  }

  groups.map(group => group.sorted_by(spell => spell.window.from))
}

// Returns them in order of time. A spell goes on through a lull that the trend wouldn't follow.
fn towering_spells(series: metrics.Series) -> List<Spell> {
  sizes = series.values.map(value => F64(value.abs()))
  hours = baselines.averages(series.moments, sizes, series.step(), hour)
  trend = stats.running_medians(hours.values, trend_reach)
  tops = List.filled_by(trend.size, i => max(trend[i], hours.values[i]))
  var spells = List<Spell>(), done = 0
  for i, (peak, busiest) in usual_peaks(hours) {
    if i < done or hours.values[i] <= towering * peak { continue }

    // If the trend is only raised, the spell is just the hours that tower.
    var floor = raised * peak, (first, last) = run_above(tops, i, floor)
    if last - first >= trend_reach
        and trend[first..last + 1].all(level => level <= towering * peak) {
      floor = towering * peak
      (first, last) = run_above(hours.values, i, floor)
    }

    done = last + 1

    // Its edges are at its first and last samples that are that high.
    start = series.moments.partition_point(moment => moment < hours.start_of(first))
    end = series.moments.partition_point(moment => moment < hours.start_of(last) + hours.width)
    opens = sizes[start..end].find_where(size => size > floor) else continue
    closes = sizes[start..end].find_last_where(size => size > floor) else continue
    spell = Spell(series, start + opens, start + closes + 1)

    // A brief one has to tower over the busy weeks too, or it's just a working day after a
    // shutdown.
    if not spell.is_lasting()
        and hours.values[first..done].all(level => level <= towering * busiest) {
      continue
    }

    // Its tail may have reached a quieter week than its start did, and then it takes in what was
    // found of it before.
    spells.retain(earlier => earlier.window.to <= spell.window.from)
    spells.push(spell)
  }

  spells
}

// Returns the first and last positions of the run around `at` that's above the floor.
fn run_above(levels: [F64], at: Int, floor: F64) -> (Int, Int) {
  before = levels[..at].find_last_where(level => level <= floor) else -1
  size = levels[at..].find_where(level => level <= floor) else (levels.size - at)
  (before + 1, at + size - 1)
}

// Returns for each hour how high a typical day gets in the quietest week nearby, and in the
// busiest. Each is at least a last digit. A series that only grows never towers over them.
fn usual_peaks(hours: Signal) -> List<(F64, F64)> {
  days = hours.moments.chunks_by(moment => moment.floor_div(max(day, 24 * hours.width)))
  var peaks = List<F64>(), start = 0
  for one_day in days {
    peaks.push(hours.values[start..start + one_day.size].max() else panic("a day has hours"))
    start += one_day.size
  }

  weeks = stats.running_medians(peaks, 3).map(peak => max(peak, 1.0))
  var usual = List<(F64, F64)>()
  for i, one_day in days {
    nearby = weeks[max(i - 7, 0)..min(i + 8, weeks.size)].sorted()
    usual.grow_by(one_day.size, (nearby[0], nearby[nearby.size - 1]))
  }

  usual
}
