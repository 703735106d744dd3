// Finds the spells that dwarf the rest of a series, and the days on which it's idle.
//
// A baseline and its jitter are only fitted to within a share of the chart's height. Beside a day
// that's a thousand times the usual, everything else would be too small to matter. So such spells
// are set apart, and fitted by themselves. So are the times between idle days, whose sudden edges
// would otherwise be taken for jitter.
import ./baselines { Signal, min_repeats, trend_reach }
import ./metrics
import ./stats
import ./times { Window, day, hour, week }

// A spell gets to this many times a usual day's peak, and lasts while it's over the lower number.
const towering = 8.0
const raised = 3.0

// One that's in fewer hours of the clock doesn't bend a baseline, unless it comes weekly.
const min_hours = 4

// A shorter run of nonzero samples may come weekly by chance.
const min_run = 2 * hour

// Some samples in a row. `hours` is how many of the clock's have any, and `size` is their average.
data Spell { window: Window, hours: Size, size: F64 }

fn Spell.new(series: metrics.Series, start: Int, end: Int) -> Spell {
  moments = series.moments[start..end]
  Spell {
    window: Window { from: moments[0], to: moments[moments.size - 1] + 1 },
    hours: moments.chunks_by(moment => moment.floor_div(hour)).size,
    size: stats.mean(series.values[start..end].map(value => F64(value.abs()))),
  }
}

fn Spell.length(self) -> Int { @window.to - @window.from }

// Whether the trend would follow it.
fn Spell.is_lasting(self) -> Bool { @hours > trend_reach and @length() > trend_reach * hour }

// Whether brief spells come at its time of the week often enough to shape a series' weekly rhythm.
fn Spell.is_weekly(self, spells: [Spell], series: metrics.Series) -> Bool {
  weeks = (series.moments[series.moments.size - 1] - series.moments[0]) / week
  middle = @window.from + @length() / 2
  spells.count(
    other => not other.is_lasting()
      and (middle - other.window.from).floor_mod(week) < other.length()
  ) >= max(weeks / 3, min_repeats)
}

// Splits a series that has samples into groups of a like size. It leaves out the towering spells
// that are neither trend nor rhythm, and so are incidents.
pub fn split(series: metrics.Series) -> List<metrics.Series> {
  working = working_times(series)
  if working.is_empty() { return split_by_size(series) }
  split_by_size(series.outside(working)) + split_by_size(series.inside(working))
}

fn split_by_size(take series: metrics.Series) -> List<metrics.Series> {
  spells = towering_spells(series)
  if spells.is_empty() { return [series] }
  lasting = spells.filter(spell => spell.is_lasting())
  calm = series.outside(windows_of(lasting))
  if calm.moments.is_empty() { return [series] }
  split_off_brief(calm)
    + by_size(lasting).flat_map(group => split_by_size(series.inside(windows_of(group))))
}

// This looks afresh, since a lasting spell can hide the brief ones near it.
fn split_off_brief(take series: metrics.Series) -> List<metrics.Series> {
  found = towering_spells(series).filter(spell => not spell.is_lasting())
  spells = found.filter(spell => spell.hours >= min_hours or spell.is_weekly(found, series))
  rest = series.outside(windows_of(spells))
  if rest.moments.is_empty() { return [series] }
  rhythms = by_size(spells).map(group => group.filter(spell => spell.is_weekly(group, series)))
  [rest]
    + rhythms.filter(group => not group.is_empty()).map(group => series.inside(windows_of(group)))
}

fn windows_of(spells: [Spell]) -> List<Window> { spells.map(spell => spell.window) }

// The positions of some samples in a row, which are all 0 or all not. Zeros are idle if they last
// for 24 hours on end.
data Run { start: Int, end: Int, state: State }

type State = nonzero | zero | idle

fn runs_of(series: metrics.Series) -> List<Run> {
  var runs = List<Run>(), start = 0
  for values in series.values.chunks_by(value => value == 0) {
    end = start + values.size
    state: State = if values[0] != 0 {
      :nonzero
    } else if is_idle(series, start, end) {
      :idle
    } else {
      :zero
    }

    runs.push(Run { start, end, state })
    start = end
  }

  runs
}

// The 24 hours are counted between the nonzero samples on either side, and mustn't be mostly a gap.
fn is_idle(series: metrics.Series, start: Int, end: Int) -> Bool {
  moments = series.moments
  moments[min(end, moments.size - 1)] - moments[max(start - 1, 0)] >= day
    and Spell(series, start, end).is_lasting()
}

// If a series is ever idle, returns the times between in which it's at work. Those have a spell
// above or below 0 that's trend or rhythm. Whatever else it does there is an incident.
fn working_times(series: metrics.Series) -> List<Window> {
  runs = runs_of(series)
  if not runs.any(run => run.state is :idle) { return [] }
  regular = regular_spells(runs, series)
  runs
    .split_where(run => run.state is :idle)
    .filter_map(between => without_outer_zeros(between, series))
    .filter(window => regular.any(spell => window.from <= spell.window.from < window.to))
}

// Returns the nonzero runs that are trend or rhythm.
fn regular_spells(runs: [Run], series: metrics.Series) -> List<Spell> {
  long = runs
    .filter(
      run => run.state is :nonzero
        and series.moments[run.end - 1] - series.moments[run.start] >= min_run
    )
    .map(run => Spell(series, run.start, run.end))
  long.filter(spell => spell.is_lasting() or spell.is_weekly(long, series))
}

// Returns the time from the runs' first nonzero sample to their last, if they have one.
fn without_outer_zeros(runs: [Run], series: metrics.Series) -> Window? {
  first = try runs.first_where(run => run.state is :nonzero)
  last = try runs.last_where(run => run.state is :nonzero)
  Window { from: series.moments[first.start], to: series.moments[last.end - 1] + 1 }
}

// Returns each group of spells that are about as large, in order of time.
fn by_size(spells: [Spell]) -> List<List<Spell>> {
  var groups = List<List<Spell>>(), limit = 0.0
  for spell in spells.sorted_by(each => each.size) {
    if groups.is_empty() or spell.size > limit {
      groups.push([])
      limit = raised * spell.size
    }

    groups[groups.size - 1].push(spell)
  }

  groups.map(group => group.sorted_by(spell => spell.window.from))
}

// Returns them in order of time.
fn towering_spells(series: metrics.Series) -> List<Spell> {
  skyline = Skyline(series)
  var spells = List<Spell>(), done = 0
  for i, peaks in usual_peaks(skyline.hours) {
    if i < done or skyline.hours.values[i] <= towering * peaks.quietest { continue }
    swell = skyline.swell_around(i, peaks.quietest)
    done = swell.end
    spell = skyline.spell_in(swell, series) else continue

    // A brief one has to tower over the busy weeks too, or it's just a working day after a
    // shutdown.
    if spell.is_lasting() or skyline.towers_over(peaks.busiest, swell) { add(edit spells, spell) }
  }

  spells
}

// A spell's tail may have reached a quieter week than its start did, and then it takes in what was
// found of it before.
fn add(edit spells: List<Spell>, spell: Spell) {
  spells.retain(earlier => earlier.window.to <= spell.window.from)
  spells.push(spell)
}

// How high a series gets. `sizes` has each sample's distance from 0, and `hours` their averages.
// `tops` has the higher of each hour and its trend, which fills in the lulls that a trend wouldn't
// follow.
data Skyline { sizes: List<F64>, hours: Signal, trend: List<F64>, tops: List<F64> }

fn Skyline.new(series: metrics.Series) -> Skyline {
  sizes = series.values.map(value => F64(value.abs()))
  hours = baselines.averages(series.moments, sizes, series.step(), hour)
  trend = stats.running_medians(hours.values, trend_reach)
  tops = List.filled_by(trend.size, i => max(trend[i], hours.values[i]))
  Skyline { sizes, hours, trend, tops }
}

// The positions of some hours in a row that are above the floor.
data Swell { start: Int, end: Int, floor: F64 }

fn Swell.new(levels: [F64], around: Int, floor: F64) -> Swell {
  before = levels[..around].find_last_where(level => level <= floor) else -1
  size = levels[around..].find_where(level => level <= floor) else (levels.size - around)
  Swell { start: before + 1, end: around + size, floor }
}

// Widens an hour that towers over the peak to all those around it that are raised. But if that's
// long enough to be trend, and the trend is only raised, it's just the hours that tower.
fn Skyline.swell_around(self, at: Int, peak: F64) -> Swell {
  wide = Swell(@tops, at, raised * peak)
  is_only_raised = wide.end - wide.start > trend_reach
    and @trend[wide.start..wide.end].all(level => level <= towering * peak)
  if is_only_raised { Swell(@hours.values, at, towering * peak) } else { wide }
}

// Trims a swell to its first and last samples that are above its floor.
fn Skyline.spell_in(self, swell: Swell, series: metrics.Series) -> Spell? {
  (from, to) = (@hours.start_of(swell.start), @hours.start_of(swell.end - 1) + @hours.width)
  start = series.moments.partition_point(moment => moment < from)
  end = series.moments.partition_point(moment => moment < to)
  first = try @sizes[start..end].find_where(size => size > swell.floor)
  last = try @sizes[start..end].find_last_where(size => size > swell.floor)
  Spell(series, start + first, start + last + 1)
}

fn Skyline.towers_over(self, peak: F64, swell: Swell) -> Bool {
  @hours.values[swell.start..swell.end].any(level => level > towering * peak)
}

// How high a typical day gets in the quietest week nearby, and in the busiest. Each is at least a
// last digit. A series that only grows never towers over them.
data Peaks { quietest: F64, busiest: F64 }

// Returns them for each hour.
fn usual_peaks(hours: Signal) -> List<Peaks> {
  days = hours.moments.chunks_by(moment => moment.floor_div(max(day, 24 * hours.width)))
  var peaks = List<F64>(), start = 0
  for one_day in days {
    peaks.push(hours.values[start..start + one_day.size].max() else panic("a day has hours"))
    start += one_day.size
  }

  weeks = stats.running_medians(peaks, 3).map(peak => max(peak, 1.0))
  var usual = List<Peaks>()
  for i, one_day in days {
    nearby = weeks[max(i - 7, 0)..min(i + 8, weeks.size)].sorted()
    usual.grow_by(one_day.size, Peaks { quietest: nearby[0], busiest: nearby[nearby.size - 1] })
  }

  usual
}
