// Finds where a series' hours change for good, as an office's do in UTC when the clocks change.
//
// One daily rhythm can't fit both sides of such a change. So at some time of day, the baseline
// misses by one amount for two weeks, and by another for the next two. Those are compared by their
// medians, which an incident doesn't move.
//
// A *term* is a time in which one schedule holds, and it gets a model of its own. Medians seldom
// see a change in rare events, so arrivals.stet has its own search for those, which finds seasons.
import math
import ./metrics
import ./stats
import ./times { Time, Window, day, hour, week }

const max_changes = 3
const term_days = 14

// Two weeks can look this short, if they begin and end in a closed weekend.
const min_term = 11 * day

// A change is found to within this, and then pinpointed.
const max_slip = 3 * day

// A time of day needs samples on this many of a term's days.
const min_days = 6

// A change has to take this many times the typical miss off the misses' sum. Chance seldom does.
const clear_gain = 30.0

// No miss is taken to be smaller than this share of the chart's height, or of a last digit.
const least_share = 0.01
const least_amount = 0.15

// Nor is a difference between days' shapes, as a share of their height.
const least_of_a_day = 0.125

// Returns the moments when new schedules begin, in order. `expected` is a baseline of all of the
// samples.
pub fn changes(samples: metrics.Series, expected: [F64]) -> List<Time> {
  (first, last) = (samples.moments[0], samples.moments[samples.moments.size - 1])
  if last - first < 2 * min_term { return [] }
  height = stats.range(expected)
  least = max(least_share * height, least_amount)

  // A short job shows best by five minutes, and a slight shift by the hour.
  pace = samples.pace()
  widths: List<Int> = if pace < hour { [max(pace, 300), hour] } else { [min(pace, day)] }
  var found = widths.flat_map(width => Table(samples, width, i => expected[i]).changes(least))

  // A change of many hours can throw the baseline off by a different amount each day. But then it
  // shows in the days' own shapes.
  shapes = Table(samples, pace.clamp(hour, day), _ => 0.0).rescaled(height)
  found.append(shapes.changes(least_of_a_day))

  var chosen = List<Time>()
  for change in found.sorted_by(each => -each.strength) {
    if chosen.size == max_changes { break }
    if not has_room(change.near, first, last, chosen, min_term - max_slip) { continue }
    at = change.pinpointed(samples, pace)
    if has_room(at, first, last, chosen, min_term) { chosen.push(at) }
  }

  chosen.sorted()
}

fn has_room(moment: Int, first: Int, last: Int, others: [Time], room: Int) -> Bool {
  first + room <= moment <= last - room and others.all(other => (moment - other).abs() >= room)
}

// `strength` adds up the gains at the times of day that clearly changed, and `size` is the most
// that one did.
data Change { near: Int, strength: F64, size: F64 }

// The average miss in each `width` seconds of each day that has samples, in about that `unit`.
type Table { width: Int, unit: F64 = 1.0, rows: List<Row> }

type Row { number: Int, cells: List<F64?> }

fn Table.new(samples: metrics.Series, width: Int, expected: fn(Int) -> F64) -> Table {
  var rows = List<Row>(), start = 0
  for one_day in samples.moments.chunks_by(moment => times.day_of(moment)) {
    number = times.day_of(one_day[0])
    var cells: List<F64?> = List.filled(day.ceil_div(width), none)
    for cell in one_day.chunks_by(moment => (moment - number * day) / width) {
      var sum = 0.0
      for i in start..start + cell.size { sum += F64(samples.values[i]) - expected(i) }
      cells[(cell[0] - number * day) / width] = sum / F64(cell.size)
      start += cell.size
    }

    rows.push(Row { number, cells })
  }

  Table { width, rows }
}

// Has each day go from 0 to 1, unless it's less than a quarter of the chart's `height`.
fn Table.rescaled(take self, height: F64) -> Table {
  for edit row in @rows {
    present = row.cells.filter_map(cell => cell)
    low = present.min() else panic("each row has a sample")
    scale = max(stats.range(present), max(height / 4.0, 1.0))
    row.cells = row.cells.map(cell => cell.map(level => (level - low) / scale))
  }

  @unit = height
  self
}

// Tries days as the first of a new schedule. Several days near a change will find it, so a fine
// table, which is slow to search, only has every third day tried.
fn Table.changes(self, least: F64) -> List<Change> {
  var found = List<Change>()
  for cut in 1..@rows.size by if @width < hour { 3 } else { 1 } {
    (last, next) = (@rows[cut - 1].number, @rows[cut].number)
    start = @rows.partition_point(row => row.number <= last - term_days)
    end = @rows.partition_point(row => row.number < next + term_days)
    rows = without_weekdays(@rows[start..end])
    if @change_near(rows[..cut - start], rows, least) is some(change) { found.push(change) }
  }

  found
}

// Takes off what each day of the week has in common, since a weekly rhythm that was fitted across a
// change can have Monday's hours from one side and Tuesday's from the other.
fn without_weekdays(rows: [Row]) -> List<Row> {
  var centered = List<Row>()
  for _, same in take rows.group_by(row => times.weekday_of(row.number)) {
    usual = List.filled_by(same[0].cells.size, column => {
      misses = misses_at(column, same)
      if misses.is_empty() { 0.0 } else { stats.median(misses) }
    })

    for row in same {
      centered.push(Row {
        number: row.number,
        cells: List.filled_by(
          usual.size,
          column => row.cells[column].map(miss => miss - usual[column]),
        ),
      })
    }
  }

  centered.sorted_by(row => row.number)
}

// How one time of day's misses differ between two terms. `gain` is how much closer they are to
// their own term's median than to that of both, in all, and `scatter` how far they typically are.
data Contrast { before: F64, after: F64, gain: F64, scatter: F64 }

fn contrast_at(column: Int, earlier: [Row], later: [Row]) -> Contrast? {
  (xs, ys) = (misses_at(column, earlier), misses_at(column, later))
  if min(xs.size, ys.size) < min_days { return none }
  (before, after, both) = (stats.median(xs), stats.median(ys), stats.median(xs + ys))
  gain =
    math.sum_of(xs, x => leaning(x, before, both)) + math.sum_of(ys, y => leaning(y, after, both))
  var distances = xs.map(x => (x - before).abs()) + ys.map(y => (y - after).abs())

  // The two largest may be an incident's.
  distances.sort()
  Contrast { before, after, gain, scatter: stats.mean(distances[..distances.size - 2]) }
}

// Returns how much closer a miss is to one level than to the other.
fn leaning(miss: F64, one: F64, other: F64) -> F64 {
  between = miss.clamp(min(one, other), max(one, other))
  (between - other).abs() - (between - one).abs()
}

fn misses_at(column: Int, rows: [Row]) -> List<F64> { rows.filter_map(row => row.cells[column]) }

fn Table.change_near(self, earlier: [Row], rows: [Row], least: F64) -> Change? {
  later = rows[earlier.size..]
  contrasts = List.filled_by(rows[0].cells.size, column => contrast_at(column, earlier, later))

  // A scatter that comes from a few days can be small by luck, so its neighbors have a say.
  nearby =
    stats.running_medians(contrasts.map(each => each?.scatter else 0.0), max(90 * 60 / @width, 2))
  var changed = List<(Int, Contrast)>(), strength = 0.0
  for column, maybe in contrasts {
    contrast = maybe else continue
    gain = contrast.gain / max(max(contrast.scatter, nearby[column]), least)
    if gain > clear_gain {
      changed.push((column, contrast))
      strength += gain
    }
  }

  if changed.is_empty() { return none }

  // Each schedule has to hold in its term's outer week too.
  if leaning_of(earlier[..earlier.size / 2], changed) <= 0.0
      or leaning_of(later[later.size / 2..], changed) >= 0.0 {
    return none
  }

  sizes = changed.map(((_, contrast)) => (contrast.after - contrast.before).abs())
  Change { near: later[0].number * day, strength, size: @unit * (try sizes.max()) }
}

// Returns how much more those days are like the old schedule than the new one.
fn leaning_of(rows: [Row], changed: [(Int, Contrast)]) -> F64 {
  var sum = 0.0
  for (column, contrast) in changed {
    for miss in misses_at(column, rows) { sum += leaning(miss, contrast.before, contrast.after) }
  }

  sum
}

// Returns the moment that best parts the samples which are as they were a week before, from those
// which are as they will be a week after. Only those where the two weeks clearly differ have a say.
fn Change.pinpointed(self, samples: metrics.Series, pace: Int) -> Int {
  (start, end) = Window { from: @near - max_slip, to: @near + max_slip }.span_in(samples.moments)
  var lead = 0, best = (0, -week), at = @near
  for i in start..end {
    moment = samples.moments[i]
    merit = (lead, -(moment - @near).abs())
    if merit > best { (best, at) = (merit, moment) }
    before = value_near(samples, moment - week, pace) else continue
    after = value_near(samples, moment + week, pace) else continue
    if (after - before).abs() > @size / 2.0 {
      lead += if leaning(F64(samples.values[i]), before, after) > 0.0 { 1 } else { -1 }
    }
  }

  at
}

fn value_near(samples: metrics.Series, moment: Int, pace: Int) -> F64? {
  next = samples.moments.partition_point(each => each < moment - pace / 2)
  if (try samples.moments.get(next)) > moment + pace / 2 { none } else { F64(samples.values[next]) }
}
