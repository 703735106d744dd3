// A plain version of --until and --loop, which goes a day at a time through the unmoved output. It
// shares no arithmetic with timelines.stet.
import random
import ./days
import ./examples { number }
import ./metrics
import ./packing
import ./recipes { Recipe }
import ./times

const day = 86_400

// No drawn history is longer than this, so no incident is either.
const most_days = 32

pub table Beat | step: Int {
  hourly       | 3600
  odd          | 4099
  quarterly    | day / 4
  daily        | day
  sparse       | 2 * day
}

// Returns a recipe of the series a, b and c, which each have their own ends and gaps. About half of
// the samples are incidents', so that many of those meet a seam.
pub fn drawn_recipe(seed: u32, beat: Beat) -> Recipe {
  var rng = random.new(seed)
  start = rng.below(20 * day) - 10 * day
  size = (5 + rng.below(most_days - 5)) * day / beat.step
  series = ["a", "b", "c"].map(name => {
    var original = metrics.Series { name }, flags = List<Bool>()
    var is_up = rng.chance(0.7), is_incident = false
    for i in 0..size {
      if rng.chance(0.05) { is_up = not is_up }
      if rng.chance(0.15) { is_incident = not is_incident }
      if not is_up { continue }
      original.moments.push(start + i * beat.step)
      original.values.push(rng.below(1000))
      flags.push(is_incident)
    }

    var packed = packing.pack(original, :gauge, 0, seed)
    for edit each in packed.days {
      (from, to) = times.Window.of_day(each.number).span_in(original.moments)
      (moments, values) = (original.moments[from..to], original.values[from..to])
      each = days.record(packed.layout, moments, values, flags[from..to])
    }

    packed
  })

  Recipe { time_column: "t", time_style: :unix, series }
}

// The cells of what `restore` and `incidents` print with no options, without their headers.
pub data Unmoved { rows: List<List<Text>>, incidents: List<List<Text>> }

// `whole` has the first and last whole days, if they're looped.
pub data Calendar { days_later: Int, whole: (Int, Int)? }

// Returns none if the loop is refused.
pub fn Unmoved.calendar(self, until: Int?, is_loop: Bool) -> Calendar? {
  moments = @rows.map(row => number(row[0]))
  if moments.is_empty() {
    return if is_loop { none } else { Calendar { days_later: 0, whole: none } }
  }

  var end = moments[moments.size - 1], days_later = 0
  var first = moments[0].floor_div(day), last = end.floor_div(day)
  if is_loop {
    if not moments.any(moment => moment < first * day + 3600) { first += 1 }
    if not moments.any(moment => moment >= last * day + 23 * 3600) { last -= 1 }
    if last < first + 6 { return none }
    end = last * day + day - 1
  }

  if until is some(goal) {
    while end + days_later * day >= goal { days_later -= 7 }
    while end + days_later * day < goal { days_later += 7 }
  }

  Calendar { days_later, whole: if is_loop { (first, last) } else { none } }
}

// Returns the recorded day that a day shows.
fn Calendar.source(self, shown: Int) -> Int {
  unmoved = shown - @days_later
  (first, last) = @whole else return unmoved
  whole = List.filled_by(last - first + 1, i => first + i)
  whole
      .filter(each => (unmoved - each) % (whole.size - whole.size % 7) == 0)
      .min_by(each => (unmoved - each).abs())
    else panic("some whole day is a multiple away")
}

// An unmoved row, when it's shown, and how many seams have passed by then.
data Showing { row: List<Text>, moment: Int, seams: Int }

// Returns what's shown in the days from `from` to `to`, and far enough around them.
fn Calendar.show(self, unmoved: Unmoved, from: Int, to: Int) -> List<Showing> {
  by_day = unmoved.rows.group_by(row => number(row[0]).floor_div(day))
  var showings = List<Showing>(), seams = 0
  for shown in from.floor_div(day) - most_days..=to.floor_div(day) + most_days {
    if @source(shown) != @source(shown - 1) + 1 { seams += 1 }
    rows = by_day.get(@source(shown)) else continue
    for row in rows {
      showings.push(Showing { row, moment: shown * day + number(row[0]).floor_mod(day), seams })
    }
  }

  showings
}

// Returns what `restore` and `incidents` should print of one series, without their headers.
pub fn Calendar.lines(self, unmoved: Unmoved, name: Str, from: Int, to: Int) -> (Text, Text) {
  column = 1 + Int(name[0] - 'a')
  showings = @show(unmoved, from, to).filter(each => each.row[column] != "")
  var samples = "", incidents = ""
  for each in showings {
    if from <= each.moment < to { samples.add("{each.moment},{each.row[column]}\n") }
  }

  spans =
    unmoved.incidents.filter(row => row[0] == name).map(row => (number(row[1]), number(row[2])))
  keyed = showings.map(each => {
    recorded = number(each.row[0])
    incident = spans.find_where(((first, last)) => first <= recorded <= last)
    ((incident, each.seams), each.moment, number(each.row[column]))
  })

  for part in keyed.chunks_by(each => each.0) {
    ((incident, _), first, _) = part[0]
    last = part[part.size - 1].1
    if incident is none or from == to or last < from or first >= to { continue }
    values = part.map(each => each.2).sorted()
    incidents.add("{name},{first},{last},{part.size},{values[0]},{values[values.size - 1]}\n")
  }

  (samples, incidents)
}
