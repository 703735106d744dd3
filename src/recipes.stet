// A recipe, and how samples are regenerated from it.
//
// A day is always regenerated whole, from nothing but its own record and the series' curves, and a
// window is then cut from its days. That's why overlapping requests agree, and why none of them
// needs the earlier history.
import math
import splitmix
import ./arrivals { Allotment, Arrivals }
import ./baselines { Baseline }
import ./days { Day, Layout }
import ./noise { Noise }
import ./numbers { Places, Value }
import ./rounding { Range }
import ./spreads { Spread }
import ./stats
import ./times { Time, Window }
import ./totals

pub data Recipe { time_column: Text, time_style: times.Style, series: List<Series> }

// The first model is followed until the first turn. `days` has the days with any samples.
pub data Series {
  name: Text,
  places: Places,
  layout: Layout,
  models: List<Model>,
  turns: List<Turn> = [],
  days: List<Day>,
}

// What some of a series' ordinary samples are like. `usual` holds them all, and is the layout's if
// there's no other model.
pub data Model { baseline: Baseline, texture: Texture, usual: Range }

// The model of a series that has nothing to imitate. It's always 0.
pub fn Model.blank() -> Model {
  Model {
    baseline: Baseline { is_proportional: false },
    texture: :jitter(Spread {}, noise.fit([], [], [], times.day, 0)),
    usual: Range { low: 0, high: 0 },
  }
}

// From that moment on, the series follows the model at that position. `before` and `after` count
// the ordinary samples' events on each side of it, as far as midnight or the nearest other turn.
pub data Turn { at: Time, model: Size, before: Int = 0, after: Int = 0 }

// How ordinary samples stray from the baseline. Only a count has events, and only a gauge has
// blips. Those arrive as events do, and then have the baseline's size with jitter. The samples
// between them are 0.
pub type Texture = jitter(Spread, Noise) | events(Arrivals) | blips(Arrivals, Spread, Noise)

fn Texture.seed(self) -> u32 {
  match self {
    :jitter(_, noise) => noise.seed
    :events(arrivals) | :blips(arrivals, _, _) => arrivals.seed
  }
}

// What regenerating relies on.
pub spec fn Series.is_sound(self) -> Bool { @layout.is_sound() and are_sound(@days, @layout) }

pub spec fn are_sound(recorded: [Day], layout: Layout) -> Bool {
  every j, day in recorded {
    day.is_sound(layout) and every i in 0..j { recorded[i].number < day.number }
  }
}

pub data Samples {
  moments: List<Time> = [],
  values: List<Value> = [],
  is_incident: List<Bool> = [],
}

// Whether there's a value and a flag for each moment, and the moments rise.
pub spec fn Samples.is_in_order(self) -> Bool {
  @values.size == @moments.size and @is_incident.size == @moments.size and times.is_rising(@moments)
}

// The value at that moment, and whether it's an incident's.
pub spec fn Samples.at(self, moment: Int) -> (Value, Bool)? {
  position = try @moments.find_where(each => each == moment)
  (try @values.get(position), try @is_incident.get(position))
}

// Returns the days that the window touches.
pub fn Series.days_in(self, window: Window) -> [Day] {
  claim if @is_sound() {
    every day in result { @days.has(day) and window.touches(day.number) }
  }

  claim if @is_sound() {
    every day in @days {
      if window.touches(day.number) { result.has(day) }
    }
  }

  claim if @is_sound() { are_sound(result, @layout) }

  later = @days[@days.partition_point(day => (day.number + 1) * times.day <= window.from)..]
  later[..later.partition_point(day => day.number * times.day < window.to)]
}

// Whether the samples are just the window's part of those days, each regenerated whole.
spec fn Series.gives(self, samples: Samples, window: Window, recorded: [Day]) -> Bool {
  samples.is_in_order()
    and every moment in samples.moments {
      window.has(moment) and any day in recorded { times.is_on_day(moment, day.number) }
    }
    and every day in recorded {
      if window.touches(day.number) {
        @restore_day(day) returns _ and samples.has_part_of(@restore_day(day), window, day.number)
      }
    }
}

spec fn Samples.has_part_of(self, whole: Samples, window: Window, number: Int) -> Bool {
  (not window.is_day(number) or self == whole) and every moment: Time {
    if window.has(moment) and times.is_on_day(moment, number) { @at(moment) == whole.at(moment) }
  }
}

pub fn Series.restore(self, window: Window) -> Samples {
  claim if @is_sound() { @gives(result, window, @days) }

  var samples = Samples {}
  touched = @days_in(window)
  for done, day in touched {
    invariant if @is_sound() { @gives(samples, window, touched[..done]) }

    whole = @restore_day(day)
    (start, end) = window.span_in(whole.moments)
    samples.moments.extend(whole.moments[start..end])
    samples.values.extend(whole.values[start..end])
    samples.is_incident.extend(whole.is_incident[start..end])
  }

  samples
}

fn Series.restore_day(self, day: Day) -> Samples {
  claim result.moments == day.moments(@layout.grid) and result.is_incident == day.flags()
  claim if @layout.kind is :count and day.aggregate is :total(total) {
    result.values.sum() == total
  }

  claim every i, flag in result.is_incident {
    if flag { day.incident_at(i) == result.values.get(i) }
  }

  claim if day.is_sound(@layout) {
    result.is_in_order() and every moment in result.moments { times.is_on_day(moment, day.number) }
  }

  claim if day.is_sound(@layout) and @layout.is_sound() {
    every value in result.values { @layout.range.low <= value <= @layout.range.high }
  }

  claim every i, moment in result.moments {
    if @layout.is_quiet[times.hour_of(moment)] and result.is_incident.get(i) == false {
      result.values.get(i) == 0
    }
  }

  claim if @layout.kind is :gauge and day.is_idle() {
    every value in result.values { value == 0 }
  }

  prove if day.is_sound(@layout) {
    times.is_rising(day.moments(@layout.grid))
      and every moment in day.moments(@layout.grid) { times.is_on_day(moment, day.number) }
  } by {
    days.stays_in_its_day(day, @layout)
  }

  (moments, is_incident) = day.samples(@layout.grid)
  var ordinary_moments = List<Int>()
  for i, moment in moments {
    invariant ordinary_moments.size == i - is_incident[..i].count(flag => flag)
    invariant every k in 0..i {
      if not is_incident[k] {
        ordinary_moments.get(k - is_incident[..k].count(flag => flag)) == moments[k]
      }
    }

    if not is_incident[i] { ordinary_moments.push(moment) }
  }

  values = woven(is_incident, day.incidents, @ordinary_values(day, ordinary_moments))
  Samples { moments, values, is_incident }
}

// Returns a value for each of a day's ordinary moments.
fn Series.ordinary_values(self, day: Day, moments: [Int]) -> List<Int> {
  claim result.size == moments.size
  claim if @layout.kind is :count and day.aggregate is :total(total) {
    result.sum() == total - day.incidents.sum()
  }

  claim if day.is_sound(@layout) and @layout.is_sound() {
    every value in result { @layout.range.low <= value <= @layout.range.high }
  }

  claim every i, moment in moments {
    if @layout.is_quiet[times.hour_of(moment)] { result[i] == 0 }
  }

  claim if day.aggregate == :zeros(moments.size) {
    every value in result { value == 0 }
  }

  if day.aggregate == :zeros(moments.size) { return List.filled(moments.size, 0) }
  events = day.ordinary_events(moments.size)
  luck = u32.wrap(splitmix.mix(u64.wrap(day.number) ^ (u64(@models[0].texture.seed()) << 32)))
  if not @layout.is_quiet.has(true) {
    return settled(@layout, @imitate(moments, events), events, luck)
  }

  is_quiet = moments.map(moment => @layout.is_quiet[times.hour_of(moment)])
  lively = moments.filter(moment => not @layout.is_quiet[times.hour_of(moment)])
  zeros: List<Value> = List.filled(moments.size - lively.size, 0)
  woven(is_quiet, zeros, settled(@layout, @imitate(lively, events), events, luck))
}

// Calls `visit` with each run of the moments that has no turn in it, and how many turns are before.
fn Series.each_run(self, moments: [Int], visit: fn([Int], Size)) {
  var rest = moments
  while rest.first() is some(first) {
    passed = @turns.partition_point(turn => turn.at <= first)
    end = @turns.get(passed)?.at else Int.max_value()
    size = rest.partition_point(moment => moment < end)
    visit(rest[..size], passed)
    rest = rest[size..]
  }
}

fn Series.model_after(self, passed: Size) -> read Model {
  @models[@turns.get(passed - 1)?.model else 0]
}

// Returns the baseline at each moment. They're in order.
pub fn Series.expected_at(self, moments: [Int]) -> List<F64> {
  var values = List<F64>()
  @each_run(moments, (run, passed) => values.append(@model_after(passed).baseline.at(run)))
  values
}

// Imitates the samples at some of a day's moments. They have that many events in all.
fn Series.imitate(self, moments: [Int], events: Int) -> List<F64> {
  var values = List<F64>()
  @each_run(moments, (run, passed) => {
    model = @model_after(passed)
    if run.size == moments.size {
      values = model.imitate(@layout, Allotment { moments, events })
      return
    }

    share = @events_in_run(passed, is_first: run[0] == moments[0])
    var part = model.imitate(@layout, Allotment { moments: run, events: share })

    // Or else settling would make up for one run's luck in the others.
    sum = math.sum(part)
    if @layout.kind is :count and sum > 0.0 {
      for edit value in part { value *= F64(share) / sum }
    }

    values.append(part)
  })

  if values.size != moments.size { panic("each moment is in one run") }
  values
}

// Returns the events in one of a day's several runs, which follows that many turns. Only a turn on
// the same day has counted them. The first run may follow one that was days ago, but it ends at a
// turn. The last may not end at one, but every run after the first begins at one.
fn Series.events_in_run(self, passed: Size, is_first: Bool) -> Int {
  if is_first { @turns[passed].before } else { @turns[passed - 1].after }
}

fn Model.imitate(self, layout: Layout, allotment: Allotment) -> List<F64> {
  var values = match @texture {
    :jitter(spread, noise) => @jittered(layout, spread, noise, allotment)
    :events(arrivals) => arrivals.scatter(allotment, @usual.high)
    :blips(arrivals, spread, noise) => {
      sizes = @jittered(layout, spread, noise, allotment)
      hits = arrivals.scatter(allotment, 1)
      List.filled_by(hits.size, i => if hits[i] == 0.0 { 0.0 } else { visible(sizes[i], @usual) })
    }
  }

  // Settling keeps to the layout's range, and to every digit of it, which a float can't.
  if @usual != layout.usual {
    for edit value in values { value = value.clamp(F64(@usual.low), F64(@usual.high)) }
  }

  values
}

// Returns the nearest size that won't be rounded or clamped to 0.
fn visible(size: F64, usual: Range) -> F64 {
  if usual.high > 0 and (size >= 0.0 or usual.low >= 0) { max(size, 1.0) } else { min(size, -1.0) }
}

// Returns the baseline plus noise.
fn Model.jittered(
  self,
  layout: Layout,
  spread: Spread,
  noise: Noise,
  allotment: Allotment,
) -> List<F64> {
  (grid, moments) = (layout.grid, allotment.moments)
  first_slot = grid.slot(moments[0])
  jitter = noise.generate(first_slot, grid.slot(moments[moments.size - 1]) - first_slot + 1)
  var values = @baseline.at(moments), slot = 0
  spreads = spread.at(moments, values)
  for i, deviation in spreads {
    if grid.moment(first_slot + slot) != moments[i] { slot = grid.slot(moments[i]) - first_slot }
    values[i] += deviation * jitter[slot]
    slot += 1
  }

  if layout.kind is :count and is_coarse(spreads) {
    lean_toward(edit values, spreads, @usual, F64(allotment.events))
  }

  values
}

// Whether the jitter is so narrow that rounding to the last digit changes how it looks.
pub fn is_coarse(spreads: [F64]) -> Bool { stats.mean(spreads) < 2.0 }

// Shifts the values by up to four spreads, so that once rounded they add up to about `total`.
// Settling alone would scatter single units over the day, which in a count of 3 or 4 looks like
// flicker. This moves the values that were nearly rounded the other way.
fn lean_toward(edit values: [F64], spreads: [F64], usual: Range, total: F64) {
  (low, high) = (F64(usual.low), F64(usual.high))
  var shift = 0.0, stride = 2.0
  for _ in 0..10 {
    sum = math.sum_of_pairs(
      values,
      spreads,
      (value, spread) => (value + shift * spread).round_half_even().clamp(low, high),
    )
    if sum == total { break }
    shift += if sum < total { stride } else { -stride }
    stride /= 2.0
  }

  for i, spread in spreads { values[i] += shift * spread }
}

// Turns an imitation of samples into values. Whatever the imitation is, they keep the recipe's
// promises.
fn settled(layout: Layout, imitation: [F64], total: Int, luck: u32) -> List<Int> {
  claim result.size == imitation.size
  claim if layout.kind is :count { result.sum() == total }
  claim every value in result { layout.usual.low <= value <= layout.usual.high }

  usual = layout.usual
  var values = imitation.map(value => value.round_half_even().to_int_clamped(usual.low, usual.high))
  if layout.kind is :count {
    totals.settle(edit values, usual.low, usual.high, total, luck)
  }

  values
}

// Takes the next of `fixed` for each true, and the next of `others` for each false.
fn woven(is_fixed: [Bool], fixed: [Value], others: [Int]) -> List<Value> {
  require is_fixed.count(flag => flag) == fixed.size
  require is_fixed.size == fixed.size + others.size
  claim result.size == is_fixed.size
  claim result.sum() == fixed.sum() + others.sum()
  claim every value in result { fixed.has(value) or others.has(value) }
  claim every i, flag in is_fixed {
    if flag {
      result[i] == fixed[is_fixed[..i].count(earlier => earlier)]
    } else {
      result[i] == others[i - is_fixed[..i].count(earlier => earlier)]
    }
  }

  var values = List<Value>(), fixed_count = 0
  for i, flag in is_fixed {
    invariant values.size == i and fixed_count == is_fixed[..i].count(earlier => earlier)
    invariant values.sum() == fixed[..fixed_count].sum() + others[..i - fixed_count].sum()

    if flag {
      values.push(fixed[fixed_count])
      fixed_count += 1
    } else {
      values.push(others[i - fixed_count])
    }
  }

  values
}
