// What a recipe keeps of one day of one series: where it had samples, its incidents, and its total
// or its number of zeros.
part proofs/days

import ./numbers { Value }
import ./rounding { Range, Ruler, Tolerance }
import ./times { Step, Time }

// A count is a whole number of events, whose daily total matters. A gauge is any other measurement.
pub type Kind = count | gauge

// Returns how many events a sample stands for. Each of a gauge's that isn't 0 is one.
pub fn Kind.events_in(self, value: Value) -> Value {
  if self is :count { value } else { Int(value != 0) }
}

pub fn Kind.events_of(self, values: [Value]) -> List<Value> {
  values.map(value => @events_in(value))
}

// The moments at which a series may have a sample. They're called slots, and numbered from 1970.
pub data Grid { step: Step, phase: Int } where 0 <= phase < step

pub fn Grid.moment(self, slot: Int) -> Int { slot * @step + @phase }

pub fn Grid.slot(self, moment: Int) -> Int { (moment - @phase).floor_div(@step) }

fn Grid.slot_from(self, moment: Int) -> Int { (moment - @phase).ceil_div(@step) }

pub fn Grid.first_slot(self, day: Int) -> Int { @slot_from(day * times.day) }

pub fn Grid.slot_count(self, day: Int) -> Int { @first_slot(day + 1) - @first_slot(day) }

pub type Content = ordinary | incident | missing

// A number of slots, all on one day.
pub type Slots = Int where 1 <= it <= times.day

// Unless they're missing, the first of a stretch's slots has a sample, and so does each that's
// `stride` after one. So samples cost no more where they're further apart than the series' step.
pub data Stretch { content: Content, size: Slots, stride: Slots = 1 }

pub fn Stretch.sample_count(self) -> Size {
  if @content is :missing { 0 } else { @size.ceil_div(@stride) }
}

pub type Halvings = Int where 0 <= it <= 60

// What a day keeps of its values as a whole. A count's has the total of all of its samples, and a
// gauge's has how many of its ordinary samples were 0.
pub type Aggregate = total(Int) | zeros(Size)

// The stretches cover the day's slots. `incidents` has the rounded value of each sample in them
// that's an incident's, and `halvings` says how much finer than required that rounding was.
pub data Day {
  number: times.DayNumber,
  stretches: List<Stretch>,
  incidents: List<Value> = [],
  halvings: Halvings = 0,
  aggregate: Aggregate,
}

// What a series' days have in common. `range` holds every sample, and `usual` every ordinary one.
// In an hour of the day that `is_quiet`, every ordinary sample is 0.
pub data Layout {
  kind: Kind,
  grid: Grid,
  error: Tolerance,
  range: Range,
  usual: Range,
  is_quiet: [Bool; 24] = [false; 24],
}

pub spec fn Layout.is_sound(self) -> Bool {
  @range.low <= @usual.low
    and @usual.high <= @range.high
    and (@kind is :gauge or @range.low >= 0)
    and (not @is_quiet.has(true) or @range.low <= 0 <= @range.high)
}

pub fn Layout.ruler(self, halvings: Halvings) -> Ruler {
  Ruler { error: @error >> halvings, range: @range }
}

// The moments of the samples in those stretches, if they begin at that slot.
spec fn moments_in(stretches: [Stretch], grid: Grid, first_slot: Int) -> [Int] {
  claim result.size == flags_in(stretches).size

  last = stretches.last() else return []
  earlier = stretches[..stretches.size - 1]
  moments_in(earlier, grid, first_slot) + last.moments(grid, first_slot + slots_in(earlier))
}

spec fn Stretch.moments(self, grid: Grid, start: Int) -> [Int] {
  spaced(@sample_count(), @stride, grid, start)
}

spec fn spaced(count: Int, stride: Int, grid: Grid, start: Int) -> [Int] {
  range_list(0, count).map(k => (start + k * stride) * grid.step + grid.phase)
}

// Whether each of those samples is an incident's.
spec fn flags_in(stretches: [Stretch]) -> [Bool] {
  last = stretches.last() else return []
  flags_in(stretches[..stretches.size - 1]) + last.flags()
}

spec fn Stretch.flags(self) -> [Bool] {
  range_list(0, @sample_count()).map(_ => @content is :incident)
}

pub spec fn slots_in(stretches: [Stretch]) -> Int { stretches.sum(stretch => stretch.size) }

pub spec fn Day.moments(self, grid: Grid) -> [Int] {
  moments_in(@stretches, grid, grid.first_slot(@number))
}

pub spec fn Day.flags(self) -> [Bool] { flags_in(@stretches) }

// The recorded value of the sample at that position, if it's an incident's.
pub spec fn Day.incident_at(self, at: Int) -> Value? {
  if @flags().get(at) == true { @incidents.get(@flags()[..at].count(flag => flag)) } else { none }
}

// What regenerating a day relies on.
pub spec fn Day.is_sound(self, layout: Layout) -> Bool {
  slots_in(@stretches) == layout.grid.slot_count(@number)
    and every value in @incidents { layout.range.low <= value <= layout.range.high }
    and match @aggregate {
      :total(_) => layout.kind is :count
      :zeros(zeros) => layout.kind is :gauge and (zeros == 0 or layout.range.has(0))
    }
}

// Whether it says that each of its samples is 0.
pub spec fn Day.is_idle(self) -> Bool {
  @aggregate == :zeros(@flags().count(flag => not flag))
    and every value in @incidents { value == 0 }
}

// Whether it has the moments of those samples, each incident within the error, a count's total,
// and that a gauge was always 0.
pub spec fn Day.keeps(self, layout: Layout, moments: [Time], values: [Value]) -> Bool {
  @moments(layout.grid) == moments
    and (layout.kind is :gauge or (@aggregate is :total(total) and total == values.sum()))
    and (layout.kind is :count or values.any(value => value != 0) or @is_idle())
    and every i, value in values {
      if @flags().get(i) == true {
        @incident_at(i) is some(kept) and (kept - value).abs() <= layout.error
      }
    }
}

// Counts the samples that have that content. It's an i128, so that no damaged day can overflow it.
pub fn Day.size_of(self, content: Content) -> i128 {
  @stretches.sum(
    stretch => i128(if stretch.content == content { stretch.sample_count() } else { 0 })
  )
}

// Counts the samples from one of the stretch's slots up to another. They're numbered from 0, and
// needn't be in it.
fn Stretch.samples_between(self, from: i128, to: i128) -> Int {
  claim 0 <= result <= max(min(to, @size) - max(from, 0), 0)

  (first, end) = (Int(from.clamp(0, @size)), Int(to.clamp(0, @size)))
  if first >= end { 0 } else { end.ceil_div(@stride) - first.ceil_div(@stride) }
}

// Counts the ordinary samples in that hour of the day.
fn Day.ordinary_in(self, hour: times.Hour, grid: Grid) -> i128 {
  claim 0 <= result <= times.hour

  start = @number * times.day + hour * times.hour
  (from, to) = (grid.slot_from(start), grid.slot_from(start + times.hour))
  var size = i128(0), slot = i128(grid.first_slot(@number))
  for stretch in @stretches {
    invariant 0 <= size <= max(min(slot, to) - from, 0)

    if stretch.content is :ordinary { size += stretch.samples_between(from - slot, to - slot) }

    slot += stretch.size
  }

  size
}

// Counts the ordinary samples in quiet hours.
fn Day.quiet_size(self, layout: Layout) -> i128 {
  claim never panics
  claim 0 <= result <= times.day

  var size = i128(0)
  for hour, is_quiet in layout.is_quiet {
    invariant 0 <= size <= hour * times.hour

    if is_quiet { size += @ordinary_in(hour, layout.grid) }
  }

  size
}

// Whether the day's ordinary samples could give its aggregate.
pub fn Day.can_give_aggregate(self, layout: Layout) -> Bool {
  match @aggregate {
    :total(total) => @can_reach_total(total, layout)
    :zeros(zeros) => zeros == 0 or (zeros <= @size_of(:ordinary) and layout.range.has(0))
  }
}

// Whether a count's ordinary samples can make up what its incidents leave of the total, outside
// its quiet hours.
fn Day.can_reach_total(self, total: Int, layout: Layout) -> Bool {
  claim never panics

  (size, usual) = (@size_of(:ordinary) - @quiet_size(layout), layout.usual)
  size * usual.low <= i128(total) - @incidents.sum(value => i128(value)) <= size * usual.high
}

// Returns how many events the day's ordinary samples share, of which there are `size`.
pub fn Day.ordinary_events(self, size: Size) -> Int {
  match @aggregate {
    :total(total) => total - @incidents.sum()
    :zeros(zeros) => size - zeros
  }
}

// Returns the moments of the samples, and whether each is an incident's.
pub fn Day.samples(self, grid: Grid) -> (List<Time>, List<Bool>) {
  claim result.0 == @moments(grid) and result.1 == @flags() and result.0.size == result.1.size

  var moments = List<Time>(), is_incident = List<Bool>(), slot = grid.first_slot(@number)
  for done, stretch in @stretches {
    invariant slot == grid.first_slot(@number) + slots_in(@stretches[..done])

    for k in 0..stretch.sample_count() { moments.push(grid.moment(slot + k * stretch.stride)) }
    is_incident.grow_by(stretch.sample_count(), stretch.content is :incident)
    slot += stretch.size
  }

  (moments, is_incident)
}

// Records one day's samples, of which there is at least one.
pub fn record(layout: Layout, moments: [Time], values: [Value], is_incident: [Bool]) -> Day {
  require values.size == moments.size, is_incident.size == moments.size
  require layout.range.has(0) or not values.has(0)
  claim result.is_sound(layout) and result.keeps(layout, moments, values)
  claim result.flags() == is_incident and times.is_on_day(moments[0], result.number)

  number = times.day_of(moments[0])
  var exact = List<Value>(), zeros = 0
  for i, value in values {
    invariant exact.size == is_incident[..i].count(flag => flag)
    invariant zeros == 0 or values.has(0)
    invariant if values.all(each => each == 0) {
      zeros == is_incident[..i].count(flag => not flag) and exact.all(each => each == 0)
    }

    invariant every k in 0..i {
      if is_incident[k] { exact.get(is_incident[..k].count(flag => flag)) == values[k] }
    }

    if is_incident[i] { exact.push(value) } else if value == 0 { zeros += 1 }
  }

  var day = Day {
    number,
    stretches: stretches_of(layout.grid, number, moments, is_incident),
    aggregate: if layout.kind is :count { :total(values.sum()) } else { :zeros(zeros) },
  }

  day.round_incidents(layout, exact)
  day
}

// What rounding adds to a count's incidents has to come off its ordinary samples. If they have no
// room for that, or it would show, the rounding gets finer. At worst it ends up exact.
fn Day.round_incidents(edit self, layout: Layout, exact: [Value]) {
  claim @incidents.size == exact.size
  claim every i, value in exact { (@incidents[i] - value).abs() <= layout.error }
  claim every i, value in exact { value != 0 or @incidents[i] == 0 }
  claim every value in @incidents { layout.range.low <= value <= layout.range.high }
  claim @aggregate == old @aggregate and @number == old @number and @stretches == old @stretches

  loop {
    ruler = layout.ruler(@halvings)
    @incidents = exact.map(value => ruler.round(value))
    :total(total) = @aggregate else return
    drift = (@incidents.sum() - exact.sum()).abs()
    if @can_reach_total(total, layout) and drift <= (total - exact.sum()) / 32 { return }
    @halvings += 1
  }
}

fn stretches_of(grid: Grid, number: Int, moments: [Time], is_incident: [Bool]) -> List<Stretch> {
  require is_incident.size == moments.size
  spec first = grid.first_slot(number)
  claim slots_in(result) == grid.slot_count(number)
  claim moments_in(result, grid, first) == moments and flags_in(result) == is_incident

  slots = moments.map(moment => grid.slot(moment))
  end = grid.first_slot(number + 1)
  var stretches = List<Stretch>(), next_slot = grid.first_slot(number)
  for i, stride in strides_of(slots, grid.slot_count(number)) {
    invariant next_slot == first + slots_in(stretches)
    invariant moments_in(stretches, grid, first) == moments[..i]
    invariant flags_in(stretches) == is_incident[..i]

    slot = slots[i]
    if grid.moment(slot) != moments[i] { panic("the step reaches every sample") }
    if slot != next_slot {
      add(edit stretches, Stretch { content: :missing, size: slot - next_slot })
    }

    size = min(stride, (slots.get(i + 1) else end) - slot)
    add(edit stretches, Stretch {
      content: if is_incident[i] { :incident } else { :ordinary },
      size,
      stride,
    })

    next_slot = slot + size
  }

  if end != next_slot {
    add(edit stretches, Stretch { content: :missing, size: end - next_slot })
  }

  stretches
}

// A longer wait is taken for a gap, unless it comes this many times in a row.
const min_beats = 4

// Returns how many slots apart the samples are, around each of those in a day.
fn strides_of(slots: [Int], slot_count: Slots) -> List<Slots> {
  claim result.size == slots.size

  var stride = slot_count
  List.filled_by(slots.size, i => {
    wait = (slots.get(i + 1) else return stride) - slots[i]
    if wait < stride
        or (wait > stride
          and min_beats.all_below(k => slots.get(i + k + 1) == slots[i] + (k + 1) * wait)) {
      stride = wait
    }

    stride
  })
}

// Adds a stretch, or lengthens the last if it carries on from that.
fn add(edit stretches: List<Stretch>, next: Stretch) {
  claim slots_in(stretches) == slots_in(old stretches) + next.size
  claim flags_in(stretches) == flags_in(old stretches) + next.flags()
  claim every grid: Grid {
    every first: Int {
      moments_in(stretches, grid, first)
        == moments_in(old stretches, grid, first)
          + next.moments(grid, first + slots_in(old stretches))
    }
  }

  if edit stretches.last() is some(last)
      and last.content == next.content
      and last.stride == next.stride
      and (last.stride == 1 or last.size % last.stride == 0) {
    spec before = last
    last.size += next.size
    proof carries_on(before, next, last)
  } else {
    stretches.push(next)
  }
}
