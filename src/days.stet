// What a recipe keeps of one day of one series: where it had samples, its incidents, and its total.
import ./numbers { Value }
import ./rounding { Range, Ruler, Tolerance }
import ./times { Step, Time }

// A count is a whole number of events, whose daily total matters. A gauge is any other measurement.
pub type Kind = count | gauge

// The moments at which a series may have a sample. They're called slots, and numbered from 1970.
pub data Grid { step: Step, phase: Int } where 0 <= phase < step

pub fn Grid.moment(self, slot: Int) -> Int { slot * @step + @phase }

pub fn Grid.slot(self, moment: Int) -> Int { (moment - @phase).floor_div(@step) }

pub fn Grid.first_slot(self, day: Int) -> Int { (day * times.day - @phase).ceil_div(@step) }

pub fn Grid.slot_count(self, day: Int) -> Int { @first_slot(day + 1) - @first_slot(day) }

pub type Content = ordinary | incident | missing

pub data Stretch { content: Content, size: Int where 1 <= it <= times.day }

pub type Halvings = Int where 0 <= it <= 60

// The stretches cover the day's slots. `incidents` has the rounded value of each sample in them
// that's an incident's, and `halvings` says how much finer than required that rounding was. A
// gauge's total is 0.
pub data Day {
  number: times.DayNumber,
  stretches: List<Stretch>,
  incidents: List<Value> = [],
  halvings: Halvings = 0,
  total: Int = 0,
}

// What a series' days have in common. `range` holds every sample, and `usual` every ordinary one.
pub data Layout { kind: Kind, grid: Grid, error: Tolerance, range: Range, usual: Range }

pub fn Layout.ruler(self, halvings: Halvings) -> Ruler {
  Ruler { error: @error >> halvings, range: @range }
}

pub fn Day.size_of(self, content: Content) -> Int {
  @stretches.sum(stretch => if stretch.content == content { stretch.size } else { 0 })
}

// Whether a count's ordinary samples can make up what its incidents leave of the total.
pub fn Day.can_reach_total(self, usual: Range) -> Bool {
  size = i128(@size_of(:ordinary))
  size * usual.low <= i128(@total) - @incidents.sum(value => i128(value)) <= size * usual.high
}

// Returns the moments of the samples, and whether each is an incident's.
pub fn Day.samples(self, grid: Grid) -> (List<Time>, List<Bool>) {
  var moments = List<Time>(), is_incident = List<Bool>(), slot = grid.first_slot(@number)
  for stretch in @stretches {
    if stretch.content is not :missing {
      for i in 0..stretch.size { moments.push(grid.moment(slot + i)) }
      is_incident.grow_by(stretch.size, stretch.content is :incident)
    }

    slot += stretch.size
  }

  (moments, is_incident)
}

// Records one day's samples, of which there is at least one.
pub fn record(layout: Layout, moments: [Time], values: [Value], is_incident: [Bool]) -> Day {
  number = times.day_of(moments[0])
  var exact = List<Value>()
  for i, value in values {
    if is_incident[i] { exact.push(value) }
  }

  total = if layout.kind is :count { values.sum() } else { 0 }
  var day = Day {
    number,
    stretches: stretches_of(layout.grid, number, moments, is_incident),
    total,
  }

  day.round_incidents(layout, exact)
  day
}

// What rounding adds to a count's incidents has to come off its ordinary samples. If they have no
// room for that, or it would show, the rounding gets finer. At worst it ends up exact.
fn Day.round_incidents(edit self, layout: Layout, exact: [Value]) {
  claim @incidents.size == exact.size
  claim every i, value in exact { (@incidents[i] - value).abs() <= layout.error }
  claim every value in @incidents { layout.range.low <= value <= layout.range.high }
  claim @total == old @total

  loop {
    ruler = layout.ruler(@halvings)
    @incidents = exact.map(value => ruler.round(value))
    if layout.kind is :gauge { return }
    drift = (@incidents.sum() - exact.sum()).abs()
    if @can_reach_total(layout.usual) and drift <= (@total - exact.sum()) / 32 { return }
    @halvings += 1
  }
}

fn stretches_of(grid: Grid, number: Int, moments: [Time], is_incident: [Bool]) -> List<Stretch> {
  var stretches = List<Stretch>(), next_slot = grid.first_slot(number)
  for i, moment in moments {
    slot = if moment == grid.moment(next_slot) { next_slot } else { grid.slot(moment) }
    add_slots(edit stretches, :missing, slot - next_slot)
    add_slots(edit stretches, if is_incident[i] { :incident } else { :ordinary }, 1)
    next_slot = slot + 1
  }

  add_slots(edit stretches, :missing, grid.first_slot(number + 1) - next_slot)
  stretches
}

fn add_slots(edit stretches: List<Stretch>, content: Content, size: Size) {
  if size == 0 { return }
  if edit stretches.last() is some(last) and last.content == content {
    last.size += size
  } else {
    stretches.push(Stretch { content, size })
  }
}
