// The format of a recipe file:
//
//   4 bytes   "DMRC"
//   1 byte    the version, 3
//   the body  the numbers that `write_recipe` lists, in the bit code of codes.stet
//   4 bytes   the CRC-32 of all that's before it, lowest byte first
//
// The version covers how samples are regenerated too, since a recipe has to keep giving the same
// charts. The earlier versions are still read, and `Feature` says what each of them lacks.
import crc
import ./arrivals { Arrivals, Season }
import ./baselines { Baseline }
import ./codes { Field, Malformed, Reader, Writer }
import ./curves { Coordinate, Curve, Exponent, Knot }
import ./days { Aggregate, Content, Day, Grid, Halvings, Layout, Slots, Stretch }
import ./noise { Layer, Noise }
import ./numbers { Places, Value }
import ./recipes { Model, Recipe, Series, Texture, Turn }
import ./rhythms { Minute, Rhythm }
import ./rounding { Range, Tolerance }
import ./spreads { Spread }
import ./times { DayNumber, Step, Time }
import ./totals

const magic = "DMRC"
const current = Version { number: 3 }

data Version { number: u8 }

// What each version has added. Recipes are always written in the current one, which has it all.
table Feature | since: u8 {
  quiet_hours | 2  // Before, no hour is quiet.
  events      | 2  // Before, every texture is jitter.
  blips       | 3  // Before, a gauge's texture is jitter.
  turns       | 3  // Before, a series has one model.
  strides     | 3  // Before, every stride is 1.
  zeros       | 3  // Before, no gauge's day is known to have any.
}

fn Version.has(self, feature: Feature) -> Bool { @number >= feature.since }

pub table Problem | message: Str {
  not_a_recipe    | "this isn't a recipe"
  other_version   | "this recipe is in another version of the format"
  damaged         | "this recipe is damaged"
}

pub fn encode(recipe: Recipe) -> List<u8> {
  var writer = Writer(concat([magic, [current.number]]))
  write_recipe(edit writer, recipe)
  var bytes = writer.finish()
  bytes.put_le32(crc.crc32(0, bytes))
  bytes
}

pub fn decode(bytes: [u8]) -> Recipe fails Problem {
  claim never panics
  claim if succeeds {
    every series in result.series { series.is_sound() }
  }

  // Only a file whose checksum covers all the rest of it is read.
  claim if succeeds {
    bytes.size >= 4 and bytes.le32(bytes.size - 4) == crc.crc32(0, bytes[..bytes.size - 4])
  }

  if not bytes.starts_with(magic) { fail :not_a_recipe }
  end = bytes.size - 4
  if end <= magic.size or bytes.le32(end) != crc.crc32(0, bytes[..end]) { fail :damaged }
  version = Version { number: bytes[magic.size] }
  if not (1 <= version.number <= current.number) { fail :other_version }
  var reader = Reader(bytes[magic.size + 1..end])
  read_recipe(edit reader, version) catch _ { fail :damaged }
}

fn write_recipe(edit writer: Writer, recipe: Recipe) {
  writer.text(recipe.time_column)
  writer.flag(recipe.time_style is :unix)
  writer.lone(recipe.series.size)
  for series in recipe.series { write_series(edit writer, series) }
}

fn read_recipe(edit reader: Reader, version: Version) -> Recipe {
  claim if succeeds {
    every series in result.series { series.is_sound() }
  }

  time_column = reader.text()
  time_style: times.Style = if reader.flag() { :unix } else { :calendar }
  series = List.filled_by(reader.item_count(), _ => read_series(edit reader, version))
  reader.finish()
  Recipe { time_column, time_style, series }
}

fn write_series(edit writer: Writer, series: Series) {
  writer.text(series.name)
  writer.lone(series.places)
  write_layout(edit writer, series.layout)
  write_usually_zero(edit writer, series.models.size - 1)
  for model in series.models { write_model(edit writer, model) }
  if series.models.size > 1 {
    var ends = Field()
    for model in series.models { write_range(edit writer, edit ends, model.usual) }
    write_turns(edit writer, series.turns)
  }

  writer.lone(series.days.size)
  var history = History {}
  for day in series.days { history.write_day(edit writer, series.layout, day) }
}

fn read_series(edit reader: Reader, version: Version) -> Series {
  claim if succeeds { result.is_sound() }

  name = reader.text()
  places = Places.of(reader.lone()) else fail Malformed {}
  layout = read_layout(edit reader, version)
  var models = List<Model>()
  extra_models = if version.has(:turns) { read_usually_zero(edit reader) } else { 0 }
  for _ in 0..=extra_models { models.push(read_model(edit reader, layout, version)) }

  var turns = List<Turn>(), ends = Field()
  if models.size > 1 {
    for edit model in models {
      model.usual = read_range(edit reader, edit ends)
      if model.usual.low < layout.usual.low or model.usual.high > layout.usual.high {
        fail Malformed {}
      }
    }

    turns = read_turns(edit reader, models.size)
  }

  Series { name, places, layout, models, turns, days: read_days(edit reader, layout, version) }
}

fn write_model(edit writer: Writer, model: Model) {
  writer.flag(model.baseline.is_proportional)
  write_curve(edit writer, model.baseline.trend)
  write_curve(edit writer, model.baseline.daily)
  write_curve(edit writer, model.baseline.weekly)
  write_curve(edit writer, model.baseline.swing)
  write_texture(edit writer, model.texture)
}

fn read_model(edit reader: Reader, layout: Layout, version: Version) -> Model {
  is_proportional = reader.flag()
  trend = read_curve(edit reader)
  daily = read_curve(edit reader)
  weekly = read_curve(edit reader)
  swing = read_curve(edit reader)
  texture = read_texture(edit reader, layout, version)
  Model {
    baseline: Baseline { is_proportional, trend, daily, weekly, swing },
    texture,
    usual: layout.usual,
  }
}

// A turn's moment is written as the seconds that it skips after the last one's.
fn write_turns(edit writer: Writer, turns: [Turn]) {
  writer.lone(turns.size)
  var skips = Field(), earliest = times.earliest
  for turn in turns {
    writer.unsigned(edit skips, u64(turn.at - earliest))
    write_usually_zero(edit writer, turn.model)
    writer.lone(turn.before)
    writer.lone(turn.after)
    earliest = turn.at + 1
  }
}

fn read_turns(edit reader: Reader, model_count: Size) -> List<Turn> {
  var turns = List<Turn>(), skips = Field(), earliest = times.earliest
  for _ in 0..reader.item_count() {
    at = Time.of(i128(reader.unsigned(edit skips)) + earliest) else fail Malformed {}
    model = read_usually_zero(edit reader)
    if model >= model_count { fail Malformed {} }
    before = reader.lone()
    turns.push(Turn { at, model, before, after: reader.lone() })
    earliest = at + 1
  }

  turns
}

fn read_days(edit reader: Reader, layout: Layout, version: Version) -> List<Day> {
  claim if succeeds { recipes.are_sound(result, layout) }

  var recorded = List<Day>(), history = History {}
  for _ in 0..reader.item_count() {
    invariant every day in recorded { day.number <= history.number }

    recorded.push(history.read_day(edit reader, layout, version))
  }

  recorded
}

fn write_layout(edit writer: Writer, layout: Layout) {
  writer.flag(layout.kind is :count)
  writer.lone(layout.grid.step)
  writer.lone(layout.grid.phase)
  writer.lone(layout.error)
  var ends = Field()
  for range in [layout.range, layout.usual] { write_range(edit writer, edit ends, range) }
  writer.flag(layout.is_quiet.has(true))
  if layout.is_quiet.has(true) {
    for is_quiet in layout.is_quiet { writer.flag(is_quiet) }
  }
}

fn read_layout(edit reader: Reader, version: Version) -> Layout {
  claim if succeeds { result.is_sound() }

  kind: days.Kind = if reader.flag() { :count } else { :gauge }
  step = Step.of(reader.lone()) else fail Malformed {}
  phase = reader.lone()
  error = Tolerance.of(reader.lone()) else fail Malformed {}
  var ends = Field()
  range = read_range(edit reader, edit ends)
  usual = read_range(edit reader, edit ends)
  if phase < 0 or phase >= step { fail Malformed {} }
  if usual.low < range.low or usual.high > range.high { fail Malformed {} }
  if kind is :count and (range.low < 0 or range.high > totals.max_count) { fail Malformed {} }
  var is_quiet = [false; 24]
  if version.has(:quiet_hours) and reader.flag() {
    if not range.has(0) { fail Malformed {} }
    for edit flag in is_quiet { flag = reader.flag() }
  }

  Layout { kind, grid: Grid { step, phase }, error, range, usual, is_quiet }
}

fn write_range(edit writer: Writer, edit ends: Field, range: Range) {
  writer.signed(edit ends, range.low)
  writer.signed(edit ends, range.high)
}

fn read_range(edit reader: Reader, edit ends: Field) -> Range {
  low = Value.of(reader.signed(edit ends)) else fail Malformed {}
  high = Value.of(reader.signed(edit ends)) else fail Malformed {}
  if low > high { fail Malformed {} }
  Range { low, high }
}

// After the first knot, each is written as its move from the last. The moves along x are counted in
// their greatest common divisor.
fn write_curve(edit writer: Writer, curve: Curve) {
  writer.lone(curve.knots.size)
  first = curve.knots.first() else return
  var pitch = 0
  for knot in curve.knots { pitch = pitch.gcd(knot.x - first.x) }
  for number in [curve.x_exponent, curve.y_exponent, first.x, first.y, pitch] {
    writer.lone(number)
  }

  var runs = Field(), rises = Field()
  for i in 1..curve.knots.size {
    writer.unsigned(edit runs, u64((curve.knots[i].x - curve.knots[i - 1].x) / pitch - 1))
    writer.signed(edit rises, curve.knots[i].y - curve.knots[i - 1].y)
  }
}

fn read_curve(edit reader: Reader) -> Curve {
  count = reader.item_count()
  if count == 0 { return Curve {} }
  x_exponent = Exponent.of(reader.lone()) else fail Malformed {}
  y_exponent = Exponent.of(reader.lone()) else fail Malformed {}
  var x = Coordinate.of(reader.lone()) else fail Malformed {}
  var y = Coordinate.of(reader.lone()) else fail Malformed {}
  pitch = Size.of(reader.lone()) else fail Malformed {}
  if count > 1 and pitch == 0 { fail Malformed {} }
  var knots: List<Knot> = [Knot { x, y }], runs = Field(), rises = Field()
  for _ in 1..count {
    x = Coordinate.of(x + (i128(reader.unsigned(edit runs)) + 1) * pitch) else fail Malformed {}
    y = Coordinate.of(y + i128(reader.signed(edit rises))) else fail Malformed {}
    knots.push(Knot { x, y })
  }

  Curve { x_exponent, y_exponent, knots }
}

// A count's arrivals are events, and a gauge's are blips.
fn write_texture(edit writer: Writer, texture: Texture) {
  writer.flag(texture is not :jitter(_, _))
  match texture {
    :jitter(spread, jitter) => write_jitter(edit writer, spread, jitter)
    :events(events) => write_arrivals(edit writer, events)
    :blips(events, spread, jitter) => {
      write_arrivals(edit writer, events)
      write_jitter(edit writer, spread, jitter)
    }
  }
}

fn read_texture(edit reader: Reader, layout: Layout, version: Version) -> Texture {
  if not (version.has(:events) and reader.flag()) {
    return :jitter(read_spread(edit reader), read_noise(edit reader, layout.grid.step))
  }

  events = read_arrivals(edit reader)
  if layout.kind is :count { return :events(events) }
  if not version.has(:blips) { fail Malformed {} }
  :blips(events, read_spread(edit reader), read_noise(edit reader, layout.grid.step))
}

fn write_jitter(edit writer: Writer, spread: Spread, jitter: Noise) {
  write_curve(edit writer, spread.by_level)
  write_curve(edit writer, spread.by_time)
  write_noise(edit writer, jitter)
}

fn read_spread(edit reader: Reader) -> Spread {
  by_level = read_curve(edit reader)
  Spread { by_level, by_time: read_curve(edit reader) }
}

fn write_arrivals(edit writer: Writer, events: Arrivals) {
  writer.fixed(events.seed, 32)
  write_curve(edit writer, events.trend)
  writer.lone(events.seasons.size)
  for season in events.seasons { write_season(edit writer, season) }
}

fn read_arrivals(edit reader: Reader) -> Arrivals {
  seed = u32.wrap(reader.fixed(32))
  trend = read_curve(edit reader)
  seasons = List.filled_by(reader.item_count(), _ => read_season(edit reader))
  if seasons.is_empty() { fail Malformed {} }
  Arrivals { seed, seasons, trend }
}

// A day that has an earlier day's rhythm is written as how many days back that is, and otherwise as
// 0 and its own.
fn write_season(edit writer: Writer, season: Season) {
  writer.lone(season.first_day)
  for weekday, rhythm in season.week {
    same = season.week[..weekday].find_last_where(earlier => earlier == rhythm)
    write_usually_zero(edit writer, weekday - (same else weekday))
    if same is none { write_rhythm(edit writer, rhythm) }
  }
}

fn read_season(edit reader: Reader) -> Season {
  first_day = DayNumber.of(reader.lone()) else fail Malformed {}
  var week = List<Rhythm>()
  for weekday in 0..7 {
    back = read_usually_zero(edit reader)
    if back > weekday { fail Malformed {} }
    week.push(if back == 0 { read_rhythm(edit reader) } else { copy week[weekday - back] })
  }

  Season { first_day, week }
}

// A piece's start is written as the minutes that it skips after the last one's.
fn write_rhythm(edit writer: Writer, rhythm: Rhythm) {
  writer.lone(rhythm.pieces.size)
  var skips = Field(), weights = Field(), earliest = 0
  for piece in rhythm.pieces {
    writer.unsigned(edit skips, u64(piece.start - earliest))
    writer.unsigned(edit weights, piece.weight)
    earliest = piece.start + 1
  }
}

fn read_rhythm(edit reader: Reader) -> Rhythm {
  var rhythm = Rhythm {}, skips = Field(), weights = Field(), earliest = 0
  for _ in 0..reader.item_count() {
    start = Minute.of(i128(reader.unsigned(edit skips)) + earliest) else fail Malformed {}
    weight = u32.of(reader.unsigned(edit weights)) else fail Malformed {}
    rhythm.pieces.push(rhythms.Piece { start, weight })
    earliest = start + 1
  }

  rhythm
}

fn write_noise(edit writer: Writer, jitter: Noise) {
  writer.fixed(jitter.seed, 32)
  writer.fixed(jitter.fresh, 8)
  writer.lone(jitter.layers.size)
  for layer in jitter.layers {
    writer.lone(layer.width)
    writer.fixed(layer.strength, 8)
  }

  var rises = Field(), previous = 0
  for entry in jitter.shape {
    writer.signed(edit rises, entry - previous)
    previous = entry
  }
}

fn read_noise(edit reader: Reader, step: Step) -> Noise {
  seed = u32.wrap(reader.fixed(32))
  fresh = u8.wrap(reader.fixed(8))
  layers = List.filled_by(reader.item_count(), _ => {
    width = noise.Width.of(reader.lone()) else fail Malformed {}
    if width * step > noise.longest_memory { fail Malformed {} }
    Layer { width, strength: u8.wrap(reader.fixed(8)) }
  })

  if layers.size > noise.max_layers { fail Malformed {} }
  var shape = [i32(0); noise.shape_size], rises = Field(), previous = i32(0)
  for edit entry in shape {
    entry = i32.of(i128(reader.signed(edit rises)) + previous) else fail Malformed {}
    previous = entry
  }

  Noise { seed, fresh, layers, shape }
}

// What the earlier days of a series have taught the code. A day's number, its aggregate and
// each sample of an incident are written as their change from the one before, and a stride only if
// it changes.
type History {
  number: Int = times.earliest / times.day - 1,
  aggregate: Int = 0,
  mark: Int = 0,
  stride: Slots = 1,
  stretch_sizes: [Field; 3] = [Field(); 3],  // One for each kind of content.
  aggregate_changes: Field = Field(),
  first_marks: Field = Field(),
  later_marks: Field = Field(),
}

// These numbers are nearly always 0, which then takes one bit.
fn write_usually_zero(edit writer: Writer, number: Int) {
  var field = Field()
  writer.unsigned(edit field, u64(number))
}

fn read_usually_zero(edit reader: Reader) -> Size {
  var field = Field()
  Size.of(reader.unsigned(edit field)) else fail Malformed {}
}

// This comes before a stretch's content, and is followed by the stride from there on.
const new_stride = 3

fn History.write_day(edit self, edit writer: Writer, layout: Layout, day: Day) {
  write_usually_zero(edit writer, day.number - @number - 1)
  @number = day.number

  // The last stretch has the rest of the day, so it needs no size.
  for i, stretch in day.stretches {
    if stretch.content is not :missing and stretch.stride != @stride {
      write_usually_zero(edit writer, new_stride)
      writer.lone(stretch.stride)
      @stride = stretch.stride
    }

    write_usually_zero(edit writer, Int(stretch.content))
    is_last = i == day.stretches.size - 1
    writer.flag(is_last)
    if not is_last {
      writer.unsigned(edit @stretch_sizes[Int(stretch.content)], u64(stretch.size - 1))
    }
  }

  if not day.incidents.is_empty() { write_usually_zero(edit writer, day.halvings) }
  ruler = layout.ruler(day.halvings)
  var written = 0
  for stretch in day.stretches {
    if stretch.content is not :incident { continue }
    for i, value in day.incidents[written..written + stretch.sample_count()] {
      edit field = if i == 0 { @first_marks } else { @later_marks }
      writer.signed(edit field, ruler.nearest_mark(value) - @mark)
      @mark = ruler.nearest_mark(value)
    }

    written += stretch.sample_count()
  }

  aggregate = match day.aggregate {
    :total(total) => total
    :zeros(zeros) => zeros
  }

  writer.signed(edit @aggregate_changes, aggregate - @aggregate)
  @aggregate = aggregate
}

fn History.read_day(edit self, edit reader: Reader, layout: Layout, version: Version) -> Day {
  claim if succeeds {
    result.is_sound(layout) and old @number < result.number and result.number == @number
  }

  number = DayNumber.of(i128(@number) + 1 + read_usually_zero(edit reader)) else fail Malformed {}
  @number = number
  stretches = @read_stretches(edit reader, layout.grid.slot_count(number), version)
  var halvings: Halvings = 0
  if stretches.any(stretch => stretch.content is :incident) {
    halvings = Halvings.of(read_usually_zero(edit reader)) else fail Malformed {}
  }

  ruler = layout.ruler(halvings)
  var incidents = List<Value>()
  for stretch in stretches {
    if stretch.content is not :incident { continue }
    for i in 0..stretch.sample_count() {
      edit field = if i == 0 { @first_marks } else { @later_marks }
      change = reader.signed(edit field)
      @mark = @mark.checked_add(change) else fail Malformed {}
      incidents.push(ruler.value_at(@mark))
    }
  }

  aggregate = @read_aggregate(edit reader, layout.kind, version)
  day = Day { number, stretches, incidents, halvings, aggregate }
  if not day.can_give_aggregate(layout) { fail Malformed {} }
  day
}

fn History.read_aggregate(
  edit self,
  edit reader: Reader,
  kind: days.Kind,
  version: Version,
) -> Aggregate {
  claim if succeeds { (result is :total(_)) == (kind is :count) }
  claim @number == old @number

  if kind is :gauge and not version.has(:zeros) { return :zeros(0) }
  change = reader.signed(edit @aggregate_changes)
  @aggregate = @aggregate.checked_add(change) else fail Malformed {}
  if kind is :count { return :total(@aggregate) }
  :zeros(Size.of(@aggregate) else fail Malformed {})
}

fn History.read_stretches(
  edit self,
  edit reader: Reader,
  slot_count: Int,
  version: Version,
) -> List<Stretch> {
  claim if succeeds { days.slots_in(result) == slot_count }
  claim @number == old @number

  var stretches = List<Stretch>(), left = slot_count
  loop {
    invariant days.slots_in(stretches) + left == slot_count

    code = read_usually_zero(edit reader)
    if code == new_stride and version.has(:strides) {
      @stride = Slots.of(reader.lone()) else fail Malformed {}
      continue
    }

    content = Content.all.get(code) else fail Malformed {}
    is_last = reader.flag()
    size = if is_last {
      i128(left)
    } else {
      i128(reader.unsigned(edit @stretch_sizes[Int(content)])) + 1
    }

    if size < 1 or size > left { fail Malformed {} }
    stretches.push(Stretch {
      content,
      size: Int(size),
      stride: if content is :missing { 1 } else { @stride },
    })

    left -= Int(size)
    if is_last { return stretches }
  }
}
