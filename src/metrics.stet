// Reads a CSV of metrics: a header, and then rows of a time and a sample for each series.
import csv
import ./numbers { Number, Places, Unrounded, Value }
import ./times { Step, Time, Window }

// The samples of one column, in order of time. Empty cells are left out. `is_cut` means that some
// samples had more digits than fit, and lost less than one of the last place that was kept.
pub data Series {
  name: Text,
  places: Places = 0,
  is_cut: Bool = false,
  moments: List<Time> = [],
  values: List<Value> = [],
}

pub data Metrics { time_column: Text, time_style: times.Style, series: List<Series> }

pub data Invalid { message: Text }

// The position of the first sample that's on that day or later.
pub spec fn Series.start_of_day(self, number: Int) -> Int {
  @moments.count(moment => moment < number * times.day)
}

// Returns the longest step that reaches every sample. A column needn't fill every row.
pub fn Series.step(self) -> Step {
  var step = 0
  for i in 1..@moments.size {
    interval = @moments[i] - @moments[i - 1]
    if interval != step { step = step.gcd(interval) }
  }

  if step == 0 { times.day } else { step }
}

// Returns the shortest interval that's a quarter of them all, or else the step. A few samples that
// are off the beat shorten the step, but not this.
pub fn Series.pace(self) -> Step {
  var counts = Map<Int, Int>()
  for i in 1..@moments.size { counts.increment(@moments[i] - @moments[i - 1]) }
  counts.keys().filter(interval => 4 * counts[interval] >= @moments.size - 1).min() else @step()
}

pub fn Series.is_mostly_zero(self) -> Bool { 2 * @values.count(value => value == 0) > @values.size }

// Returns the samples whose positions pass the test.
pub fn Series.only(self, is_kept: fn(Int) -> Bool) -> Series {
  var part = Series { name: @name, places: @places, is_cut: @is_cut }
  for i, value in @values {
    if not is_kept(i) { continue }
    part.moments.push(@moments[i])
    part.values.push(value)
  }

  part
}

// Returns the samples that are in the windows, which are in order and don't overlap.
pub fn Series.inside(self, windows: [Window]) -> Series {
  var part = Series { name: @name, places: @places, is_cut: @is_cut }
  for window in windows {
    (start, end) = window.span_in(@moments)
    part.moments.extend(@moments[start..end])
    part.values.extend(@values[start..end])
  }

  part
}

// Returns the others.
pub fn Series.outside(self, windows: [Window]) -> Series {
  var between = List<Window>(), next: Int = times.earliest
  for window in windows {
    between.push(Window { from: next, to: window.from })
    next = window.to
  }

  if Time.of(next) is some(from) { between.push(Window { from }) }
  @inside(between)
}

// Whether the sample at that position is the number, or else says that it's been cut from it.
pub spec fn Series.holds(self, at: Int, exact: Unrounded) -> Bool {
  @values.get(at) is some(value)
    and value == exact.in_places(@places)
    and (@is_cut or not exact.needs_more_than(@places))
}

// Digits are only cut once a series has no room for them, so it never gains places after that.
spec fn Series.cuts_only_when_full(self, largest: Int) -> Bool {
  largest >= 0 and (not @is_cut or numbers.is_full(largest, @places))
}

// Whether it still holds every number that it held before, at the same moment.
spec fn Series.keeps_all_of(self, before: Series) -> Bool {
  before.moments.is_prefix_of(@moments) and every at in 0..before.values.size {
    every exact: Unrounded {
      if before.holds(at, exact) { @holds(at, exact) }
    }
  }
}

// All of a series' values have the same places: the most that any needs, as far as they fit.
fn Series.add(edit self, moment: Time, number: Number, edit largest: Value) {
  proved require @cuts_only_when_full(largest)
  proved require not number.is_cut or numbers.is_full(number.value, number.places)
  claim @cuts_only_when_full(largest)
  claim @moments == old @moments + [moment] and @values.size == old @values.size + 1
  claim @keeps_all_of(old self)

  // Whole numbers stay whole and uncut, which is how a count is known.
  claim if old @places == 0 and not old @is_cut and number.places == 0 and not number.is_cut {
    @places == 0 and not @is_cut
  }

  claim every exact: Unrounded {
    if number.is_read_from(exact) { @holds(old @values.size, exact) }
  }

  var places = max(@places, number.places)
  if places != @places or number.places != @places {
    so_far = Number { value: largest, places: @places }
    while number.with_places(places) is none or so_far.with_places(places) is none {
      invariant places == max(@places, number.places)
        or number.value.abs() * pow10(places + 1 - number.places) > numbers.max_value
        or largest * pow10(places + 1 - @places) > numbers.max_value

      places -= 1
    }

    if places != @places {
      @change_places(places)
      largest = @convert(so_far, places)
    }
  }

  value = @convert(number, places)
  largest = max(largest, value.abs())
  @moments.push(moment)
  @values.push(value)
}

fn Series.change_places(edit self, places: Places) {
  proved require places < @places or not @is_cut
  claim @places == places and @moments == old @moments and @values.size == old @values.size
  claim (@is_cut or not old @is_cut) and (places < old @places or not @is_cut)
  claim @keeps_all_of(old self)

  for i in 0..@values.size {
    invariant (@is_cut or not old @is_cut) and (places < @places or not @is_cut)
    invariant every at in 0..i {
      every exact: Unrounded {
        if (old self).holds(at, exact) {
          @values[at] == exact.in_places(places) and (@is_cut or not exact.needs_more_than(places))
        }
      }
    }

    number = Number { value: @values[i], places: @places }
    prove every exact: Unrounded {
      if (old self).holds(i, exact) {
        exact.in_places(places) == number.unrounded().in_places(places)
          and exact.needs_more_than(places)
            == (exact.needs_more_than(@places) or number.unrounded().needs_more_than(places))
      }
    } by {
      numbers.by_way_of(exact, @places, places)
    }

    @values[i] = @convert(number, places)
  }

  @places = places
}

fn Series.convert(edit self, number: Number, places: Places) -> Value {
  claim result == number.unrounded().in_places(places)
  claim @is_cut == (old @is_cut or number.is_cut or number.unrounded().needs_more_than(places))
  claim @values == old @values and @moments == old @moments and @places == old @places
  claim every exact: Unrounded {
    if number.is_read_from(exact) {
      result == exact.in_places(places) and (@is_cut or not exact.needs_more_than(places))
    }
  }

  converted = number.with_places(places) else panic("the places were chosen to fit")
  if converted.is_cut { @is_cut = true }
  converted.value
}

// Takes a file a line at a time.
pub type Reader {
  line_number: Size = 0,
  time_column: Text? = none,
  time_style: times.Style = :calendar,
  moments: List<Time> = [],
  series: List<Series> = [],
  largest: List<Value> = [],  // The largest magnitude in each series.
}
  claim @largest.size == @series.size
  claim every i, column in @series { column.cuts_only_when_full(@largest[i]) }
  claim every column in @series { column.values.size == column.moments.size }

pub fn Reader.new() -> Reader { Reader {} }

pub fn Reader.add_line(edit self, line: [u8]) {
  @line_number += 1
  if line.trim().is_empty() { return }
  if @time_column is none { return @add_header(line) }

  var cell_count = 0
  if line.has('"') {
    for cell in @quoted_cells(line) { @add_cell(edit cell_count, cell.trim()) }
  } else {
    for cell in line.split(',') { @add_cell(edit cell_count, cell.trim()) }
  }

  if cell_count <= @series.size { fail @invalid("there are fewer cells than in the header") }
}

fn Reader.quoted_cells(self, line: [u8]) -> List<Text> {
  text = line.utf8() else fail @invalid("this isn't UTF-8")
  rows = csv.rows(text, ',') catch e { fail @invalid("{e.kind.message()}") }
  rows.flatten()
}

fn Reader.add_header(edit self, line: [u8]) {
  names: List<Text> = @quoted_cells(line).map(name => name.trim())
  if names.size < 2 or times.parse(names[0]) is not none {
    fail @invalid("expected a header that names the time column and then each series")
  }

  var seen = Set<Text>()
  for name in names[1..] {
    if name.is_empty() { fail @invalid("a series has no name") }
    if seen.has(name) { fail @invalid("two series are called {name}") }
    seen.add(name)
    @series.push(Series { name })
    @largest.push(0)
  }

  @time_column = names[0]
}

fn Reader.add_cell(edit self, edit cell_count: Int, cell: [u8]) {
  // A cell that isn't blank becomes its column's next sample, at its row's time, and spoils no
  // other.
  claim @series.size == old @series.size
  claim every i, before in old @series { @series[i].keeps_all_of(before) }
  claim if succeeds and old cell_count > 0 and not is_blank(cell) {
    @series.get(old cell_count - 1) is some(column)
      and column.holds(column.values.size - 1, numbers.spelled_by(cell))
      and column.moments == (old @series)[old cell_count - 1].moments + @moments.last_items(1)
  }

  column = cell_count - 1
  cell_count += 1
  if column < 0 { return @add_time(cell) }
  if column >= @series.size { fail @invalid("there are more cells than in the header") }
  if is_blank(cell) { return }
  number = numbers.parse(cell) else fail @invalid(
    "{@series[column].name} isn't a number with at most 18 digits before its point"
  )

  @series[column].add(@moments[@moments.size - 1], number, edit @largest[column])
}

fn is_blank(cell: [u8]) -> Bool { cell.is_empty() or cell.equals_no_case_ascii("nan") }

fn Reader.add_time(edit self, cell: [u8]) {
  moment = times.parse(cell) else fail @invalid(
    "expected a time in whole seconds, such as 2026-03-01T09:30:00Z or 1772357400"
  )

  if @moments.last() is some(previous) {
    if moment <= previous { fail @invalid("the time isn't later than the one before") }
  } else {
    @time_style = times.style_of(cell)
  }

  @moments.push(moment)
}

fn Reader.invalid(self, problem: Str) -> Invalid {
  Invalid { message: "line {@line_number}: {problem}" }
}

pub fn Reader.finish(take self) -> Metrics {
  time_column = take @time_column else fail Invalid { message: "there's no header" }
  if @moments.is_empty() { fail Invalid { message: "there are no samples" } }
  check_regular(@moments, @time_style)
  Metrics { time_column, time_style: @time_style, series: take @series }
}

// Rows may be missing. But times that wander would each have to be stored, which no recipe could
// do in a few kilobytes.
fn check_regular(moments: [Time], style: times.Style) {
  var step = Int.max_value()
  for i in 1..moments.size { step = min(step, moments[i] - moments[i - 1]) }
  for i in 1..moments.size {
    interval = moments[i] - moments[i - 1]
    if interval != step and interval % step != 0 {
      fail Invalid {
        message: "the times aren't regular: some are {step} s apart, but "
          + "{times.text(moments[i], style)} is {interval} s after the one before",
      }
    }
  }
}
