// Reads a CSV of metrics: a header, and then rows of a time and a sample for each series.
import csv
import ./numbers { Number, Places, Value }
import ./times { Step, Time }

// The samples of one column, in order of time. Empty cells are left out. `is_cut` means that some
// samples had more digits than fit, and lost less than one of the last place that was kept.
pub data Series {
  name: Text,
  places: Places = 0,
  is_cut: Bool = false,
  moments: List<Time> = [],
  values: List<Value> = [],
}

pub data Metrics { time_column: Text, time_style: times.Style, series: List<Series> }

pub data Invalid { message: Text }

// Returns the longest step that reaches every sample. A column needn't fill every row.
pub fn Series.step(self) -> Step {
  var step = 0
  for i in 1..@moments.size {
    interval = @moments[i] - @moments[i - 1]
    if interval != step { step = step.gcd(interval) }
  }

  if step == 0 { times.day } else { step }
}

// All of a series' values have the same places: the most that any needs, as far as they fit.
fn Series.add(edit self, moment: Time, number: Number, edit largest: Value) {
  var places = max(@places, number.places)
  if places != @places or number.places != @places {
    so_far = Number { value: largest, places: @places }
    while number.with_places(places) is none or so_far.with_places(places) is none { places -= 1 }
    if places != @places {
      largest = @convert(so_far, places)
      for i in 0..@values.size {
        @values[i] = @convert(Number { value: @values[i], places: @places }, places)
      }

      @places = places
    }
  }

  value = @convert(number, places)
  largest = max(largest, value.abs())
  @moments.push(moment)
  @values.push(value)
}

fn Series.convert(edit self, number: Number, places: Places) -> Value {
  converted = number.with_places(places) else panic("the places were chosen to fit")
  if converted.is_cut { @is_cut = true }
  converted.value
}

// Takes a file a line at a time.
pub type Reader {
  line_number: Size = 0,
  time_column: Text? = none,
  time_style: times.Style = :calendar,
  moments: List<Time> = [],
  series: List<Series> = [],
  largest: List<Value> = [],  // The largest magnitude in each series.
}

pub fn Reader.new() -> Reader { Reader {} }

pub fn Reader.add_line(edit self, line: [u8]) {
  @line_number += 1
  if line.trim().is_empty() { return }
  if @time_column is none { return @add_header(line) }

  var cell_count = 0
  if line.has('"') {
    for cell in @quoted_cells(line) { @add_cell(edit cell_count, cell.trim()) }
  } else {
    for cell in line.split(',') { @add_cell(edit cell_count, cell.trim()) }
  }

  if cell_count <= @series.size { fail @invalid("there are fewer cells than in the header") }
}

fn Reader.quoted_cells(self, line: [u8]) -> List<Text> {
  text = line.utf8() else fail @invalid("this isn't UTF-8")
  rows = csv.rows(text, ',') catch e { fail @invalid("{e.kind.message()}") }
  rows.flatten()
}

fn Reader.add_header(edit self, line: [u8]) {
  names: List<Text> = @quoted_cells(line).map(name => name.trim())
  if names.size < 2 or times.parse(names[0]) is not none {
    fail @invalid("expected a header that names the time column and then each series")
  }

  var seen = Set<Text>()
  for name in names[1..] {
    if name.is_empty() { fail @invalid("a series has no name") }
    if seen.has(name) { fail @invalid("two series are called {name}") }
    seen.add(name)
    @series.push(Series { name })
    @largest.push(0)
  }

  @time_column = names[0]
}

fn Reader.add_cell(edit self, edit cell_count: Int, cell: [u8]) {
  column = cell_count - 1
  cell_count += 1
  if column < 0 { return @add_time(cell) }
  if column >= @series.size { fail @invalid("there are more cells than in the header") }
  if cell.is_empty() or cell.equals_no_case_ascii("nan") { return }
  number = numbers.parse(cell) else fail @invalid(
    "{@series[column].name} isn't a number with at most 18 digits before its point"
  )

  @series[column].add(@moments[@moments.size - 1], number, edit @largest[column])
}

fn Reader.add_time(edit self, cell: [u8]) {
  moment = times.parse(cell) else fail @invalid(
    "expected a time in whole seconds, such as 2026-03-01T09:30:00Z or 1772357400"
  )

  if @moments.last() is some(previous) {
    if moment <= previous { fail @invalid("the time isn't later than the one before") }
  } else {
    @time_style = times.style_of(cell)
  }

  @moments.push(moment)
}

fn Reader.invalid(self, problem: Str) -> Invalid {
  Invalid { message: "line {@line_number}: {problem}" }
}

pub fn Reader.finish(take self) -> Metrics {
  time_column = take @time_column else fail Invalid { message: "there's no header" }
  if @moments.is_empty() { fail Invalid { message: "there are no samples" } }
  check_regular(@moments, @time_style)
  Metrics { time_column, time_style: @time_style, series: take @series }
}

// Rows may be missing. But times that wander would each have to be stored, which no recipe could
// do in a few kilobytes.
fn check_regular(moments: [Time], style: times.Style) {
  var step = Int.max_value()
  for i in 1..moments.size { step = min(step, moments[i] - moments[i - 1]) }
  for i in 1..moments.size {
    interval = moments[i] - moments[i - 1]
    if interval != step and interval % step != 0 {
      fail Invalid {
        message: "the times aren't regular: some are {step} s apart, but "
          + "{times.text(moments[i], style)} is {interval} s after the one before",
      }
    }
  }
}
