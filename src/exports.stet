// Writes regenerated samples as CSV, in the shape that they were read in.
import csv
import parallel
import ./numbers
import ./recipes { Recipe, Series }
import ./steps { Column }
import ./timelines { Timeline }
import ./times { DayNumber, Time, Window }

// This many days are regenerated side by side, and written before the next are begun.
const days_at_once = 16

// Passes the CSV to `add` in pieces. A moment or a step gets a row if any series has a sample then.
pub fn write_samples<E>(
  recipe: Recipe,
  timeline: Timeline,
  window: Window,
  step: steps.Length?,
  add: fn([u8]) fails E,
) {
  add(csv_row([recipe.time_column] + recipe.series.map(series => series.name)))
  for pass in timeline.passes_in(window) {
    write_rows(recipe, pass.recorded_in(window), pass.shift(), step, add)
  }
}

fn write_rows<E>(
  recipe: Recipe,
  window: Window,
  shift: Int,
  step: steps.Length?,
  add: fn([u8]) fails E,
) {
  var day_numbers: List<DayNumber> =
    recipe.series.flat_map(series => series.days_in(window).map(day => day.number))
  day_numbers.sort()
  day_numbers.dedup()
  for batch in day_numbers.chunks(days_at_once) {
    pieces = parallel.map(batch, number => {
      rows_of(recipe, recipe.series.map(series => column_on(series, number, window, step)), shift)
    })

    for rows in pieces { add(rows) }
  }
}

fn column_on(series: Series, number: DayNumber, window: Window, step: steps.Length?) -> Column {
  if step is some(length) { return steps.column_on(series, number, window, length) }
  samples = series.restore(window.within(Window.of_day(number)))
  Column { moments: samples.moments, values: samples.values }
}

pub fn csv_row(cells: [Text]) -> Text {
  var writer = csv.Writer.for_programs(',', line_ending: :lf)
  writer.write_row(cells)
  writer.take_text()
}

// Merges a column for each series into rows, dated `shift` seconds later.
fn rows_of(recipe: Recipe, columns: [Column], shift: Int) -> List<u8> {
  var output = List<u8>(), clock = times.Writer(recipe.time_style)
  var positions = List.filled(columns.size, 0)
  while next_moment(columns, positions) is some(moment) {
    clock.write(edit output, moment + shift)
    for i, column in columns {
      output.push(',')
      if column.moments.get(positions[i]) == moment {
        numbers.write(edit output, column.values[positions[i]], recipe.series[i].places)
        positions[i] += 1
      }
    }

    output.push('\n')
  }

  output
}

fn next_moment(columns: [Column], positions: [Int]) -> Time? {
  var earliest = Int.max_value()
  for i, column in columns {
    if column.moments.get(positions[i]) is some(moment) { earliest = min(earliest, moment) }
  }

  Time.of(earliest)
}
