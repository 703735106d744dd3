// Thins regenerated samples to one cell for each step, such as an hour.
//
// A step always has all of its samples, and a window picks steps by where they start. That's why
// overlapping requests agree, even if one of them begins or ends inside a step.
import ./days { Kind }
import ./numbers { Value }
import ./recipes { Samples, Series }
import ./times { DayNumber, Time, Window }

// A step's length in seconds. No step crosses a midnight, and so none crosses a seam.
pub type Length = Int where 1 <= it <= times.day and times.day % it == 0

// A series' cells and their dates. A count's sum can be too long to be a Value.
pub data Column { moments: List<Time> = [], values: List<Int> = [] }

// Returns the cells of that day's steps that start in the window.
pub fn column_on(series: Series, number: DayNumber, window: Window, length: Length) -> Column {
  thin(series.restore(Window.of_day(number)), series.layout.kind, window, length)
}

// Returns a cell for each step that has samples and starts in the window.
fn thin(samples: Samples, kind: Kind, window: Window, length: Length) -> Column {
  var column = Column {}, first = 0
  while first < samples.moments.size {
    start = samples.moments[first].round_down(length)
    rest = samples.moments[first..]
    end = first + (rest.find_where(moment => moment >= start + length) else rest.size)
    if window.from <= start < window.to {
      column.moments.push(start)
      column.values.push(cell_of(kind, samples.values[first..end]))
    }

    first = end
  }

  column
}

// A day of the largest counts fits in an Int, but the sum of ten gauges may not.
fn cell_of(kind: Kind, values: [Value]) -> Int {
  require not values.is_empty()

  match kind {
    :count => values.sum()
    :gauge => Int(values.sum(value => i128(value)).div_round(values.size, :half_up) else never)
  }
}
