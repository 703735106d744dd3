// Thins regenerated samples to one cell for each step, such as an hour.
//
// A step always has all of its samples, and a window picks steps by where they start. That's why
// overlapping requests agree, even if one of them begins or ends inside a step.
part proofs/steps

import ./days { Kind }
import ./numbers { Value }
import ./recipes { Samples, Series }
import ./times { DayNumber, Time, Window }

// A step's length in seconds. No step crosses a midnight, and so none crosses a seam.
pub type Length = Int where 1 <= it <= times.day and times.day % it == 0

// A series' cells and their dates. A count's sum can be too long to be a Value.
pub data Column { moments: List<Time> = [], values: List<Int> = [] }

pub spec fn Column.at(self, moment: Int) -> Int? {
  @values.get(try @moments.find_where(each => each == moment))
}

// The values of the samples from `start` up to `end`, if the samples are in order.
pub spec fn values_between(samples: Samples, start: Int, end: Int) -> [Value] {
  first = samples.moments.count(moment => moment < start)
  after = samples.moments.count(moment => moment < end)
  if first <= after <= samples.values.size { samples.values[first..after] } else { [] }
}

// Whether it's a count's sum, or the nearest to a gauge's average, with halves away from zero.
spec fn is_cell_of(cell: Int, kind: Kind, values: [Value]) -> Bool {
  (total, size) = (values.sum(), values.size)
  miss = 2 * (cell * size - total)
  size > 0 and match kind {
    :count => cell == total
    :gauge => if total >= 0 { -size < miss <= size } else { -size <= miss < size }
  }
}

// Whether each cell is dated at the start of a step in the window, and has all of its samples.
spec fn Column.is_from(self, samples: Samples, kind: Kind, window: Window, length: Length) -> Bool {
  @values.size == @moments.size and times.is_rising(@moments) and every i, start in @moments {
    window.has(start)
      and start % length == 0
      and is_cell_of(@values[i], kind, values_between(samples, start, start + length))
  }
}

// Whether there's a cell for each of those moments whose step starts in the window.
spec fn Column.covers(self, moments: [Time], window: Window, length: Length) -> Bool {
  every moment in moments {
    start = moment - moment.floor_mod(length)
    if window.has(start) { @moments.has(start) }
  }
}

// Returns the cells of that day's steps that start in the window.
pub fn column_on(series: Series, number: DayNumber, window: Window, length: Length) -> Column {
  thin(series.restore(Window.of_day(number)), series.layout.kind, window, length)
}

// Returns a cell for each step that has samples and starts in the window.
fn thin(samples: Samples, kind: Kind, window: Window, length: Length) -> Column {
  claim if samples.is_in_order() { result.is_from(samples, kind, window, length) }
  claim if samples.is_in_order() { result.covers(samples.moments, window, length) }

  spec is_all_shown = every moment in samples.moments {
    window.has(moment - moment.floor_mod(length))
  }

  claim if samples.is_in_order() and kind is :count and is_all_shown {
    result.values.sum() == samples.values.sum()
  }

  var column = Column {}, first = 0
  while first < samples.moments.size {
    invariant 0 <= first <= samples.moments.size
    invariant if samples.is_in_order() { column.is_from(samples, kind, window, length) }
    invariant if samples.is_in_order() { column.covers(samples.moments[..first], window, length) }
    invariant if samples.is_in_order() and kind is :count and is_all_shown {
      column.values.sum() == samples.values[..first].sum()
    }

    // The next sample's step is after all that are done.
    invariant if samples.is_in_order() and samples.moments.get(first) is some(next) {
      every done in samples.moments[..first] { done < next - next.floor_mod(length) }
        and every done in column.moments { done < next - next.floor_mod(length) }
    }

    start = samples.moments[first].round_down(length)
    rest = samples.moments[first..]
    end = first + (rest.find_where(moment => moment >= start + length) else rest.size)
    prove start == samples.moments[first] - samples.moments[first].floor_mod(length)
    prove if samples.is_in_order() {
      values_between(samples, start, start + length) == samples.values[first..end]
    } by {
      times.count_below(samples.moments, start)
      times.count_below(samples.moments, start + length)
    }

    prove every moment in samples.moments {
      (moment < start + length) == (moment - moment.floor_mod(length) <= start)
        and (moment < start) == (moment - moment.floor_mod(length) < start)
    }

    if window.from <= start < window.to {
      column.moments.push(start)
      column.values.push(cell_of(kind, samples.values[first..end]))
    }

    first = end
  }

  column
}

// A day of the largest counts fits in an Int, but the sum of ten gauges may not.
fn cell_of(kind: Kind, values: [Value]) -> Int {
  require not values.is_empty()
  claim is_cell_of(result, kind, values)

  match kind {
    :count => values.sum()
    :gauge => Int(values.sum(value => i128(value)).div_round(values.size, :half_up) else never)
  }
}
