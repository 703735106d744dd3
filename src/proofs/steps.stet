part of steps

// A day's first step starts at its midnight.
pub proof fn starts_on_its_day(moment: Int, number: Int, length: Length) {
  require times.is_on_day(moment, number)
  claim number * times.day <= moment - moment.floor_mod(length) <= moment
}

// The samples settle a step's cell, and whether it has one.
pub proof fn cell_is_settled(
  one: Column,
  other: Column,
  samples: Samples,
  kind: Kind,
  first: Window,
  second: Window,
  length: Length,
  start: Time,
) {
  require samples.is_in_order(), second.has(start)
  require one.is_from(samples, kind, first, length)
  require other.is_from(samples, kind, second, length),
    other.covers(samples.moments, second, length)
  claim if one.at(start) is some(cell) { other.at(start) == cell }

  if one.moments.find_where(each => each == start) is some(i) {
    // The step has a sample: the first one that isn't before its start.
    times.count_below(samples.moments, start)
    spec values = values_between(samples, start, start + length)
    prove is_cell_of(one.values[i], kind, values)
    spec moment = samples.moments[samples.moments.count(each => each < start)]
    prove start <= moment < start + length
    if other.moments.find_where(each => each == start) is some(j) {
      prove is_cell_of(other.values[j], kind, values)
    }
  }
}
