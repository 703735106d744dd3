part of timelines

// Any other day than a whole one is nearest to a day in the last lap or the first.
proof fn nearest_is_in_an_outer_lap(looped: Loop, number: Int, other: Int) {
  spec length = 7 * looped.weeks()
  claim if looped.is_nearest(number, other) {
    number == other
      or (other > looped.last and number > looped.last - length)
      or (other < looped.first and number < looped.first + length)
  }

  prove if looped.could_show(number, other) {
    looped.could_show(other, other) == (looped.first <= other <= looped.last)
      and looped.could_show(number + length, other) == (number + length <= looped.last)
      and looped.could_show(number - length, other) == (number - length >= looped.first)
  }
}

// There's never a tie for the nearest.
pub proof fn shows_one_day(timeline: Timeline, number: Int, one: Int, other: Int) {
  claim if timeline.shows(number, one) and timeline.shows(number, other) { one == other }
}

// The pass that has the moment after another's end begins there.
proof fn passes_meet(timeline: Timeline, earlier: Pass, later: Pass) {
  spec seam = earlier.shown.to
  claim if timeline.has_pass(earlier) and timeline.has_pass(later) {
    if earlier.shown.from < seam <= times.latest and later.shown.has(seam) {
      later.shown.from == seam
    }
  }

  spec eve = seam / times.day - 1
  prove if timeline.has_pass(earlier) and earlier.shown.from < seam <= times.latest {
    timeline.shows(eve, eve - 7 * earlier.weeks)
      and not timeline.shows(eve + 1, eve + 1 - 7 * earlier.weeks)
  }
}
