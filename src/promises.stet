// The rules in NOTES.md, as proofs about what `restore` returns. Nothing here runs, and nothing is
// said of a call that panics. `decode` only gives sound series.
import ./recipes { Series }
import ./times { Time, Window }

// Rule 1. Two windows agree on each moment that they share: on whether it has a sample, on its
// value, and on whether it's an incident's.
pub proof fn overlapping_requests_agree(
  series: Series,
  first: Window,
  second: Window,
  moment: Time,
) {
  require series.is_sound(), first.has(moment), second.has(moment)
  claim if series.restore(first) returns one {
    if series.restore(second) returns other { one.at(moment) == other.at(moment) }
  }
}

// A window has no moment twice or out of order, and none from outside it.
pub proof fn a_request_keeps_to_its_window(series: Series, window: Window) {
  require series.is_sound()
  claim if series.restore(window) returns restored {
    restored.is_in_order() and every moment in restored.moments { window.has(moment) }
  }
}

// Rule 3, for any recipe that decodes. Values are whole numbers by their type.
pub proof fn counts_are_never_negative(series: Series, window: Window) {
  require series.is_sound(), series.layout.kind is :count
  claim if series.restore(window) returns restored {
    every value in restored.values { value >= 0 }
  }
}
