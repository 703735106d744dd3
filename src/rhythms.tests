import random

// Fits a rhythm to that many events in each minute, with the same exposure in all.
fn fitted(events: fn(Int) -> Int) -> List<(Int, Int)> {
  minutes = List.filled_by(minutes_per_day, i => Tally { events: F64(events(i)), exposure: 1.0 })
  fit(minutes).pieces.map(piece => (Int(piece.start), Int(piece.weight)))
}

test "a few events count for their whole hour" {
  expect fitted(minute => Int([70, 610, 630, 650].has(minute)))
    == [(0, 0), (60, 32), (120, 0), (600, 96), (660, 0)]
  expect fitted(_ => 0) == []
}

test "many events show where in an hour they start and end" {
  expect fitted(minute => if 610 <= minute < 625 { 9 } else { 0 }) == [(0, 0), (610, 32), (625, 0)]
}

test "a slight change within a busy hour isn't worth a piece" {
  expect fitted(minute => 1_000_000 + 100 * (minute % 60)) == [(0, 32)]
}

test "a piece has the moments from its start, even before 1970" {
  rhythm = Rhythm { pieces: [Piece { start: 1, weight: 5 }, Piece { start: 1439, weight: 7 }] }
  midnight = each(-times.day, 0)
  expect rhythm.at([59, 60, 86_339, 86_340].map(second => midnight + second))
    == [0.0, 5.0, 5.0, 7.0]
}

test "days that differ only by chance or by their totals share a rhythm" {
  var rng = random.new(each(0..5))
  week = fit_week(List.filled_by(7, weekday => List.filled_by(minutes_per_day, _ => Tally {
    events: F64(Int(rng.chance(0.01 * F64(weekday)))),
    exposure: F64(weekday),
  })))

  expect week.all(rhythm => rhythm == week[0])
}

test "an hour that had an event keeps a weight, however busy the others were" {
  expect fitted(minute => if minute < 60 { 100_000_000_000_000 } else { Int(minute == 90) })
    == [(0, 4_000_000_000), (60, 1), (120, 0)]
}
