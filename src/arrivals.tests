import ./rhythms { Piece }
import ./stats
import ./totals

// The afternoon is three times as busy as the morning, and nothing happens before 08:00.
fn office(seed: u32) -> Arrivals {
  pieces: List<Piece> = [Piece { start: 480, weight: 1 }, Piece { start: 960, weight: 3 }]
  Arrivals { seed, seasons: [Season { first_day: 0, week: List.filled(7, Rhythm { pieces }) }] }
}

fn scattered(total: Int, high: Count, seed: u32 = 1, day: Int = 0) -> List<F64> {
  moments = List.filled_by(1440, minute => day * times.day + 60 * minute)
  office(seed).scatter(Allotment { moments, events: total }, high)
}

test "all the events are placed, and only where there's weight and room" (seed: u32, size: u8) {
  (total, high) = (3 * Int(size), each(1, 2, 9))
  counts = scattered(total, high, seed)
  expect math.sum(counts[..480]) == 0.0 and counts.all(count => count <= F64(high))

  // If the afternoon's share doesn't fit in it, the tries can run out, and leave a few to settling.
  if 3 * total <= 4 * 480 * high {
    expect math.sum(counts) == F64(total)
  } else {
    expect 0.95 * F64(total) <= math.sum(counts) <= F64(total)
  }
}

test "an overfull afternoon can leave an event to settling" {
  expect math.sum(scattered(762, 1, seed: 6)) == 761.0
}

test "each seed and each day has its own events" {
  expect scattered(50, 9, seed: 2) != scattered(50, 9)
    and scattered(50, 9, day: -1) != scattered(50, 9)
}

test "a sample's variance is its rate, however high that is" {
  rate = each(3, 30, 3_000_000_000)
  afternoon = scattered(640 * rate, totals.max_count)[960..]
  expect stats.mean(afternoon).is_near(F64(rate), 0.2 * F64(rate).sqrt())
  expect (stats.deviation(afternoon).powi(2) / F64(rate)).is_near(1.0, 0.2)
}

test "samples that hold just one event still get their share" {
  expect math.sum(scattered(560, 1)[960..]).is_near(420.0, 20.0)
}

test "a total that doesn't fit is left to settling" { expect math.sum(scattered(1000, 1)) <= 960.0 }
