fn settled(take counts: List<Int>, high: Count, total: Int) -> List<Int> {
  settle(edit counts, 0, high, total, 0)
  counts
}

test "a small difference is shared in proportion, and leaves zeros alone" {
  expect settled([0, 100, 200, 0], 1000, 330) == [0, 110, 220, 0]
  expect settled([0, 100, 200, 0], 1000, 270) == [0, 90, 180, 0]
}

test "a rare event goes to an empty sample, and isn't piled on another" {
  expect settled([1, 0, 0, 0, 0, 0, 0, 0], 5, 3) == [1, 0, 0, 1, 0, 0, 0, 1]
}

test "a whole day of the largest counts" {
  counts = List.filled(times.day, max_count / 2)
  expect settled(counts, max_count, times.day * max_count) == List.filled(times.day, max_count)
}

test "any total that's possible is met" (pairs: List<(Count, Count)>, luck: u32) {
  var counts: List<Int> = pairs.map(pair => pair.0)
  originals: List<Int> = pairs.map(pair => pair.1)
  low = (counts + originals).min() else 0
  high = (counts + originals).max() else 0
  settle(edit counts, low, high, originals.sum(), luck)
  expect counts.sum() == originals.sum() and counts.all(count => low <= count <= high)
}
