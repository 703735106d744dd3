// Nudges a day's regenerated counts until they add up to the day's real total.
import ./times

// With a sample in every second, a day of the largest counts still fits in an Int.
pub const max_count = 100_000_000_000_000

pub type Count = Int where 0 <= it <= max_count

// Changes the counts so that they add up to `total`, and keeps each from `low` to `high`. `luck`
// picks which of them get the odd units.
pub fn settle(edit counts: [Int], low: Count, high: Count, total: Int, luck: u32) {
  require counts.size <= times.day, counts.all(count => low <= count <= high)
  require counts.size * low <= total <= counts.size * high
  claim counts.sum() == total
  claim counts.size == old counts.size
  claim every count in counts { low <= count <= high }

  // First each count moves in proportion to its distance from the nearer limit, which keeps quiet
  // hours quiet and the peaks in shape. Where events are rare, any sample may gain one.
  is_rising = counts.sum() < total
  spare = Int(is_rising and total < counts.size)
  gentle = counts.map(count => min(count - low + spare, high - count))
  shift(edit counts, gentle, is_rising, min((total - counts.sum()).abs(), gentle.sum()), luck)

  // If that wasn't enough, they use all the room that they have.
  left = (total - counts.sum()).abs()
  if left > 0 {
    rooms = counts.map(count => if is_rising { high - count } else { count - low })
    shift(edit counts, rooms, is_rising, left, luck)
  }
}

// Moves the counts up or down by `amount` in all, in proportion to their rooms.
fn shift(edit counts: [Int], rooms: [Int], is_rising: Bool, amount: Int, luck: u32) {
  require rooms.size == counts.size, rooms.all(room => room >= 0), 0 <= amount <= rooms.sum()
  claim counts.size == old counts.size
  claim counts.sum() == (old counts).sum() + if is_rising { amount } else { -amount }
  claim every i in 0..counts.size {
    0
      <= (if is_rising { counts[i] - (old counts)[i] } else { (old counts)[i] - counts[i] })
      <= rooms[i]
  }

  if amount == 0 { return }
  whole = rooms.sum()
  start = Int((i128(whole) * luck) / (1 << 32))
  var carry = start
  spec var moved = 0
  for i, room in rooms {
    invariant 0 <= carry < whole and moved * whole + carry == amount * rooms[..i].sum() + start
    invariant counts.sum() == (old counts).sum() + if is_rising { moved } else { -moved }
    invariant every k in i..counts.size { counts[k] == (old counts)[k] }
    invariant every k in 0..i {
      0
        <= (if is_rising { counts[k] - (old counts)[k] } else { (old counts)[k] - counts[k] })
        <= rooms[k]
    }

    due = i128(amount) * room + carry
    share = Int(due / whole)
    carry = Int(due - i128(share) * whole)
    counts[i] += if is_rising { share } else { -share }
    spec moved += share
  }
}
