// Drawn requests, and a drawn history of three series to make them of.
import random
import /src/examples { Pace }
import /src/times

pub type Column = hits | load | slow

// A window's edge is at a row or at the midnight before it, or a second to either side.
pub data Edge { row: u16, is_midnight: Bool, offset: Int where -1 <= it <= 1 }

pub data Request { from: Edge?, to: Edge?, series: List<Column> }

pub const row_count = 450

pub fn time_of(row: Int, pace: Pace) -> Int { (row - 100) * pace.step }

pub fn Edge.time(self, pace: Pace) -> Int {
  moment = time_of(Int(@row) * 37 % row_count, pace)
  (if @is_midnight { moment.round_down(times.day) } else { moment }) + @offset
}

// Returns rows in which each series has its own jitter, places and gaps, and one its own step.
pub fn patchy_rows(seed: u32, pace: Pace) -> List<List<Text>> {
  var rng = random.new(seed), is_up = [true, false, true]
  List.filled_by(row_count, row => {
    for edit each in is_up {
      if rng.chance(0.04) { each = not each }
    }

    [
      "{time_of(row, pace)}",
      if is_up[0] { "{500 + rng.below(100)}" } else { "" },
      if is_up[1] { "-{rng.below(10)}.{rng.below(9) + 1}" } else { "" },
      if is_up[2] and row % 3 == 1 { "20.{rng.below(900) + 100}" } else { "" },
    ]
  })
}

// Returns the CSV of those columns, with the rows in which any of them has a sample.
pub fn csv_of(rows: [List<Text>], columns: [Column]) -> Text {
  var text = "t,{columns.map(column => column.name).join(",")}\n"
  for row in rows {
    cells: List<Text> = columns.map(column => row[1 + Int(column)])
    if cells.any(cell => cell != "") { text.add("{row[0]},{cells.join(",")}\n") }
  }

  text
}
