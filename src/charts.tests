// A plain version of --step, which works on the text that's printed without it. It shares no
// arithmetic with steps.stet.
import ./examples { number }
import ./numbers

fn start_of_step(row: [Text], length: Int) -> Int {
  moment = number(row[0])
  moment - moment.floor_mod(86_400) % length
}

fn average(cells: [Text]) -> Text {
  total = cells.sum(cell => number(cell.replace(".", "")))
  size = total.abs() / cells.size + Int(2 * (total.abs() % cells.size) >= cells.size)
  numbers.text(total.sign() * size, cells[0].cut('.').1?.size else 0)
}

// `rows` have Unix times, and `is_count` has an item for each of their other columns.
pub fn thinned(rows: [List<Text>], is_count: [Bool], length: Int) -> List<List<Text>> {
  var result = List<List<Text>>()
  for start, group in rows.group_by(row => start_of_step(row, length)) {
    var line: List<Text> = ["{start}"]
    for i, is_added in is_count {
      cells = group.map(row => row[1 + i]).filter(cell => cell != "")
      line.push(
        if cells.is_empty() {
          ""
        } else if is_added {
          "{cells.sum(cell => number(cell))}"
        } else {
          average(cells)
        }
      )
    }

    result.push(line)
  }

  result
}
