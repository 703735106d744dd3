import ./times { day, hour }

// Samples at 01:00, 05:00 and so on, six in a day.
const grid = Grid { step: 4 * hour, phase: hour }

fn recorded(kind: Kind, values: [Value], is_incident: [Bool], usual: Range) -> Day {
  layout = Layout { kind, grid, error: 10, range: rounding.range_of(values), usual }
  record(layout, List.filled_by(values.size, slot => grid.moment(slot)), values, is_incident)
}

test "a day keeps where its samples were, even before 1970" {
  moments: List<Time> = [5 * hour - day, 9 * hour - day, 17 * hour - day]
  range = Range { low: 0, high: 100 }
  layout = Layout { kind: :gauge, grid, error: 10, range, usual: range }
  kept = record(layout, moments, [1, 90, 3], [false, true, false])
  expect kept.stretches.map(stretch => stretch.content)
    == [:missing, :ordinary, :incident, :missing, :ordinary, :missing]
  expect kept.number == -1 and kept.incidents == [84]
  expect kept.samples(grid) == (moments, [false, true, false])
}

test "any samples on the grid come back at their moments, and are counted in their hours" (
  legs: List<(u8, u8, Bool)>,
) {
  seconds = Grid { step: 1, phase: 0 }
  var moments: List<Time> = [3000], is_incident: List<Bool> = [false]

  // Any more could run into the next day, which has its own record.
  for (wait, count, flag) in legs.first_items(200) {
    for _ in 0..count % 8 {
      moments.push(moments[moments.size - 1] + Int(wait) % 50 + 1)
      is_incident.push(flag)
    }
  }

  range = Range { low: 0, high: 0 }
  layout = Layout { kind: :gauge, grid: seconds, error: 0, range, usual: range }
  kept = record(layout, moments, List.filled(moments.size, 0), is_incident)
  expect kept.samples(seconds) == (moments, is_incident)
  for hours in 0..24 {
    expect kept.ordinary_in(hours, seconds)
      == List
        .filled_by(moments.size, i => Int(not is_incident[i] and moments[i] / hour == hours))
        .sum()
  }
}

test "a step that doesn't divide a day gives days of different sizes" {
  uneven = Grid { step: 7 * hour, phase: 0 }
  expect List.filled_by(4, number => uneven.slot_count(number)) == [4, 3, 4, 3]
}

test "a count's incidents are rounded fully if the other samples can make up for it" {
  kept = recorded(:count, [1000, 5, 1100], [false, true, false], Range { low: 900, high: 1100 })
  expect kept.incidents == [5] and kept.halvings == 0 and kept.aggregate == :total(2105)
}

test "and more finely if they can't" {
  kept = recorded(:count, [0, 50, 80], [false, true, true], Range { low: 0, high: 0 })
  expect kept.incidents.sum() == 130 and kept.halvings > 0
  expect recorded(:count, [50, 7], [true, true], Range { low: 0, high: 9 }).incidents.sum() == 57
}

test "a quiet hour has no room for what rounding takes off an incident" {
  var layout = Layout {
    kind: :count,
    grid,
    error: 1,
    range: Range { low: 0, high: 1000 },
    usual: Range { low: 0, high: 100 },
  }

  moments: List<Time> = [hour, 5 * hour, 9 * hour]
  expect record(layout, moments, [0, 100, 901], [false, false, true]).incidents == [900]
  layout.is_quiet[1] = true
  expect record(layout, moments, [0, 100, 901], [false, false, true]).incidents == [901]
}
