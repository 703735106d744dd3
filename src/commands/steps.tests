// `restore --step`.
import random
import server/scenarios { CommandResult, run_command }
import ./histories { with_shop, with_steady }
import ./requests { Column, Request, csv_of, patchy_rows, row_count, time_of }
import /src/charts
import /src/examples { Pace }
import /src/main { refusal, rows_of, with_files }
import /src/times

test "--step adds up counts and averages gauges, and leaves out gaps" with scenarios {
  with_shop(() => {
    series = "--series requests --series latency_ms --series drift"
    window = "--from 2026-03-04T08:00:00Z --to 2026-03-04T15:00:00Z"
    expect run_command("restore r --step 1h {series} {window}").stdout == """
      time,requests,latency_ms,drift
      2026-03-04T08:00:00Z,40,20.5,0.1
      2026-03-04T09:00:00Z,530,38.1,-2.2
      2026-03-04T10:00:00Z,330,20.5,0.0
      2026-03-04T11:00:00Z,40,40.5,
      2026-03-04T13:00:00Z,30,20.5,2.1
      2026-03-04T14:00:00Z,40,20.5,0.1

      """
  })
}

test "a step of a day gives a count's totals, in any unit" with scenarios {
  with_shop(() => {
    length = each("1d", "24h", "1440m", "86400s", "01d")
    expect run_command("restore r --step {length} --series orders").stdout == """
      time,orders
      2026-03-02T00:00:00Z,3688
      2026-03-03T00:00:00Z,3672
      2026-03-04T00:00:00Z,3632
      2026-03-05T00:00:00Z,3894
      2026-03-06T00:00:00Z,3846
      2026-03-07T00:00:00Z,3714
      2026-03-08T00:00:00Z,3684
      2026-03-09T00:00:00Z,3849

      """
  })
}

test "a step that's finer than the recording's adds no rows" with scenarios {
  with_shop(() => {
    window = "--from 2026-03-04T10:30:00Z --to 2026-03-04T13:30:00Z"
    expect run_command("restore r --step 10m --series latency_ms {window}").stdout == """
      time,latency_ms
      2026-03-04T10:30:00Z,20.5
      2026-03-04T10:50:00Z,20.5
      2026-03-04T11:20:00Z,20.5
      2026-03-04T11:30:00Z,80.6
      2026-03-04T11:50:00Z,20.5
      2026-03-04T13:00:00Z,20.5
      2026-03-04T13:20:00Z,20.5

      """
    expect run_command("restore r --step 1s") == run_command("restore r")
  })
}

test "steps are moved and looped with their days" with scenarios {
  with_shop(() => {
    window = "--until 2027-01-01 --loop --from 2027-01-03 --to 2027-01-08"
    expect run_command("restore r --step 1d --series orders --series requests {window}").stdout
      == """
        time,orders,requests
        2027-01-03T00:00:00Z,3684,960
        2027-01-04T00:00:00Z,3849,960
        2027-01-05T00:00:00Z,3672,960
        2027-01-06T00:00:00Z,3632,1690
        2027-01-07T00:00:00Z,3894,960

        """
  })
}

test "steps of the largest samples, on each side of 1970" with scenarios {
  rows = List.filled_by(49, i => "{1800 * i - 43_200},100000000000000,999999999999999999\n")
  with_steady(() => {
    input = "time,bytes,level\n" + rows.join("")
    expect run_command("pack - -o big --error 0 --gauge level", input).exit_code == 0
    expect run_command("restore big --step 12h").stdout == """
      time,bytes,level
      -43200,2400000000000000,999999999999999999
      0,2400000000000000,999999999999999999
      43200,100000000000000,999999999999999999

      """
  })
}

test "a window that cuts a step doesn't change its row, or the comparison" with scenarios {
  with_shop(() => {
    options = "--series requests --from 2026-03-04T09:10 --to 2026-03-04T11:10"
    expect run_command("restore r --step 1h --compare m.csv {options}") == CommandResult {
      stdout: "time,requests\n2026-03-04T10:00:00Z,330\n2026-03-04T11:00:00Z,40\n",
      stderr: run_command("restore r --compare m.csv {options}").stderr,
    }
  })
}

const step_lengths: List<Int> =
  List.filled_by(86_400, i => i + 1).filter(length => 86_400 % length == 0)

test "any step prints what a plain version does, in any window, move or loop" (
  seed: u32,
  pace: Pace,
  requests: List<Request>,
) with scenarios {
  input = csv_of(patchy_rows(seed, pace), Column.all)
  with_files([], () => {
    expect run_command("pack - -o r", input).exit_code == 0
    var rng = random.new(seed)
    for request in requests.first_items(6) {
      length = step_lengths[rng.below(step_lengths.size)]
      move = ["", "--until=1970-01-20", "--loop", "--loop --until=1969-12-20"][rng.below(4)]
      from = request.from.map(edge => edge.time(pace)) else time_of(-row_count, pace)
      to = request.to.map(edge => edge.time(pace)) else time_of(2 * row_count, pace)
      (first, end) = (min(from, to), max(from, to))
      options = request.series.map(column => "--series {column.name}").join(" ")
      stepped = run_command("restore r {move} --from={first} --to={end} {options} --step {length}s")

      // A day more on each side has all the samples of any step that the window cuts.
      around = run_command("restore r {move} --from={first - times.day} --to={end + times.day}")
      if around.exit_code != 0 {
        expect stepped == refusal(2, "--loop needs at least seven whole days of history")
        continue
      }

      inside = charts.thinned(rows_of(around.stdout), [true, false, false], length)
        .filter(row => row[0].to_int() is some(start) and first <= start < end)
      expect stepped == CommandResult {
        stdout: csv_of(inside, if request.series.is_empty() { Column.all } else { request.series }),
      }
    }
  })
}

test "each refusal of a step" with scenarios {
  with_steady(() => {
    for text in ["7h", "2d", "0s", "86401s", "1w", "{Int.max_value()}d"] {
      expect run_command("restore r --step {text}")
        == refusal(2, "--step has to divide a day evenly, and {text} doesn't")
    }

    for text in ["", "h", "60", "1H", "1ms", "1.5h", "+1h", "-1h", "1h30m"] {
      expect run_command("restore r --step={text}")
        == refusal(2, "--step takes a whole number and s, m, h or d, as in 1h, not {text}")
    }

    for command in ["pack in.csv -o r", "compare r in.csv", "incidents r"] {
      refused = run_command("{command} --step 1h")
      expect refused.exit_code == 2 and refused.stdout == "" and refused.stderr.contains("--step")
    }
  })
}
