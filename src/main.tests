// These tests run the real main on a simulated machine.
import random
import server/scenarios {
  CommandResult, check_all_or_nothing, check_concurrent, read_file, run_command,
}
import ./commands/histories {
  column_of, drifting_orders, gappy_latency, jobs, march, steady, with_march, with_shop,
  with_steady,
}
import ./commands/requests { Column, Request, csv_of, patchy_rows, row_count, time_of }
import ./calendars { Beat, Unmoved }
import ./charts
import ./days { Kind }
import ./examples { Pace, monday }
import ./rare_events { Clumps }
import ./stats

// Runs a test's commands on a machine that has those files.
pub fn with_files(files: [(Str, [u8])], scene: fn()) {
  scenarios.run(main, autostart: false, files: files, scene: scene)
}

// Returns the cells of a CSV, without its header.
pub fn rows_of(csv: Str) -> List<List<Text>> {
  csv.lines()[1..].map(line => line.split(',').map(cell => "{cell}"))
}

pub fn refusal(exit_code: Int, message: Str) -> CommandResult {
  CommandResult { exit_code, stderr: "recipe: {message}\n" }
}

test "restoring keeps the file's shape" with scenarios {
  with_steady(() => {
    expect run_command("restore r") == CommandResult { stdout: steady }
    expect run_command("pack - -o unix", input: "t,x\r\n60,-1.5\r\n").exit_code == 0
    expect run_command("restore unix").stdout == "t,x\n60,-1.5\n"
  })
}

test "a window includes its start but not its end, and invents nothing" with scenarios {
  with_steady(() => {
    expect run_command("restore r --series load --from 2026-03-02 --to 2026-03-02T00:02").stdout
      == "when,load\n2026-03-02T00:00:00Z,0.25\n"
    expect run_command("restore r --series load --from 2027-01-01").stdout == "when,load\n"
  })
}

test "a window can be counted from now" with scenarios {
  with_steady(() => {
    // The simulated clock starts just after 09:00 on 2027-03-01, which is 365 days on.
    minutes = 364 * 1440 + 9 * 60 - 1
    expect run_command("restore r --series load --from now-365d --to now-{minutes}m").stdout
      == "when,load\n2026-03-01T23:58:00Z,0.25\n2026-03-02T00:00:00Z,0.25\n"
    expect run_command("restore r --series load --from now --to now").stdout == "when,load\n"
    expect run_command("restore r --from now+1s --to now") == refusal(2, "--from is after --to")
    expect run_command("restore r --to now-1y")
      == refusal(2, "--to takes an offset such as now-30d, within the years 0 to 9999, not now-1y")
  })
}

// Keeps a row's time, and only says of each other cell whether it's filled.
fn outline(row: [Text]) -> (Text, List<Bool>) { (row[0], row[1..].map(cell => cell != "")) }

test "any request prints that part of the whole, which has the original's gaps" (
  seed: u32,
  pace: Pace,
  requests: List<Request>,
) with scenarios {
  original = patchy_rows(seed, pace)
  input = "t,hits,load,slow\n" + original.map(row => row.join(",") + "\n").join("")
  with_files([], () => {
    expect run_command("pack - -o r", input).exit_code == 0
    whole = rows_of(run_command("restore r").stdout)
    expect whole.map(row => outline(row))
      == rows_of(csv_of(original, Column.all)).map(row => outline(row))

    for request in requests.first_items(6) {
      from = request.from.map(edge => edge.time(pace)) else times.earliest
      to = request.to.map(edge => edge.time(pace)) else times.latest
      (first, end) = (min(from, to), max(from, to))
      options = request.series.map(column => "--series {column.name}").join(" ")
      inside = whole.filter(row => row[0].to_int() is some(moment) and first <= moment < end)
      expect run_command("restore r --from={first} --to={end} {options}") == CommandResult {
        stdout: csv_of(inside, if request.series.is_empty() { Column.all } else { request.series }),
      }
    }
  })
}

test "a comparison, alone or along with the samples" with scenarios {
  with_steady(() => {
    alone = run_command("compare r in.csv --series load --from 2026-03-02")
    expect alone.exit_code == 0 and alone.stdout.starts_with("load (gauge, 2 samples)\n")
    along = run_command("restore r --series load --from 2026-03-02 --compare in.csv")
    expect along.stderr == alone.stdout and along.stdout.lines().size == 3
  })
}

test "a comparison with other metrics doesn't pass" with scenarios {
  with_steady(() => {
    changed = run_command(
      each("compare r -", "restore r --compare -"),
      input: steady.replace("Z,1,\n", "Z,2,\n"),
    )
    expect changed.exit_code == 1
    expect (changed.stdout + changed.stderr).contains("daily totals: 1 of 2 exact")
    expect run_command("compare r other.csv")
      == refusal(2, "the metrics have no series called up, or not")
  })
}

test "pack says what it found, and the incidents can be listed" with scenarios {
  rows = List.filled_by(500, i => "{60 * i},{Int(i != 200)}\n")
  with_steady(() => {
    packed = run_command("pack - -o up", input: "t,up\n" + rows.join(""))
    expect packed.stderr.lines()[1].words().list() == ["up", "count", "500", "1", "0"]
    expect run_command("incidents up").stdout
      == "series,first,last,samples,min,max\nup,12000,12000,1,0,0\n"
  })
}

test "neither a stray sample nor a gap of up to 24 hours splits an incident" with scenarios {
  // The saved recipe is of the same samples.
  scenarios.run(
    main,
    autostart: false,
    files: [("saved", recipe_files.version2_stray_sample)],
    () => {
      packed = run_command("pack - -o new --error 0 --gauge latency", input: gappy_latency())
      expect packed.stderr.lines()[1].words().list() == ["latency", "gauge", "1,825", "5", "0"]
      recipe = each("new", "saved")
      expect run_command("incidents {recipe}").stdout == """
        series,first,last,samples,min,max
        latency,2026-01-06T14:00:00Z,2026-01-06T14:45:00Z,4,400,430
        latency,2026-01-08T09:00:00Z,2026-01-08T10:00:00Z,4,500,530
        latency,2026-01-11T12:00:00Z,2026-01-12T12:30:00Z,4,600,630
        latency,2026-01-17T12:00:00Z,2026-01-17T12:15:00Z,2,700,710
        latency,2026-01-18T12:30:00Z,2026-01-18T12:45:00Z,2,720,730

        """
      expect run_command("incidents {recipe} --from 2026-01-12T12:30 --to 2026-01-18T00:00").stdout
        == """
          series,first,last,samples,min,max
          latency,2026-01-11T12:00:00Z,2026-01-12T12:30:00Z,4,600,630
          latency,2026-01-17T12:00:00Z,2026-01-17T12:15:00Z,2,700,710

          """
    },
  )
}

test "a sample that's too small to hold doesn't use up the error" with scenarios {
  with_steady(() => {
    expect run_command("pack - -o r --error 0.01", input: "t,x\n0,0.5\n60,1e-30\n").exit_code == 0
  })
}

test "one wild reading doesn't flatten a surge" with scenarios {
  with_steady(() => {
    input = column_of("sessions", monday, 900, examples.sessions)
    expect run_command("pack - -o r {each("--gauge sessions", "")}", input).exit_code == 0
    expect run_command("restore r --from 2026-01-10T14:00:00Z --to 2026-01-10T15:00:00Z").stdout
      == "time,sessions\n1768053600,182\n1768054500,184\n1768055400,181\n1768056300,187\n"
    expect run_command("restore r").stdout.contains(",4294967295\n")
  })
}

test "a sample is wild once it's more than 100 times the median size" with scenarios {
  (last, error) = each((-100_000, "10470"), (-100_001, "587"))
  with_steady(() => {
    input = column_of("balance", monday, 60, [0, -1000, 700, 3000, last])
    packed = run_command("pack - -o r --error 50%", input)
    expect packed.exit_code == 0 and packed.stderr.lines()[1].words().last() == error
  })
}

test "a daily rush at a drifting time is kept exactly, and pack says so" with scenarios {
  with_steady(() => {
    packed = run_command("pack - -o r --error 5", input: drifting_orders())
    expect packed.exit_code == 0 and packed.stderr.contains("orders is kept exactly")
    expect run_command("restore r").stdout == drifting_orders()
  })
}

test "pack says which bound a series misses, if it's too large to keep" with scenarios {
  with_steady(() => {
    packed = run_command("pack - -o r", input: jobs())
    expect packed.exit_code == 0 and packed.stderr.contains("jobs misses the bound")
  })
}

fn expect_close_or_exact(original: metrics.Series, kind: Kind, seed: u32, error: u8) {
  closest = rare_events.imitation_of(original, seed, error, kind)
  is_close = rare_events.keeps_bounds(original, closest, kind)
  rows = List.filled_by(original.moments.size, i => "{original.moments[i]},{original.values[i]}\n")
  with_files([], () => {
    options = "--seed {seed} --error {error}" + if kind is :gauge { " --gauge x" } else { "" }
    packed = run_command("pack - -o r {options}", "t,x\n" + rows.join(""))
    expect packed.exit_code == 0 and not packed.stderr.contains("misses")
    expect packed.stderr.contains("x is kept exactly") == not is_close
    expect rows_of(run_command("restore r").stdout).map(row => row[1])
      == (if is_close { closest } else { original }).values.map(value => "{value}")
  })
}

test "any rare events keep their bounds, or else come back exactly and pack says so" (
  clumps: Clumps,
  seed: u32,
  error: u8,
) with scenarios {
  expect_close_or_exact(clumps.series() else return, :count, seed, error)
}

test "so does any gauge that's mostly 0, where it has 200 nonzero samples" (
  clumps: Clumps,
  sign: rare_events.Sign,
  seed: u32,
  error: u8,
) with scenarios {
  original = rare_events.as_gauge(clumps.series() else return, sign, clumps.luck)
  expect_close_or_exact(original, :gauge, seed, error)
}

test "a gauge that's mostly 0 keeps its hours and its sizes, without being kept exactly"
    with scenarios {
  var rng = random.new(each(1, 2, 3))
  (step, day_count) = each((300, 90), (900, 42))
  rows = List.filled_by(day_count * times.day / step, i => {
    fails_now = 9 <= times.hour_of(i * step) < 17 and rng.chance(0.25)
    "{monday + i * step},{if fails_now { "0.{rng.between(20, 60)}" } else { "0" }}\n"
  })

  with_steady(() => {
    packed = run_command("pack - -o r", input: "time,failure_pct\n" + rows.join(""))
    expect packed.exit_code == 0 and not packed.stderr.contains("recipe:")
    expect rows_of(run_command("incidents r").stdout) == []
    failures = rows_of(run_command("restore r").stdout).filter(row => row[1] != "0.00")
    expect failures.all(row => 9 <= times.hour_of(row[0].to_int() else 0) < 17)
    expect failures.size == rows.count(row => row.contains("."))
    expect stats.mean(failures.map(row => row[1].to_float() else 0.0)).is_near(0.4, 0.03)
  })
}

test "--until moves the history by whole weeks, and cuts nothing off" with scenarios {
  with_march(() => {
    window = "--from 2027-01-07 --to 2027-01-12"
    expect run_command("restore r --until 2027-01-09T08:00 {window} --series orders").stdout == """
      time,orders
      2027-01-07T06:00:00Z,119
      2027-01-08T06:00:00Z,120
      2027-01-09T06:00:00Z,121

      """
    expect run_command("restore r --until 2026-03-21T09:00").stdout == march()
    expect run_command("restore r --until 2026-03-14T09:00 --to 2026-02-25T13:00").stdout
      == "time,latency,orders\n2026-02-25T12:00:00Z,50,\n"
  })
}

test "incidents move with their samples" with scenarios {
  with_march(() => {
    expect run_command("incidents r --until 2027-01-09T09:00:01Z --series latency").stdout == """
      series,first,last,samples,min,max
      latency,2027-01-01T23:00:00Z,2027-01-02T01:00:00Z,3,700,900
      latency,2027-01-15T23:00:00Z,2027-01-16T00:00:00Z,2,600,650

      """
  })
}

test "a moved comparison has the figures of the same samples unmoved" with scenarios {
  with_march(() => {
    options = "--until 2027-01-09T09:00 --series latency --from 2026-12-25 --to 2026-12-27"
    figures = """
      latency (count, 48 samples)
                 mean  std dev  min  median     99%  max  jitter  persistence
      original  96.88   182.69   50   50.00  853.00  900    0.00            -
      restored  96.88   182.69   50   50.00  853.00  900    0.00            -
      incidents: 3 samples, off by at most 0 (0 allowed)
      daily totals: 2 of 2 exact

      """
    expect run_command("compare r m.csv {options}") == CommandResult { stdout: figures }
    expect run_command("restore r --compare m.csv {options}")
      == CommandResult { stdout: run_command("restore r {options}").stdout, stderr: figures }
    expect run_command("compare r m.csv --until {each("0001-01-01", "9999-01-01")}")
      == run_command("compare r m.csv")
    expect run_command("compare r m.csv --until 0001-01-01 --from 9999-01-01")
      == run_command("compare r m.csv --from 9999-01-01")
  })
}

test "each refusal of a move" with scenarios {
  with_march(() => {
    command = each("restore r", "incidents r", "compare r m.csv")
    for text in ["now", "now+2h"] {
      expect run_command("{command} --until {text} --from now-30d --to now") == refusal(
        2,
        "--until takes a fixed time, not {text}, or the charts would jump as the clock moved on",
      )
    }

    expect run_command("{command} --until soon")
      == refusal(2, "--until takes a time such as 2026-03-01T09:30:00Z, not soon")
    for text in ["0000-01-15", "9999-12-26"] {
      expect run_command("{command} --until {text}")
        == refusal(2, "--until would move a sample outside the years 0 to 9999")
    }
  })
}

test "--loop repeats the whole days in both directions" with scenarios {
  with_march(() => {
    window = "--from 2026-12-28 --to 2027-01-19"
    dates = List.filled_by(22, i => {
      if i < 4 { "2026-12-{28 + i}" } else { "2027-01-{(i - 3).zero_pad(2)}" }
    })

    orders = [116, 117, 118] + List.filled_by(16, i => 105 + i) + [107, 108, 109]
    expect run_command("restore r --until 2027-01-09 --loop {window} --series orders").stdout
      == "time,orders\n" + List.filled_by(22, i => "{dates[i]}T06:00:00Z,{orders[i]}\n").join("")
  })
}

test "a loop goes on for centuries, and nothing is smoothed at a seam" with scenarios {
  with_march(() => {
    window = "--from 9000-01-10T22:00 --to 9000-01-11T07:00"
    expect run_command("restore r --loop {window}").stdout == """
      time,latency,orders
      9000-01-10T22:00:00Z,50,
      9000-01-10T23:00:00Z,600,
      9000-01-11T00:00:00Z,900,
      9000-01-11T01:00:00Z,800,
      9000-01-11T02:00:00Z,50,
      9000-01-11T03:00:00Z,50,
      9000-01-11T04:00:00Z,50,
      9000-01-11T05:00:00Z,50,
      9000-01-11T06:00:00Z,50,107

      """
  })
}

test "an incident is listed each time that it's shown, and stops at a seam" with scenarios {
  with_march(() => {
    window = "--from 2026-03-06 --to 2026-04-04"
    expect run_command("incidents r --loop {window} --series latency").stdout == """
      series,first,last,samples,min,max
      latency,2026-03-06T23:00:00Z,2026-03-07T01:00:00Z,3,700,900
      latency,2026-03-20T23:00:00Z,2026-03-20T23:00:00Z,1,600,600
      latency,2026-03-21T00:00:00Z,2026-03-21T01:00:00Z,2,800,900
      latency,2026-04-03T23:00:00Z,2026-04-03T23:00:00Z,1,600,600

      """
  })
}

test "an incident is cut where the years 0 to 9999 end" with scenarios {
  with_march(() => {
    // The first spike is from a Friday to a Saturday, and the year 0 begins on a Saturday.
    window = "--from 0000-01-01 --to 0000-01-02"
    expect run_command("incidents r --loop --until 2026-03-27 --series latency {window}").stdout
        .lines()[1..]
      == ["latency,0000-01-01T00:00:00Z,0000-01-01T01:00:00Z,2,800,900"]

    // So is this one, and the year 9999 ends on a Friday.
    rows = List.filled_by(7 * 24, i => "{i * times.hour},{if 47 <= i <= 48 { 9 } else { 1 }}\n")
    expect run_command("pack - -o week", input: "t,x\n" + rows.join("")).exit_code == 0
    last = times.latest + 1 - times.hour
    expect run_command("incidents week --loop --from 9999-12-31 --to {times.latest}").stdout
      == "series,first,last,samples,min,max\nx,{last},{last},1,9,9\n"
  })
}

test "a looped window is the same whenever it's asked for" with scenarios {
  with_march(() => {
    command = "restore r --until 2027-01-09 --loop"
    first = run_command("{command} --from now-30d --to now").stdout
    expect first.lines().size == 1 + 30 * 24
    scenarios.move_clock(24h * 10)
    expect run_command("{command} --from now-40d --to now-10d").stdout == first
  })
}

test "any move or loop prints what a plain version does, whichever series is picked" (
  seed: u32,
  beat: Beat,
) with scenarios {
  recipe = recipe_files.encode(calendars.drawn_recipe(seed, beat))
  with_files([("r", recipe)], () => {
    unmoved = Unmoved {
      rows: rows_of(run_command("restore r").stdout),
      incidents: rows_of(run_command("incidents r").stdout),
    }

    var rng = random.new(seed)
    for (is_moved, is_loop) in [(true, false), (false, true), (true, true)] {
      // Times are often at a midnight or a second to either side, where the rules turn.
      [goal, start, end] = List.filled_by(3, _ => {
        (rng.below(90) - 45) * times.day + [-1, 0, 1, rng.below(times.day)][rng.below(4)]
      }) else panic("there are three")

      (from, to, name) = (min(start, end), max(start, end), ["a", "b", "c"][rng.below(3)])
      options = "--from={from} --to={to} --series {name}"
        + (if is_moved { " --until={goal}" } else { "" })
        + (if is_loop { " --loop" } else { "" })

      calendar = unmoved.calendar(if is_moved { goal } else { none }, is_loop) else {
        expect run_command("restore r {options}")
          == refusal(2, "--loop needs at least seven whole days of history")
        continue
      }

      (samples, incidents) = calendar.lines(unmoved, name, from, to)
      expect run_command("restore r {options}") == CommandResult { stdout: "t,{name}\n{samples}" }
      expect run_command("incidents r {options}")
        == CommandResult { stdout: "series,first,last,samples,min,max\n{incidents}" }
    }
  })
}

test "each refusal of a loop" with scenarios {
  with_steady(() => {
    window = "--from 2026-03-01 --to 2026-04-01"
    for command in ["restore r", "incidents r"] {
      for edge in ["", "--from 2026-03-01", "--to 2026-04-01"] {
        expect run_command("{command} --loop {edge}")
          == refusal(2, "--loop needs both --from and --to")
      }

      expect run_command("{command} --loop {window}")
        == refusal(2, "--loop needs at least seven whole days of history")
    }

    for command in ["compare r in.csv", "restore r --compare in.csv"] {
      expect run_command("{command} --loop {window}")
        == refusal(2, "a comparison can't take --loop, since the original doesn't repeat")
    }
  })
}

test "--step adds up counts and averages gauges, and leaves out gaps" with scenarios {
  with_shop(() => {
    series = "--series requests --series latency_ms --series drift"
    window = "--from 2026-03-04T08:00:00Z --to 2026-03-04T15:00:00Z"
    expect run_command("restore r --step 1h {series} {window}").stdout == """
      time,requests,latency_ms,drift
      2026-03-04T08:00:00Z,40,20.5,0.1
      2026-03-04T09:00:00Z,530,38.1,-2.2
      2026-03-04T10:00:00Z,330,20.5,0.0
      2026-03-04T11:00:00Z,40,40.5,
      2026-03-04T13:00:00Z,30,20.5,2.1
      2026-03-04T14:00:00Z,40,20.5,0.1

      """
  })
}

test "a step of a day gives a count's totals, in any unit" with scenarios {
  with_shop(() => {
    length = each("1d", "24h", "1440m", "86400s", "01d")
    expect run_command("restore r --step {length} --series orders").stdout == """
      time,orders
      2026-03-02T00:00:00Z,3688
      2026-03-03T00:00:00Z,3672
      2026-03-04T00:00:00Z,3632
      2026-03-05T00:00:00Z,3894
      2026-03-06T00:00:00Z,3846
      2026-03-07T00:00:00Z,3714
      2026-03-08T00:00:00Z,3684
      2026-03-09T00:00:00Z,3849

      """
  })
}

test "a step that's finer than the recording's adds no rows" with scenarios {
  with_shop(() => {
    window = "--from 2026-03-04T10:30:00Z --to 2026-03-04T13:30:00Z"
    expect run_command("restore r --step 10m --series latency_ms {window}").stdout == """
      time,latency_ms
      2026-03-04T10:30:00Z,20.5
      2026-03-04T10:50:00Z,20.5
      2026-03-04T11:20:00Z,20.5
      2026-03-04T11:30:00Z,80.6
      2026-03-04T11:50:00Z,20.5
      2026-03-04T13:00:00Z,20.5
      2026-03-04T13:20:00Z,20.5

      """
    expect run_command("restore r --step 1s") == run_command("restore r")
  })
}

test "steps are moved and looped with their days" with scenarios {
  with_shop(() => {
    window = "--until 2027-01-01 --loop --from 2027-01-03 --to 2027-01-08"
    expect run_command("restore r --step 1d --series orders --series requests {window}").stdout
      == """
        time,orders,requests
        2027-01-03T00:00:00Z,3684,960
        2027-01-04T00:00:00Z,3849,960
        2027-01-05T00:00:00Z,3672,960
        2027-01-06T00:00:00Z,3632,1690
        2027-01-07T00:00:00Z,3894,960

        """
  })
}

test "steps of the largest samples, on each side of 1970" with scenarios {
  rows = List.filled_by(49, i => "{1800 * i - 43_200},100000000000000,999999999999999999\n")
  with_steady(() => {
    input = "time,bytes,level\n" + rows.join("")
    expect run_command("pack - -o big --error 0 --gauge level", input).exit_code == 0
    expect run_command("restore big --step 12h").stdout == """
      time,bytes,level
      -43200,2400000000000000,999999999999999999
      0,2400000000000000,999999999999999999
      43200,100000000000000,999999999999999999

      """
  })
}

test "a window that cuts a step doesn't change its row, or the comparison" with scenarios {
  with_shop(() => {
    options = "--series requests --from 2026-03-04T09:10 --to 2026-03-04T11:10"
    expect run_command("restore r --step 1h --compare m.csv {options}") == CommandResult {
      stdout: "time,requests\n2026-03-04T10:00:00Z,330\n2026-03-04T11:00:00Z,40\n",
      stderr: run_command("restore r --compare m.csv {options}").stderr,
    }
  })
}

const step_lengths: List<Int> =
  List.filled_by(86_400, i => i + 1).filter(length => 86_400 % length == 0)

test "any step prints what a plain version does, in any window, move or loop" (
  seed: u32,
  pace: Pace,
  requests: List<Request>,
) with scenarios {
  input = csv_of(patchy_rows(seed, pace), Column.all)
  with_files([], () => {
    expect run_command("pack - -o r", input).exit_code == 0
    var rng = random.new(seed)
    for request in requests.first_items(6) {
      length = step_lengths[rng.below(step_lengths.size)]
      move = ["", "--until=1970-01-20", "--loop", "--loop --until=1969-12-20"][rng.below(4)]
      from = request.from.map(edge => edge.time(pace)) else time_of(-row_count, pace)
      to = request.to.map(edge => edge.time(pace)) else time_of(2 * row_count, pace)
      (first, end) = (min(from, to), max(from, to))
      options = request.series.map(column => "--series {column.name}").join(" ")
      stepped = run_command("restore r {move} --from={first} --to={end} {options} --step {length}s")

      // A day more on each side has all the samples of any step that the window cuts.
      around = run_command("restore r {move} --from={first - times.day} --to={end + times.day}")
      if around.exit_code != 0 {
        expect stepped == refusal(2, "--loop needs at least seven whole days of history")
        continue
      }

      inside = charts.thinned(rows_of(around.stdout), [true, false, false], length)
        .filter(row => row[0].to_int() is some(start) and first <= start < end)
      expect stepped == CommandResult {
        stdout: csv_of(inside, if request.series.is_empty() { Column.all } else { request.series }),
      }
    }
  })
}

test "each refusal of a step" with scenarios {
  with_steady(() => {
    for text in ["7h", "2d", "0s", "86401s", "1w", "{Int.max_value()}d"] {
      expect run_command("restore r --step {text}")
        == refusal(2, "--step has to divide a day evenly, and {text} doesn't")
    }

    for text in ["", "h", "60", "1H", "1ms", "1.5h", "+1h", "-1h", "1h30m"] {
      expect run_command("restore r --step={text}")
        == refusal(2, "--step takes a whole number and s, m, h or d, as in 1h, not {text}")
    }

    for command in ["pack in.csv -o r", "compare r in.csv", "incidents r"] {
      refused = run_command("{command} --step 1h")
      expect refused.exit_code == 2 and refused.stdout == "" and refused.stderr.contains("--step")
    }
  })
}

test "each refusal" with scenarios {
  with_steady(() => {
    expect run_command("pack in.csv -o in.csv")
      == refusal(2, "the recipe would overwrite the metrics")
    expect read_file("in.csv") == steady
    expect run_command("pack in.csv -o r --error big")
      == refusal(2, "--error takes an amount such as 0.5, 2% or latency=0.5, not big")
    expect run_command("pack - -o r", input: "t,x\n0\n")
      == refusal(2, "line 2: there are fewer cells than in the header")
    expect run_command("restore in.csv") == refusal(2, "in.csv: this isn't a recipe")
    expect run_command("restore r --series x") == refusal(2, "there's no series called x")
    expect run_command("restore r --from 60 --to 0") == refusal(2, "--from is after --to")
    expect run_command("restore r --to soon")
      == refusal(2, "--to takes a time such as 2026-03-01T09:30:00Z, not soon")
    expect run_command("restore nothing") == refusal(3, "\"nothing\": no such file or folder")
  })
}

test "whatever fails, the recipe is the old one or the new one" with scenarios {
  with_steady(() => check_all_or_nothing("pack other.csv -o r", reads: ["restore r"]))
}

table Concurrent | arguments: Str {
  pack           | "pack in.csv -o r"
  repack         | "pack other.csv -o r"
  restore        | "restore r"
}

test "two commands at once act as if one ran after the other" (
  first: Concurrent,
  second: Concurrent,
) with scenarios {
  with_steady(() => check_concurrent(first.arguments, second.arguments, busy: []))
}
