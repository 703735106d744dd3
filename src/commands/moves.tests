// `--until` and `--loop`.
import random
import server/scenarios { CommandResult, run_command }
import ./histories { march, with_march, with_steady }
import /src/calendars { Beat, Unmoved }
import /src/main { refusal, rows_of, with_files }
import /src/recipe_files
import /src/times

test "--until moves the history by whole weeks, and cuts nothing off" with scenarios {
  with_march(() => {
    window = "--from 2027-01-07 --to 2027-01-12"
    expect run_command("restore r --until 2027-01-09T08:00 {window} --series orders").stdout == """
      time,orders
      2027-01-07T06:00:00Z,119
      2027-01-08T06:00:00Z,120
      2027-01-09T06:00:00Z,121

      """
    expect run_command("restore r --until 2026-03-21T09:00").stdout == march()
    expect run_command("restore r --until 2026-03-14T09:00 --to 2026-02-25T13:00").stdout
      == "time,latency,orders\n2026-02-25T12:00:00Z,50,\n"
  })
}

test "incidents move with their samples" with scenarios {
  with_march(() => {
    expect run_command("incidents r --until 2027-01-09T09:00:01Z --series latency").stdout == """
      series,first,last,samples,min,max
      latency,2027-01-01T23:00:00Z,2027-01-02T01:00:00Z,3,700,900
      latency,2027-01-15T23:00:00Z,2027-01-16T00:00:00Z,2,600,650

      """
  })
}

test "a moved comparison has the figures of the same samples unmoved" with scenarios {
  with_march(() => {
    options = "--until 2027-01-09T09:00 --series latency --from 2026-12-25 --to 2026-12-27"
    figures = """
      latency (count, 48 samples)
                 mean  std dev  min  median     99%  max  jitter  persistence
      original  96.88   182.69   50   50.00  853.00  900    0.00            -
      restored  96.88   182.69   50   50.00  853.00  900    0.00            -
      incidents: 3 samples, off by at most 0 (0 allowed)
      daily totals: 2 of 2 exact

      """
    expect run_command("compare r m.csv {options}") == CommandResult { stdout: figures }
    expect run_command("restore r --compare m.csv {options}")
      == CommandResult { stdout: run_command("restore r {options}").stdout, stderr: figures }
    expect run_command("compare r m.csv --until {each("0001-01-01", "9999-01-01")}")
      == run_command("compare r m.csv")
    expect run_command("compare r m.csv --until 0001-01-01 --from 9999-01-01")
      == run_command("compare r m.csv --from 9999-01-01")
  })
}

test "each refusal of a move" with scenarios {
  with_march(() => {
    command = each("restore r", "incidents r", "compare r m.csv")
    for text in ["now", "now+2h"] {
      expect run_command("{command} --until {text} --from now-30d --to now") == refusal(
        2,
        "--until takes a fixed time, not {text}, or the charts would jump as the clock moved on",
      )
    }

    expect run_command("{command} --until soon")
      == refusal(2, "--until takes a time such as 2026-03-01T09:30:00Z, not soon")
    for text in ["0000-01-15", "9999-12-26"] {
      expect run_command("{command} --until {text}")
        == refusal(2, "--until would move a sample outside the years 0 to 9999")
    }
  })
}

test "--loop repeats the whole days in both directions" with scenarios {
  with_march(() => {
    window = "--from 2026-12-28 --to 2027-01-19"
    dates = List.filled_by(22, i => {
      if i < 4 { "2026-12-{28 + i}" } else { "2027-01-{(i - 3).zero_pad(2)}" }
    })

    orders = [116, 117, 118] + List.filled_by(16, i => 105 + i) + [107, 108, 109]
    expect run_command("restore r --until 2027-01-09 --loop {window} --series orders").stdout
      == "time,orders\n" + List.filled_by(22, i => "{dates[i]}T06:00:00Z,{orders[i]}\n").join("")
  })
}

test "a loop goes on for centuries, and nothing is smoothed at a seam" with scenarios {
  with_march(() => {
    window = "--from 9000-01-10T22:00 --to 9000-01-11T07:00"
    expect run_command("restore r --loop {window}").stdout == """
      time,latency,orders
      9000-01-10T22:00:00Z,50,
      9000-01-10T23:00:00Z,600,
      9000-01-11T00:00:00Z,900,
      9000-01-11T01:00:00Z,800,
      9000-01-11T02:00:00Z,50,
      9000-01-11T03:00:00Z,50,
      9000-01-11T04:00:00Z,50,
      9000-01-11T05:00:00Z,50,
      9000-01-11T06:00:00Z,50,107

      """
  })
}

test "an incident is listed each time that it's shown, and stops at a seam" with scenarios {
  with_march(() => {
    window = "--from 2026-03-06 --to 2026-04-04"
    expect run_command("incidents r --loop {window} --series latency").stdout == """
      series,first,last,samples,min,max
      latency,2026-03-06T23:00:00Z,2026-03-07T01:00:00Z,3,700,900
      latency,2026-03-20T23:00:00Z,2026-03-20T23:00:00Z,1,600,600
      latency,2026-03-21T00:00:00Z,2026-03-21T01:00:00Z,2,800,900
      latency,2026-04-03T23:00:00Z,2026-04-03T23:00:00Z,1,600,600

      """
  })
}

test "an incident is cut where the years 0 to 9999 end" with scenarios {
  with_march(() => {
    // The first spike is from a Friday to a Saturday, and the year 0 begins on a Saturday.
    window = "--from 0000-01-01 --to 0000-01-02"
    expect run_command("incidents r --loop --until 2026-03-27 --series latency {window}").stdout
        .lines()[1..]
      == ["latency,0000-01-01T00:00:00Z,0000-01-01T01:00:00Z,2,800,900"]

    // So is this one, and the year 9999 ends on a Friday.
    rows = List.filled_by(7 * 24, i => "{i * times.hour},{if 47 <= i <= 48 { 9 } else { 1 }}\n")
    expect run_command("pack - -o week", input: "t,x\n" + rows.join("")).exit_code == 0
    last = times.latest + 1 - times.hour
    expect run_command("incidents week --loop --from 9999-12-31 --to {times.latest}").stdout
      == "series,first,last,samples,min,max\nx,{last},{last},1,9,9\n"
  })
}

test "a looped window is the same whenever it's asked for" with scenarios {
  with_march(() => {
    command = "restore r --until 2027-01-09 --loop"
    first = run_command("{command} --from now-30d --to now").stdout
    expect first.lines().size == 1 + 30 * 24
    scenarios.move_clock(24h * 10)
    expect run_command("{command} --from now-40d --to now-10d").stdout == first
  })
}

test "any move or loop prints what a plain version does, whichever series is picked" (
  seed: u32,
  beat: Beat,
) with scenarios {
  recipe = recipe_files.encode(calendars.drawn_recipe(seed, beat))
  with_files([("r", recipe)], () => {
    unmoved = Unmoved {
      rows: rows_of(run_command("restore r").stdout),
      incidents: rows_of(run_command("incidents r").stdout),
    }

    var rng = random.new(seed)
    for (is_moved, is_loop) in [(true, false), (false, true), (true, true)] {
      // Times are often at a midnight or a second to either side, where the rules turn.
      [goal, start, end] = List.filled_by(3, _ => {
        (rng.below(90) - 45) * times.day + [-1, 0, 1, rng.below(times.day)][rng.below(4)]
      }) else panic("there are three")

      (from, to, name) = (min(start, end), max(start, end), ["a", "b", "c"][rng.below(3)])
      options = "--from={from} --to={to} --series {name}"
        + (if is_moved { " --until={goal}" } else { "" })
        + (if is_loop { " --loop" } else { "" })

      calendar = unmoved.calendar(if is_moved { goal } else { none }, is_loop) else {
        expect run_command("restore r {options}")
          == refusal(2, "--loop needs at least seven whole days of history")
        continue
      }

      (samples, incidents) = calendar.lines(unmoved, name, from, to)
      expect run_command("restore r {options}") == CommandResult { stdout: "t,{name}\n{samples}" }
      expect run_command("incidents r {options}")
        == CommandResult { stdout: "series,first,last,samples,min,max\n{incidents}" }
    }
  })
}

test "each refusal of a loop" with scenarios {
  with_steady(() => {
    window = "--from 2026-03-01 --to 2026-04-01"
    for command in ["restore r", "incidents r"] {
      for edge in ["", "--from 2026-03-01", "--to 2026-04-01"] {
        expect run_command("{command} --loop {edge}")
          == refusal(2, "--loop needs both --from and --to")
      }

      expect run_command("{command} --loop {window}")
        == refusal(2, "--loop needs at least seven whole days of history")
    }

    for command in ["compare r in.csv", "restore r --compare in.csv"] {
      expect run_command("{command} --loop {window}")
        == refusal(2, "a comparison can't take --loop, since the original doesn't repeat")
    }
  })
}
