// `pack`: its errors, and what it says of rare events.
import random
import server/scenarios { run_command }
import ./histories { column_of, drifting_orders, jobs, with_steady }
import /src/days { Kind }
import /src/examples { monday }
import /src/main { rows_of, with_files }
import /src/metrics
import /src/rare_events { Clumps }
import /src/stats
import /src/times

test "a sample that's too small to hold doesn't use up the error" with scenarios {
  with_steady(() => {
    expect run_command("pack - -o r --error 0.01", input: "t,x\n0,0.5\n60,1e-30\n").exit_code == 0
  })
}

test "one wild reading doesn't flatten a surge" with scenarios {
  with_steady(() => {
    input = column_of("sessions", monday, 900, examples.sessions)
    expect run_command("pack - -o r {each("--gauge sessions", "")}", input).exit_code == 0
    expect run_command("restore r --from 2026-01-10T14:00:00Z --to 2026-01-10T15:00:00Z").stdout
      == "time,sessions\n1768053600,182\n1768054500,184\n1768055400,181\n1768056300,187\n"
    expect run_command("restore r").stdout.contains(",4294967295\n")
  })
}

test "a sample is wild once it's more than 100 times the median size" with scenarios {
  (last, error) = each((-100_000, "10470"), (-100_001, "587"))
  with_steady(() => {
    input = column_of("balance", monday, 60, [0, -1000, 700, 3000, last])
    packed = run_command("pack - -o r --error 50%", input)
    expect packed.exit_code == 0 and packed.stderr.lines()[1].words().last() == error
  })
}

test "a daily rush at a drifting time is kept exactly, and pack says so" with scenarios {
  with_steady(() => {
    packed = run_command("pack - -o r --error 5", input: drifting_orders())
    expect packed.exit_code == 0 and packed.stderr.contains("orders is kept exactly")
    expect run_command("restore r").stdout == drifting_orders()
  })
}

test "pack says which bound a series misses, if it's too large to keep" with scenarios {
  with_steady(() => {
    packed = run_command("pack - -o r", input: jobs())
    expect packed.exit_code == 0 and packed.stderr.contains("jobs misses the bound")
  })
}

fn expect_close_or_exact(original: metrics.Series, kind: Kind, seed: u32, error: u8) {
  closest = rare_events.imitation_of(original, seed, error, kind)
  is_close = rare_events.keeps_bounds(original, closest, kind)
  rows = List.filled_by(original.moments.size, i => "{original.moments[i]},{original.values[i]}\n")
  with_files([], () => {
    options = "--seed {seed} --error {error}" + if kind is :gauge { " --gauge x" } else { "" }
    packed = run_command("pack - -o r {options}", "t,x\n" + rows.join(""))
    expect packed.exit_code == 0 and not packed.stderr.contains("misses")
    expect packed.stderr.contains("x is kept exactly") == not is_close
    expect rows_of(run_command("restore r").stdout).map(row => row[1])
      == (if is_close { closest } else { original }).values.map(value => "{value}")
  })
}

test "any rare events keep their bounds, or else come back exactly and pack says so" (
  clumps: Clumps,
  seed: u32,
  error: u8,
) with scenarios {
  expect_close_or_exact(clumps.series() else return, :count, seed, error)
}

test "so does any gauge that's mostly 0, where it has 200 nonzero samples" (
  clumps: Clumps,
  sign: rare_events.Sign,
  seed: u32,
  error: u8,
) with scenarios {
  original = rare_events.as_gauge(clumps.series() else return, sign, clumps.luck)
  expect_close_or_exact(original, :gauge, seed, error)
}

test "a gauge that's mostly 0 keeps its hours and its sizes, without being kept exactly"
    with scenarios {
  var rng = random.new(each(1, 2, 3))
  (step, day_count) = each((300, 90), (900, 42))
  rows = List.filled_by(day_count * times.day / step, i => {
    fails_now = 9 <= times.hour_of(i * step) < 17 and rng.chance(0.25)
    "{monday + i * step},{if fails_now { "0.{rng.between(20, 60)}" } else { "0" }}\n"
  })

  with_steady(() => {
    packed = run_command("pack - -o r", input: "time,failure_pct\n" + rows.join(""))
    expect packed.exit_code == 0 and not packed.stderr.contains("recipe:")
    expect rows_of(run_command("incidents r").stdout) == []
    failures = rows_of(run_command("restore r").stdout).filter(row => row[1] != "0.00")
    expect failures.all(row => 9 <= times.hour_of(row[0].to_int() else 0) < 17)
    expect failures.size == rows.count(row => row.contains("."))
    expect stats.mean(failures.map(row => row[1].to_float() else 0.0)).is_near(0.4, 0.03)
  })
}
