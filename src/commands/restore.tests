// `restore`, and the windows and series that it's asked for.
import server/scenarios { CommandResult, run_command }
import ./histories { steady, with_steady }
import ./requests { Column, Request, csv_of, patchy_rows }
import /src/examples { Pace }
import /src/main { refusal, rows_of, with_files }
import /src/times

test "restoring keeps the file's shape" with scenarios {
  with_steady(() => {
    expect run_command("restore r") == CommandResult { stdout: steady }
    expect run_command("pack - -o unix", input: "t,x\r\n60,-1.5\r\n").exit_code == 0
    expect run_command("restore unix").stdout == "t,x\n60,-1.5\n"
  })
}

test "times may be spelled in any way, and a cell may be quoted, empty or NaN" with scenarios {
  input = """
    when,"up, or not",load
    2026-03-02T00:58:00+01:00,1,0.25
    2026-03-01 23:59,1,NaN
    2026-03-01T19:00:00-05:00,"1",0.25
    2026-03-02T00:01:00Z,,
    2026-03-02T00:02:00Z,1,0.25

    """
  with_files([], () => {
    packed = run_command("pack - -o r", input)
    expect packed.exit_code == 0 and packed.stdout == ""
    expect run_command("restore r") == CommandResult { stdout: steady }
  })
}

test "a window includes its start but not its end, and invents nothing" with scenarios {
  with_steady(() => {
    expect run_command("restore r --series load --from 2026-03-02 --to 2026-03-02T00:02").stdout
      == "when,load\n2026-03-02T00:00:00Z,0.25\n"
    expect run_command("restore r --series load --from 2027-01-01").stdout == "when,load\n"
  })
}

test "a window can be counted from now" with scenarios {
  with_steady(() => {
    // The simulated clock starts just after 09:00 on 2027-03-01, which is 365 days on.
    minutes = 364 * 1440 + 9 * 60 - 1
    expect run_command("restore r --series load --from now-365d --to now-{minutes}m").stdout
      == "when,load\n2026-03-01T23:58:00Z,0.25\n2026-03-02T00:00:00Z,0.25\n"
    expect run_command("restore r --series load --from now --to now").stdout == "when,load\n"
    expect run_command("restore r --from now+1s --to now") == refusal(2, "--from is after --to")
    expect run_command("restore r --to now-1y")
      == refusal(2, "--to takes an offset such as now-30d, within the years 0 to 9999, not now-1y")
  })
}

// Keeps a row's time, and only says of each other cell whether it's filled.
fn outline(row: [Text]) -> (Text, List<Bool>) { (row[0], row[1..].map(cell => cell != "")) }

test "any request prints that part of the whole, which has the original's gaps" (
  seed: u32,
  pace: Pace,
  requests: List<Request>,
) with scenarios {
  original = patchy_rows(seed, pace)
  input = "t,hits,load,slow\n" + original.map(row => row.join(",") + "\n").join("")
  with_files([], () => {
    expect run_command("pack - -o r", input).exit_code == 0
    whole = rows_of(run_command("restore r").stdout)
    expect whole.map(row => outline(row))
      == rows_of(csv_of(original, Column.all)).map(row => outline(row))

    for request in requests.first_items(6) {
      from = request.from.map(edge => edge.time(pace)) else times.earliest
      to = request.to.map(edge => edge.time(pace)) else times.latest
      (first, end) = (min(from, to), max(from, to))
      options = request.series.map(column => "--series {column.name}").join(" ")
      inside = whole.filter(row => row[0].to_int() is some(moment) and first <= moment < end)
      expect run_command("restore r --from={first} --to={end} {options}") == CommandResult {
        stdout: csv_of(inside, if request.series.is_empty() { Column.all } else { request.series }),
      }
    }
  })
}
