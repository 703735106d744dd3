// `compare`, and `restore --compare`.
import server/scenarios { CommandResult, run_command, write_file }
import ./histories { steady, with_steady }
import /src/main { refusal, with_files }

test "a comparison, alone or along with the samples" with scenarios {
  with_steady(() => {
    alone = run_command("compare r in.csv --series load --from 2026-03-02")
    expect alone.exit_code == 0 and alone.stdout.starts_with("load (gauge, 2 samples)\n")
    along = run_command("restore r --series load --from 2026-03-02 --compare in.csv")
    expect along.stderr == alone.stdout and along.stdout.lines().size == 3
  })
}

test "a comparison with other metrics doesn't pass" with scenarios {
  with_steady(() => {
    changed = run_command(
      each("compare r -", "restore r --compare -"),
      input: steady.replace("Z,1,\n", "Z,2,\n"),
    )
    expect changed.exit_code == 1
    expect (changed.stdout + changed.stderr).contains("daily totals: 1 of 2 exact")
    expect run_command("compare r other.csv")
      == refusal(2, "the metrics have no series called up, or not")
  })
}

test "a comparison that doesn't pass still gives its figures" with scenarios {
  with_files([("m.csv", "time,orders\n0,5\n60,5\n120,5\n")], () => {
    expect run_command("pack m.csv -o r").exit_code == 0
    write_file("other.csv", "time,orders\n0,5\n60,5\n120,6\n")
    figures = """
      orders (count, 3 samples)
                mean  std dev  min  median   99%  max  jitter  persistence
      original  5.33     0.47    5    5.00  5.98    6    0.47        -0.17
      restored  5.00     0.00    5    5.00  5.00    5    0.00            -
      daily totals: 0 of 1 exact

      """
    expect run_command("compare r other.csv") == CommandResult {
      ..refusal(1, "the incidents or totals don't match these metrics"),
      stdout: figures,
    }
  })
}
