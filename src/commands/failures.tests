// Refusals, failing disks, and commands that run at the same time.
import server/scenarios { check_all_or_nothing, check_concurrent, read_file, run_command }
import ./histories { steady, with_steady }
import /src/main { refusal }

test "each refusal" with scenarios {
  with_steady(() => {
    expect run_command("pack in.csv -o in.csv")
      == refusal(2, "the recipe would overwrite the metrics")
    expect read_file("in.csv") == steady
    expect run_command("pack in.csv -o r --error big")
      == refusal(2, "--error takes an amount such as 0.5, 2% or latency=0.5, not big")
    expect run_command("pack - -o r", input: "t,x\n0\n")
      == refusal(2, "line 2: there are fewer cells than in the header")
    expect run_command("restore in.csv") == refusal(2, "in.csv: this isn't a recipe")
    expect run_command("restore r --series x") == refusal(2, "there's no series called x")
    expect run_command("restore r --from 60 --to 0") == refusal(2, "--from is after --to")
    expect run_command("restore r --to soon")
      == refusal(2, "--to takes a time such as 2026-03-01T09:30:00Z, not soon")
    expect run_command("restore nothing") == refusal(3, "\"nothing\": no such file or folder")
  })
}

test "the metrics aren't overwritten under another spelling of their name" with scenarios {
  with_steady(() => {
    expect run_command("pack in.csv -o ./in.csv")
      == refusal(2, "the recipe would overwrite the metrics")
    expect read_file("in.csv") == steady
  })
}

test "monthly rows are refused" with scenarios {
  with_steady(() => {
    input = "month,orders\n2026-01-01,5\n2026-02-01,6\n2026-03-01,7\n"
    expect run_command("pack - -o r", input) == refusal(
      2,
      "the times aren't regular: some are 2419200 s apart, but 2026-02-01T00:00:00Z is 2678400 s"
        + " after the one before",
    )
  })
}

test "whatever fails, the recipe is the old one or the new one" with scenarios {
  with_steady(() => check_all_or_nothing("pack other.csv -o r", reads: ["restore r"]))
}

table Concurrent | arguments: Str {
  pack           | "pack in.csv -o r"
  repack         | "pack other.csv -o r"
  restore        | "restore r"
}

test "two commands at once act as if one ran after the other" (
  first: Concurrent,
  second: Concurrent,
) with scenarios {
  with_steady(() => check_concurrent(first.arguments, second.arguments, busy: []))
}
