// `incidents`, and how many of them `pack` reports.
import server/scenarios { run_command }
import ./histories { gappy_latency, weekly_latency, with_steady }
import /src/main { with_files }
import /src/recipe_files

test "pack says what it found, and the incidents can be listed" with scenarios {
  rows = List.filled_by(500, i => "{60 * i},{Int(i != 200)}\n")
  with_steady(() => {
    packed = run_command("pack - -o up", input: "t,up\n" + rows.join(""))
    expect packed.stderr.lines()[1].words().list() == ["up", "count", "500", "1", "0"]
    expect run_command("incidents up").stdout
      == "series,first,last,samples,min,max\nup,12000,12000,1,0,0\n"
  })
}

test "neither a stray sample nor a gap of up to 24 hours splits an incident" with scenarios {
  // The saved recipe is of the same samples.
  with_files([("saved", recipe_files.version2_stray_sample)], () => {
    packed = run_command("pack - -o new --error 0 --gauge latency", input: gappy_latency())
    expect packed.stderr.lines()[1].words().list() == ["latency", "gauge", "1,825", "5", "0"]
    recipe = each("new", "saved")
    expect run_command("incidents {recipe}").stdout == """
      series,first,last,samples,min,max
      latency,2026-01-06T14:00:00Z,2026-01-06T14:45:00Z,4,400,430
      latency,2026-01-08T09:00:00Z,2026-01-08T10:00:00Z,4,500,530
      latency,2026-01-11T12:00:00Z,2026-01-12T12:30:00Z,4,600,630
      latency,2026-01-17T12:00:00Z,2026-01-17T12:15:00Z,2,700,710
      latency,2026-01-18T12:30:00Z,2026-01-18T12:45:00Z,2,720,730

      """
    expect run_command("incidents {recipe} --from 2026-01-12T12:30 --to 2026-01-18T00:00").stdout
      == """
        series,first,last,samples,min,max
        latency,2026-01-11T12:00:00Z,2026-01-12T12:30:00Z,4,600,630
        latency,2026-01-17T12:00:00Z,2026-01-17T12:15:00Z,2,700,710

        """
  })
}

test "but a stray sample does split a weekly series' incidents" with scenarios {
  with_files([("w.csv", weekly_latency())], () => {
    expect run_command("pack w.csv -o r --error 0 --gauge latency").exit_code == 0
    expect run_command("incidents r").stdout == """
      series,first,last,samples,min,max
      latency,1779667200,1779667200,1,400,400
      latency,1780272000,1780272000,1,420,420

      """
  })
}
