// The files of metrics that the commands' tests pack.
import server/scenarios { run_command }
import /src/examples { monday }
import /src/main { with_files }
import /src/times

// The series are too short to have any jitter, and have different steps.
pub const steady = """
  when,"up, or not",load
  2026-03-01T23:58:00Z,1,0.25
  2026-03-01T23:59:00Z,1,
  2026-03-02T00:00:00Z,1,0.25
  2026-03-02T00:02:00Z,1,0.25

  """

// Runs a test's commands on a machine that has in.csv, and its recipe in r.
pub fn with_steady(scene: fn()) {
  with_files([("in.csv", steady), ("other.csv", "t,x\n0,5\n")], () => {
    expect run_command("pack in.csv -o r").exit_code == 0
    scene()
  })
}

// From noon on Wednesday 2026-03-04 to 09:00 on the 21st, by the hour. The latency has two spikes
// that cross midnight, and each morning's orders are 100 more than the day of the month.
pub fn march() -> Text {
  spikes =
    Map.of_pairs([((6, 23), 700), ((7, 0), 900), ((7, 1), 800), ((20, 23), 600), ((21, 0), 650)])
  var text = "time,latency,orders\n"
  for hours in 4 * 24 + 12..=21 * 24 + 9 {
    (day, hour) = (hours / 24, hours % 24)
    latency = spikes.get((day, hour)) else 50
    orders = if hour == 6 { "{100 + day}" } else { "" }
    text.add("2026-03-{day.zero_pad(2)}T{hour.zero_pad(2)}:00:00Z,{latency},{orders}\n")
  }

  text
}

// Runs a test's commands on a machine that has that history in m.csv, and its recipe in r.
pub fn with_march(scene: fn()) {
  with_files([("m.csv", march())], () => {
    expect run_command("pack m.csv -o r --error 0").exit_code == 0
    scene()
  })
}

// From 00:05 on Monday 2026-03-02, by the quarter hour. Wednesday has spikes, gaps and a lost hour.
fn shop() -> Text {
  unusual = Map.of_pairs([
    ("2026-03-04T09:20:00Z", "500,90.7,0.1"),
    ("2026-03-04T09:35:00Z", "10,20.5,-9.0"),
    ("2026-03-04T10:05:00Z", "300,20.5,0.1"),
    ("2026-03-04T10:20:00Z", "10,20.5,-0.4"),
    ("2026-03-04T11:05:00Z", "10,,"),
    ("2026-03-04T11:20:00Z", "10,20.5,"),
    ("2026-03-04T11:35:00Z", "10,80.6,"),
    ("2026-03-04T11:50:00Z", "10,20.5,"),
    ("2026-03-04T13:05:00Z", "10,20.5,8.0"),
    ("2026-03-04T13:50:00Z", ",20.5,0.1"),
  ])

  var text = "time,requests,latency_ms,drift,orders\n"
  for i, orders in examples.quarterly_orders {
    quarter = if i < 60 * 4 { i } else { i + 4 }
    time = times.text(monday + 8 * times.week + 300 + 900 * quarter)
    text.add("{time},{unusual.get(time) else "10,20.5,0.1"},{orders}\n")
  }

  text
}

// Runs a test's commands on a machine that has that history in m.csv, and its recipe in r.
pub fn with_shop(scene: fn()) {
  with_files([("m.csv", shop())], () => {
    expect run_command("pack m.csv -o r --error 0").exit_code == 0
    scene()
  })
}

// Three weeks by the quarter hour, with one stray sample. Three of its incidents have a gap inside:
// of one sample, of 24 hours, and of a quarter of an hour more.
pub fn gappy_latency() -> Text {
  incidents: List<(Text, List<Int>)> = [
    ("2026-01-06T14:00", [400, 420, 410, 430]),
    ("2026-01-08T09:00", [500, 510, 0, 520, 530]),
    ("2026-01-11T12:00", [600, 610] + List.filled(95, 0) + [620, 630]),
    ("2026-01-17T12:00", [700, 710] + List.filled(96, 0) + [720, 730]),
  ]

  var values = List.filled(21 * 96, 50), text = "time,latency\n"
  for (start, incident) in incidents {
    first = ((times.parse(start) else panic("it's a time")) - monday) / 900
    values[first..first + incident.size].copy_from(incident)
  }

  for i, value in values {
    if value != 0 {
      text.add("{times.text(monday + 900 * i, :calendar)},{value}\n")
    }

    if i == 19 * 96 { text.add("2026-01-24T00:07:30Z,50\n") }
  }

  text
}

// Sixty weekly samples, of which two in a row are slow, and a stray one that's a day off the beat.
pub fn weekly_latency() -> Text {
  var text = "time,latency\n"
  for weeks in 0..60 {
    moment = monday + weeks * times.week
    text.add("{moment},{if weeks == 20 { 400 } else if weeks == 21 { 420 } else { 50 }}\n")
    if weeks == 50 { text.add("{moment + times.day},50\n") }
  }

  text
}

// Returns the CSV of one series.
pub fn column_of(name: Str, start: Int, step: Int, values: [Int]) -> Text {
  "time,{name}\n" + List.filled_by(values.size, i => "{start + step * i},{values[i]}\n").join("")
}

// The two samples of each day's rush.
const rushes: List<(Int, Int)> = [
  (19, 9),
  (26, 20),
  (15, 12),
  (10, 15),
  (14, 11),
  (10, 12),
  (18, 10),
  (13, 15),
  (19, 15),
  (17, 23),
  (19, 12),
  (14, 20),
  (17, 15),
  (28, 15),
  (11, 17),
  (19, 8),
  (16, 11),
  (17, 15),
  (17, 18),
  (17, 13),
  (11, 19),
]

// Three weeks by the quarter hour, with a rush that begins at 06:00, and 50 minutes later each day.
pub fn drifting_orders() -> Text {
  var values = List.filled(21 * 96, 0)
  for number, (first, second) in rushes {
    start = (6 * 60 + number * (1440 + 50)).ceil_div(15)
    (values[start], values[start + 1]) = (first, second)
  }

  column_of("orders", monday, 900, values)
}

// Two weeks by the minute, of a job that runs for two minutes in every seven.
pub fn jobs() -> Text {
  column_of("jobs", 0, 60, List.filled_by(14 * 1440, minute => Int(minute % 7 < 2)))
}
