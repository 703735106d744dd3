// Gauges that are 0 for whole days.
import math { tau }
import random
import ./examples { Minutes, series_every }
import ./metrics
import ./packing
import ./times { Window, day, hour }

// A load in tenths, with 3% of jitter. It runs on the days that are marked, which repeat, and its
// days begin that many hours before UTC's.
data Load { step: times.Step, day_count: Size, runs: List<Bool>, lead: Int = 0, luck: u32 }

fn Load.level_at(self, moment: Int) -> F64 {
  if not @runs[(moment + @lead * hour) / day % @runs.size] { return 0.0 }
  2000.0 + 1200.0 * (tau * F64(moment - 8 * hour) / F64(day)).sin()
}

fn Load.series(self) -> metrics.Series {
  var rng = random.new(@luck)
  series = series_every("load", @step, @day_count * day, moment => {
    (@level_at(moment) * (1.0 + 0.03 * rng.normal())).to_int_clamped(0, 9999)
  })

  metrics.Series { ..series, places: 1 }
}

fn Load.expect_its_curve(self) {
  restored = packing.pack(@series(), :gauge, 2, @luck).restore(Window {})
  for i, moment in restored.moments {
    expect F64(restored.values[i]).is_near(@level_at(moment), 0.2 * @level_at(moment))
  }
}

test "a load that only runs on some days has no false outages, and is 0 on the others" {
  weekdays: List<Int> = each([4], [0, 2, 4], [0, 2, 4, 5])
  runs = List.filled_by(7, number => weekdays.has(number))
  Load { step: each(300, 900), day_count: 60, runs, luck: 1 }.expect_its_curve()
}

test "so does one whose days aren't UTC's, at a step that doesn't divide them" {
  Load { step: 420, day_count: 30, runs: [false, true], lead: 16, luck: 0 }.expect_its_curve()
}

test "one idle day in a gauge that jitters around 0 comes back as 0" {
  var rng = random.new(1)
  original = series_every("x", 6 * hour, 20 * day, moment => {
    if moment / day == 7 { 0 } else { rng.between(-90, 90) }
  })

  restored = packing.pack(original, :gauge, 2, 1)
  expect restored.restore(Window.of_day(7)).values == [0, 0, 0, 0]
}

type Lead = Int where 0 <= it < 24

test "any load keeps its curve, whichever days it runs on and wherever they begin" (
  runs: List<Bool>,
  minutes: Minutes,
  lead: Lead,
  luck: u32,
) {
  if runs.is_empty() { return }
  Load { step: 60 * minutes, day_count: 30, runs, lead, luck }.expect_its_curve()
}
