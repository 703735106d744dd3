// Outages and surges that last for hours, and so may bend the baseline that they're judged against.
import math { tau }
import random
import ./examples { series_every }
import ./metrics
import ./packing
import ./stats
import ./times { Window, day, hour }

type Shape = flat | gentle | steep | office
type Upset = outage | surge

// A gauge with 2% of jitter, which for some hours is 0 or three times its level. If that's
// repeated, it's eight days later.
data Story {
  step: times.Step,
  day_count: Size,
  shape: Shape,
  peak: Int,
  is_persistent: Bool = false,
  upset: Upset,
  start: Int,
  hours: Size,
  is_repeated: Bool = false,
  luck: Int = 0,
}

fn Story.level_at(self, moment: Int) -> F64 {
  load = (1.0 + (tau * F64(moment - @peak) / F64(day)).cos()) / 2.0
  1000.0 * match @shape {
    :flat => 1.0
    :gentle => 1.0 + load
    :steep => 1.0 + 4.0 * load
    :office => if load > 0.75 { 4.0 } else { 1.0 }
  }
}

fn Story.is_upset_at(self, moment: Int) -> Bool {
  starts: List<Int> = if @is_repeated { [@start, @start + 8 * day] } else { [@start] }
  starts.any(start => start <= moment < start + @hours * hour)
}

fn Story.series(self) -> metrics.Series {
  var rng = random.new(@luck), jitter = 0.0
  memory = if @is_persistent { 0.8 } else { 0.0 }
  series_every("x", @step, @day_count * day, moment => {
    jitter = memory * jitter + (1.0 - memory * memory).sqrt() * rng.normal()
    factor = if not @is_upset_at(moment) { 1.0 } else if @upset is :surge { 3.0 } else { 0.0 }
    (factor * @level_at(moment) * (1.0 + 0.02 * jitter)).to_int_clamped(0, 99_999)
  })
}

// Returns the worst miss in the average of an hour of the upset, as a share of the usual level.
fn Story.worst_miss(self) -> F64 {
  original = @series()
  restored = packing.pack(original, :gauge, 5, 1).restore(Window {})
  var misses = List<F64>()
  for i, moment in original.moments {
    if @is_upset_at(moment) {
      misses.push(F64(restored.values[i] - original.values[i]) / @level_at(moment))
    }
  }

  misses.chunks(hour / @step).map(part => stats.mean(part).abs()).max() else panic("it has an hour")
}

test "an outage or a surge through the busy hours comes back" {
  story = Story {
    step: 300,
    day_count: 14,
    shape: :steep,
    peak: 12 * hour,
    upset: each(Upset.all),
    start: 3 * day + 8 * hour,
    hours: each(6, 8, 11),
    is_repeated: each(false, true),
  }

  expect story.worst_miss() < 0.25
}

test "so does one in the middle of just three days" {
  story = Story {
    step: 60,
    day_count: 3,
    shape: :gentle,
    peak: 12 * hour,
    upset: :outage,
    start: day + 9 * hour,
    hours: each(5, 6, 8),
  }

  expect story.worst_miss() < 0.25
}

// A few are still lost, so this holds them to a rate. README.md gives it.
test "nearly all outages and surges come back, whenever they are" {
  set_time_limit(120s)
  var rng = random.new(1)
  (fewest_days, most_days) = each((7, 20), (3, 6))
  stories = List.filled_by(400, luck => Story {
    step: rng.between(60, 900),
    day_count: rng.between(fewest_days, most_days),
    shape: Shape.all[rng.below(4)],
    peak: rng.below(day),
    is_persistent: rng.chance(0.5),
    upset: Upset.all[rng.below(2)],
    start: rng.below((fewest_days - 1) * day),
    hours: rng.between(1, 11),
    is_repeated: rng.chance(0.5),
    luck,
  })

  expect stories.count(story => story.worst_miss() > 0.5) <= 4
}
