// Bad spells that dwarf the rest of a series, as they come back from its recipe.
import random
import ./days { Kind }
import ./examples { Minutes, series_every }
import ./metrics
import ./packing
import ./times { Window, day, hour }

// Its jitter is that of independent events, or a twentieth of its level, or there's none.
type Manner = steady | restless | stuck

data BadSpell { start: Int, length: Int, level: F64, manner: Manner = :steady }

fn BadSpell.has(self, moment: Int) -> Bool { @start <= moment < @start + @length }

fn BadSpell.width(self) -> F64 {
  match @manner {
    :steady => @level.sqrt()
    :restless => @level / 20.0
    :stuck => 0.0
  }
}

// Errors run at 4 a sample, apart from the spells and one hour at 60.
data Story { step: times.Step, day_count: Size, bad_hour: Int, spells: List<BadSpell>, luck: u32 }

fn Story.is_bad_hour(self, moment: Int) -> Bool { @bad_hour <= moment < @bad_hour + hour }

fn Story.series(self) -> metrics.Series {
  var rng = random.new(@luck)
  series_every("errors", @step, @day_count * day, moment => {
    usual = if @is_bad_hour(moment) { 60.0 } else { 4.0 }
    (level, width) = @spells
        .first_where(spell => spell.has(moment))
        .map(spell => (spell.level, spell.width()))
      else (usual, usual.sqrt())
    (level + width * rng.normal()).round().to_int_clamped(0, 100_000_000_000_000)
  })
}

fn Story.expect_nothing_lost(self, kind: Kind, seed: u32) {
  original = @series()
  restored = packing.pack(original, kind, 0, seed).restore(Window {})
  for i, moment in original.moments {
    value = restored.values[i]
    if @spells.first_where(spell => spell.has(moment)) is some(spell) {
      // Spells of a like size share their jitter, as the days of any series do.
      alike = @spells.filter(other => other.level / 4.0 < spell.level < other.level * 4.0)
      width = alike.map(other => other.width()).max() else panic("it's like itself")
      expect F64(value).is_near(spell.level, 6.0 * width + spell.level / 50.0)
    } else if @is_bad_hour(moment) {
      expect restored.is_incident[i] and value == original.values[i]
    } else {
      expect value <= 20
    }
  }
}

test "one very bad day doesn't erase an incident, or put spikes on calm days" {
  story = Story {
    step: each(300, 900),
    day_count: 60,
    bad_hour: 254 * hour,
    spells: [BadSpell { start: 40 * day, length: day, level: 30_000.0 }],
    luck: 1,
  }

  story.expect_nothing_lost(:count, 0)
}

test "nor does a gauge that's stuck at its largest reading for 14 hours" {
  stuck = BadSpell {
    start: 20 * day + 17 * hour,
    length: 14 * hour,
    level: 4294967295.0,
    manner: :stuck,
  }

  story = Story { step: 300, day_count: 30, bad_hour: 254 * hour, spells: [stuck], luck: 1 }
  story.expect_nothing_lost(:gauge, 0)
}

// A spell of `tenths` tenths of a power of ten, which begins in its own part of a history.
data Drawn {
  start: Int where 0 <= it < 4 * day,
  length: Int where hour <= it <= 6 * day,
  tenths: Int where 20 <= it < 140,
  manner: Manner,
}

test "any spells come back, and so does an incident elsewhere, and calm times stay calm" (
  drawn: List<Drawn>,
  minutes: Minutes,
  bad_hour: u16,
  kind: Kind,
  luck: u32,
) {
  spells = List.filled_by(min(drawn.size, 3), i => BadSpell {
    start: i * 14 * day + drawn[i].start,
    length: drawn[i].length,
    level: F64(10).pow(F64(drawn[i].tenths) / 10.0),
    manner: drawn[i].manner,
  })

  // An hour that's within half a day of a spell can be a part of it.
  calm_hours = List
    .filled_by(36 * 24, i => i * hour)
    .filter(
      start => spells.all(
        spell => not (-14 * hour < start - spell.start < spell.length + 13 * hour)
      )
    )
  story = Story {
    step: 60 * minutes,
    day_count: 36,
    bad_hour: calm_hours[bad_hour % calm_hours.size],
    spells,
    luck,
  }

  story.expect_nothing_lost(kind, luck)
}

test "beside a spell, a gauge never goes beyond its own calm range" {
  var rng = random.new(each(0..4))
  original = series_every("cpu_percent", 600, 20 * day, moment => {
    calm = (90.0 + 8.0 * rng.normal() + F64(moment % day) / 8640.0).to_int_clamped(0, 100)
    if moment / day == 12 { 4294967295 } else { calm }
  })

  restored = packing.pack(original, :gauge, 0, 1).restore(Window {}).values
  for i, value in original.values { expect (restored[i] <= 100) == (value <= 100) }
}

test "a brief spell does no harm in the week after a larger one that lasts" {
  spells: List<BadSpell> = [
    BadSpell { start: 3 * day, length: 5 * day, level: 1e12 },
    BadSpell { start: 11 * day + 1800, length: 23 * hour / 2, level: 1e9 },
  ]

  Story { step: 300, day_count: 30, bad_hour: 500 * hour, spells, luck: 1 }.expect_nothing_lost(
    :count,
    0,
  )
}

test "nor do brief ones that come at the same time every other week" {
  (length, growth) = (each(1, 2, 5) * hour, each(1.0, 1000.0))
  spells = List.filled_by(3, i => BadSpell {
    start: 14 * i * day + 1,
    length,
    level: 1e4 * growth.powi(i),
  })

  Story { step: 300, day_count: 36, bad_hour: 500 * hour, spells, luck: 1 }.expect_nothing_lost(
    :gauge,
    0,
  )
}

test "an hour's spike is still an incident on a day that's only raised" {
  var original = Story {
    step: 300,
    day_count: 30,
    bad_hour: 0,
    spells: [BadSpell { start: 10 * day, length: day, level: 25.0 }],
    luck: 1,
  }.series()

  spike = 252 * 12
  original.values[spike..spike + 12].fill(900)
  restored = packing.pack(original, :count, 0, 1).restore(Window {})
  expect not restored.is_incident[spike..spike + 12].has(false)
}

test "a count's calm hours don't borrow from a spell on the same day, or lend to it" {
  spells: List<BadSpell> = [
    BadSpell { start: 0, length: 44_033, level: 126.0, manner: :stuck },
    BadSpell { start: 14 * day + 1, length: 6 * day, level: 158.0, manner: :stuck },
    BadSpell { start: 28 * day + 2, length: 13 * hour, level: 8e7, manner: :stuck },
  ]

  story = Story { step: 900, day_count: 36, bad_hour: 26 * hour, spells, luck: each(0, 1, 2) }
  story.expect_nothing_lost(:count, story.luck)
}

test "ordinary working days don't tower over a week's shutdown" {
  (opens, closes) = each((9, 17), (0, 24))
  var rng = random.new(1)
  original = series_every("requests", 900, 70 * day, moment => {
    is_open =
      moment / times.week != 3 and moment / day % 7 < 5 and opens <= times.hour_of(moment) < closes
    level = if is_open { 520.0 } else { 20.0 }
    (level + level.sqrt() * rng.normal()).round().to_int_clamped(0, 9999)
  })

  recipe = packing.pack(original, :count, 1, 1)
  expect recipe.models.size <= 4
  expect recipe.days.sum(each => each.incidents.size) < original.values.size / 20
}
