// Series whose hours change for good, as an office's do in UTC when the clocks change.
import math { tau }
import random
import ./days { Kind }
import ./examples { series_every }
import ./metrics
import ./packing
import ./times { Window, day, hour }

// From that moment on, the office opens at that time of day, for eight hours.
data Change { at: Int, opens: Int }

data Office {
  step: times.Step,
  day_count: Size,
  opens: Int,
  changes: List<Change>,
  has_weekends: Bool = false,
}

fn Office.is_open(self, moment: Int) -> Bool {
  since = moment - (@changes.last_where(change => change.at <= moment)?.opens else @opens)
  since.floor_mod(day) < 8 * hour and not (@has_weekends and since.floor_div(day).floor_mod(7) >= 5)
}

fn Office.series(self, sample: fn(Bool) -> Int) -> metrics.Series {
  series_every("x", @step, @day_count * day, moment => sample(@is_open(moment)))
}

// It has about 6,240 requests in an open hour, and 240 in a closed one.
fn Office.expect_its_hours(self, kind: Kind, luck: u32) {
  var rng = random.new(luck)
  original = @series(is_open => {
    level = (if is_open { 6240.0 } else { 240.0 }) * F64(@step) / F64(hour)
    (level + level.sqrt() * rng.normal()).round().to_int_clamped(0, 9999)
  })

  restored = packing.pack(original, kind, 1, luck).restore(Window {}).values
  for start in 0..restored.size by hour / @step {
    end = start + hour / @step
    expect (restored[start..end].sum() - original.values[start..end].sum()).abs() <= 600
  }
}

// It has three desks in use while it's open, and otherwise one.
fn Office.expect_its_desks(self) {
  original = @series(is_open => if is_open { 3 } else { 1 })
  expect packing.pack(original, :gauge, 0, 0).restore(Window {}).values == original.values
}

test "an office keeps its hours after the clocks change" {
  changes: List<Change> = [Change { at: 35 * day + 7 * hour, opens: 13 * hour }]
  Office { step: 300, day_count: 75, opens: 14 * hour, changes }.expect_its_hours(:count, 1)
}

test "and comes back exactly, if it has no jitter" {
  changes: List<Change> = [Change { at: 21 * day + 7 * hour, opens: 13 * hour }]
  Office { step: 900, day_count: 42, opens: 14 * hour, changes }.expect_its_desks()
}

test "so does one that's closed at weekends, with two weeks on each side" {
  changes: List<Change> = [Change { at: 14 * day + 7 * hour, opens: each(13, 17) * hour }]
  office = Office { step: 300, day_count: 29, opens: 14 * hour, changes, has_weekends: true }
  office.expect_its_hours(:count, 1)
  office.expect_its_desks()
}

test "other hours for just a week are incidents" {
  changes: List<Change> = [
    Change { at: 20 * day, opens: 13 * hour },
    Change { at: 27 * day, opens: 14 * hour },
  ]
  original = Office { step: 900, day_count: 50, opens: 14 * hour, changes }.series(
    is_open => if is_open { 300 } else { 10 }
  )
  recipe = packing.pack(original, :gauge, 0, 0)
  expect recipe.models.size == 1 and recipe.days.count(each => not each.incidents.is_empty()) == 7
}

// A daily cycle, with a job from 02:00 to 03:00 after the first 30 days.
fn level_with_job(moment: Int) -> F64 {
  has_job = moment >= 30 * day and 2 * hour <= moment % day < 3 * hour
  400.0 - 150.0 * (tau * F64(moment) / F64(day)).cos() + if has_job { 600.0 } else { 0.0 }
}

test "a nightly job doesn't appear before it began, and keeps its height after" {
  var rng = random.new(each(1, 2))
  original = series_every("x", 300, 60 * day, moment => {
    (level_with_job(moment) + 20.0 * rng.normal()).to_int_clamped(0, 9999)
  })

  restored = packing.pack(original, :gauge, 4, 0).restore(Window {})
  for i, moment in original.moments {
    expect F64(restored.values[i]).is_near(level_with_job(moment), 120.0)
  }
}

// A schedule lasts for two weeks and `extra`, and then the office opens that many half hours later,
// or earlier if that's nearer.
data Term { extra: Int where 0 <= it < 14 * day, shift: Int where 1 <= it < 48 }

data Terms {
  first: Term,
  later: List<Term>,
  opens: Int where 0 <= it < 48,
  last_days: Int where 15 <= it <= 28,
  has_weekends: Bool,
}

fn Terms.office(self, step: times.Step) -> Office {
  var changes = List<Change>(), at = 0, opens = @opens * 1800
  for term in [@first] + @later.first_items(2) {
    at += 14 * day + term.extra
    opens += 1800 * if term.shift <= 24 { term.shift } else { term.shift - 48 }
    changes.push(Change { at, opens })
  }

  Office {
    step,
    day_count: at / day + @last_days,
    opens: @opens * 1800,
    changes,
    has_weekends: @has_weekends,
  }
}

test "any office keeps its hours through up to three changes" (
  terms: Terms,
  kind: Kind,
  luck: u32,
) {
  terms.office(900).expect_its_hours(kind, luck)
}

test "and any without jitter comes back exactly" (terms: Terms) {
  terms.office(1800).expect_its_desks()
}
