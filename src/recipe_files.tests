import ./examples { Pace, Piece }
import ./exports
import ./packing
import ./timelines { Timeline }
import ./times { Window }

fn recipe_of(take series: List<Series>) -> Recipe {
  Recipe { time_column: "t", time_style: :unix, series }
}

fn traffic_file() -> List<u8> {
  encode(recipe_of([packing.pack(examples.traffic(), :count, 5, 1)]))
}

fn orders_file() -> List<u8> {
  series = packing.pack(examples.orders(), :count, 0, 1)
  expect series.models[0].texture is :events(_) and series.layout.is_quiet.has(true)
  encode(recipe_of([series]))
}

// The orders as a gauge with a stray sample, an idle day and a bad spell.
fn file_with_spell() -> List<u8> {
  var original = examples.orders()
  original.values[150..180].fill(9000)
  original.values[240..264].fill(0)
  original.moments.insert(30, original.moments[30] - 1800)
  original.values.insert(30, 0)
  series = packing.pack(original, :gauge, 0, 1)
  expect series.models.any(model => model.texture is :blips(_, _, _)) and series.turns.size > 0
  encode(recipe_of([series]))
}

fn with_new_checksum(bytes: [u8]) -> List<u8> {
  var sealed = copy bytes[..bytes.size - 4]
  sealed.put_le32(crc.crc32(0, sealed))
  sealed
}

test "any recipe reads back the same" (
  pieces: List<Piece>,
  pace: Pace,
  start: i32,
  kind: days.Kind,
  error: Tolerance,
) {
  set_time_limit(120s)
  series = examples.made_of(pieces, pace, start, kind is :count)
  recipe = recipe_of([packing.pack(series, kind, error, 1), packing.pack(series, :gauge, 0, 2)])
  expect decode(encode(recipe)) == recipe
}

test "every flipped bit and every cut is noticed" {
  bytes = traffic_file()
  for at in magic.size..bytes.size {
    expect decode(bytes[..at]) fails :damaged
    for bit in 0..8 {
      var flipped = copy bytes
      flipped[at] ^= u8(1) << bit
      expect decode(flipped) fails :damaged
    }
  }
}

test "other files and other versions" {
  expect decode(each("", "time,requests\n")) fails :not_a_recipe
  var bytes = traffic_file()
  bytes[magic.size] = each(0, 4)
  expect decode(with_new_checksum(bytes)) fails :other_version
}

fn total_of(day: Day) -> Int {
  :total(total) = day.aggregate else panic("a count's day has a total")
  total
}

test "a forged recipe is refused, or else keeps to its own range and totals" {
  set_time_limit(120s)
  bytes = match each(0, 1, 2) {
    0 => traffic_file()
    1 => orders_file()
    else => file_with_spell()
  }

  for bit in 8 * (magic.size + 1)..8 * (bytes.size - 4) {
    var forged = copy bytes
    forged[bit / 8] ^= u8(1) << (bit % 8)
    recipe = decode(with_new_checksum(forged)) catch _ { continue }
    for series in recipe.series {
      values = series.restore(Window {}).values
      expect values.all(value => series.layout.range.has(value))
      if series.layout.kind is :count { expect values.sum() == series.days.sum(total_of) }
    }
  }
}

// Four weeks of three of the demo's series, by the hour.
const version1_demo: [u8] = embed "../test/version1_demo.recipe"

// Two weeks around the start of 1970, of small counts and of a gauge whose jitter dies down.
const version1_small_counts: [u8] = embed "../test/version1_small_counts.recipe"

// Four weeks around the start of 1970, of rare events: with weekends, a change of hours, a launch,
// busy samples, at most one in a sample, and in bursts that have quiet hours.
const version2_rare_events: [u8] = embed "../test/version2_rare_events.recipe"

// Six weeks of a count with a very bad day, a change of hours, and two gauges that are mostly 0.
const version2_mixed: [u8] = embed "../test/version2_mixed.recipe"

// Three weeks of a gauge with gaps, and a sample that's off the beat.
pub const version2_stray_sample: [u8] = embed "../test/version2_stray_sample.recipe"

// The same six weeks with a stray sample, which have strides, turns, idle days and blips.
const version3_mixed: [u8] = embed "../test/version3_mixed.recipe"

fn checksum_of_samples(file: [u8]) -> u32 {
  var checksum = u32(0)
  exports.write_samples(decode(file), Timeline {}, Window {}, none, piece => {
    checksum = crc.crc32(checksum, piece)
  })

  checksum
}

// If this fails, recipes that users have would give other charts, so the version has to change.
test "a recipe from version 1 still gives the same samples" {
  expect checksum_of_samples(version1_demo) == 0x4f95455d
  expect checksum_of_samples(version1_small_counts) == 0xfaa5fa77
}

test "and so does one from version 2" {
  expect checksum_of_samples(version2_rare_events) == 0x8019bc17
  expect checksum_of_samples(version2_mixed) == 0x9aeede75
  expect checksum_of_samples(version2_stray_sample) == 0x56250315
}

test "and one from version 3" { expect checksum_of_samples(version3_mixed) == 0xddd06dbe }
