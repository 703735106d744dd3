// Series that are 0 in most samples, as they come back from a saved recipe.
import random
import ./days { Kind }
import ./examples { monday, series_at, series_every }
import ./metrics
import ./packing
import ./recipe_files
import ./recipes { Recipe }
import ./rounding { Tolerance }
import ./stats
import ./times { Window, day, hour }

// Returns a sample for every five minutes, with an event in each of those samples.
fn by_five_minutes(name: Str, day_count: Size, events: [Int]) -> metrics.Series {
  var series = series_at(name, List.filled_by(288 * day_count, i => monday + 300 * i), _ => 0)
  for i in events { series.values[i] += 1 }
  series
}

fn signups() -> metrics.Series { by_five_minutes("signups", 14, signup_samples) }

fn orders() -> metrics.Series { by_five_minutes("orders", 30, order_samples) }

pub fn imitation_of(
  original: metrics.Series,
  seed: u32,
  error: Tolerance = 0,
  kind: Kind = :count,
) -> metrics.Series {
  series = packing.pack(original, kind, error, seed)
  file = recipe_files.encode(Recipe { time_column: "t", time_style: :unix, series: [series] })
  metrics.Series {
    ..original,
    values: recipe_files.decode(file).series[0].restore(Window {}).values,
  }
}

// Counts the events in the `length` seconds from that time of day, on all days.
fn events_in(series: metrics.Series, start: Int, length: Int) -> Int {
  var events = 0
  for i, moment in series.moments {
    if (moment - start).floor_mod(day) < length { events += series.values[i] }
  }

  events
}

test "signups keep to office hours" {
  restored = imitation_of(signups(), each(0, 7))
  expect restored.values.sum() == 312
  expect events_in(restored, 19 * hour, 14 * hour) == 0
  expect events_in(restored, 10 * hour, 8 * hour) >= 312 * 85 / 100 + 1
}

test "orders keep their busy hours" {
  expect events_in(orders(), 10 * hour, 8 * hour) == 134
  restored = imitation_of(orders(), each(0, 7))
  expect (events_in(restored, 10 * hour, 8 * hour) - 134).abs() <= 205 * 15 / 100
}

// Averages 2|a - b| / (a + b) over each wait between nonzero samples, and the next one.
fn unevenness(series: metrics.Series) -> F64 {
  hits = List.filled_by(series.values.size, i => i).filter(i => series.values[i] != 0)
  waits = List.filled_by(hits.size - 1, k => series.moments[hits[k + 1]] - series.moments[hits[k]])
  pairs = List.filled_by(waits.size - 1, k => (F64(waits[k]), F64(waits[k + 1])))
  stats.mean(pairs.map(((a, b)) => 2.0 * (a - b).abs() / (a + b)))
}

test "orders don't tick like a clock" {
  expect unevenness(orders()).is_near(1.02, 0.005)
  expect unevenness(imitation_of(orders(), each(0, 7))).is_near(1.02, 0.25)
}

test "the fewest events at the longest step meet the bounds with any seed" {
  var rng = random.new(each(0..4))
  moments: List<times.Time> = List.filled_by(14 * 24, i => monday + i * hour)
  var original = series_at("x", moments, _ => 0)
  for _ in 0..200 { original.values[rng.below(moments.size)] += 1 }

  // These are tighter than the ticket's bounds, which chance alone would break too seldom to see.
  for seed in 0..50 {
    restored = imitation_of(original, u32(seed))
    expect unevenness(restored).is_near(unevenness(original), 0.15)
    expect (events_in(restored, 0, 8 * hour) - events_in(original, 0, 8 * hour)).abs() <= 20
  }
}

test "weekends keep their own hours, and so do the days after a change" {
  late_days = each([5, 6, 12, 13], [10, 11, 12, 13], [3, 4, 5, 6])
  var rng = random.new(2), events = List<Int>()
  for number in 0..14 {
    opens = if late_days.has(number) { 17 * 12 } else { 9 * 12 }
    events.append(List.filled_by(16, _ => 288 * number + opens + rng.below(6 * 12)))
  }

  restored = imitation_of(by_five_minutes("visits", 14, events), each(0, 7))
  for i, value in restored.values {
    if value > 0 { expect (i % 288 >= 17 * 12) == late_days.has(i / 288) }
  }
}

test "a launch at noon leaves that morning all but empty" {
  var rng = random.new(4)
  launch = 6 * 288 + 144
  events = List.filled_by(1200, _ => rng.between(launch, 14 * 288 - 1))
  restored = imitation_of(by_five_minutes("signups", 14, events), each(0, 7))
  expect 8 * restored.values[..launch].sum() < restored.values[launch..7 * 288].sum()
}

test "bursts stay out of the hours that never had one" {
  var rng = random.new(3), events = List<Int>()
  for start in 0..14 * 288 by 6 {
    if 120 <= start % 288 < 216 and rng.chance(0.15) {
      events.append(List.filled_by(12, _ => start + rng.below(6)))
    }
  }

  restored = imitation_of(by_five_minutes("errors", 14, events), each(0, 7))
  expect events_in(restored, 10 * hour, 8 * hour) == events.size
}

type Weekend = same | closed | evenings
type Percent = Int where 1 <= it <= 20

// How a made-up count's rate varies. It's busy for some hours each day, and has a share of that
// rate in the others.
data Habit {
  step: Int where 60 <= it <= hour,
  day_count: Int where 14 <= it <= 30,
  start: Int where 0 <= it < day,
  opens: Int where 0 <= it < day,
  busy_hours: Int where 1 <= it <= 24,
  idle_percent: Percent?,
  weekend: Weekend,
  is_growing: Bool,
  moves_hours: Bool,
  events: Int where 200 <= it <= 4000,
  has_gaps: Bool,
  has_spike: Bool,
  luck: u32,
}

fn Habit.rate_at(self, moment: Int) -> F64 {
  weekend: Weekend = if (moment - monday) / day % 7 >= 5 { @weekend } else { :same }
  is_late = weekend is :evenings or (@moves_hours and moment > monday + 9 * day)
  opens = @opens + if is_late { 6 * hour } else { 0 }
  is_busy = weekend is not :closed and (moment - opens).floor_mod(day) < @busy_hours * hour
  growth = if @is_growing { 1.0 + F64(moment - monday) / F64(times.week) } else { 1.0 }
  growth * F64(if is_busy { 100 } else { @idle_percent else 0 })
}

// Returns independent events, or none if they aren't 0 in most samples.
fn Habit.series(self) -> metrics.Series? {
  var rng = random.new(@luck), series = metrics.Series { name: "x" }, is_up = true
  for moment in monday + @start..monday + @start + @day_count * day by @step {
    if @has_gaps and rng.below(if is_up { day } else { 2 * hour }) < @step { is_up = not is_up }
    if is_up { series.moments.push(moment) }
  }

  rates = series.moments.map(moment => @rate_at(moment))
  series.values = List.filled(rates.size, 0)
  var events = 0
  while events < @events {
    at = rng.below(rates.size)
    if rng.float() * 600.0 < rates[at] {
      series.values[at] += 1
      events += 1
    }
  }

  if @has_spike { series.values[rng.below(rates.size)] += 40 }
  if 2 * series.values.count(value => value == 0) > rates.size { series } else { none }
}

// Counts the events in each minute of the day.
fn by_minute(series: metrics.Series) -> List<Int> {
  var events = List.filled(1440, 0)
  for i, moment in series.moments { events[moment % day / 60] += series.values[i] }
  events
}

test "weekends keep their own hours before a change too" {
  habit = Habit {
    step: 1057,
    day_count: 19,
    start: 0,
    opens: 0,
    busy_hours: 2,
    idle_percent: 1,
    weekend: :evenings,
    is_growing: false,
    moves_hours: true,
    events: 1485,
    has_gaps: false,
    has_spike: true,
    luck: 0,
  }

  original = habit.series() else panic("it's 0 in most samples")
  expect keeps_hours(original, imitation_of(original, 0))
}

test "any independent events keep their hours and their unevenness" (
  habit: Habit,
  seed: u32,
  error: u8,
) {
  original = habit.series() else return
  restored = imitation_of(original, seed, error)
  expect unevenness(restored).is_near(unevenness(original), 0.25)
  expect keeps_hours(original, restored)
}

// Returns a gauge that's nonzero in the same samples, with any sign or just the one given.
pub fn as_gauge(series: metrics.Series, sign: Sign, luck: u32) -> metrics.Series {
  var rng = random.new(luck), gauge = copy series
  for edit value in gauge.values {
    if value == 0 { continue }
    value = rng.between(1, 900) * if sign != 0 { sign } else if rng.chance(0.5) { 1 } else { -1 }
  }

  gauge
}

pub type Sign = Int where -1 <= it <= 1

// Returns a count with an event for each of a gauge's nonzero samples.
fn hits_of(gauge: metrics.Series) -> metrics.Series {
  metrics.Series { ..gauge, values: gauge.values.map(value => Int(value != 0)) }
}

test "so does a gauge that's nonzero at independent times" (habit: Habit, sign: Sign, seed: u32) {
  original = as_gauge(habit.series() else return, sign, habit.luck)
  (before, after) = (hits_of(original), hits_of(imitation_of(original, seed, 0, :gauge)))
  if before.values.sum() < 200 { return }
  expect keeps_hours(before, after)
  expect F64(after.values.sum()).is_near(F64(before.values.sum()), F64(before.values.sum()) / 10.0)
}

test "by the minute, a gauge's ordinary blips aren't incidents, but a tall one is" {
  var rng = random.new(each(1, 2))
  spike = 9 * day + 11 * hour
  original = series_every("x", 60, 21 * day, moment => {
    is_hit = 9 <= times.hour_of(moment) < 17 and rng.chance(0.25)
    if moment == spike { 900 } else { Int(is_hit) * rng.between(20, 60) }
  })

  is_incident = packing.pack(original, :gauge, 0, 1).restore(Window {}).is_incident
  expect is_incident[spike / 60] and is_incident.chunks_by(flag => flag).count(run => run[0]) == 1
}

type Pattern = rush | bursts | batches | timer | shifts

// A count that's often 0, and whose events aren't independent. `size` scales how long a clump of
// them lasts, and `drift` is how many minutes later it is each time.
pub data Clumps {
  pattern: Pattern,
  step: Int where 5 * 60 <= it <= hour,
  day_count: Int where 14 <= it <= 20,
  size: Int where 1 <= it <= 6,
  drift: i8,
  has_gaps: Bool,
  luck: u32,
}

// Returns none if the bounds don't cover it.
pub fn Clumps.series(self) -> metrics.Series? {
  var rng = random.new(@luck), counts = List.filled(@day_count * day / @step + 1, 0)
  (period, length, events) = match @pattern {
    :rush => (day + 60 * Int(@drift), 900 * @size, 40)
    :bursts => (6 * hour, 600 * @size, 12)
    :batches => (3 * hour, 1, 2 * @size)
    :timer => (4 * hour + 60 * Int(@drift), 1, 4 + @size)
    :shifts => (2 * day + 60 * Int(@drift), 2 * hour * @size, 150)
  }

  for due in rng.below(period)..@day_count * day by period {
    start = if @pattern is :bursts | :batches { rng.below(@day_count * day) } else { due }
    for _ in 0..events {
      counts[(start + rng.below(length)) / @step % counts.size] += 1
    }
  }

  var series = metrics.Series { name: "x" }
  for i, count in counts {
    if @has_gaps and 1 < i < counts.size - 1 and rng.chance(0.05) { continue }
    series.moments.push(monday + @step * i)
    series.values.push(count)
  }

  is_rare = 2 * series.values.count(value => value == 0) > series.values.size
  if is_rare and series.values.sum() >= 200 { series } else { none }
}

// A plain version of README.md's three bounds. A gauge has two, if it has 200 nonzero samples.
pub fn keeps_bounds(original: metrics.Series, restored: metrics.Series, kind: Kind) -> Bool {
  match kind {
    :count => keeps_hours(original, restored)
      and (unevenness(restored) - unevenness(original)).abs() <= 0.25
    :gauge =>
      hits_of(original).values.sum() < 200 or keeps_hours(hits_of(original), hits_of(restored))
  }
}

// The two bounds on a count's hours. Any of the hours that tie may be the busiest.
fn keeps_hours(original: metrics.Series, restored: metrics.Series) -> Bool {
  (before, after) = (by_minute(original).repeat(2), by_minute(restored).repeat(2))
  stretches = List.filled_by(1440, i => (before[i..i + 480].sum(), after[i..i + 480].sum()))
  most = stretches.map(((was, _)) => was).max()
  hours = List.filled_by(24, i => (before[60 * i..][..60].sum(), after[60 * i..][..60].sum()))
  var gains = stretches.filter(((was, _)) => was == most).map(((was, now)) => now - was)
  for order in [hours.sorted(), hours.sorted_by(((was, now)) => (was, -now))] {
    gains.push(order[16..].sum(((was, now)) => now - was))
  }

  gains.all(gain => 100 * gain.abs() <= 15 * original.values.sum())
    and List
      .filled_by(1440, i => i)
      .all(i => before[i..i + 360].sum() > 0 or after[i + 60..i + 300].sum() == 0)
}

const signup_samples: List<Int> = [
  121, 123, 123, 123, 131, 131, 137, 150, 157, 158, 161, 162, 164, 164, 167, 202, 207, 214, 408,
  409, 410, 419, 423, 431, 439, 440, 443, 454, 463, 465, 471, 475, 476, 486, 494, 495, 503, 701,
  706, 709, 722, 722, 723, 724, 726, 736, 738, 738, 739, 756, 756, 764, 768, 771, 780, 782, 784,
  990, 994, 998, 1002, 1005, 1010, 1012, 1022, 1025, 1026, 1035, 1035, 1041, 1045, 1048, 1050, 1051,
  1054, 1056, 1069, 1074, 1284, 1287, 1293, 1296, 1300, 1303, 1311, 1321, 1332, 1334, 1339, 1341,
  1341, 1342, 1342, 1349, 1357, 1362, 1367, 1564, 1568, 1570, 1573, 1582, 1596, 1597, 1598, 1601,
  1603, 1606, 1606, 1607, 1614, 1621, 1638, 1641, 1645, 1645, 1648, 1655, 1655, 1851, 1856, 1858,
  1863, 1864, 1864, 1867, 1870, 1885, 1888, 1890, 1892, 1893, 1901, 1903, 1903, 1915, 1916, 1920,
  1921, 1921, 1940, 1940, 1942, 1943, 2137, 2142, 2151, 2155, 2155, 2157, 2168, 2168, 2172, 2180,
  2184, 2195, 2203, 2206, 2211, 2212, 2212, 2212, 2216, 2217, 2219, 2221, 2223, 2229, 2431, 2439,
  2440, 2443, 2452, 2454, 2456, 2462, 2472, 2474, 2477, 2477, 2486, 2499, 2504, 2505, 2511, 2511,
  2513, 2712, 2721, 2723, 2726, 2727, 2730, 2732, 2734, 2741, 2743, 2758, 2765, 2770, 2770, 2771,
  2773, 2785, 2788, 2794, 2798, 2802, 2804, 2805, 2806, 3001, 3004, 3005, 3011, 3013, 3016, 3024,
  3026, 3027, 3028, 3034, 3037, 3041, 3042, 3044, 3048, 3049, 3052, 3072, 3080, 3084, 3095, 3095,
  3290, 3290, 3291, 3295, 3298, 3301, 3301, 3306, 3308, 3313, 3315, 3320, 3323, 3324, 3325, 3327,
  3329, 3329, 3330, 3334, 3335, 3336, 3337, 3339, 3341, 3343, 3344, 3347, 3357, 3364, 3365, 3365,
  3369, 3376, 3578, 3580, 3610, 3612, 3612, 3613, 3614, 3615, 3615, 3616, 3621, 3622, 3626, 3647,
  3647, 3648, 3659, 3661, 3669, 3670, 3875, 3878, 3878, 3880, 3882, 3890, 3896, 3904, 3907, 3908,
  3911, 3920, 3920, 3921, 3929, 3931, 3936, 3940, 3941, 3943, 3943, 3950, 3951, 3952,
]

const order_samples: List<Int> = [
  15, 32, 142, 154, 155, 181, 196, 254, 280, 434, 440, 444, 486, 494, 494, 500, 736, 741, 752, 781,
  984, 995, 1000, 1027, 1061, 1131, 1242, 1251, 1313, 1317, 1329, 1359, 1493, 1565, 1575, 1614,
  1690, 1810, 1859, 1887, 1938, 1951, 1993, 2151, 2158, 2165, 2173, 2188, 2189, 2209, 2211, 2230,
  2356, 2414, 2461, 2584, 2637, 2661, 2693, 2696, 2748, 2770, 2776, 2791, 2806, 2971, 3009, 3024,
  3069, 3070, 3077, 3091, 3198, 3282, 3319, 3324, 3351, 3374, 3374, 3417, 3479, 3526, 3628, 3650,
  3675, 3749, 4016, 4033, 4059, 4174, 4193, 4223, 4229, 4240, 4247, 4289, 4349, 4385, 4390, 4449,
  4458, 4509, 4511, 4534, 4535, 4671, 4677, 4702, 4753, 4766, 4768, 4796, 4802, 4839, 4849, 4902,
  4954, 5029, 5065, 5080, 5215, 5266, 5318, 5347, 5347, 5348, 5352, 5382, 5384, 5389, 5395, 5398,
  5420, 5588, 5622, 5626, 5685, 5776, 5794, 5898, 5923, 5923, 5946, 5969, 5980, 5994, 6087, 6143,
  6171, 6181, 6214, 6215, 6251, 6287, 6343, 6424, 6431, 6436, 6447, 6455, 6468, 6477, 6529, 6529,
  6530, 6632, 6702, 6780, 6801, 6836, 6889, 7050, 7061, 7085, 7120, 7245, 7283, 7305, 7324, 7351,
  7369, 7409, 7612, 7657, 7670, 7730, 7790, 7828, 7944, 7948, 7972, 8022, 8100, 8225, 8231, 8249,
  8260, 8277, 8305, 8375, 8476, 8481, 8533, 8538, 8561,
]
