# Reviews

## 2027-01-09, of 674d521
Two bugs, both in how the charts look. I found no panic, no slow case, and no broken promise about
windows, incidents, totals or `--step`.

**Tried:** about 10,000 drawn files, each packed, compared and restored with a drawn `--step`, move
and loop, against a separate model. 37 realistic shapes, such as outages, launches and moved jobs,
by the minute, five minutes and hour. Odd CSV text and step lengths, the years 0 and 9999, cut and
doubled recipes, links, a full disk, and the program piped into itself. Two years by the minute, ten
by the hour, 60 days by the second and 1,000 series, each of which packs in under 5 s.

### Bug 1: a gauge that's mostly 0 loses its daily rhythm altogether
Here a failure rate is only ever above 0 from 09:00 to 17:00. Save this script's output as rate.csv:

    import random
    r = random.Random(1)
    print("time,failures,failure_pct")
    for t in range(1767225600, 1767225600 + 90 * 86400, 300):
        n = int(9 <= t % 86400 // 3600 < 17 and r.random() < 0.25)
        print(f"{t},{n},{n * r.uniform(0.2, 0.6):.2f}")

Then run `recipe pack rate.csv -o rate.recipe` and `recipe restore rate.recipe`.

| `failure_pct` | Nonzero, 09:00 to 17:00 | At other hours | Average, 09:00 to 17:00 | At other hours |
|-|-|-|-|-|
| Original | 2,125 | 0 | 0.098 | 0 |
| Restored | 934 | 1,847 | 0.035 | 0.034 |

**Right answer:** failures by day, and none or next to none at night. SPEC.md says that daily
rhythms are stored, and so does rule 6 in NOTES.md. README.md's bounds on rare events are for
counts, but none of its limits says that a gauge can lose a rhythm that 90 days all show.

**What it did:** the chart is the same around the clock, beside a `failures` that's rightly 0 all
night. `pack` gives no warning, and `compare` shows nearly equal figures. It happened in all 48 such
gauges that I tried at 5 or 15 minutes with 0.03 to 0.3 events a sample, and in one by the minute.

### Bug 2: after the clocks change, busy hours come back dead, and dead hours busy
Here an office in New York is open from 9 to 5, and the clocks change on 8 March. Save this script's
output as office.csv:

    import random
    r = random.Random(1)
    print("time,requests")
    for t in range(1769904000, 1769904000 + 75 * 86400, 300):  # from 2026-02-01
        hour = (t // 3600 - (4 if t >= 1772953200 else 5)) % 24
        level = 520 if 9 <= hour < 17 else 20
        print(f"{t},{round(r.gauss(level, level ** 0.5))}")

Then run `recipe pack office.csv -o office.recipe` and `recipe restore office.recipe --step 1h`.

| Hour, in UTC | Original | Restored |
|-|-|-|
| 2026-02-06 21:00, open | 6,282 | 76 |
| 2026-02-11 13:00, closed | 255 | 6,626 |
| 2026-02-11 21:00, open | 6,236 | 118 |

**Right answer:** about 6,240 in each open hour and 240 in each closed one. A lasting change of hours
is rhythm or incident, and not ordinary jitter (SPEC.md, and rule 6). README.md only excuses an edge
that varies "by a sample or so", and this one moves once, by twelve samples.

**What it did:** the office opens and closes at random. 111 hours, on 67 of the 75 days, are more
than 1,500 off, with no warning. Without the change of clocks, no hour is 400 off. It happened with
each of three seeds, on histories of 45, 60, 75 and 90 days with the change in their middle third,
but not with the change after 66 of 90 days. Gauges, and samples by the minute, can show it too.

### For the owner to decide
These are as README.md, NOTES.md or the ticket says, but could hurt a user.
- **A pipe can destroy the metrics.** `cat m.csv | recipe pack - -o m.csv` replaces the CSV with the
  recipe, without a warning. Should `pack` refuse to save over a file that isn't a recipe?
- **`--step` shows what hasn't happened yet.** On the demo's recipe, `--step 1d --from 2026-01-23
  --to 2026-01-23T09:00` gives 4,438 errors, though there are 106 by then and the outage is at 14:00.
  `--to now` gives an outage away like that. And `--step 1d` from 09:00 to 18:00 prints no row. This
  is the open question in NOTES.md.
- **A step that isn't a multiple of the recording's makes a sawtooth.** A steady 100 an hour with
  `--step 90m` is 200, 100, 200, 100.
- **Batches on a timer are smeared without a warning.** A batch of about 1,000 every 100 minutes, over
  30 days by the minute, has 432 nonzero samples, and comes back with 15,993.
- **Plain spikes can be lost.** By the hour, 12 spikes from 10 to 90, one at a random time each week,
  give no incident, and 4 come back, all at other times. By ten seconds, 336 spikes on the hour come
  back as 81, of which 6 are on the hour.
- **A cycle that doesn't divide a day becomes noise.** A sawtooth of five hours, as of a memory leak,
  comes back with six times its change from minute to minute.
- **Dates such as `20260101` are taken for Unix seconds.** 90 daily counts are accepted as a few
  minutes of 1970. They're printed with the same labels, but no day's count is as it was.

## 2027-01-09, of 8f5e1ed
Three more bugs: one loses a real incident, one invents dips, and one garbles the list of incidents.
I found no panic, nothing that took minutes, and no listed incident or daily total that was wrong.
The code hasn't changed, so bugs 1 and 2 are still open.

**Tried,** where the last review didn't look: about 60 shapes, among them two incidents of very
different sizes, stuck and dead stretches, long gaps, a changed sampling rate, full-precision floats
and samples by the day or week. About 30,000 drawn files of unlike stretches, at steps from a second
to a year, of which 28,000 were accepted and had their incident lists checked against their samples.
248 recipes packed by builds of four earlier commits, which all restore and list byte for byte as
they did. Leap seconds, zone offsets, odd series names, and one stray sample in ten years, which was
the slowest to pack, at 12 s.

### Bug 3: one very bad day erases another incident, and puts false spikes on calm days
A service has about 4 errors a sample. It has 60 for an hour on 11 January, and 30,000 all through
10 February. Save this script's output as storm.csv:

    import random
    r = random.Random(1)
    print("time,errors")
    for i in range(60 * 288):  # 60 days at 5 minutes, from 2026-01-01
        level = 60 if 3048 <= i < 3060 else 30000 if i // 288 == 40 else 4
        print(f"{1767225600 + 300 * i},{max(round(r.gauss(level, level ** 0.5)), 0)}")

Then run `recipe pack storm.csv -o storm.recipe`, and `restore` and `incidents` on it.

| Time | Original | Restored |
|-|-|-|
| 2026-01-11 14:00 to 15:00, in all | 710 | 82 |
| 2026-01-04 09:25 | 6 | 62 |
| 2026-01-13 22:55 | 6 | 66 |
| 2026-02-19 08:55 | 6 | 68 |

**Right answer:** the hour is listed and kept, and calm days stay at about 12 or less. Each of its
samples is 20 or more standard deviations out, and no other stretch has the like, so it's an incident
by NOTES.md. It's kept exactly if the bad day is left out, or lasts only ten hours. README.md allows
a rough trend, and a long incident to be missed one time in 100, but this is lost every time.

**What it did:** the hour is gone from the chart and the list, even with `--error 0`. Ten false
spikes of 33 to 68 appear on other days. There's no warning, and `compare` exits with 0. With ten of
ten seeds for the script the hour was lost, and six had false spikes. It's also lost with a bad day
of 20,000, but not 10,000, and with a bad spell of 14 or 72 hours. A latency that's stuck at
4294967295 for 14 hours loses its other incident in the same way.

### Bug 4: a gauge that's only active on some days comes back with dips that never happened
This load follows a smooth curve on Mondays, with 3% of jitter, and is 0 otherwise. Save this
script's output as mondays.csv:

    import math, random
    r = random.Random(1)
    print("time,load")
    for i in range(60 * 288):  # 60 days at 5 minutes, from 2026-01-01
        level = 200 + 120 * math.sin((i - 96) / 288 * 2 * math.pi) if i // 288 % 7 == 4 else 0
        print(f"{1767225600 + 300 * i},{r.gauss(level, level * 0.03):.1f}")

Then run `recipe pack mondays.csv -o mondays.recipe` and `recipe restore mondays.recipe`.

| Time | Original | Restored |
|-|-|-|
| 2026-01-05 07:25 | 182.1 | 56.9 |
| 2026-01-26 17:50 | 272.4 | 127.3 |
| 2026-02-02 18:00 | 254.6 | 122.2 |

**Right answer:** the same curve, with jitter as wide (SPEC.md, and rule 6). No original sample is
more than 12% below it, and the pattern is a plain weekly rhythm whose edges never move.

**What it did:** 20 samples between 01:00 and 23:00, on seven of the eight Mondays, drop to under
half of the original, and look like brief outages. `pack` gives no warning, though `compare` shows a
jitter of 7.6 for 3.6. It happened with eight of ten seeds, and when the load runs on three separate
days a week, or every tenth day. It didn't with weekdays only, or weekends only.

### Bug 5: one stray sample splits an incident into a row for each of its samples
This is a month by the minute, with one slow spell of two hours on 11 January. There's one extra
sample, at 00:00:30 on 26 January. Save this script's output as stray.csv:

    import random
    r = random.Random(1)
    print("time,latency_ms")
    for t in sorted([*range(1767225600, 1769817600, 60), 1769385630]):  # 30 days from 2026-01-01
        print(f"{t},{r.gauss(400 if 1768140000 <= t < 1768147200 else 40, 2):.1f}")

Then run `recipe pack stray.csv -o stray.recipe` and `recipe incidents stray.recipe`.

**Right answer:** one incident of 120 samples, as it is without the extra sample. Not a minute of it
is missing, and a sample that's two weeks later has nothing to do with it.

**What it did:** `pack` reports 120 incidents, and `incidents` lists 120 rows of one sample each. The
recipe is also 48,853 bytes, where about 240 do without that sample, so it's no longer "a few
kilobytes" (SPEC.md). A history that goes from 5 minutes to 1 minute has its earlier incidents split
too. The restored samples are right.

### Another case like bug 2
A nightly job that starts exactly halfway through 60 days, at 5 minutes, adds 60 to a gauge with a
daily cycle. It comes back as spikes on 11 nights before it existed, and 87 of its 360 samples lose
most of their height. Starting it two days earlier or later is fine.

### For the owner to decide
These follow from README.md or NOTES.md, or aren't ruled out by them, but could hurt a user.
- **A monthly spike in daily samples moves.** A gauge of 100 that's 600 on the first of each month,
  over two years, has no incident. Its 24 spikes come back as 32, of which one is on a first.
- **A still stretch gains jitter.** A gauge that's exactly 50 for 40 days, and then jitters by 8 for
  20, comes back jittering by 1.1 and then by 5.4.
- **Daily rows in local time are refused** once the clocks change, since one day has 23 hours. So
  are monthly rows. Both get a clear message.
- **An option's date without dashes is taken for Unix seconds,** as in the CSV. `--until 20270401`
  moves the history to 1970, and `--from 20260110` prints all of it, both without a warning.
