# Reviews

## 2027-01-09, of 674d521
Two bugs, both in how the charts look. I found no panic, no slow case, and no broken promise about
windows, incidents, totals or `--step`.

**Tried:** about 10,000 drawn files, each packed, compared and restored with a drawn `--step`, move
and loop, against a separate model. 37 realistic shapes, such as outages, launches and moved jobs,
by the minute, five minutes and hour. Odd CSV text and step lengths, the years 0 and 9999, cut and
doubled recipes, links, a full disk, and the program piped into itself. Two years by the minute, ten
by the hour, 60 days by the second and 1,000 series, each of which packs in under 5 s.

### Bug 1: a gauge that's mostly 0 loses its daily rhythm altogether
Here a failure rate is only ever above 0 from 09:00 to 17:00. Save this script's output as rate.csv:

    import random
    r = random.Random(1)
    print("time,failures,failure_pct")
    for t in range(1767225600, 1767225600 + 90 * 86400, 300):
        n = int(9 <= t % 86400 // 3600 < 17 and r.random() < 0.25)
        print(f"{t},{n},{n * r.uniform(0.2, 0.6):.2f}")

Then run `recipe pack rate.csv -o rate.recipe` and `recipe restore rate.recipe`.

| `failure_pct` | Nonzero, 09:00 to 17:00 | At other hours | Average, 09:00 to 17:00 | At other hours |
|-|-|-|-|-|
| Original | 2,125 | 0 | 0.098 | 0 |
| Restored | 934 | 1,847 | 0.035 | 0.034 |

**Right answer:** failures by day, and none or next to none at night. SPEC.md says that daily
rhythms are stored, and so does rule 6 in NOTES.md. README.md's bounds on rare events are for
counts, but none of its limits says that a gauge can lose a rhythm that 90 days all show.

**What it did:** the chart is the same around the clock, beside a `failures` that's rightly 0 all
night. `pack` gives no warning, and `compare` shows nearly equal figures. It happened in all 48 such
gauges that I tried at 5 or 15 minutes with 0.03 to 0.3 events a sample, and in one by the minute.

### Bug 2: after the clocks change, busy hours come back dead, and dead hours busy
Here an office in New York is open from 9 to 5, and the clocks change on 8 March. Save this script's
output as office.csv:

    import random
    r = random.Random(1)
    print("time,requests")
    for t in range(1769904000, 1769904000 + 75 * 86400, 300):  # from 2026-02-01
        hour = (t // 3600 - (4 if t >= 1772953200 else 5)) % 24
        level = 520 if 9 <= hour < 17 else 20
        print(f"{t},{round(r.gauss(level, level ** 0.5))}")

Then run `recipe pack office.csv -o office.recipe` and `recipe restore office.recipe --step 1h`.

| Hour, in UTC | Original | Restored |
|-|-|-|
| 2026-02-06 21:00, open | 6,282 | 76 |
| 2026-02-11 13:00, closed | 255 | 6,626 |
| 2026-02-11 21:00, open | 6,236 | 118 |

**Right answer:** about 6,240 in each open hour and 240 in each closed one. A lasting change of hours
is rhythm or incident, and not ordinary jitter (SPEC.md, and rule 6). README.md only excuses an edge
that varies "by a sample or so", and this one moves once, by twelve samples.

**What it did:** the office opens and closes at random. 111 hours, on 67 of the 75 days, are more
than 1,500 off, with no warning. Without the change of clocks, no hour is 400 off. It happened with
each of three seeds, on histories of 45, 60, 75 and 90 days with the change in their middle third,
but not with the change after 66 of 90 days. Gauges, and samples by the minute, can show it too.

### For the owner to decide
These are as README.md, NOTES.md or the ticket says, but could hurt a user.
- **A pipe can destroy the metrics.** `cat m.csv | recipe pack - -o m.csv` replaces the CSV with the
  recipe, without a warning. Should `pack` refuse to save over a file that isn't a recipe?
- **`--step` shows what hasn't happened yet.** On the demo's recipe, `--step 1d --from 2026-01-23
  --to 2026-01-23T09:00` gives 4,438 errors, though there are 106 by then and the outage is at 14:00.
  `--to now` gives an outage away like that. And `--step 1d` from 09:00 to 18:00 prints no row. This
  is the open question in NOTES.md.
- **A step that isn't a multiple of the recording's makes a sawtooth.** A steady 100 an hour with
  `--step 90m` is 200, 100, 200, 100.
- **Batches on a timer are smeared without a warning.** A batch of about 1,000 every 100 minutes, over
  30 days by the minute, has 432 nonzero samples, and comes back with 15,993.
- **Plain spikes can be lost.** By the hour, 12 spikes from 10 to 90, one at a random time each week,
  give no incident, and 4 come back, all at other times. By ten seconds, 336 spikes on the hour come
  back as 81, of which 6 are on the hour.
- **A cycle that doesn't divide a day becomes noise.** A sawtooth of five hours, as of a memory leak,
  comes back with six times its change from minute to minute.
- **Dates such as `20260101` are taken for Unix seconds.** 90 daily counts are accepted as a few
  minutes of 1970. They're printed with the same labels, but no day's count is as it was.
