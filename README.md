# recipe

Replaces months of service metrics with a few kilobytes, and regenerates believable charts from
them. A recipe keeps each series' trend, its daily and weekly rhythms and its incidents in rounded
form. The jitter is replaced by seeded noise with the same spread, skew and persistence. Rare events,
such as signups, are scattered at random through the hours in which they happen, and so are the
nonzero samples of a gauge that's mostly 0.

## Try it
Build it with `stet release -o out/recipe`, and put out/ on your PATH.

    $ demo/make_metrics.py > metrics.csv    # 90 days by the minute, 5.8 MB
    $ recipe pack metrics.csv -o demo.recipe --error latency_ms=0.5
    series       kind   samples  incidents  error
    requests     count  129,600          3      9
    errors       count  129,600          4      0
    latency_ms   gauge  129,600          4    0.5
    cpu_percent  gauge  129,600          8    0.3
    memory_mb    gauge  129,600          9   11.1
    2,699 bytes

    $ recipe incidents demo.recipe --series latency_ms --to 2026-02-01
    series,first,last,samples,min,max
    latency_ms,2026-01-23T14:00:00Z,2026-01-23T14:45:00Z,46,139.7,667.7

    $ recipe restore demo.recipe --from 2026-01-23T13:58 --to 2026-01-23T14:02
    time,requests,errors,latency_ms,cpu_percent,memory_mb
    2026-01-23T13:58:00Z,1592,1,119.2,48.5,922.7
    2026-01-23T13:59:00Z,1642,0,115.3,47.7,920.0
    2026-01-23T14:00:00Z,190,89,440.0,13.3,918.8
    2026-01-23T14:01:00Z,141,76,447.7,13.3,922.1

    $ recipe compare demo.recipe metrics.csv --series requests --from 2026-01-19 --to 2026-01-26
    requests (count, 10,080 samples)
                mean  std dev  min  median      99%   max  jitter  persistence
    original  862.37   590.34  141  575.00  2099.21  2359   50.51         0.58
    restored  862.37   589.19  141  575.50  2073.21  2356   52.16         0.61
    incidents: 55 samples, off by at most 9 (9 allowed)
    daily totals: 7 of 7 exact

`restore --compare metrics.csv` gives both: the samples, and the comparison on standard error.
*Jitter* is the standard deviation of ordinary samples around the trend and rhythms, and
*persistence* is how each one's jitter correlates with the next one's.

Two incident samples with no other sample of their series between them are one incident, if they're
at most 24 hours apart, or one of the series' steps if that's longer. `samples` counts only those
that exist. A window that overlaps any of the time from an incident's first sample to its last lists
it whole.

## On the demo's own dates
A recipe only has the dates when it was recorded. This shows the last 30 days, whenever it's run,
for a demo that closes at the end of March 2027:

    $ recipe restore demo.recipe --until 2027-04-01 --loop --from now-30d --to now

`restore` and `incidents` take both options, on any saved recipe. `--from`, `--to` and every printed
time are then in moved dates.

**`--until TIME` moves the history** by whole weeks, so weekdays and hours are kept. It takes the
earliest position in which the last sample of any series is at or after TIME, and cuts nothing off.
TIME can't be `now`, or the charts would jump as the clock moved on. A move that puts a sample
outside the years 0 to 9999 is refused.

**`--loop` repeats the history** in both directions, and needs both `--from` and `--to`.
- It uses only whole UTC days, and needs seven. The first day is whole if any series has a sample in
  its first hour, and the last if any has one in its last hour. For `--until`, the history then ends
  on the last second of the last whole day.
- Each whole day is shown in its own place. Any other day shows the nearest one that's a multiple of
  the loop's length away, which is the most whole weeks that fit in the whole days.
- A *seam* is a midnight where the next day shown isn't the next day recorded. Nothing is smoothed
  there, so a trend starts over at a seam. Setting `--until` to when the demo closes keeps the next
  seam after it. The one before is where the whole days begin, so record enough to cover the demo
  and what its charts look back on, and a week more.
- An incident is listed each time that it's shown. It stops at a seam, and its times, samples, min
  and max are those of the part that's shown.

`compare` and `restore --compare` take `--until`, with the original CSV as it was recorded, and give
the figures of the same samples unmoved. They refuse `--loop`.

## Fewer rows for a long chart
This shows the same last 30 days by the hour, in 720 rows and not 43,200:

    $ recipe restore demo.recipe --until 2027-04-01 --loop --from now-30d --to now --step 1h

**`--step LENGTH` prints one row for each step** in place of its samples. Only `restore` takes it, on
any saved recipe, and `--compare` gives the same figures as without it. LENGTH is a whole number and
`s`, `m`, `h` or `d`, and has to divide a day evenly, as `90m` and `1d` do.
- Steps are counted from midnight UTC, and a row is dated at its step's start.
- A count's cell is the sum of its samples, so it may be above the original's range. A gauge's is
  their average, rounded to the series' places, with halves away from zero.
- **A level in whole numbers, such as replicas, needs `--gauge` when it's packed,** or it's taken for
  a count and added up.
- An incident's samples count like any others, so a short spike is blunted.
- Gaps are left out. A series with no sample in a step has an empty cell, and a row of only empty
  cells isn't written.
- `--from` and `--to` pick rows by their dates, and a row always has its whole step, so overlapping
  requests still agree. By the hour, 09:30 to 11:30 gives the rows for 10:00 and 11:00, and the last
  has the samples up to 12:00. So with `--to now`, the last row already has the rest of its step.

## Input and options
The CSV has a header, a column of times, and a column for each series. Times are RFC 3339, Unix
seconds or `2026-03-01 09:30` in UTC, and rise in regular steps of a second or more. Rows may be
missing, and cells may be empty or NaN. Give rates, not counters that only ever grow.

- `--error` says how far off an incident's samples may be: an amount, or a percentage of the
  average size of the series' samples that aren't wild. Put `NAME=` before it for one series. The
  default is 1%. A sample is *wild* if its size is more than 100 times the median size of the
  nonzero samples, which of two middle ones is the lower. Zeros count in the average.
- `--gauge NAME` says that a series of whole numbers isn't a count, so its totals needn't be kept,
  and `--step` averages it.
- `--seed N` picks other jitter.
- `--from`, `--to` and `--series` select what to restore, compare or list. `--to` is exclusive.
  `--from` and `--to` also take `now`, alone or with one offset, as in `now-30d` or `now+2h`. The
  units are `s`, `m`, `h`, `d` and `w`.

The exit code is 1 if a comparison finds an incident or a total wrong, 2 for bad input or options,
and 3 if a file can't be read or written. `pack` refuses to save over the metrics that it's reading,
but it can't know which file a pipe comes from.

## Size and speed
On four cores, with the demo's five series over 90 days:

| A sample each | CSV | Recipe | Pack | Restore it all |
|-|-|-|-|-|
| minute | 5.8 MB | 2.7 KB | 0.3 s | 0.01 s |
| second | 331 MB | 47 KB | 5 s, in 2.8 GB of memory | 0.4 s |

A window regenerates only the days that it touches, even centuries away in a loop. Each sample of an
incident takes a few bits, and each gap about two bytes, so a series that's riddled with either
makes a larger recipe. A stray sample or a change of interval only takes a few bytes, and each
further schedule or size of spell one or two hundred. The file's format is in src/recipe_files.stet,
and src/noise.stet says how noise can start anywhere.
Recipes in versions 1 and 2 of the format are still read, but keep their old charts until they're
repacked. Their incidents are listed as above.

## How close the charts are
test/likeness.py packs eight made-up histories of each kind, with 30 days by the minute, and fails
if one comes back further off than this. The bounds are on those series, and may not fit yours.

| Kind | Shape | Width | Persistence | Move in 1 min | In 30 min |
|-|-|-|-|-|-|
| A gauge with smooth jitter | 0.8 | 4% | 0.03 | 4% | 4% |
| A gauge with skewed jitter | 0.3 | 4% | 0.03 | 4% | 4% |
| 5 to 30 independent events a minute | 0.2 | 4% | 0.03 | 4% | 4% |
| Up to 3 a minute | 0.2 | 6% | 0.03 | 8% | 8% |
| Up to 0.3 a minute | 0.1 | 6% | 0.04 | 8% | 8% |
| Up to 0.06 a minute | 0.08 | 6% | 0.04 | 8% | 8% |
| Rare events that come in bursts | 0.2 | 6% | 0.1 | 15% | 8% |
| A queue's length, around 6 | 0.6 | 6% | 0.05 | 40% | 8% |
| 2 to 12 replicas, set each 15 min by a steady load | 1 | 20% | 0.05 | 60% | 8% |
| The same, by a restless load | 1 | 25% | 0.05 | 60% | 50% |
| On or off, for about 20 min at a time | 1 | 6% | 0.05 | 40% | 50% |

*Shape* stands for the rhythms and the trend. It's the worst miss in the average of a day, or of
three hours of the weekdays or the weekends, as a share of the jitter's width. *Width* and
*persistence* are the jitter's, around the true level, and a *move* is the average size of a change.

At up to 0.3 events a minute, the longest run of nonzero minutes is at most twice the original's.

**Rare events** have three more bounds. They're for any count that's 0 in more than half of its
samples, with at least 14 days and 200 events, at a step from a minute to an hour, with any seed.
With fewer days or events there's no bound. The first two are for a gauge too, on the same terms,
with each nonzero sample as one event.
- The original's busiest eight hours of the day keep their share of the events, to within 15
  percentage points.
- Where it had no event on any day for six hours or more, it comes back as 0, apart from the hour at
  either end.
- *Unevenness* is within 0.25 of the original's. It's the average of 2|a − b| / (a + b) over each
  wait a between nonzero samples and the next wait b, so it's 0 for a clock and about 1 for chance.

`pack` measures each one. If a series would miss one, as a daily rush at a drifting time does, it
says so on standard error, and still exits with 0:
- With up to 5,000 nonzero samples, the series is kept exactly, whatever its error. Those samples
  are listed as incidents, and take a few bytes each.
- With more, the closest match is saved, and the line gives the bound and how far off it is.

For example:

    recipe: orders is kept exactly, since an imitation would break a bound on rare events
    recipe: jobs misses the bound on unevenness: it's 0.63 off (0.25 allowed)

**Up to three lasting changes of hours are followed,** in counts and gauges, as when the clocks
change or a nightly job begins. Each schedule has to hold for two weeks or more, and gets its own
rhythms and jitter. An office with about 6,240 requests in an open hour and 240 in a closed one
comes back with no hour over 600 off, and exactly if it has no jitter. The limits are:
- With more than three changes, the clearest three are followed. Any other, and a schedule of under
  two weeks, comes back as incidents if it covers a small share of the days around it. If it covers
  about half, those hours come back at random, and `pack` says nothing.
- The same goes for a change that isn't on most days of the week, or that also moves the days on
  which a series is closed.
- A change has to be about three times the jitter of five minutes' or an hour's average, and over 2%
  of the chart's height.
- A schedule of under three weeks has no weekly rhythm, though each day still has its own strength.

**The match is poorer for other small whole numbers:**
- Bursts come back less persistent, and their longest run of nonzero minutes may be four times as
  long. If they're rare, they can lose their daily rhythm, apart from the hours that never had one.
  Where that would break a bound on rare events, `pack` says so.
- A small count that drifts slowly, such as a queue's length, moves about a third more each minute.
- A count that holds still between changes, such as replicas or an on/off state, doesn't keep its
  schedule. It changes at any minute, in flurries with longer rests between, and up to 60% more
  often in all. One history in 60 of the restless replicas has a shape of 1.03, just over its bound.

**Other limits:**
- A long incident can still be missed. Of 400 made-up histories with an outage or a surge of 1 to 11
  hours, src/outages.tests allows 4 to lose it. That's likeliest at a step of many minutes, in a
  series that jumps between levels each day.
- Spikes that most stretches of a series have are jitter, and come back at other times. By the hour
  that can be one a week. The same goes for a sharp daily edge whose time varies by a sample or so.
- A daily rhythm is kept to the minute, and a weekly one to the half hour. A regular spike that's
  shorter than a minute comes back at random times.
- The bounds on rare events don't say how many samples are nonzero. Large batches on a timer can
  come back spread over most of the samples and still keep all three, and then `pack` says nothing.
- A gauge that's 0 for part of each day, but not in most samples, can get a little jitter there.
- The trend is kept to about 0.2% of its whole range. If a series slowly grows a thousandfold, a
  window on its early days is rough. But a sudden spell of over eight times the usual peak is fitted
  by itself, so however large it is, it doesn't spoil the other days or hide their incidents. That
  takes about four calm days in a row, before it or after. A lower spell stays in the trend, and can
  spill into the hour at either end.
- Jitter that tends to reverse at each sample comes back with no persistence, and not a negative one.

## How sure it is
The proofs cover the work from a cell of the CSV to a regenerated sample, one series at a time.
Splitting the file into cells before that, and making rows of the samples afterward, are only
tested. The proofs don't rule out refusing a good file, or a crash anywhere but in the decoder.

**Proved of any recipe that's accepted,** in src/promises.stet and src/recipe_files.stet:
- Two windows agree on each moment that they share. A window's moments are in order, with none twice
  and none from outside it.
- A count is never negative.
- Its checksum matches the rest of the file. And no file can make the decoder panic.

**Proved of the recipe that `pack` makes,** against the samples that it read:
- A window has just the moments that had a sample, and no value outside the samples' range.
- Each sample that's marked as an incident's comes back at its own time, within the series' error.
- Each UTC day of a count adds up to what it did.
- A series with any samples is a count just when they're nonnegative whole numbers and it isn't
  named as a gauge.
- A UTC day on which a gauge was always 0 comes back as 0.
- If a count or a gauge is 0 in most samples and covers 14 days, then in each hour of the UTC day in
  which it was always 0, every sample that isn't an incident's comes back as 0.
- A series that's marked as kept exactly comes back with every sample as it was.
- If `pack` finds that a series misses a bound on rare events, it keeps the series exactly or, with
  more than 5,000 nonzero samples, marks it with each miss. Finding the misses is only tested.

**Proved of a move or a loop,** in src/timelines.stet and src/promises.stet:
- Given the first and last samples, the whole days and the move follow the rules given above for
  `--loop` and `--until`.
- Each day that's shown is the one recorded day that those rules call for, on the same weekday,
  whatever the window.
- That day has the same values, gaps and incident samples as when it's restored on its own date.

**Proved of each day with `--step`,** in src/steps.stet and src/promises.stet:
- Steps are counted from midnight, and none crosses the next midnight. A step has a cell just when
  it has a sample and starts in the window.
- A cell is the sum or the rounded average of all of its step's regenerated samples, and two windows
  agree on it. So an hour's cell needn't be what the original had in that hour.
- In a window that holds the whole day, a count's cells add up to the original day's total.
- A gauge's cell is never below its step's lowest regenerated sample or above its highest.

**Proved of the numbers that go in,** in src/numbers.stet, src/metrics.stet and src/choices.stet:
- A cell that's accepted becomes the number that it spells. If digits don't fit, it's cut toward
  zero by less than one last place, and the series is marked as cut. Later cells keep that true.
- A series' error is never more than the amount or percentage that was chosen, even counting any
  digits that were cut. A percentage is of the samples after cutting, without the wild ones.

**Checked by every `pack`,** which is proved to save nothing that hasn't passed: the bytes decode to
exactly the recipe that it made, and regenerating that gives the original's moments, incidents and
totals. It also checks that the times rise and lie on the series' step, which the proofs rely on.

**Only tested:**
- Splitting the CSV into cells, taking empty and NaN cells as gaps, reading times, and reading
  options, including which series an `--error` is for. test/exact.py checks the results against the
  file's own text.
- Picking the `--series` and a window's days, and merging and printing the rows. Drawn requests, on
  series with different gaps, are compared with the whole output.
- For a move or a loop: finding the first and last samples among all the series, printing the moved
  times and cutting incidents at seams. Drawn requests are compared with a plain version, in
  src/calendars.tests. Reading `now`, refusing a move and moved comparisons have example tests.
- For `--step`: handing each day, the window and LENGTH to the proved code, and moving its rows.
  Drawn requests are compared with a plain version, in src/charts.tests. Reading LENGTH has example
  tests.
- Which samples are incidents, the list of them, and the comparison's statistics. The proofs would
  hold of a recipe that had no incidents at all. Drawn lists and windows are compared with a plain
  version, in src/summaries.tests.
- Finding spells, working days and changes of hours, and how closely the charts then match. Each has
  drawn series, in src/bad_spells.tests, src/idle_days.tests and src/clock_changes.tests.
- That `pack` doesn't overwrite the metrics, and that lost output is reported, in test/files.py.
- How closely the charts match, and only on made-up metrics. That includes rare events' busy hours
  and unevenness, on drawn series in src/rare_events.tests.
- Which series the bounds on rare events cover, measuring them, and printing the lines about them.
  Drawn rushes, bursts and timers are judged by a plain version of the bounds too.
- That the checksum notices damage, which is tried for each flipped bit and each cut of one file.
- That saved recipes keep giving the same samples. Six of them are pinned in test/.
