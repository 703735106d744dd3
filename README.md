# recipe

A sales demo needs months of believable charts, in an environment that starts instantly. `recipe`
packs a CSV file of service metrics into a file of a few kilobytes, called a *recipe*. From that it
regenerates any stretch of time, without producing the earlier history.

## What a recipe keeps
Each column of the file is a *series*, and each number in it is a *sample*. A series of nonnegative
whole numbers, such as requests, is a *count*. Any other, such as latency, is a *gauge*. A series'
*step* is the longest interval that reaches all of its samples. Days run from midnight in UTC.

- The *trend* is a series' slow change, and its *rhythms* are what repeats each day or week. Both
  are kept in rounded form.
- An *incident* is a run of unusual samples, such as an outage. Each comes back at its own time, and
  is off by no more than an *error* that you choose.
- *Jitter* is how the other samples stray from the trend and rhythms. It's replaced by seeded noise
  with the same skew, the same *width*, or standard deviation, and the same *persistence*, which is
  how each sample's jitter correlates with the next one's.
- A series that's 0 in more than half of its samples, such as signups, has *rare events*. For a
  gauge, each nonzero sample is one event. Events that are independent of each other are scattered
  at random through the hours in which they happen.
- Each day of a count adds up to exactly what it did.

## Try it
Build the program, make up 90 days of metrics by the minute, and pack them:

    $ stet release -o out/recipe
    $ export PATH="$PWD/out:$PATH"
    $ demo/make_metrics.py > metrics.csv
    $ recipe pack metrics.csv -o demo.recipe --error latency_ms=0.5
    series       kind   samples  incidents  error
    requests     count  129,600          3      9
    errors       count  129,600          4      0
    latency_ms   gauge  129,600          4    0.5
    cpu_percent  gauge  129,600          8    0.3
    memory_mb    gauge  129,600          9   11.1
    2,699 bytes

List January's incidents, and regenerate the minutes around the start of one:

    $ recipe incidents demo.recipe --series latency_ms --to 2026-02-01
    series,first,last,samples,min,max
    latency_ms,2026-01-23T14:00:00Z,2026-01-23T14:45:00Z,46,139.7,667.7

    $ recipe restore demo.recipe --from 2026-01-23T13:58 --to 2026-01-23T14:02
    time,requests,errors,latency_ms,cpu_percent,memory_mb
    2026-01-23T13:58:00Z,1592,1,119.2,48.5,922.7
    2026-01-23T13:59:00Z,1642,0,115.3,47.7,920.0
    2026-01-23T14:00:00Z,190,89,440.0,13.3,918.8
    2026-01-23T14:01:00Z,141,76,447.7,13.3,922.1

To see how close a week is, compare it with the original file. The `jitter` column gives the width.

    $ recipe compare demo.recipe metrics.csv --series requests --from 2026-01-19 --to 2026-01-26
    requests (count, 10,080 samples)
                mean  std dev  min  median      99%   max  jitter  persistence
    original  862.37   590.34  141  575.00  2099.21  2359   50.51         0.58
    restored  862.37   589.19  141  575.50  2073.21  2356   52.16         0.61
    incidents: 55 samples, off by at most 9 (9 allowed)
    daily totals: 7 of 7 exact

A demo needs its own dates. For one that closes at the end of March 2027, this prints the last 30
days by the hour, whenever it's run:

    $ recipe restore demo.recipe --until 2027-04-01 --loop --from now-30d --to now --step 1h

## Commands and options
The exit code is 1 if a comparison finds an incident or a total wrong, 2 for bad input or options,
and 3 if a file can't be read or written.

### Packing
The file has a header, a column of times and a column for each series. Times are RFC 3339, Unix
seconds or `2026-03-01 09:30` in UTC. They have to rise by a second or more, and always by a
multiple of the shortest interval. Rows may be missing, and cells may be empty or NaN. Give rates,
and not counters that only ever grow.

- `--error` takes an amount or a percentage, with `NAME=` before it for one series. The default is
  1%. A percentage is of the samples' average size, counting zeros but not wild samples. A sample is
  *wild* if its size is over 100 times the median size of the nonzero samples, which of two middle
  ones is the lower.
- `--gauge NAME` says that a series of whole numbers isn't a count. A level, such as a number of
  replicas, needs this, or `--step` will add it up.
- `--seed N` picks other jitter.

### Restoring, comparing and listing
`--series` picks a series. `--from` and `--to` pick a *window* of time, which stops just before
`--to`. Both also take `now`, alone or with one offset in `s`, `m`, `h`, `d` or `w`, as in
`now-30d`. `restore --compare metrics.csv` prints a comparison too, on standard error.

`incidents` lists the whole of each incident that the window overlaps. Two incident samples with no
other sample of their series between them are one incident if they're at most 24 hours apart, or
one step if that's longer. The `samples` column doesn't count gaps.

**`--until TIME` moves the history** by whole weeks, to the earliest position in which the last
sample of any series is at or after TIME. Nothing is cut off, and windows and printed times are in
the moved dates. TIME can't be `now`, or the charts would jump as the clock moved on. A comparison
takes the original file as it was recorded, and gives the figures of the same samples unmoved.

**`--loop` repeats the history** in both directions. It needs `--from` and `--to`, and a comparison
refuses it.
- It uses only whole days, and needs seven. The first day is whole if any series has a sample in its
  first hour, and the last if any has one in its last hour. For `--until`, the history then ends on
  the last second of the last whole day.
- Each whole day is shown in its own place. Any other day shows the nearest one that's a multiple of
  the loop's length away. That length is the most whole weeks that fit in the whole days.
- A *seam* is a midnight where the next day shown isn't the next day recorded. Nothing is smoothed
  there, so a trend starts over. To keep seams out of a demo, set `--until` to when it closes, and
  record a week more than the demo and its charts cover.
- An incident is listed each time that it's shown. It stops at a seam, and its row describes just
  the part that's shown.

**`restore --step LENGTH` prints one row for each period** of that length, counted from midnight and
dated at its start. LENGTH is a whole number and `s`, `m`, `h` or `d`, and has to divide a day
evenly. It doesn't change a comparison.
- A count's cell is the sum of its samples. A gauge's is their average, rounded to the series'
  decimal places with halves away from zero. Incidents count too, so a short spike is blunted.
- A series with no sample in a period has an empty cell.
- A window picks rows by their dates, and a row always has its whole period. So with `--to now`, the
  last row already has the rest of its period.

## Size and speed
These figures are for the example's five series over 90 days, on four cores.

| A sample each | CSV | Recipe | Pack | Restore it all |
|-|-|-|-|-|
| minute | 5.8 MB | 2.7 KB | 0.3 s | 0.01 s |
| second | 331 MB | 47 KB | 5 s, in 2.8 GB of memory | 0.4 s |

A window regenerates only the days that it touches. Each sample of an incident adds a few bits to a
recipe, each gap about two bytes, and a stray sample or a change of interval a few bytes. A change
of daily hours adds one or two hundred bytes. So does each size of *spell*, which is a time when a
series stays far above its usual level.

## How close the charts are
**Each kind of series** below stays within these bounds, in the eight made-up histories of 30 days
by the minute that test/likeness.py packs. They may not fit yours. *Shape* is the worst miss in the
average of a day, or of three hours of the weekdays or the weekends, as a share of the jitter's
width. Width and persistence are measured around the true level, and a *move* is the average size of
a change over that time.

| Kind | Shape | Width | Persistence | Move in 1 min | In 30 min |
|-|-|-|-|-|-|
| A gauge with smooth jitter | 0.8 | 4% | 0.03 | 4% | 4% |
| A gauge with skewed jitter | 0.3 | 4% | 0.03 | 4% | 4% |
| 5 to 30 independent events a minute | 0.2 | 4% | 0.03 | 4% | 4% |
| Up to 3 a minute | 0.2 | 6% | 0.03 | 8% | 8% |
| Up to 0.3 a minute | 0.1 | 6% | 0.04 | 8% | 8% |
| Up to 0.06 a minute | 0.08 | 6% | 0.04 | 8% | 8% |
| Rare events that come in bursts | 0.2 | 6% | 0.1 | 15% | 8% |
| A queue's length, around 6 | 0.6 | 6% | 0.05 | 40% | 8% |
| 2 to 12 replicas, set each 15 min by a steady load | 1 | 20% | 0.05 | 60% | 8% |
| The same, by a restless load | 1 | 25% | 0.05 | 60% | 50% |
| On or off, for about 20 min at a time | 1 | 6% | 0.05 | 40% | 50% |

At up to 0.3 events a minute, the longest run of nonzero minutes is at most twice the original's.

**Rare events** have three more bounds, with any seed, if there are at least 14 days and 200 events
at a step from a minute to an hour. A gauge has only the first two.
- The original's busiest eight hours of the day keep their share of the events, to within 15
  percentage points.
- Where it had no event on any day for six hours or more, it comes back as 0, apart from the hour at
  either end.
- *Unevenness* is within 0.25 of the original's. It's the average of 2|a − b| / (a + b) over each
  wait a between nonzero samples and the next wait b, so it's 0 for a clock and about 1 for chance.

If a series would miss one, `pack` says so on standard error, and still exits with 0. With up to
5,000 nonzero samples, the series is then *kept exactly*: they're all saved as incidents with no
error, in a few bytes each. With more, `pack` saves the closest match and says how far off it is.

**Up to three lasting changes of hours** are followed, as when the clocks change or a nightly job
begins. Each set of hours, or *schedule*, has to hold for two weeks, and gets its own rhythms and
jitter. An office with about 6,240 requests in an open hour and 240 in a closed one comes back with
no hour over 600 off, and exactly if it has no jitter.

## Limits
**Files and options**
- Monthly rows are refused, and so are daily rows in local time once the clocks change.
- A date without dashes is read as Unix seconds, so `--until 20270401` moves the history to 1970.
- A move that puts a sample outside the years 0 to 9999 is refused.
- A `--step` that isn't a multiple of the recording's makes a count a sawtooth. By `90m`, a steady
  100 an hour is 200, 100, 200, 100.
- `pack` refuses to save over the metrics that it's reading, but can't know where a pipe comes from.
- Recipes in versions 1 and 2 of the format are still read, but keep their old charts until they're
  packed again.

**Trend, rhythms and jitter**
- Series are regenerated apart, so p95 can come back above p99, and successes above requests.
- A cycle that doesn't divide a day or a week becomes noise, and a monthly spike in daily samples
  moves.
- A daily rhythm is kept to the minute, and a weekly one to the half hour. A regular spike that's
  shorter than a minute comes back at random times.
- The trend is kept to about 0.2% of its whole range, so if a series slowly grows a thousandfold,
  its early days are rough. A sudden spell of over eight times the usual peak doesn't spoil the
  other days or hide their incidents, given about four calm days in a row before it or after. A
  lower spell can spill into the hour at either end.
- A still stretch can gain jitter from a restless one. A gauge that's 0 for part of each day, but
  not in most samples, can get a little jitter there too.
- Jitter that tends to reverse at each sample comes back with no persistence.

**Incidents**
- A bad spell of over half a day is trend, so it may not be listed as an incident. Some hours near a
  change of schedule may be.
- A long incident can be missed. Of 400 made-up histories with an outage or a surge of 1 to 11
  hours, src/outages.tests allows 4 to lose it. That's likeliest at a step of many minutes, in a
  series that jumps between levels each day.
- Spikes that most stretches of a series have are jitter, and come back at other times. By the hour,
  that can be one a week. The same goes for a sharp daily edge whose time varies by a sample or so.
- One stray sample shortens a weekly series' step, and so splits its incidents in the list.

**Changes of hours**
- A change has to be about three times the jitter of five minutes' or an hour's average, and over 2%
  of the chart's height.
- Only the clearest three are followed. Any other comes back as incidents if it covers a small share
  of the days around it. If it covers about half, those hours come back at random, and `pack` says
  nothing. The same goes for a schedule of under two weeks, a change that isn't on most days of the
  week, and one that also moves the days on which a series is closed.
- A schedule of under three weeks has no weekly rhythm, though each day still has its own strength.

**Small whole numbers**
- Bursts come back less persistent, and their longest run of nonzero minutes may be four times as
  long. Rare ones can lose their daily rhythm, apart from the hours that never had one.
- The bounds on rare events don't say how many samples are nonzero. Large batches on a timer can
  come back spread over most of the samples, and `pack` says nothing.
- A small count that drifts slowly, such as a queue's length, moves about a third more each minute.
- A count that holds still between changes, such as replicas or an on/off state, changes at any
  minute, in flurries, and up to 60% more often in all. One history in 60 of the restless replicas
  has a shape of 1.03, just over its bound.

## What is proved, and what is only tested
A *proof* is checked by the compiler, and holds for every input. Here the proofs cover the work from
a cell of the file to a regenerated sample, one series at a time, and src/promises.stet states most
of them. They don't rule out refusing a good file, or a crash anywhere but in reading a recipe.

**These are proved of any recipe that's accepted:**
- Two windows agree on each moment that they share. A window's moments are in order, with none twice
  and none from outside it.
- A count is never negative.
- Its checksum matches the rest of it. And no file, however damaged, can crash the recipe's decoder.

**These are proved of the recipe that `pack` makes:**
- A cell that's accepted becomes the number that it spells. If it needs more than the 18 digits
  that a series keeps, it's cut toward zero by less than one last place.
- A series with any samples is a count just when they're nonnegative whole numbers and it isn't
  named as a gauge.
- A window has just the moments that had a sample, and no value outside the samples' range.
- Each sample that's marked as an incident's comes back at its own time, within the series' error.
  That's never more than you chose, even counting cut digits. A percentage is of the samples after
  cutting, without the wild ones.
- Each day of a count adds up to what it did, and a day on which a gauge was always 0 comes back
  as 0.
- If a series has rare events and covers 14 days, then in each hour of the day in which it was
  always 0, every sample that isn't an incident's comes back as 0.
- If `pack` finds that a series misses a bound on rare events, it keeps the series exactly or, with
  more than 5,000 nonzero samples, marks it with each miss. One that's kept exactly comes back with
  every sample as it was.

**These are proved of `--until`, `--loop` and `--step`:**
- Given the first and last samples, the whole days and the move follow the rules above.
- Each day that's shown is the one recorded day that those rules call for, on the same weekday,
  whatever the window. It has the same values, gaps and incident samples as on its own date.
- Periods are counted from midnight, and none crosses the next. A period has a cell just when it has
  a sample and starts in the window.
- A cell is the sum or the rounded average of all of its period's regenerated samples, and two
  windows agree on it. It needn't be what the original had in that period.
- In a window that holds a whole day, a count's cells add up to the original day's total. A gauge's
  cell is never below its period's lowest regenerated sample, or above its highest.

**Every `pack` checks its own work,** and is proved to save nothing that hasn't passed. The bytes
have to decode to the recipe that it made, which has to give the original's moments, incidents and
totals. It also checks that the times rise and lie on the series' step, which the proofs rely on.

**The rest is only tested,** on examples and made-up metrics, and often against a slow, plain
version of the code.
- How closely the charts match is only tested. So is finding spells, a gauge's working days and
  changes of hours.
- Tests alone cover which samples are incidents, the list of them, and a comparison's statistics.
  The proofs would hold of a recipe with no incidents at all.
- Tests cover which series the bounds on rare events apply to, and measuring and reporting a miss.
- On the way in, they cover splitting the file into cells, taking empty and NaN cells as gaps, and
  reading times and options, including which series an `--error` is for.
- On the way out, they cover picking a request's series and days, finding the first and last samples
  for a move, handing those to the proved code, cutting incidents at seams, and printing the rows.
- They also check that `pack` doesn't overwrite the metrics, that lost output is reported, that the
  checksum notices damage, and that six saved recipes keep giving the same samples.

## Working on it
`stet prove` checks the proofs, and `stet test --scripts` runs the tests in src/ and test/. NOTES.md
has the finer rules. To read the code, start at src/packing.stet for making a recipe,
src/recipes.stet for regenerating samples, and src/recipe_files.stet for the file's format.
