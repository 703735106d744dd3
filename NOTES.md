# Notes

## Open questions about the spec
- Which is "one of the series' steps", where samples are over a day apart and one is off the beat?
  It's taken to be the longest step that reaches every sample, since a saved recipe has no other. So
  one stray sample in a weekly series still splits its incidents. Should it be the usual interval?

## Rules that must always hold
1. With the same `--until`, `--loop` and `--step`, two requests that overlap give me the same values
   for the moments that they share, whichever series they pick and whenever I run them.
2. Each sample of an incident comes back at its own time, within the error that I chose. With
   `--step`, it's then added or averaged like any other.
3. My counts come back as whole numbers, and never negative.
4. Each day of a count adds up to exactly what it did, and so do its rows with `--step`.
5. I get a value for just the moments that had one, and never one outside the original's range. With
   `--step`, I get one for just the steps that had one, and only a count's sum may be above the range.
6. The charts look like mine: the same rhythms and trend, and jitter as wide and as persistent, to
   within the bounds that README.md gives for each kind of series.
7. A damaged recipe is refused, and never turned into wrong charts.
8. My rare events come back in the hours when they really happen, and as unevenly spaced, to within
   the bounds that README.md gives, or `pack` tells me which series doesn't. A gauge that's mostly 0
   keeps its busy and quiet hours on the same terms, though not its spacing.
9. A recipe that I've already saved gives the same samples as before.
10. A wild reading's own size never counts in the average that a percentage is of.
11. A series that `pack` says it kept exactly comes back with every sample as it was.
12. Every day that I'm shown is one recorded day on the same weekday, the same one for all series,
    with the samples, incidents and total that it has unmoved. Rules 2, 4 and 5 are about that day.
13. With `--step`, a gauge's cell is never below its step's lowest sample or above its highest.
14. Each incident sample belongs to exactly one listed incident, which is the same in every window
    that lists it.
15. A UTC day on which a gauge was always 0 comes back as 0.

## Other rules
- A day runs from midnight to midnight in UTC.
- A series is a count if its samples are all nonnegative whole numbers, unless the user calls it a
  gauge.
- A comparison reads the original CSV, since a few kilobytes can't hold the statistics of every
  window. Regenerating needs only the recipe.
- A window may reach past the recorded history, but without `--loop` it's empty there.
- `now` is the clock's time, rounded down to a second. An offset that takes it outside the years 0
  to 9999 is refused.
- With `--step`, a row always has its whole step, and a window picks rows by their dates.
- A step's length may have leading zeros, as in `05m`, but no sign.
- A recipe with no samples has no end, so `--until` leaves it as it is.
- With `--loop`, a move is only refused for the whole days' samples, in their own place. The partial
  days aren't shown, so it doesn't matter where they would land.
- A loop stops at the ends of the years 0 to 9999, and an incident is cut there as at a seam.
- The range of samples that are too long to keep has its ends cut toward zero like any sample, so a
  restored value can be outside the file's own range by less than one last place.
- A match is close enough if it's within the bounds in README.md.
- An incident is a sample, or an average over up to four hours, that's at least five standard
  deviations from the trend and rhythms, and twice as far as a typical stretch of the series gets.
- A change that lasts for more than half a day is trend. The hour around a sudden one is often
  listed as an incident, which keeps its edge sharp.
- A spell *towers* if it gets to eight times a usual day's busiest hour, in the quietest week
  nearby. If it lasts for more than half a day it's trend, and is fitted apart from the rest. A
  briefer one has to tower over the busiest week nearby too. It's fitted apart if it's weekly, and
  otherwise it's an incident if it runs through four hours of the clock.
- A spell goes on through a lull if most of the 25 hours around that are raised. So an incident
  within half a day of one can be taken for a part of it.
- If a series is 0 for 24 hours on end, the times when it's at work are fitted apart too. That takes
  a nonzero stretch of over half a day, or a weekly one of two hours or more.
- A spell or a stretch is *weekly* if it comes at the same time in three weeks, and a third of all.
- A daily rhythm needs three days' worth of samples, and a weekly one three weeks'. With less than
  three days, the trend follows the series closely, and only brief incidents are identified. A
  sample is worth the time to its nearest neighbor, so gaps don't count.
- With a week's worth, each day may follow the rhythms more or less strongly, as a holiday does. With
  less, such a day is trend or an incident.
- A schedule may be followed once it has held for eleven days, since two weeks can look that short.
- A cycle that doesn't divide a day or a week, such as a job every 7 minutes, isn't kept as a rhythm.
- A count that's 0 in most samples is taken for independent events if scattering them at random
  comes out like the original, or roughly like it and closer than noise does. Bursts are scattered
  too if noise would lose their hours or unevenness, and they move between samples as events do.
- The nonzero samples of a gauge that's 0 in most are treated likewise. Their sizes have their own
  trend, rhythms and jitter. In an hour when they're usual, they're only an incident if there are
  too many or few, or if their size stands out among the others'.
- Independent events keep a rate for each hour of the day. With two weeks, a day of the week gets
  its own rhythm if its hours clearly differ. Up to three lasting changes of hours are followed too.
- A lone rare event can be an incident, where samples come by the minute and most hours have none.
- The busiest eight hours have to keep their share both as one stretch and as eight separate hours
  of the clock, whichever are taken of those that tie.
- For the bounds on rare events, the days are the UTC days from a series' first sample to its last.
- For those bounds and for joining an incident's samples, a series' step is the longest that reaches
  all of its samples.
- A series that's kept exactly has an error of 0, and its incidents are its runs of nonzero samples.
- If `pack` can't write that a series is kept exactly or misses a bound, it exits with 3. The recipe
  is saved by then.
- A count can be up to 10^14, and a larger one is refused unless it's named as a gauge. A gauge
  keeps 18 digits, counted from the first of its largest sample, and at most 18 places. Any that are
  cut count against the error.
- A wild sample counts toward the range, its day's total and the median that says what's wild, so it
  can tame another: 100% of 1 and 1,000 is 1, but with a reading of 10^9 too it's 500. It also uses
  up a gauge's 18 digits, and the series is refused if what's cut is more than its error.
- A series is written with as many places as its most precise sample needed. `5.0` is a whole number.
- Times are written in Unix seconds if the first row's was, and otherwise as RFC 3339 in UTC.
- Rows are refused if their times don't rise, or aren't all a multiple of the shortest interval
  apart. A quoted cell can't hold a line break.
- A row in which none of the selected series has a sample isn't written.
- A comparison checks incidents and totals over the whole days that its window touches.
- The same metrics, options and seed give the same recipe. A change to how samples are regenerated
  needs a new version of the format, and the older versions are still read.
