# Notes
README.md explains the terms that are used here.

## Rules that must always hold
1. With the same `--until`, `--loop` and `--step`, two requests that overlap give me the same values
   for the moments that they share, whichever series they pick and whenever I run them.
2. Each sample of an incident comes back at its own time, within the error that I chose, and a wild
   sample's own size never counts in the average that a percentage is of. It belongs to exactly one
   listed incident, which is the same in every window that lists it.
3. My counts come back as whole numbers, and never negative. Each day adds up to exactly what it
   did, and so do its rows with `--step`.
4. I get a value for just the moments that had one, or with `--step` for just the steps that did.
   None is outside the original's range, apart from a count's sum over a step. A gauge's average is
   never below its step's lowest sample or above its highest.
5. The charts look like mine: the same rhythms and trend, and jitter as wide and as persistent, to
   within README.md's bounds. A UTC day on which a gauge was always 0 comes back as 0.
6. My rare events come back in the hours when they really happen, and a count's as unevenly spaced,
   to within README.md's bounds, or `pack` tells me which series doesn't. One that it says it kept
   exactly comes back with every sample as it was.
7. A saved recipe always gives the same samples, so a change to how they're regenerated needs a new
   version of the format. A damaged recipe is refused, and never turned into wrong charts.
8. Every day that I'm shown is one recorded day on the same weekday, the same one for all series,
   with the samples, incidents and total that it has unmoved. Rules 2 to 4 are about that day.

## Other rules
**Reading the metrics**
- A quoted cell can't hold a line break, and `5.0` is a whole number.
- A count can be up to 10^14, and a larger one is refused unless it's named as a gauge.
- A gauge keeps 18 digits, counted from the first of its largest sample, and at most 18 places. Any
  that are cut count against the error, and the series is refused if they're more than that. The
  range's ends are cut toward zero too, so a restored value can be outside the file's own range by
  less than one last place.
- A wild sample uses up those digits like any other. It also counts toward the range, its day's
  total and the median that says what's wild, so it can tame another: 100% of 1 and 1,000 is 1, but
  with a reading of 10^9 too it's 500.
- The same metrics, options and seed give the same recipe.

**Trend, rhythms and incidents**
- An incident is a sample, or an average over up to four hours, that's at least five standard
  deviations from the trend and rhythms, and twice as far as a typical stretch of the series gets.
- Any change that lasts for more than half a day is trend. The hour around a sudden one is often
  listed as an incident, which keeps its edge sharp.
- A daily rhythm needs three days' worth of samples, and a weekly one three weeks'. With less than
  three days, the trend follows the series closely, and only brief incidents are identified. A
  sample is worth the time to its nearest neighbor, so gaps don't count.
- With a week's worth, each day may follow the rhythms more or less strongly, as a holiday does.
  With less, such a day is trend or an incident.
- A schedule may be followed once it has held for eleven days, since two weeks can look that short.
- A spell *towers* if it gets to eight times a usual day's busiest hour, in the quietest week
  nearby. If it lasts for more than half a day, it's fitted apart from the rest. A briefer one has
  to tower over the busiest week nearby too. It's fitted apart if it's weekly, and otherwise it's an
  incident if it runs through four hours of the clock.
- A spell goes on through a lull if most of the 25 hours around that are raised. So an incident
  within half a day of one can be taken for a part of it.
- If a series is 0 for 24 hours on end, the times when it's at work are fitted apart too. That takes
  a nonzero stretch of over half a day, or a weekly one of two hours or more.
- A spell or a stretch is *weekly* if it comes at the same time in three weeks, and a third of all.

**Rare events**
- They're taken to be independent if scattering them at random comes out like the original, or
  roughly like it and closer than noise does. Bursts are scattered too if noise would lose their
  hours or unevenness, and they move between samples as events do.
- Independent events keep a rate for each hour of the day, through up to three lasting changes of
  hours. With two weeks, a day of the week gets its own rhythm if its hours clearly differ.
- The sizes of a gauge's events have their own trend, rhythms and jitter. In an hour when they're
  usual, they're only an incident if there are too many or few, or if a size stands out.
- A lone event can be an incident, where samples come by the minute and most hours have none.
- For the bounds, the days are the UTC days from a series' first sample to its last. The busiest
  eight hours have to keep their share both as one stretch and as eight separate hours of the clock,
  whichever are taken of those that tie.
- A series that's kept exactly has an error of 0, and its incidents are its runs of nonzero samples.
- If `pack` can't write that a series is kept exactly or misses a bound, it exits with 3. The recipe
  is saved by then.

**Requests**
- A window may reach past the recorded history, but without `--loop` it's empty there.
- `now` is the clock's time, rounded down to a second. An offset that takes it outside the years 0
  to 9999 is refused.
- A length for `--step` may have leading zeros, as in `05m`, but no sign.
- A recipe with no samples has no end, so `--until` leaves it as it is.
- A loop stops at the ends of the years 0 to 9999, and an incident is cut there as at a seam. Its
  move is only refused for the whole days' samples, in their own place, since the partial days
  aren't shown.
- A series is written with as many places as its most precise sample needed. Times are written in
  Unix seconds if the first row's was, and otherwise as RFC 3339 in UTC.
- A row in which none of the selected series has a sample isn't written.
- A comparison checks incidents and totals over the whole days that its window touches.
