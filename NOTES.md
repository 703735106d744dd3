# Notes

## Open questions about the spec
- **Where do the original statistics come from?** A few kilobytes can't hold them for every
  possible window, so a comparison reads the original CSV. Regenerating needs only the recipe.
- **Whose day is it?** A day runs from midnight to midnight in UTC.
- **Which series are counts?** Those whose samples are all nonnegative whole numbers, unless the
  user calls them gauges.
- **May a window reach past the recorded history?** It may, but nothing is invented there.

## Rules that must always hold
1. Two requests that overlap give me the same values for the moments that they share.
2. Each sample of an incident comes back at its own time, within the error that I chose.
3. My counts come back as whole numbers, and never negative.
4. Each day of a count adds up to exactly what it did.
5. I get a value for just the moments that had one, and never one outside the original's range.
6. The charts look like mine: the same rhythms and trend, and jitter as wide and as persistent.
7. A damaged recipe is refused, and never turned into wrong charts.
