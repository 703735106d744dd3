// Records the days of a series, and says what a recipe has to keep of its original.
import ./days { Day, Layout }
import ./metrics
import ./numbers { Value }
import ./quiet_hours
import ./recipes
import ./rounding { Range }
import ./times { Window }

// Whether the recipe has each of the original's days and no other, and the ends of its range.
pub spec fn is_made_from(recipe: recipes.Series, original: metrics.Series) -> Bool {
  original.values.size == original.moments.size
    and times.is_rising(original.moments)
    and every day in recipe.days { is_record_of(day, recipe.layout, original) }
    and every moment in original.moments {
      any day in recipe.days { times.is_on_day(moment, day.number) }
    }
    and (original.values.is_empty()
      or (original.values.has(recipe.layout.range.low)
        and original.values.has(recipe.layout.range.high)))
    and every value in original.values {
      recipe.layout.range.low <= value <= recipe.layout.range.high
    }
    and quiet_hours.are_known(recipe.layout, original)
}

pub spec fn is_record_of(day: Day, layout: Layout, original: metrics.Series) -> Bool {
  (start, end) = (original.start_of_day(day.number), original.start_of_day(day.number + 1))
  start < end <= original.values.size
    and day.keeps(layout, original.moments[start..end], original.values[start..end])
}

// Returns the range of the samples that aren't incidents', if there are any.
pub fn usual_range(values: [Value], is_incident: [Bool]) -> Range? {
  claim if result is some(usual) { values.has(usual.low) and values.has(usual.high) }

  var ordinary = List<Value>()
  for i, value in values {
    if not is_incident[i] { ordinary.push(value) }
  }

  if ordinary.is_empty() { none } else { rounding.range_of(ordinary) }
}

pub fn record_days(layout: Layout, series: metrics.Series, is_incident: [Bool]) -> List<Day> {
  proved require times.is_rising(series.moments) and series.values.size == series.moments.size
  claim recipes.are_sound(result, layout)
  claim every day in result { is_record_of(day, layout, series) }
  claim every moment in series.moments {
    any day in result { times.is_on_day(moment, day.number) }
  }

  // No incident is dropped or moved.
  claim every day in result {
    day.flags() == is_incident[series.start_of_day(day.number)..series.start_of_day(day.number + 1)]
  }

  var recorded = List<Day>(), start = 0
  while start < series.moments.size {
    invariant 0 <= start <= series.moments.size and start <= is_incident.size

    // Each day is recorded whole, so the samples that are left are all on later days.
    invariant every day in recorded {
      every moment in series.moments[start..] { moment >= (day.number + 1) * times.day }
    }

    number = times.day_of(series.moments[start])
    (_, end) = Window.of_day(number).span_in(series.moments)
    proof times.count_below(series.moments, (number + 1) * times.day)
    prove start == series.start_of_day(number) and end == series.start_of_day(number + 1)
    recorded.push(
      days.record(
        layout,
        series.moments[start..end],
        series.values[start..end],
        is_incident[start..end],
      )
    )
    start = end
  }

  recorded
}
