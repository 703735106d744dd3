// Rounding adds jitter of its own to small whole numbers, by an amount that no simple formula
// gives. So their noise is tuned by trial, on days that are regenerated and set beside the real
// ones.
import ./metrics
import ./recipes
import ./times { Window }

// A trial has about this many samples, in days that are spread over the history.
const trial_size = 20_000

// The mismatch is too uneven to stop at the first of these that doesn't help.
const widths = [0.95, 0.9, 0.8, 0.7, 0.6, 0.45, 0.3, 0.15, 0.0]

pub fn tune(edit recipe: recipes.Series, original: metrics.Series) {
  if has_rare_events(recipe, original) { limit_leaning(edit recipe) }
  stride = original.values.size.ceil_div(trial_size)
  windows = recipe.days.chunks(stride).map(group => Window.of_day(group[group.size / 2].number))
  full = copy recipe.noise
  var best = copy full, least_mismatch = mismatch(recipe, original, windows)
  for share in widths {
    recipe.noise = full.scaled(share)
    found = mismatch(recipe, original, windows)
    if found < least_mismatch { (best, least_mismatch) = (recipe.noise, found) }
  }

  recipe.noise = best
}

// Noise whose fresh part is this strong has four fifths of its variance in it.
const independent_strength = 228

// Whether a count is usually at its lowest, and leaves that for single moments.
fn has_rare_events(recipe: recipes.Series, original: metrics.Series) -> Bool {
  recipe.layout.kind is :count
    and recipe.noise.fresh >= independent_strength
    and original.values.count(value => value == recipe.layout.usual.low) > original.values.size / 2
}

// A day's counts lean toward their total by up to four spreads. Rare events have few values that
// are nearly rounded the other way, so that can lift every sample of the busiest hour to 1. A
// quarter of the spread, with four times the noise, is the same jitter but leans less far.
fn limit_leaning(edit recipe: recipes.Series) {
  recipe.spread.by_level.y_exponent -= 2
  recipe.noise = recipe.noise.scaled(4.0)
}

// Scores how far the regenerated samples are from the real ones in their squared distance from the
// baseline, and in their squared moves from each to the next. It's 0 for a match.
fn mismatch(recipe: recipes.Series, original: metrics.Series, windows: [Window]) -> F64 {
  var distances = [0.0, 0.0], moves = [0.0, 0.0]
  for window in windows {
    restored = recipe.restore(window)
    expected = recipe.baseline.at(restored.moments)
    (start, end) = window.span_in(original.moments)
    for side, values in [original.values[start..end], restored.values[..]] {
      for i in 1..values.size {
        if restored.is_incident[i - 1] or restored.is_incident[i] { continue }
        distances[side] += (F64(values[i]) - expected[i]).powi(2)
        moves[side] += F64(values[i] - values[i - 1]).powi(2)
      }
    }
  }

  log_ratio(distances).abs() + log_ratio(moves).abs()
}

fn log_ratio(sums: [F64; 2]) -> F64 { ((sums[0] + 1.0) / (sums[1] + 1.0)).ln() }
