// Rounding adds jitter of its own to small whole numbers, by an amount that no simple formula
// gives. So their noise is tuned by trial, on days that are regenerated and set beside the real
// ones.
import ./baselines { Baseline }
import ./days { Layout }
import ./drafts { Draft }
import ./metrics
import ./noise { Noise }
import ./recipes { Model }
import ./spreads { Spread }
import ./times { Step, Window }

// A trial has about this many samples, in days that are spread over the history.
const trial_size = 20_000

// The mismatch is too uneven to stop at the first of these that doesn't help.
const widths = [0.95, 0.9, 0.8, 0.7, 0.6, 0.45, 0.3, 0.15, 0.0]
const paces = [0.7, 0.45, 0.25, 0.1]

// Returns a model whose noise is as it was fitted, or narrower or slower if that comes out closer.
pub fn tuned_model(
  draft: Draft,
  original: metrics.Series,
  baseline: Baseline,
  take spread: Spread,
  take fitted: Noise,
) -> Model {
  if rests_at_its_lowest(draft.layout, fitted, original) { limit_leaning(edit spread, edit fitted) }
  trial = draft.thinned(original.values.size.ceil_div(trial_size))
  var best = draft.model(baseline, :jitter(spread, fitted)), least = mismatch(trial, best, original)
  for candidate in candidates(fitted, draft.layout.grid.step, least.is_flickering()) {
    model = draft.model(baseline, :jitter(spread, candidate))
    found = mismatch(trial, model, original)
    if found.size() < least.size() { (best, least) = (model, found) }
  }

  best
}

// A count that holds still between changes, such as a number of replicas, flickers whenever the
// noise keeps it near a half. Slower noise crosses that point less often.
fn candidates(fitted: Noise, step: Step, is_flickering: Bool) -> List<Noise> {
  var found = widths.map(share => fitted.scaled(share))
  if is_flickering and step <= noise.longest_memory / 2 {
    for pace in paces {
      slow = fitted.slowed(pace, noise.longest_memory / step)
      found.append([slow] + widths.map(share => slow.scaled(share)))
    }
  }

  found
}

// Noise whose fresh part is this strong has four fifths of its variance in it.
const independent_strength = 228

// Whether a count is usually at its lowest, and leaves that for single moments.
fn rests_at_its_lowest(layout: Layout, fitted: Noise, original: metrics.Series) -> Bool {
  layout.kind is :count
    and fitted.fresh >= independent_strength
    and original.values.count(value => value == layout.usual.low) > original.values.size / 2
}

// A day's counts lean toward their total by up to four spreads. Rare events have few values that
// are nearly rounded the other way, so that can lift every sample of the busiest hour to 1. A
// quarter of the spread, with four times the noise, is the same jitter but leans less far.
fn limit_leaning(edit spread: Spread, edit fitted: Noise) {
  // A curve with no knots is saved without its exponents.
  if spread.by_level.knots.is_empty() { return }
  spread.by_level.y_exponent -= 2
  fitted = fitted.scaled(4.0)
}

// How many times larger the regenerated samples' squared distances from the baseline are than the
// real ones', and their squared moves from each to the next.
data Mismatch { distances: F64, moves: F64 }

// It's 0 for a match.
fn Mismatch.size(self) -> F64 { @distances.ln().abs() + @moves.ln().abs() }

// Slowing the noise shrinks its moves over an hour too, so it's only worth it for a clear miss.
fn Mismatch.is_flickering(self) -> Bool { @moves > 1.75 }

fn mismatch(draft: Draft, model: Model, original: metrics.Series) -> Mismatch {
  recipe = draft.recipe_with(model)
  var distances = [0.0, 0.0], moves = [0.0, 0.0]
  for day in draft.days {
    window = Window.of_day(day.number)
    restored = recipe.restore(window)
    expected = recipe.expected_at(restored.moments)
    (start, end) = window.span_in(original.moments)
    for side, values in [original.values[start..end], restored.values[..]] {
      for i in 1..values.size {
        if restored.is_incident[i - 1] or restored.is_incident[i] { continue }
        distances[side] += (F64(values[i]) - expected[i]).powi(2)
        moves[side] += F64(values[i] - values[i - 1]).powi(2)
      }
    }
  }

  Mismatch { distances: ratio(distances), moves: ratio(moves) }
}

fn ratio(sums: [F64; 2]) -> F64 { (sums[1] + 1.0) / (sums[0] + 1.0) }
