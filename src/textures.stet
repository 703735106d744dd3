// Chooses how a part's ordinary samples are imitated. There are three textures: noise around the
// baseline, a count's scattered events, and a gauge's scattered blips.
import ./baselines
import ./curves { Curve }
import ./days { Layout }
import ./drafts { Draft }
import ./noise { Noise }
import ./parts { Part }
import ./recipes { Model }
import ./spreads { Residuals, Spread }
import ./stats
import ./times { Step }
import ./trials { Discrepancy, Trial }
import ./tuning

// `shared` is the layout of the whole series.
pub fn model_of(take part: Part, shared: Layout, seed: u32) -> Model {
  draft = Draft(shared, part.samples, part.is_incident)
  if not part.is_rare { return noisy_model(part, draft, seed) }

  // A gauge's trend is in its own unit, and not in events.
  trend = if shared.kind is :count { part.baseline.trend } else { Curve {} }
  trial = Trial(part.samples, shared.kind, part.is_incident, trend, seed)
  (scattered, discrepancy) = match shared.kind {
    :count => trial.scatter(draft, arrivals => draft.model(part.baseline, :events(arrivals)))
    :gauge => scatter_blips(part, draft, trial, seed)
  }

  // If the events aren't independent, noise may come closer.
  if discrepancy.is_close() { return scattered }
  noisy = noisy_model(part, draft, seed)
  if discrepancy.beats(trial.discrepancy(draft, noisy)) { scattered } else { noisy }
}

fn noisy_model(take part: Part, draft: Draft, seed: u32) -> Model {
  Part { samples, baseline, expected, residuals, .. } = take part
  (spread, jitter) = fit_jitter(residuals, samples.pace(), draft.layout.grid.step, seed)
  if recipes.is_coarse(spread.at(samples.moments, expected)) {
    tuning.tuned_model(draft, samples, baseline, spread, jitter)
  } else {
    draft.model(baseline, :jitter(spread, jitter))
  }
}

// The blips' baseline and jitter are fitted to them alone, as if the zeros were gaps.
fn scatter_blips(part: Part, draft: Draft, trial: Trial, seed: u32) -> (Model, Discrepancy) {
  blips = part.samples.only(i => part.samples.values[i] != 0 and not part.is_incident[i])
  baseline = baselines.fit_series(blips)
  residuals = Residuals.around(baseline, blips)
  (spread, jitter) = fit_jitter(residuals, part.samples.pace(), draft.layout.grid.step, seed)
  trial.scatter(draft, arrivals => draft.model(baseline, :blips(arrivals, spread, jitter)))
}

// Noise is fitted at the samples' usual pace, and generated at the series' step.
fn fit_jitter(take residuals: Residuals, pace: Step, step: Step, seed: u32) -> (Spread, Noise) {
  spread = spreads.fit(residuals, pace, has_incidents: false)
  jitter = fit_noise(residuals, spread, pace, seed).stretched(pace / step)
  (spread, jitter)
}

fn fit_noise(take residuals: Residuals, spread: Spread, pace: Step, seed: u32) -> Noise {
  if residuals.misses.is_empty() { return noise.fit([], [], [], pace, seed) }
  deviations = spread.at(residuals.moments, residuals.expected)
  for i, deviation in deviations { residuals.misses[i] /= deviation }

  // Where there's next to no jitter, what's left is the baseline's error, and nothing to imitate.
  least = stats.root_mean_square(deviations) / 10.0
  residuals.keep_where(i => deviations[i] > least)

  // Wide jitter is what shows on a chart, so its persistence is the one to match.
  weights =
    deviations.filter_map(deviation => if deviation > least { deviation * deviation } else { none })
  noise.fit(residuals.moments, residuals.misses, weights, pace, seed)
}
