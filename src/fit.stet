// Divides a history into levels, by drafting them and then correcting the draft.
import ./cuts
import ./draft
import ./flips
import ./history { Point }
import ./level { Fit, ceiling, cover }
import ./lulls
import ./noise
import ./rare
import ./rows
import ./scatter
import ./stays

// There are no levels if no three results agree.
pub fn of(points: [Point]) -> Fit {
  claim result.samples.size == points.size
  claim every at, point in points {
    result.samples[at].build == point.build and result.samples[at].time == point.time
  }

  claim result.is_in_order() and cover(result.levels, points.size)
  claim every next in 1..result.levels.size {
    cuts.is_settled(result.levels[next - 1], result.levels[next], result.samples)
  }

  // No level rests on one stray result, or on two.
  claim every each in result.levels { each.results(result.samples).size >= 3 }

  // Nor is a band widened until it holds them.
  claim every each in result.samples {
    each.noise <= 371_000 or any first in noise.estimate(points) { each.noise <= first }
  }

  var fit = draft.of(level.samples_of(points, noise.estimate(points)))

  // With some bands widened, the new levels may show that others need it too.
  if widen(edit fit) { _ = widen(edit fit) }

  // Others may have stayed wide after the test went quiet again.
  var narrowed = copy fit.samples
  found_lulls = lulls.narrow(edit narrowed, points)
  if narrowed != fit.samples { fit = draft.of(narrowed) }
  lulls.start_levels(found_lulls, edit fit)
  rows.separate(edit fit)

  // A level that has grown may have too few results at its second speed.
  pruned = rare.drop_speeds(fit.levels, fit.samples)

  // The rows, and the brief levels beside flips, may be the stays of a test that flips.
  chained = flips.join_chains(flips.carry_on(pruned, fit.samples), fit.samples)
  if chained != fit.levels {
    fit.levels = draft.refined(chained, fit.samples)
    lulls.start_levels(found_lulls, edit fit)
    rows.separate(edit fit)
  }

  fit.levels = stays.separate_long(fit.levels, fit.samples)

  // Results that are only strays because of a misplaced cut mustn't count against their row.
  fit.levels = cuts.settle(fit.levels, fit.samples)
  rows.take_in_strays(edit fit)

  // It's only once the cuts are mended that a row's wild result can be seen on the wrong side.
  fit.levels = cuts.settle(fit.levels, fit.samples)
  rows.drop_wild_edges(edit fit)

  samples = level.samples_of(points, fit.samples.map(sample => sample.noise))
  Fit { samples, levels: cuts.settle(fit.levels, samples) }
}

// Fits the levels again if some results are noisier than was supposed, and returns whether it did.
fn widen(edit fit: Fit) -> Bool {
  proved require fit.is_in_order()
  claim fit.is_in_order() and fit.samples.size == old fit.samples.size
  claim ceiling(fit.samples) <= ceiling(old fit.samples)

  var has_changed = false
  clouds = scatter.find(fit)
  if not clouds.is_empty() {
    trial = draft.of(scatter.widened(fit.samples, clouds))
    samples = scatter.widened(fit.samples, clouds.map(cloud => cloud.confirmed(trial)))
    has_changed = samples != fit.samples
    if has_changed {
      fit = if samples == trial.samples { trial } else { draft.of(samples) }
    }
  }

  rest = scatter.left_out(fit)
  if rest.is_empty() { return has_changed }
  fit = draft.of(scatter.widened(fit.samples, rest))
  true
}
