// Divides a history into levels, in five stages. Each stage after the first edits the same Fit.
//
// 1. Draft the levels from a first estimate of the noise.
// 2. Correct that estimate where the draft shows it to be wrong, and draft the levels again.
// 3. Add the steps that the segmentation can't see, at lulls and at clear rows.
// 4. Decide which levels flip, now that the steps are known.
// 5. Mend the edges of the levels, which decide the suspect builds.
import ./cuts
import ./draft
import ./flips
import ./history { Point }
import ./level { Fit, cover }
import ./lulls { Lull }
import ./noise
import ./rare
import ./rows
import ./scatter
import ./stays

// There are no levels if no three results agree.
pub fn of(points: [Point]) -> Fit {
  claim result.samples.size == points.size
  claim every at, point in points {
    result.samples[at].build == point.build and result.samples[at].time == point.time
  }

  claim result.is_in_order() and cover(result.levels, points.size)
  claim every next in 1..result.levels.size {
    cuts.is_settled(result.levels[next - 1], result.levels[next], result.samples)
  }

  // No level rests on one stray result, or on two.
  claim every each in result.levels { each.results(result.samples).size >= 3 }

  // Nor is a band widened until it holds them.
  claim every each in result.samples {
    each.noise <= 371_000 or any first in noise.estimate(points) { each.noise <= first }
  }

  var fit = draft.of(level.samples_of(points, noise.estimate(points)))
  found_lulls = correct_noise(points, edit fit)
  add_unseen_steps(found_lulls, edit fit)
  decide_flips(found_lulls, edit fit)
  mend_edges(edit fit)
  fit
}

// Widens the bands where a test got noisier, and narrows those that stayed wide after it went quiet
// again. Returns the lulls, which are where it did.
fn correct_noise(points: [Point], edit fit: Fit) -> List<Lull> {
  proved require fit.is_in_order()
  claim fit.revises(old fit)

  // With some bands widened, the new levels may show that others need it too.
  if widen(edit fit) { _ = widen(edit fit) }

  var narrowed = copy fit.samples
  found_lulls = lulls.narrow(edit narrowed, points)
  if narrowed != fit.samples { fit = draft.of(narrowed) }
  found_lulls
}

// Fits the levels again if some results are noisier than was supposed, and returns whether it did.
fn widen(edit fit: Fit) -> Bool {
  proved require fit.is_in_order()
  claim fit.revises(old fit)

  var has_changed = false
  clouds = scatter.find(fit)
  if not clouds.is_empty() {
    trial = draft.of(scatter.widened(fit.samples, clouds))
    samples = scatter.widened(fit.samples, clouds.map(cloud => cloud.confirmed(trial)))
    has_changed = samples != fit.samples
    if has_changed {
      fit = if samples == trial.samples { trial } else { draft.of(samples) }
    }
  }

  rest = scatter.left_out(fit)
  if rest.is_empty() { return has_changed }
  fit = draft.of(scatter.widened(fit.samples, rest))
  true
}

fn add_unseen_steps(found_lulls: [Lull], edit fit: Fit) {
  proved require fit.is_in_order()
  claim fit.revises(old fit)

  lulls.start_levels(found_lulls, edit fit)
  rows.separate(edit fit)
}

fn decide_flips(found_lulls: [Lull], edit fit: Fit) {
  proved require fit.is_in_order()
  claim fit.revises(old fit)

  earlier_levels = fit.levels

  // A level that has grown may have too few results at its second speed.
  rare.drop_speeds(edit fit)

  // The rows, and the brief levels beside flips, may be the stays of a test that flips.
  flips.carry_on(edit fit)
  flips.join_chains(edit fit)

  // Refining the changed levels moves the cuts, which may undo the last stage's steps.
  if fit.levels != earlier_levels {
    draft.refine(edit fit)
    add_unseen_steps(found_lulls, edit fit)
  }

  stays.separate_long(edit fit)
}

fn mend_edges(edit fit: Fit) {
  proved require fit.is_in_order()
  claim fit.revises(old fit)
  claim cuts.are_settled(fit)

  rows.take_in_strays(edit fit)
  rows.drop_wild_edges(edit fit)
  cuts.settle(edit fit)
}
