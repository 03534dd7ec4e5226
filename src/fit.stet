// Divides a history into levels. The segmentation proposes them, and then those that are too brief
// are dropped, and those that are too alike are joined.
import ./cuts
import ./evidence
import ./flips
import ./history { Point }
import ./level { Fit, Level, Sample, ceiling, cover, in_order }
import ./lulls
import ./noise
import ./rare
import ./rows
import ./scatter
import ./segment
import ./stays
import ./times { LogTime }

// There are no levels if no three results agree.
pub fn of(points: [Point]) -> Fit {
  claim result.samples.size == points.size
  claim every at, point in points {
    result.samples[at].build == point.build and result.samples[at].time == point.time
  }

  claim result.is_in_order() and cover(result.levels, points.size)
  claim every next in 1..result.levels.size {
    cuts.is_settled(result.levels[next - 1], result.levels[next], result.samples)
  }

  // No level rests on one stray result, or on two.
  claim every each in result.levels { each.results(result.samples).size >= 3 }

  // Nor is a band widened until it holds them.
  claim every each in result.samples {
    each.noise <= 371_000 or any first in noise.estimate(points) { each.noise <= first }
  }

  var draft = with_noise_given(level.samples_of(points, noise.estimate(points)))

  // With some bands widened, the new levels may show that others need it too.
  if widen(edit draft) { _ = widen(edit draft) }

  // Others may have stayed wide after the test went quiet again.
  var narrowed = copy draft.samples
  found_lulls = lulls.narrow(edit narrowed, points)
  if narrowed != draft.samples { draft = with_noise_given(narrowed) }
  lulls.place_cuts(found_lulls, edit draft)
  rows.separate(edit draft)

  // A level that has grown may have too few results at its second speed.
  pruned = rare.drop_speeds(draft.levels, draft.samples)

  // The rows, and the brief levels beside flips, may be the stays of a test that flips.
  chained = flips.join_chains(flips.carry_on(pruned, draft.samples), draft.samples)
  if chained != draft.levels {
    draft.levels = refined(chained, draft.samples)
    lulls.place_cuts(found_lulls, edit draft)
    rows.separate(edit draft)
  }

  draft.levels = stays.separate_long(draft.levels, draft.samples)

  // Results that are only strays because of a misplaced cut mustn't count against their row.
  draft.levels = cuts.settle(draft.levels, draft.samples)
  rows.take_in_strays(edit draft)

  // It's only once the cuts are mended that a row's wild result can be seen on the wrong side.
  draft.levels = cuts.settle(draft.levels, draft.samples)
  rows.drop_wild_edges(edit draft)

  samples = level.samples_of(points, draft.samples.map(sample => sample.noise))
  Fit { samples, levels: cuts.settle(draft.levels, samples) }
}

// Fits the levels again if some results are noisier than was supposed, and returns whether it did.
fn widen(edit fit: Fit) -> Bool {
  proved require fit.is_in_order()
  claim fit.is_in_order() and fit.samples.size == old fit.samples.size
  claim ceiling(fit.samples) <= ceiling(old fit.samples)

  var has_changed = false
  clouds = scatter.find(fit)
  if not clouds.is_empty() {
    trial = with_noise_given(scatter.widened(fit.samples, clouds))
    samples = scatter.widened(fit.samples, clouds.map(cloud => cloud.confirmed(trial)))
    has_changed = samples != fit.samples
    if has_changed {
      fit = if samples == trial.samples { trial } else { with_noise_given(samples) }
    }
  }

  rest = scatter.left_out(fit)
  if rest.is_empty() { return has_changed }
  fit = with_noise_given(scatter.widened(fit.samples, rest))
  true
}

fn with_noise_given(take samples: List<Sample>) -> Fit {
  claim result.is_in_order() and result.samples == old samples

  proposed = propose(samples, 0, samples.size, flips.likely_gaps(samples))
  levels = refined(rare.drop_speeds(proposed, samples), samples)
  Fit { samples, levels }
}

fn refined(proposed: [Level], samples: [Sample]) -> List<Level> {
  proved require in_order(proposed, samples.size)
  claim in_order(result, samples.size)

  var found = proposed.filter(each => each.is_lasting(samples)), calm_rounds = 0

  // A round may move a cut after it has judged that step, so one calm round isn't enough.
  while calm_rounds < 2 {
    count = found.size
    var joined = join_alike(found.map(each => settled(each, samples)), samples)
    if joined.size == count { joined = flips.join_chains(joined, samples) }
    place_cuts(edit joined, samples)
    found = joined.filter(each => each.is_lasting(samples))
    calm_rounds = if found.size == count { calm_rounds + 1 } else { 0 }
  }

  found
}

fn propose(samples: [Sample], start: Size, end: Size, gaps: [LogTime]) -> List<Level> {
  claim in_order(result, end) and every each in result { start <= each.start }

  stretch = samples[start..end]
  var proposed = List<Level>()
  pieces = segment.divide(stretch.map(each => each.time), stretch.map(each => each.noise), gaps)
  for at, piece in pieces {
    invariant in_order(proposed, if at == 0 { start } else { start + pieces[at - 1].end })

    candidate = Level {
      start: start + piece.start,
      end: start + piece.end,
      fast: piece.fast,
      slow: piece.slow,
    }.centered(samples)

    if candidate.flips() and not flips.is_convincing(candidate, samples) {
      proposed.append(propose(samples, candidate.start, candidate.end, []))
    } else {
      proposed.push(candidate)
    }
  }

  proposed
}

// Fits a level's speeds to the samples that it now covers. It only goes on flipping if its two
// speeds still stand out.
fn settled(moved: Level, samples: [Sample]) -> Level {
  claim result.start == moved.start and result.end == moved.end

  centered = moved.centered(samples)
  if not centered.flips() or flips.has_valley(centered, samples) { return centered }
  centered.steady_at(centered.usual_speed(samples)).centered(samples)
}

// Joins each pair of neighbors whose step lacks evidence, unless the next step has even less.
fn join_alike(levels: [Level], samples: [Sample]) -> List<Level> {
  proved require in_order(levels, samples.size)
  claim in_order(result, samples.size)

  if levels.is_empty() { return [] }
  needed = evidence.needed(levels, samples)
  steps = evidence.of_steps(levels, samples)
  var kept = List<Level>(), at = 0
  while at < levels.size {
    invariant in_order(kept, if at < levels.size { levels[at].start } else { samples.size })

    is_weak = at < steps.size and steps[at] < needed
    if is_weak and not (steps.get(at + 1) is some(next) and next < steps[at]) {
      kept.push(join(levels[at], levels[at + 1], samples))
      at += 2
    } else {
      kept.push(levels[at])
      at += 1
    }
  }

  kept
}

// Keeps the speeds of the level that flips, or else of the one whose speed is better known.
fn join(before: Level, after: Level, samples: [Sample]) -> Level {
  main = [before, after].max_by(
    each => (each.flips(), level.mean(each.members(samples))?.weight else 0.0)
  ) else panic("there are two")
  Level { ..main, start: before.start, end: after.end }
}

// Moves each boundary to where the samples on both sides fit best. Of two places that are equally
// good it takes the later, so that an old level runs through its last measurement.
fn place_cuts(edit levels: [Level], samples: [Sample]) {
  proved require in_order(levels, samples.size)
  claim in_order(levels, samples.size)

  for next in 1..levels.size {
    invariant in_order(levels, samples.size)

    before = levels[next - 1]
    after = levels[next]
    var total = 0, best_total = 0, cut = before.start
    for at in before.start..after.end {
      invariant before.start <= cut <= after.end

      total += leaning(samples[at], before, after)
      if total >= best_total {
        best_total = total
        cut = at + 1
      }
    }

    levels[next - 1].end = cut
    levels[next].start = cut
  }
}

// Returns how much better a sample fits `before` than `after`. All the samples that only one level
// holds count the same, so that noise doesn't decide between them.
fn leaning(sample: Sample, before: Level, after: Level) -> Int {
  match (before.holds(sample), after.holds(sample)) {
    (true, false) => segment.full_score
    (false, true) => -segment.full_score
    (true, true) => score(sample, before) - score(sample, after)
    (false, false) => 0
  }
}

// A sample at a speed that both levels have leans a little toward the one that doesn't flip.
fn score(sample: Sample, candidate: Level) -> Int {
  toll = if candidate.flips() { segment.flip_toll / 4 } else { 0 }
  segment.score(candidate.residual(sample), sample.noise) - toll
}
