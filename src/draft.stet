// Drafts the levels of samples whose noise is taken as given. The segmentation proposes them, and
// then those that are too brief are dropped, and those that are too alike are joined.
import ./evidence
import ./flips
import ./level { Fit, Level, Sample, in_order }
import ./rare
import ./segment
import ./times { LogTime }

pub fn of(take samples: List<Sample>) -> Fit {
  claim result.is_in_order() and result.samples == old samples

  levels = propose(samples, 0, samples.size, flips.likely_gaps(samples))
  var fit = Fit { samples, levels }
  rare.drop_speeds(edit fit)
  refine(edit fit)
  fit
}

// Drops and joins levels, and moves their cuts, until their number stays the same.
pub fn refine(edit fit: Fit) {
  proved require fit.is_in_order()
  claim fit.is_in_order() and fit.samples == old fit.samples

  fit.drop_brief_levels()

  // A round may move a cut after it has judged that step, so one calm round isn't enough.
  var calm_rounds = 0
  while calm_rounds < 2 {
    count = fit.levels.size
    fit.levels = join_alike(fit.levels.map(each => refitted(each, fit.samples)), fit.samples)
    if fit.levels.size == count { flips.join_chains(edit fit) }
    place_cuts(edit fit.levels, fit.samples)
    fit.drop_brief_levels()
    calm_rounds = if fit.levels.size == count { calm_rounds + 1 } else { 0 }
  }
}

fn propose(samples: [Sample], start: Size, end: Size, gaps: [LogTime]) -> List<Level> {
  claim in_order(result, end) and every each in result { start <= each.start }

  stretch = samples[start..end]
  var proposed = List<Level>()
  pieces = segment.divide(stretch.map(each => each.time), stretch.map(each => each.noise), gaps)
  for at, piece in pieces {
    invariant in_order(proposed, if at == 0 { start } else { start + pieces[at - 1].end })

    candidate = Level {
      start: start + piece.start,
      end: start + piece.end,
      fast: piece.fast,
      slow: piece.slow,
    }.centered(samples)

    if candidate.flips() and not flips.is_convincing(candidate, samples) {
      proposed.append(propose(samples, candidate.start, candidate.end, []))
    } else {
      proposed.push(candidate)
    }
  }

  proposed
}

// Fits a level's speeds to the samples that it now covers. It only goes on flipping if its two
// speeds still stand out.
fn refitted(moved: Level, samples: [Sample]) -> Level {
  claim result.start == moved.start and result.end == moved.end

  centered = moved.centered(samples)
  if not centered.flips() or flips.has_valley(centered, samples) { return centered }
  centered.steady_at(centered.usual_speed(samples)).centered(samples)
}

// Joins each pair of neighbors whose step lacks evidence, unless the next step has even less.
fn join_alike(levels: [Level], samples: [Sample]) -> List<Level> {
  proved require in_order(levels, samples.size)
  claim in_order(result, samples.size)

  if levels.is_empty() { return [] }
  needed = evidence.needed(levels, samples)
  steps = evidence.of_steps(levels, samples)
  var kept = List<Level>(), at = 0
  while at < levels.size {
    invariant in_order(kept, if at < levels.size { levels[at].start } else { samples.size })

    is_weak = at < steps.size and steps[at] < needed
    if is_weak and not (steps.get(at + 1) is some(next) and next < steps[at]) {
      kept.push(join(levels[at], levels[at + 1], samples))
      at += 2
    } else {
      kept.push(levels[at])
      at += 1
    }
  }

  kept
}

// Keeps the speeds of the level that flips, or else of the one whose speed is better known.
fn join(before: Level, after: Level, samples: [Sample]) -> Level {
  main = [before, after].max_by(
    each => (each.flips(), level.mean(each.members(samples))?.weight else 0.0)
  ) else panic("there are two")
  Level { ..main, start: before.start, end: after.end }
}

// Moves each boundary to where the samples on both sides fit best. Of two places that are equally
// good it takes the later, so that an old level runs through its last measurement.
fn place_cuts(edit levels: [Level], samples: [Sample]) {
  proved require in_order(levels, samples.size)
  claim in_order(levels, samples.size)

  for next in 1..levels.size {
    invariant in_order(levels, samples.size)

    before = levels[next - 1]
    after = levels[next]
    var total = 0, best_total = 0, cut = before.start
    for at in before.start..after.end {
      invariant before.start <= cut <= after.end

      total += leaning(samples[at], before, after)
      if total >= best_total {
        best_total = total
        cut = at + 1
      }
    }

    levels[next - 1].end = cut
    levels[next].start = cut
  }
}

// Returns how much better a sample fits `before` than `after`. All the samples that only one level
// holds count the same, so that noise doesn't decide between them.
fn leaning(sample: Sample, before: Level, after: Level) -> Int {
  match (before.holds(sample), after.holds(sample)) {
    (true, false) => segment.full_score
    (false, true) => -segment.full_score
    (true, true) => score(sample, before) - score(sample, after)
    (false, false) => 0
  }
}

// A sample at a speed that both levels have leans a little toward the one that doesn't flip.
fn score(sample: Sample, candidate: Level) -> Int {
  toll = if candidate.flips() { segment.flip_toll / 4 } else { 0 }
  segment.score(candidate.residual(sample), sample.noise) - toll
}
