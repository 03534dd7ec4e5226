// Recognizes tests that flip between two speeds.
import ./evidence
import ./level { Fit, Level, Sample, in_order }
import ./segment { band_width }
import ./stays { least_flips }
import ./times { LogTime, median }

// The segmentation only prefers two speeds where that many flips come within this many samples.
const widest_span = 64

// A stay of up to this many builds is no surprise in any test that flips.
const brief_stay = 8

// Flips only carry on at new speeds if each speed has at least one result in this many.
const common_period = 8

data Jump { at: Size, size: LogTime, noise: LogTime }

// Returns the sizes of the large jumps that the test makes over and over.
pub fn likely_gaps(samples: [Sample]) -> List<LogTime> {
  var jumps = List<Jump>(), gaps = List<LogTime>()
  for at in 1..samples.size {
    size = (samples[at].time - samples[at - 1].time).abs()
    noise = max(samples[at - 1].noise, samples[at].noise)
    if size >= 4 * noise { jumps.push(Jump { at, size, noise }) }
  }

  jumps.sort_by_int(jump => jump.size)
  while jumps.map(jump => like(jump, jumps).size).find_max_by(count => count) is some(commonest) {
    cluster = like(jumps[commonest], jumps)
    if cluster.size < least_flips { break }
    gap = median(cluster.map(jump => jump.size))
    if are_frequent(cluster) { gaps.push(gap) }
    reach = 6 * jumps[commonest].noise
    jumps.retain(jump => (jump.size - gap).abs() > reach)
  }

  gaps
}

// Returns the jumps of about the same size as `model`, from a list that's in order of size.
fn like(model: Jump, jumps: [Jump]) -> [Jump] {
  from jumps

  start = jumps.partition_point(jump => jump.size < model.size - 3 * model.noise)
  jumps[start..jumps.partition_point(jump => jump.size <= model.size + 3 * model.noise)]
}

fn are_frequent(jumps: [Jump]) -> Bool {
  places = jumps.map(jump => jump.at).sorted()
  for last in least_flips - 1..places.size {
    if places[last] - places[last + 1 - least_flips] <= widest_span { return true }
  }

  false
}

// Whether a level really goes back and forth between its speeds, and doesn't just step once.
pub fn is_convincing(candidate: Level, samples: [Sample]) -> Bool {
  stays.of(candidate, samples).size > least_flips and has_valley(candidate, samples)
}

// Whether few results lie between a level's speeds. Noise with a long tail has no such valley. It's
// in the middle, unless one speed is so much noisier that its results reach past there.
pub fn has_valley(candidate: Level, samples: [Sample]) -> Bool {
  stretch = samples[candidate.start..candidate.end]
  (fast, slow) = (candidate.fast, candidate.slow)
  width = (slow - fast) / 3
  rarer = min(crowd(fast, width, stretch), crowd(slow, width, stretch))
  if 2 * crowd((fast + slow) / 2, width, stretch) < rarer { return true }

  (fast_noise, slow_noise) = (candidate.noise_at(fast, samples), candidate.noise_at(slow, samples))
  if max(fast_noise, slow_noise) < 3 * min(fast_noise, slow_noise) { return false }

  // Then it's just outside the quiet speed's band, and may be no wider than that band.
  edge = band_width * min(fast_noise, slow_noise)
  strip = min(width / 2, 2 * edge)
  offset = edge + strip / 2
  (beside, noisy) = if fast_noise < slow_noise {
    (fast + offset, slow)
  } else {
    (slow - offset, fast)
  }

  2 * crowd(beside, strip, stretch) * width < crowd(noisy, width, stretch) * strip
}

// Counts the samples in a strip around `time`.
fn crowd(time: LogTime, width: LogTime, samples: [Sample]) -> Int {
  samples.count(sample => (sample.time - time).abs() <= width / 2)
}

// A test that stays at each speed for dozens of builds is first seen as many steady levels. This
// joins each long chain of them that goes back and forth between the same two speeds. The levels at
// a chain's ends are left out, since one may be a lasting change, and are judged like any other.
pub fn join_chains(edit fit: Fit) {
  proved require fit.is_in_order()
  claim fit.is_in_order() and fit.samples == old fit.samples

  Fit { samples, levels } = fit
  if levels.is_empty() { return }
  needed = evidence.needed(levels, samples)
  var kept = List<Level>(), first = 0
  while first < levels.size {
    invariant in_order(kept, if first < levels.size { levels[first].start } else { samples.size })

    var last = first + 1
    while last + 1 < levels.size and comes_back(levels[last - 1..last + 2], needed, samples) {
      last += 1
    }

    kept.push(levels[first])
    is_long = last < levels.size and has_enough_flips(levels[first..last + 1], samples)
    if is_long and as_one(levels[first + 1..last], samples) is some(joined) {
      kept.push(joined)
      first = last
    } else {
      first += 1
    }
  }

  fit.levels = kept
}

// Whether the third of three levels is back at the first one's speed.
fn comes_back(three: [Level], needed: F64, samples: [Sample]) -> Bool {
  not three.any(each => each.flips()) and evidence.of_step(three[0], three[2], samples) < needed
}

// A chain may be two flips short because one stay was too brief to be a level. It has to be more
// than a lone stray. Long stays are no part of any flipping.
fn has_enough_flips(chain: [Level], samples: [Sample]) -> Bool {
  claim if result { chain.size >= 5 }

  if chain.size + 2 <= least_flips { return false }
  whole = as_one(chain, samples) else return chain.size > least_flips
  if not stays.leave_flips(whole, samples) { return false }
  if chain.size > least_flips { return true }
  stays.joined(stays.of(whole, samples).filter(stay => stay.size > 1)).size > least_flips
}

fn as_one(chain: [Level], samples: [Sample]) -> Level? {
  claim if result is some(joined) {
    joined.start == chain[0].start and joined.end == chain[chain.size - 1].end
  }

  joined = Level {
    start: chain[0].start,
    end: chain[chain.size - 1].end,
    fast: min(chain[0].fast, chain[1].fast),
    slow: max(chain[0].fast, chain[1].fast),
  }.centered(samples)

  if has_valley(joined, samples) { joined } else { none }
}

// When both speeds shift, the test may not have flipped enough at the new ones to be convincing.
// This joins each run of steady levels that's the flipping beside it, carried on at other speeds.
pub fn carry_on(edit fit: Fit) {
  proved require fit.is_in_order()
  claim fit.is_in_order() and fit.samples == old fit.samples

  Fit { samples, levels } = fit
  var kept = List<Level>(), first = 0
  while first < levels.size {
    invariant in_order(kept, if first < levels.size { levels[first].start } else { samples.size })

    var end = first
    while end < levels.size and not levels[end].flips() { end += 1 }

    // The strays after the last level may be at the run's other speed.
    start = if kept.last() is some(last) { last.ends(samples).1 + 1 } else { 0 }
    models = [first - 1, end].filter_map(at => copy levels.get(at)).filter(each => each.flips())
    if end > first and as_flipping(levels[first..end], start, models, samples) is some(joined) {
      if not kept.is_empty() { kept[kept.size - 1].end = start }
      kept.push(joined)
      first = end
    } else {
      kept.push(levels[first])
      first += 1
    }
  }

  fit.levels = kept
}

// Returns the run as one level whose speeds are as far apart as a model's, if that fits.
fn as_flipping(run: [Level], start: Size, models: [Level], samples: [Sample]) -> Level? {
  claim if result is some(joined) {
    joined.start == start and joined.end == run[run.size - 1].end
  }

  end = run[run.size - 1].end
  for model in models {
    gap = model.slow - model.fast
    for fast in [run[0].fast, run[0].fast - gap] {
      joined = Level { start, end, fast, slow: fast + gap }.centered(samples)
      has_each = run.all(each => mostly_holds(joined, each.members(samples)))
      if has_each and flips_like(model, joined, samples) { return joined }
    }
  }

  none
}

fn mostly_holds(candidate: Level, samples: [Sample]) -> Bool {
  2 * samples.count(sample => candidate.holds(sample)) > samples.size
}

// Neither speed may be rare enough to be strays, and a long stay that outlasts the model's is a
// step.
fn flips_like(model: Level, candidate: Level, samples: [Sample]) -> Bool {
  longest = stays.of(model, samples).map(stay => stay.size).max() else panic("a level has members")
  counts = candidate.speeds().map(speed => candidate.members_at(speed, samples).size)
  counts.all(count => common_period * count >= candidate.size())
    and stays.of(candidate, samples).all(stay => stay.size <= max(longest, brief_stay))
    and has_valley(candidate, samples)
}
