// Weighs the evidence that two levels really differ. The segmentation supposes that the noise is
// known and that each result is independent, which flatters it on short or wandering histories.
import ./band { Band }
import ./level { Level, Mean, Sample }
import ./segment
import ./times { LogTime }

// A speed that strays have landed on this many times is no surprise.
const familiar_visits = 3

// A visit of this many samples could be a level of its own.
const long_visit = 8

// This much evidence, three standard deviations, settles a question that's only asked once.
pub const significant = 9.0

// Returns how much evidence a step in this history needs.
pub fn needed(levels: [Level], samples: [Sample]) -> F64 {
  for_independent_results = F64(segment.penalty / segment.score_unit)
  for_guessed_noise = 1.0 + 20.0 / F64(samples.size)
  for_independent_results * for_guessed_noise * for_wandering(levels, samples)
}

// When each residual echoes the one before it, means vary more than their counts suggest, and the
// jumps between neighbors understate the noise. Returns how many times larger a mean's variance is.
fn for_wandering(levels: [Level], samples: [Sample]) -> F64 {
  // These start above 0, so that a history with hardly any noise counts as independent.
  var count = 1.0, squares = 1.0, products = 0.0
  for each in levels {
    var previous = 0.0
    for member in each.members(samples) {
      residual = F64(each.residual(member)) / F64(member.noise)
      count += 1.0
      squares += residual * residual
      products += residual * previous
      previous = residual
    }
  }

  echo = (products / squares).clamp(0.0, 0.8)
  max(squares / count, 1.0) * (1.0 + echo) / (1.0 - echo)
}

// Returns the evidence for the step from each level to the next.
pub fn of_steps(levels: [Level], samples: [Sample]) -> List<F64> {
  List.filled_by(levels.size - 1, at => {
    if is_passage(at, levels) or is_passage(at + 1, levels) { return F64.infinity() }
    (before, after) = (levels[at], levels[at + 1])

    // A step that undoes the last one, or that the next one undoes, may be one of many flips.
    undoes = levels.get(at - 1) is some(earlier) and is_back_at(after, before, earlier)
    is_undone = levels.get(at + 2) is some(later) and is_back_at(before, after, later)
    may_flip = undoes or is_undone or before.flips() or after.flips()
    if not may_flip and are_separate(before, after, samples) { return F64.infinity() }
    of_step(before, after, samples, is_one_way: not may_flip)
  })
}

// Whether the level at `at` flips only on the way from one of its speeds to the other, each of
// which lasts longer than all the flipping. One such stay may be luck, but one at each end isn't.
fn is_passage(at: Int, levels: [Level]) -> Bool {
  before = levels.get(at - 1) else return false
  after = levels.get(at + 1) else return false
  middle = levels[at]
  middle.speed_nearest(before.fast) != middle.speed_nearest(after.fast)
    and [before, after].all(end => not end.flips() and end.size() > middle.size())
}

// Whether two steady levels both last, and keep out of each other's bands. No allowance for
// wandering explains that away.
fn are_separate(before: Level, after: Level, samples: [Sample]) -> Bool {
  [(before, after), (after, before)].all(((own, other)) => {
    band = Band.at(own.fast, own, samples)
    members = other.members(samples)
    members.size >= long_visit
      and not members.any(member => band.holds(member.time))
      and visits(band, other, samples).hits < familiar_visits
  })
}

// Whether `third` is less than half as far from `first` as `second` is.
fn is_back_at(first: Level, second: Level, third: Level) -> Bool {
  2 * (third.speed_nearest(first.fast) - first.fast).abs() < (second.fast - first.fast).abs()
}

// Levels differ if they have no speed in common, or if either has a speed that the other lacks.
// All evidence is on one scale: twice the logarithm of a likelihood ratio.
pub fn of_step(before: Level, after: Level, samples: [Sample], is_one_way: Bool = false) -> F64 {
  var none_shared = F64.infinity(), one_lacking = 0.0
  for (own, other) in [(before, after), (after, before)] {
    for speed in own.speeds() {
      rival = other.speed_nearest(speed)
      members = own.members_at(speed, samples)
      distance = apart(level.mean(members), level.mean(other.members_at(rival, samples)))
      none_shared = min(none_shared, distance)

      band = Band.at(speed, own, samples)
      if band.is_like(Band.at(rival, other, samples)) {
        one_lacking = max(one_lacking, distance)
        continue
      }

      // A distant speed may have been there all along, among the other level's strays.
      has_lasted = is_one_way and members.size >= long_visit
      target = if has_lasted { short_of(rival, band) } else { band }
      shares_apart = rates_apart(share(band, own, samples), share(target, other, samples))
      is_familiar = visits(target, other, samples).hits >= familiar_visits
      if is_familiar { none_shared = min(none_shared, shares_apart) }
      is_third_speed = own.flips() and other.flips() and not is_familiar
      lacking = if is_third_speed { shares_apart } else { visits_apart(band, own, other, samples) }
      one_lacking = max(one_lacking, lacking)
    }
  }

  max(none_shared, one_lacking)
}

// Narrows a band so that it reaches at most halfway to `rival`. Where two bands overlap, the
// rival's own results would otherwise pass for strays that had landed here, and so hide the step.
fn short_of(rival: LogTime, band: Band) -> Band {
  halfway = (band.speed - rival).abs() / 2
  Band { ..band, noise: (halfway / segment.band_width).clamp(1, band.noise) }
}

// Returns the evidence that the test visits `band` more often in one level than in the other.
fn visits_apart(band: Band, own: Level, other: Level, samples: [Sample]) -> F64 {
  own_visits = visits(band, own, samples)
  evidence = rates_apart(own_visits, visits(band, other, samples))

  // A few long visits say little, and could hide a change that outlasts them all. So the stays
  // between them count too, as they were as free to last.
  do_visits_last = share(band, own, samples).hits >= long_visit * own_visits.hits
  if own.flips() and do_visits_last and other.size() > own.size() {
    2.0 * evidence
  } else {
    evidence
  }
}

// A noisy result isn't at a quiet speed just because its own band reaches that far.
fn is_in(band: Band, sample: Sample) -> Bool {
  sample.is_near(band.speed) and band.holds(sample.time)
}

pub data Rate { hits: Int, chances: Int }

pub fn Rate.plus(self, other: Rate) -> Rate {
  Rate { hits: @hits + other.hits, chances: @chances + other.chances }
}

pub fn Rate.is_under_one_in(self, period: Int) -> Bool { period * @hits < @chances }

// Returns how often the test moved into `band` when it was outside.
fn visits(band: Band, during: Level, samples: [Sample]) -> Rate {
  var rate = Rate { hits: 0, chances: 0 }
  for at in during.start + 1..during.end {
    if is_in(band, samples[at - 1]) { continue }
    rate.chances += 1
    if is_in(band, samples[at]) { rate.hits += 1 }
  }

  rate
}

// Returns how much of its time the test spent in `band`.
pub fn share(band: Band, during: Level, samples: [Sample]) -> Rate {
  stretch = samples[during.start..during.end]
  Rate { hits: stretch.count(sample => is_in(band, sample)), chances: stretch.size }
}

pub fn rates_apart(a: Rate, b: Rate) -> F64 {
  2.0 * (a.log_likelihood() + b.log_likelihood() - a.plus(b).log_likelihood())
}

fn Rate.log_likelihood(self) -> F64 {
  [@hits, @chances - @hits].sum(count => {
    if count == 0 { 0.0 } else { F64(count) * (F64(count) / F64(@chances)).ln() }
  })
}

// Returns the square of how many standard errors apart two means are.
pub fn apart(first: Mean?, second: Mean?) -> F64 {
  a = first else return 0.0
  b = second else return 0.0
  F64(a.time - b.time).powi(2) / (1.0 / a.weight + 1.0 / b.weight)
}
