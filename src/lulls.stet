// A lull is where a test goes quiet again, at a new speed, after a noisy spell. The estimate of the
// noise takes about 30 builds to come back down, and until then its wide band would hide the shift.
import ./band { Band, clearance, nearby_count, wild_noise }
import ./evidence
import ./history { Point }
import ./level { Fit, Level, Sample, keep_results }
import ./noise
import ./rows { row_size }
import ./segment { Noise }
import ./spells { Spell, is_far_quieter }
import ./times { LogTime, median }

// A lull shows in this many builds, even if two of them are strays. Results that would be wild
// even in the spell aren't counted.
const lull_size = 12
const least_agreeing = lull_size - 2

// They agree within this many standard deviations, which allows for a low estimate of the noise.
const tolerance = 4

// A coarse timer has a wide band too, but a spell has at least this many different values.
const least_values = 6

// One of a spell's last results may land on the lull by chance, and mustn't outweigh one that
// doesn't.
const most_gain = 6.0

// The spell gives way at `start` to results with only this much noise.
pub data Lull { spell: Spell, start: Size, noise: Noise }

// Returns the lulls, after giving each its own narrow band, and a brief spell before it a wide one.
pub fn narrow(edit samples: [Sample], points: [Point]) -> List<Lull> {
  claim keep_results(samples, old samples)

  if points.size < 2 * lull_size { return [] }
  opening = tight_band(samples[..lull_size], noise.estimate(points[..lull_size])[0])

  // Each lull's noise is rewritten before the search goes on, since the next spell is judged by it.
  var lulls = List<Lull>(), tracker = spells.Tracker(opening, lull_size), resume = lull_size
  while next_lull(resume, edit tracker, samples, points) is some(lull) {
    even_out(lull.spell, lull.start, edit samples)
    resume = narrow_from(lull.start, lull.noise, edit samples)
    lulls.push(lull)
  }

  if opening is some(quiet) { narrow_opening(quiet, lulls, edit samples) }
  lulls
}

// Returns the first lull that starts at `earliest` or later.
fn next_lull(
  earliest: Size,
  edit tracker: spells.Tracker,
  samples: [Sample],
  points: [Point],
) -> Lull? {
  for start in earliest..=samples.size - least_agreeing {
    spell = tracker.spell_before(start, samples) else continue
    own = lull_band(spell, samples[start..], points[start].tick) else continue
    if starts_lull(own, spell, samples[spell.start..start], samples[start..]) {
      return Lull { spell, start, noise: own.noise }
    }
  }

  none
}

// The history's first builds may still have a spell's noise. They get their own narrow band if any
// lull was judged by it, or by a later stretch that has just the same band.
fn narrow_opening(opening: Band, lulls: [Lull], edit samples: [Sample]) {
  claim keep_results(samples, old samples)

  if lulls.any(lull => lull.spell.quiet == opening) {
    _ = narrow_from(0, opening.noise, edit samples)
  }
}

// Lowers the noise from `start` on, for as long as the test is quiet, and returns where that ends.
fn narrow_from(start: Size, quiet: Noise, edit samples: [Sample]) -> Int {
  claim every at, each in samples { each.noise <= (old samples)[at].noise }

  end = start + quiet_size(samples[start..], quiet)
  for edit each in samples[start..end] {
    if is_far_quieter(quiet, each.noise) { each.noise = quiet }
  }

  end
}

// A brief spell's results may have fallen by chance like steps or flips, and been given bands to
// match. If they keep crossing the old speed, this gives them one band, up to `end`.
fn even_out(spell: Spell, end: Size, edit samples: [Sample]) {
  claim every at, each in samples { each.noise <= max((old samples)[at].noise, 371_000) }

  widest = Band { ..spell.quiet, noise: wild_noise }
  results = samples[spell.start..end].filter(each => widest.holds(each.time))
  if results.size < row_size or results.size > 2 * nearby_count { return }
  off = results.filter(each => not spell.quiet.holds(each.time))
  crossings = off.chunks_by(each => each.time > spell.quiet.speed).size - 1
  if 5 * crossings < results.size { return }
  own = Band.of(results)
  if not rows.scatters_around(spell.quiet.speed, own, results) { return }
  for edit each in samples[spell.start..end] {
    each.noise = max(each.noise, min(own.noise, wild_noise))
  }
}

// Returns the band of nearly all of these samples, if they're about as quiet as `least`.
fn tight_band(samples: [Sample], least: Noise) -> Band? {
  middle = median(samples.map(each => each.time))
  agreeing = samples.filter(each => (each.time - middle).abs() <= tolerance * least)
  if agreeing.size < least_agreeing { return none }
  own = Band.of(agreeing)
  Band { ..own, noise: max(own.noise, least) }
}

// Returns the band of a lull's first results, if they're as quiet as those before the spell and
// well clear of them.
fn lull_band(spell: Spell, ahead: [Sample], tick: LogTime) -> Band? {
  quiet = spell.quiet
  reach = tolerance * spell.noise
  tame = ahead.first_items(2 * lull_size).filter(each => (each.time - ahead[0].time).abs() <= reach)
  own = try tight_band(tame.first_items(lull_size), max(quiet.noise, noise.least_for(tick)))
  is_clear = (own.speed - quiet.speed).abs() > clearance * quiet.noise
  if is_clear and is_far_quieter(own.noise, spell.noise) { own } else { none }
}

// Whether the spell's `scattered` samples give way to this band just where those `ahead` start.
fn starts_lull(own: Band, spell: Spell, scattered: [Sample], ahead: [Sample]) -> Bool {
  values = Set.of(scattered.last_items(2 * nearby_count).map(each => each.time))
  if values.size < least_values { return false }
  has_moved = shows_shift(scattered, spell.quiet.speed, own.speed)
  rival = Band { speed: if has_moved { own.speed } else { spell.quiet.speed }, noise: spell.noise }
  var gain = 0.0
  for each in ahead.first_items(nearby_count) {
    gain += min(own.merit(each.time) - rival.merit(each.time), most_gain)
    if gain <= 0.0 { return false }

    // Some of a long spell's results will agree by luck, so it costs more than other bands do.
    if gain >= band.cost + evidence.significant { return true }
  }

  false
}

// Whether a spell had already moved from one speed to the other. Its last results often lean that
// way by chance, so unless the whole spell does, they need the evidence of a step.
fn shows_shift(scattered: [Sample], before: LogTime, after: LogTime) -> Bool {
  var gain = 0
  for each in reverse scattered {
    gain += segment.score(each.time - after, each.noise)
      - segment.score(each.time - before, each.noise)
    if gain >= segment.penalty { return true }
  }

  F64(gain / segment.score_unit) >= evidence.significant
}

// Returns how long a lull stays quiet. That goes by its jumps, since it may shift again.
fn quiet_size(ahead: [Sample], quiet: Noise) -> Size {
  var size = min(lull_size, ahead.size), lead = 0.0
  for at in size..ahead.size {
    if not is_far_quieter(quiet, ahead[at].noise) { return at }

    // A jump varies about 1.4 times as much as a result does.
    jump = (ahead[at].time - ahead[at - 1].time) * 10 / 14
    lead += Band { speed: 0, noise: quiet }.merit(jump)
      - Band { speed: 0, noise: ahead[at].noise }.merit(jump)
    if lead >= 0.0 {
      lead = 0.0
      size = at + 1
    }

    // Two strays can't cost this much.
    if lead < -3.0 * band.cost { return size }
  }

  ahead.size
}

// A spell's wide band fits both levels, so a cut may have fallen anywhere in it. This moves it to
// the lull's start, unless the spell itself shows the shift.
pub fn start_levels(lulls: [Lull], edit fit: Fit) {
  proved require fit.is_in_order()
  claim fit.is_in_order() and fit.samples == old fit.samples

  for next in 1..fit.levels.size {
    (before, after) = (fit.levels[next - 1], fit.levels[next])
    lull = lulls.first_where(each => each.spell.start <= after.start < each.start < after.end)
      else continue
    if shows_shift(fit.samples[lull.spell.start..lull.start], before.fast, after.fast) { continue }
    if before.flips() or after.flips() { continue }
    fit.levels[next] = Level { ..after, start: lull.start }.centered(fit.samples)
    fit.levels[next - 1] = Level { ..before, end: lull.start }.centered(fit.samples)
  }

  if not lulls.is_empty() { fit.drop_brief_levels() }
}
