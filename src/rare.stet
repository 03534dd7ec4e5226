// Wild results that are all alike, as timeouts are, can pass for a second speed wherever a few of
// them fall close together. This tells them apart by how rare they are, there and elsewhere.
import ./band { Band }
import ./evidence { Rate }
import ./level { Fit, Level, Sample }
import ./stays
import ./times { LogTime }

// A speed with fewer than one result in this many is always taken for wild results.
const rare_period = 9

// So is one with fewer than one in this many, if its cluster may be luck.
const doubtful_period = 6

// Makes each level steady whose second speed is just wild results.
pub fn drop_speeds(edit fit: Fit) {
  proved require fit.is_in_order()
  claim fit.is_in_order() and fit.samples == old fit.samples

  fit.levels = fit.levels.map(each => without_rare_speed(each, fit.levels, fit.samples))
}

fn without_rare_speed(own: Level, levels: [Level], samples: [Sample]) -> Level {
  claim result.start == own.start and result.end == own.end

  if not own.flips() { return own }
  usual = own.usual_speed(samples)
  second = own.other_speed(usual)
  if is_too_rare(second, own, levels, samples) {
    own.steady_at(usual).centered(samples)
  } else {
    own
  }
}

fn is_too_rare(speed: LogTime, own: Level, levels: [Level], samples: [Sample]) -> Bool {
  visits = stays.of(own, samples).filter(stay => stay.speed == speed)
  if visits.any(stay => stay.size > stays.longest_blip) { return false }
  target = Band.at(speed, own, samples)
  here = evidence.share(target, own, samples)
  if here.is_under_one_in(rare_period) { return true }

  // Wild results stay put when the test moves on to another speed.
  bands = band.of_level(own, samples)
  var elsewhere = Rate { hits: 0, chances: 0 }
  for other in levels {
    if not band.hold_speeds(bands, other) {
      elsewhere = elsewhere.plus(evidence.share(target, other, samples))
    }
  }

  overall = if elsewhere.hits > 0 { here.plus(elsewhere) } else { here }
  if elsewhere.chances == 0 or not overall.is_under_one_in(doubtful_period) { return false }

  // If most of them are elsewhere, this may just be the densest of many stretches.
  needed = evidence.significant * if elsewhere.hits >= here.hits { 2.0 } else { 1.0 }
  evidence.rates_apart(here, elsewhere) < needed
}
