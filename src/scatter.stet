// Finds results that scatter more widely than the estimate of the noise allowed for. That estimate
// needs a long stretch to go by, and is the same for both speeds of a test that flips.
//
// This is a second penalized segmentation. Wider bands are tried on a grid, and each scores for how
// much better it accounts for its results than the levels that were found.
import ./band { Band, Rival, wild_noise }
import ./level { Fit, Sample, ceiling, keep_results }
import ./noise { most_noise }
import ./rows { row_size }
import ./segment { Noise }

// A band pays this for each result that it passes over, so it needs about one result in eight.
const toll = 1.2

// Frequent strays can pass for brief stays at a second speed that has more noise than this.
const most_flip_noise = 140_000

// The positions of some samples, in order.
type Places = List<Size>

// Results that scatter around one speed, and how much.
pub data Cloud { places: Places, noise: Noise }

// The best account so far whose last band is this one, from `start` up to `end`.
data Trial { gain: F64, band: Band, start: Size, end: Size }

pub fn find(fit: Fit) -> List<Cloud> {
  // A wider band is the scatter of at least eight results, and never over 25%.
  claim every cloud in result { cloud.places.size >= 8 and cloud.noise <= 250_000 }

  rivals = band.rivals(fit)
  var groups = List<Places>()
  for trial in search(rivals, fit.samples) {
    places = places_of(trial, rivals, fit.samples)
    if places.size < 2 or band.show_steps(places.map(at => rivals[at])) { continue }
    if edit groups.last() is some(last) and share_a_speed(last, places, fit.samples) {
      last.append(places)
    } else {
      groups.push(places)
    }
  }

  groups.flat_map(places => by_speed(places, fit.samples)).filter_map(group => {
    places = without_wild(group, fit.samples)
    if places.size < row_size { return none }
    noise = Band.of(picked(places, fit.samples)).noise
    wider_count = places.count(at => is_wider(noise, fit.samples[at]))
    if 2 * wider_count < row_size or noise > wild_noise { none } else { Cloud { places, noise } }
  })
}

pub fn widened(take samples: List<Sample>, clouds: [Cloud]) -> List<Sample> {
  proved require every cloud in clouds { cloud.noise <= ceiling(samples) }
  claim keep_results(result, old samples)

  for cloud in clouds {
    invariant every each in samples { each.noise <= ceiling(old samples) }

    for at in cloud.places { samples[at].noise = cloud.noise }
  }

  samples
}

// Whether `noise` is higher than a sample's by enough to matter.
fn is_wider(noise: Noise, sample: Sample) -> Bool { 2 * noise >= 3 * sample.noise }

fn picked(places: [Size], samples: [Sample]) -> List<Sample> { places.map(at => samples[at]) }

fn without_wild(take places: Places, samples: [Sample]) -> Places {
  if rows.find_wild(picked(places, samples)) is some(wild) { _ = places.remove(wild) }
  places
}

fn span(start: Size, end: Size) -> Places { List.filled_by(end - start, at => Size(start + at)) }

// Returns the bands of the best account, in order. A band only starts at a stray or with a level,
// and is dropped once starting afresh would beat it, so few are open along a quiet history.
fn search(rivals: [Rival], samples: [Sample]) -> List<Trial> {
  var open = Map<Band, Trial>(), bests = List<Trial>(), best_gain = 0.0
  for at, sample in samples {
    rival = rivals[at]
    if rival.is_first or not rival.is_held {
      for wide in bands_around(sample) {
        _ = open.get_or_insert(wide, Trial {
          gain: best_gain - band.cost,
          band: wide,
          start: at,
          end: at,
        })
      }
    }

    for wide, edit trial in open {
      trial.end = at + 1
      trial.gain += if takes(wide, sample, rival) {
        wide.merit(sample.time) - rival.merit
      } else {
        -toll
      }

      if trial.gain - rival.exit_cost > best_gain {
        best_gain = trial.gain - rival.exit_cost
        bests.push(trial)
      }
    }

    open.retain((_, trial) => trial.gain > best_gain - band.cost)
  }

  var chosen = List<Trial>()
  for trial in reverse bests {
    if not (chosen.last() is some(later) and trial.end > later.start) { chosen.push(trial) }
  }

  chosen.reversed()
}

fn bands_around(sample: Sample) -> List<Band> {
  var bands = List<Band>(), noise = 2 * sample.noise
  while noise <= most_noise {
    below = sample.time.floor_div(noise)
    for line in below - 2..=below + 3 { bands.push(Band { speed: line * noise, noise }) }
    noise += noise / 2
  }

  bands
}

// A band leaves a result on its fringe to the level that holds it.
fn takes(wide: Band, sample: Sample, rival: Rival) -> Bool {
  if rival.is_held { wide.holds(sample.time) } else { wide.merit(sample.time) > 0.0 }
}

// The grid is coarse, so the strays in and beside a trial are judged again by its results' own
// band.
fn places_of(trial: Trial, rivals: [Rival], samples: [Sample]) -> Places {
  var start = trial.start, end = trial.end
  if start > 0 and not rivals[start - 1].is_held { start -= 1 }
  if end < samples.size and not rivals[end].is_held { end += 1 }
  taken = span(start, end).filter(at => takes(trial.band, samples[at], rivals[at]))
  if taken.size < 2 { return taken }
  own = Band.cautious(picked(taken, samples))
  span(start, end).filter(at => {
    takes(if rivals[at].is_held { trial.band } else { own }, samples[at], rivals[at])
  })
}

// Whether one band would do for both, as when a test comes back to a speed after a long stay at its
// other. Brief bursts don't add up to a speed.
fn share_a_speed(first: Places, second: Places, samples: [Sample]) -> Bool {
  max(first.size, second.size) >= row_size
    and merit(first, samples) + merit(second, samples) - merit(first + second, samples) < band.cost
}

fn merit(places: [Size], samples: [Sample]) -> F64 {
  own = Band.of(picked(places, samples))
  places.sum(at => own.merit(samples[at].time))
}

// One wide band may have covered several speeds of a test that flips. This divides it where a
// faster and a slower band fit best, if they pay their way.
fn by_speed(places: Places, samples: [Sample]) -> List<Places> {
  if places.size < row_size { return [places] }
  order = places.sorted_by(at => samples[at].time)
  below = running_likelihoods(picked(order, samples))
  above = running_likelihoods(picked(order, samples).reversed()).reversed()
  cut = span(3, order.size - 2).max_by(at => below[at] + above[at]) else panic("a row has a middle")
  if below[cut] + above[cut] <= below[order.size] + band.cost { return [places] }
  by_speed(order[..cut].sorted(), samples) + by_speed(order[cut..].sorted(), samples)
}

// Returns how well one band fits the first n samples, for each n from 0, counting the chance that a
// sample is in that band. It leaves out a constant for each sample.
fn running_likelihoods(samples: [Sample]) -> List<F64> {
  least = samples.map(sample => sample.noise).min() else panic("there are samples")
  var likelihoods: List<F64> = [0.0], sum = 0.0, squares = 0.0
  for at, sample in samples {
    (count, offset) = (F64(at + 1), F64(sample.time - samples[0].time))
    sum += offset
    squares += offset * offset
    variance = max((squares - sum * sum / count) / count, F64(least).powi(2))
    likelihoods.push(count * (count * count / variance).ln())
  }

  likelihoods
}

// Leaves out the brief stays, which are just bursts of strays unless the test flips there. `fit`
// has the levels that are found if all the stays count.
pub fn Cloud.confirmed(self, fit: Fit) -> Cloud {
  claim result.noise == @noise

  stays = @stays()
  is_long = stays.map(stay => has_row(picked(stay, fit.samples)))
  may_flip = @noise <= most_flip_noise or is_long.has(true)
  var places = Places()
  for index, stay in stays {
    flips = fit.levels.any(each => each.flips() and each.start <= stay[0] < each.end)
    if is_long[index] or (may_flip and flips) { places.extend(stay) }
  }

  Cloud { ..self, places }
}

// Divides the places where the test went elsewhere. One stray doesn't end a stay.
fn Cloud.stays(self) -> List<Places> {
  var stays = List<Places>()
  for index, at in @places {
    if index == 0 or at - @places[index - 1] > 2 { stays.push([]) }
    stays[stays.size - 1].push(at)
  }

  stays
}

fn has_row(stay: [Sample]) -> Bool {
  for end in row_size..=stay.size {
    if rows.is_compact(stay[end - row_size..end]) { return true }
  }

  false
}

// Returns the brief runs in a noisy level that no cloud took, with that level's noise. A few of its
// results may have agreed by chance, and a few more may have moved on to another level.
pub fn left_out(fit: Fit) -> List<Cloud> {
  claim every cloud in result { cloud.noise <= ceiling(fit.samples) }

  var clouds = List<Cloud>()
  for each in fit.levels {
    for speed in each.speeds() {
      usual = Band { speed, noise: each.noise_at(speed, fit.samples) }
      nearest =
        span(each.start, each.end).filter(at => each.speed_nearest(fit.samples[at].time) == speed)
      for run in nearest.chunks_by(at => is_wider(usual.noise, fit.samples[at])) {
        if run.size >= row_size or not is_wider(usual.noise, fit.samples[run[0]]) { continue }

        // One or two that are outside the band stay strays, or another level might hold them.
        places = run.filter(at => run.size >= 3 or usual.holds(fit.samples[at].time))
        if not places.is_empty() { clouds.push(Cloud { places, noise: usual.noise }) }
      }
    }
  }

  clouds
}
