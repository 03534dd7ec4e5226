// Follows the noise along a history, to tell whether a build is in a noisy spell, and since when.
import ./band { Band, clearance, nearby_count, wild_noise }
import ./level { Sample }
import ./rows { row_size }
import ./segment { Noise }
import ./times { LogTime, median }

// The noisy samples from `start` on, and the band of the quiet ones before them.
pub data Spell { start: Size, noise: Noise, quiet: Band }

// The highest noise in the row of samples that ends at `end`.
data Peak { end: Size, noise: Noise }

pub type Tracker {
  // The first builds of a history may be too few to have had their own estimate of the noise, and
  // so leave no low peak. This is their band, if they agree.
  opening: Band?,
  opening_size: Size,

  // Each of these is lower than all that came after it.
  peaks: List<Peak> = [],
}

pub fn Tracker.new(opening: Band?, opening_size: Size) -> Tracker {
  Tracker { opening, opening_size }
}

pub fn is_far_quieter(quiet: Noise, noisy: Noise) -> Bool { 5 * quiet <= 2 * noisy }

// Moves on to `end`, and returns the spell that leads up to it, if the test was ever far quieter.
pub fn Tracker.spell_before(edit self, end: Size, samples: [Sample]) -> Spell? {
  @add_peaks(end, samples)
  high = @peaks[@peaks.size - 1].noise
  if @peaks.last_where(each => is_far_quieter(each.noise, high)) is some(low) {
    return spell_after(low, high, samples)
  }

  quiet = try @opening
  if not is_far_quieter(quiet.noise, high) { return none }
  Spell { start: @opening_size, noise: high, quiet }
}

// Adds the peaks of the rows that haven't been seen yet, through the one that ends at `last_end`.
fn Tracker.add_peaks(edit self, last_end: Size, samples: [Sample]) {
  first_end = if @peaks.last() is some(latest) { latest.end + 1 } else { row_size }
  for end in first_end..=last_end {
    peak = Peak { end, noise: peak_noise(samples[end - row_size..end]) }
    while @peaks.last() is some(last) and last.noise >= peak.noise { _ = @peaks.pop() }
    @peaks.push(peak)
  }
}

// Returns the spell that starts after the quiet results at `low`, if a row's worth of them agree.
fn spell_after(low: Peak, noise: Noise, samples: [Sample]) -> Spell? {
  nearby = samples[..low.end].last_items(nearby_count)
  speed = median(nearby.map(each => each.time))
  if nearby.count(each => each.is_near(speed)) < row_size { return none }
  last_quiet = samples[..low.end].find_last_where(each => each.is_near(speed))
    else panic("the median is a sample's time")
  Spell { start: last_quiet + 1, noise, quiet: Band { speed, noise: low.noise } }
}

// Returns the highest noise in a row. A brief spell may have been too wild to get a band at all.
fn peak_noise(row: [Sample]) -> Noise {
  highest = (row.max_by(each => each.noise) else panic("a row has samples")).noise
  if is_strewn(row, clearance * highest) { max(highest, wild_noise) } else { highest }
}

// Whether half of a row's times are over `gap` from the next faster one, which flips never are.
fn is_strewn(row: [Sample], gap: LogTime) -> Bool {
  // This is only a quick way to rule out most rows.
  if 2 * row.count(each => (each.time - row[0].time).abs() > gap) < row.size { return false }
  2 * times.spacings(row.map(each => each.time)).count(each => each.size() > gap) >= row.size
}
