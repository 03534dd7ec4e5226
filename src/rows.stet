// Makes a level of each long row of results that's well clear of the level beside it. The
// segmentation goes by an estimate of the noise, so it can miss a row that scatters widely, or put
// its edge in the wrong place.
part row_clear, row_strays, row_wild

import ./band { Band, Rival, clearance, nearby_count }
import ./cuts
import ./level { Fit, Level, Sample, ceiling, in_order }
import ./noise { least_noise, most_raised_noise }
import ./segment { Noise, band_width }
import ./times { LogTime, log_of, median }

// This many results in a row are more than a burst of strays, if they're within a factor of two.
pub const row_size = 8
const widest_spread = log_of(2.0) + 1  // Each logarithm was rounded.

// The `row_size` samples from `start` on. They're all on one side of each band of the level before.
data Row { start: Size, neighbors: List<Band> }

fn Row.end(self) -> Size { @start + row_size }

pub fn is_compact(row: [Sample]) -> Bool {
  (low, high) = extremes(row)
  high - low <= widest_spread
}

fn extremes(row: [Sample]) -> (LogTime, LogTime) {
  claim every each in row { result.0 <= each.time <= result.1 }
  claim row.any(each => each.time == result.0) and row.any(each => each.time == result.1)

  var low = row[0].time, high = low
  for sample in row {
    low = min(low, sample.time)
    high = max(high, sample.time)
  }

  (low, high)
}

// Finds where each row starts, and then where each ends, by looking at the history backward.
pub fn separate(edit fit: Fit) {
  proved require fit.is_in_order()
  claim fit.revises(old fit)

  end_levels_at_rows(edit fit)
  mirror(edit fit)
  end_levels_at_rows(edit fit)
  mirror(edit fit)
}

fn end_levels_at_rows(edit fit: Fit) {
  proved require fit.is_in_order()
  claim fit.revises(old fit)

  var index = 0, rivals = band.rivals(fit)
  while index < fit.levels.size {
    if end_at_row(index, rivals, edit fit) { rivals = band.rivals(fit) }
    index += 1
  }
}

// Turns the history around.
fn mirror(edit fit: Fit) {
  proved require fit.is_in_order()
  claim fit.is_in_order() and fit.samples == (old fit.samples).reversed()
  claim ceiling(fit.samples) <= ceiling(old fit.samples)

  size = fit.samples.size
  fit.samples.reverse()
  fit.levels = fit.levels.reversed()
    .map(each => Level { ..each, start: size - each.end, end: size - each.start })
}

// Ends the level at `index` where the first row after its members starts, and returns whether that
// changed anything.
fn end_at_row(index: Size, rivals: [Rival], edit fit: Fit) -> Bool {
  proved require fit.is_in_order()
  claim fit.revises(old fit)

  // A level with fewer members than a row may just be some of its results that happen to agree.
  later = fit.levels[index + 1..].first_where(each => each.members(fit.samples).size >= row_size)
  limit = if later is some(solid) { opening(solid, fit.samples).0 } else { fit.samples.size }
  for row in rows_after(fit.levels[index], limit, fit.samples) {
    if row.end() > limit {
      if fit.levels[index + 1].end > limit and extend_back(index + 1, row.start, edit fit) {
        return true
      }

      continue
    }

    ahead = fit.samples[row.start..limit]
    (own, size) =
      as_level(row, fit.levels[index], ahead, copy rivals[row.start..limit]) else continue

    // The row may have pulled the level off its own results.
    fit.levels[index].fast = row.neighbors[0].speed
    fit.levels[index].slow = row.neighbors[row.neighbors.size - 1].speed
    add_level(own, row.start, row.start + size, edit fit)
    return true
  }

  false
}

// Returns where a level's results start, and their noise there. It leaves out any first few that
// are only members because they were taken to be far noisier.
fn opening(solid: Level, samples: [Sample]) -> (Size, Noise) {
  claim result.1 <= ceiling(samples)

  noise = median(solid.members(samples).first_items(row_size).map(member => member.noise))
  offset = samples[solid.start..solid.end].find_where(
    each => solid.holds(each) and solid.holds(Sample { ..each, noise })
  ) else panic("the median is a member's noise")
  (solid.start + offset, noise)
}

// A row runs on into the level at `index`, which takes over its first results, and lends its noise
// to those that fit. Returns false if they're at no level, or are well clear of this one too.
fn extend_back(index: Size, start: Size, edit fit: Fit) -> Bool {
  proved require fit.is_in_order()
  claim fit.revises(old fit)

  (before, after) = (fit.levels[index - 1], fit.levels[index])
  (end, noise) = opening(after, fit.samples)
  held = fit.samples[start..end].filter(sample => before.holds(sample))
  if held.any(sample => after.residual(sample).abs() > clearance * noise) { return false }
  var has_moved = not held.is_empty()
  for edit sample in fit.samples[start..end] {
    if sample.noise < noise and after.holds(Sample { ..sample, noise }) {
      sample.noise = noise
      has_moved = true
    }
  }

  if has_moved {
    make_room(Level { ..after, start: min(start, after.start) }, edit fit)
  }

  has_moved
}

// Returns the band of a level that starts with the row, and how many of the samples `ahead` it
// covers. Returns none if that's just more scatter, or if the row is already at shorter levels that
// fit it about as well.
fn as_level(row: Row, before: Level, ahead: [Sample], take rivals: List<Rival>) -> (Band, Size)? {
  // The level before only has a claim to what its band beside the row would hold.
  for at in 0..before.end - row.start {
    merit =
      row.neighbors.map(each => each.merit(ahead[at].time)).max() else panic("a level has a speed")
    rivals[at] = Rival { merit }
  }

  first = ahead[..row_size]

  // The band decides how far the level goes, and that decides the band.
  var results = copy first, own = row_band(first), size = row_size, gain = 0.0
  for _ in 0..3 {
    var total = 0.0
    for at, rival in rivals {
      total += own.merit(ahead[at].time) - rival.merit
      if at + 1 == row_size or total - rival.exit_cost > gain {
        gain = total - rival.exit_cost
        size = at + 1
      }
    }

    results = first + ahead[row_size..size].filter(each => own.merit(each.time) > 0.0)
    own = row_band(results)
  }

  if row.neighbors.any(each => scatters_around(each.speed, own, ahead[..size])) { return none }
  has_rival = gain < band.cost or band.show_steps(rivals[..row_size])
  if has_rival and not first.any(each => before.holds(each)) { return none }
  least = row.neighbors.map(each => each.noise).min() else panic("a level has a speed")
  (row_band(results, least), size)
}

// Results that scatter on both sides of a speed may start with a row on one side, by chance.
pub fn scatters_around(speed: LogTime, own: Band, results: [Sample]) -> Bool {
  (low, high) = extremes(results)
  standard_error = F64(own.noise) / F64(results.size).sqrt()
  low < speed < high and F64((own.speed - speed).abs()) < 3.0 * standard_error
}

// Makes a level of the samples from `start` up to `end`, and gives them its band.
fn add_level(own: Band, start: Size, end: Size, edit fit: Fit) {
  proved require fit.is_in_order()
  claim fit.revises(old fit)

  for edit sample in fit.samples[start..end] { sample.noise = min(own.noise, most_raised_noise) }
  make_room(Level { start, end, fast: own.speed, slow: own.speed }, edit fit)
}

// Adds a level, and cuts back or drops those that it overlaps.
fn make_room(added: Level, edit fit: Fit) {
  proved require fit.is_in_order() and added.start <= added.end <= fit.samples.size
  claim fit.is_in_order() and fit.samples.size == old fit.samples.size
  claim ceiling(fit.samples) <= ceiling(old fit.samples)

  earlier = fit.levels
    .filter(each => each.start < added.start)
    .map(each => Level { ..each, end: min(each.end, added.start) })
  later = fit.levels
    .filter(each => each.end > added.end)
    .map(each => Level { ..each, start: max(each.start, added.end) })
  prove in_order(earlier, added.start)
  prove in_order(later, fit.samples.size) and every each in later { added.end <= each.start }
  prove in_order(earlier + [added] + later, fit.samples.size)
  centered = (earlier + [added] + later).map(each => each.centered(fit.samples))
  prove in_order(centered, fit.samples.size)
  fit.levels = centered.filter(each => each.is_lasting(fit.samples))
}
