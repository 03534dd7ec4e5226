// A lone wild result may complete a row, but it says nothing about the row's speed or scatter. It
// has to be found by its distance, since the band of ten results or fewer always holds them all.
part of rows

// It's at least 20% from the nearest of the others, and five times as far as they're spread.
const wild_gap = log_of(1.2) - 1  // Each logarithm was rounded.
const wild_spreads = 5

// Each of the other results is at least 20% from the one at `wild`.
pub spec fn is_alone(wild: Int, results: [Sample]) -> Bool {
  every at, each in results {
    at == wild or (each.time - results[wild].time).abs() >= 182_321
  }
}

// Each is at least five times as far from it as from any of the rest.
pub spec fn is_remote(wild: Int, results: [Sample]) -> Bool {
  every a, first in results {
    every b, second in results {
      distance = (first.time - results[wild].time).abs()
      a == wild or b == wild or distance >= 5 * (first.time - second.time).abs()
    }
  }
}

// Returns the position of a row's lone wild result, if it has one.
pub fn find_wild(results: [Sample]) -> Size? {
  claim every at in 0..results.size {
    if results.size >= 8 and is_alone(at, results) and is_remote(at, results) { result == at }
  }

  claim if result is some(at) { at < results.size and is_alone(at, results) }

  if results.size < row_size { return none }
  fastest = results.find_min_by(each => each.time) else panic("there are results")
  slowest = results.find_max_by(each => each.time) else panic("there are results")
  if is_wild(fastest, results) { return fastest }
  if is_wild(slowest, results) { slowest } else { none }
}

fn is_wild(at: Size, results: [Sample]) -> Bool {
  require at < results.size
  claim if is_alone(at, results) and is_remote(at, results) { result }
  claim if result { is_alone(at, results) }

  (low, high) = extremes(results[..at] + results[at + 1..])
  gap = max(low - results[at].time, results[at].time - high)

  // Rounding may have taken 1 from the gap, and added 1 to the spread.
  gap >= wild_gap and gap + 1 >= wild_spreads * (high - low - 1)
}

fn without_wild(results: [Sample]) -> List<Sample> {
  at = find_wild(results) else return copy results
  results[..at] + results[at + 1..]
}

// Returns the band of a row's results, apart from a wild one. Its noise is raised to `least`, but
// never so far that it would hold that one.
fn row_band(results: [Sample], least: Noise = least_noise) -> Band {
  others = without_wild(results)
  own = Band.of(others)
  floor = if others.size < results.size { min(least, wild_gap / band_width) } else { least }
  Band { ..own, noise: max(own.noise, floor) }
}

// A wild result that lands on the next lasting level may pass for its start, which leaves the rest
// of the row as that level's strays. Returns the whole row if so.
fn cut_short_by_wild(row: Row, later: [Level], samples: [Sample]) -> Part? {
  solid = try later.first_where(each => each.members(samples).size >= row_size)
  first = solid.ends(samples).0
  second = Level { ..solid, start: first + 1 }.ends(samples).0
  if second == first + 1 { return none }
  wild = try find_wild(samples[row.start..second])
  if row.start + wild == first { Part { start: row.start, end: second } } else { none }
}

// A wild result at a row's edge may have been given the row's noise, and so seem to be at the
// quieter level beside it. This gives it that level's noise, which makes it a stray.
pub fn drop_wild_edges(edit fit: Fit) {
  proved require fit.is_in_order()
  claim fit.revises(old fit)

  // It's only once the cuts are mended that a row's wild result can be seen on the wrong side.
  cuts.settle(edit fit)
  if fit.levels.size < 2 { return }
  drop_wild_ends(edit fit)
  mirror(edit fit)
  drop_wild_ends(edit fit)
  mirror(edit fit)
}

fn drop_wild_ends(edit fit: Fit) {
  proved require fit.is_in_order()
  claim fit.revises(old fit)

  for index in 0..fit.levels.size - 1 { drop_wild_end(index, edit fit) }
}

// Drops the last member of the level at `index`, if it's the wild result of a row that it starts.
fn drop_wild_end(index: Size, edit fit: Fit) {
  proved require fit.is_in_order()
  claim fit.revises(old fit)

  before = fit.levels[index]
  last = before.ends(fit.samples).1
  rest = Level { ..before, end: last }
  starts_wild = find_wild(fit.samples[last..].first_items(row_size)) == 0
  if not starts_wild or not rest.is_lasting(fit.samples) { return }
  lead = Lead(rest, rest.members(fit.samples), fit.samples)
  row = row_at(last, lead, :at_step, fit.samples) else return
  least = row.neighbors.map(each => each.noise).min() else panic("a level has a speed")
  fit.samples[last].noise = min(fit.samples[last].noise, least)
  fit.levels[index] = before.centered(fit.samples)
}
