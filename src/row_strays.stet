// Some of a row's results may agree by chance, and get narrow levels that leave the rest as strays.
// This makes one level of such a row, and gives a noisy level the strays at its edges that fit it.
part of rows

// Some of a row's samples, from `start` up to `end`.
data Part { start: Size, end: Size, stray_count: Int = 0 }

// Looks after each level, and then before each.
pub fn take_in_strays(edit fit: Fit) {
  proved require fit.is_in_order()
  claim fit.revises(old fit)

  // Results that are only strays because of a misplaced cut mustn't count against their row.
  cuts.settle(edit fit)
  if fit.levels.size < 2 { return }
  take_in_after_levels(edit fit)
  mirror(edit fit)
  take_in_after_levels(edit fit)
  mirror(edit fit)
}

fn take_in_after_levels(edit fit: Fit) {
  proved require fit.is_in_order()
  claim fit.revises(old fit)

  var index = 0, rivals = band.rivals(fit)
  while index + 1 < fit.levels.size {
    if mend_row(index, rivals, edit fit) or take_in_edge(index, edit fit) {
      rivals = band.rivals(fit)
    }

    index += 1
  }
}

// Mends the row after the level at `index`, and returns whether that changed anything.
fn mend_row(index: Size, rivals: [Rival], edit fit: Fit) -> Bool {
  proved require fit.is_in_order()
  claim fit.revises(old fit)

  row = next_row(index, fit) else return false
  if cut_short_by_wild(row, fit.levels[index + 1..], fit.samples) is some(whole) {
    whole.make_level(edit fit)
    return true
  }

  parts = parts_of(row, rivals, fit.samples)
  var joined_count = 0
  for count in reverse 1..joinable_count(parts) + 1 {
    end = parts[count - 1].end
    stray_count = parts[..count].sum(each => each.stray_count)
    whole = Part { start: row.start, end, stray_count }
    if whole.needs_new_band(rivals, fit.samples) or whole.fits_one_band(rivals, fit.samples) {
      whole.make_level(edit fit)
      joined_count = count
      break
    }
  }

  rest = parts[joined_count..].filter(each => each.needs_new_band(rivals, fit.samples))
  for each in rest { each.make_level(edit fit) }
  joined_count > 0 or not rest.is_empty()
}

// Returns the first row that starts after a level's members, and no later than the next level's.
fn next_row(index: Size, fit: Fit) -> Row? {
  (before, after) = (fit.levels[index], fit.levels[index + 1])
  lead = Lead(before, before.members(fit.samples), fit.samples)
  latest = min(after.ends(fit.samples).0, fit.samples.size - row_size)
  for start in before.ends(fit.samples).1 + 1..=latest {
    if row_at(start, lead, :at_step, fit.samples) is some(row) { return row }
  }

  none
}

// Follows a row for as long as it's clear and compact, and returns a part for each level that's
// wholly inside it. Strays go with the level before them, if there is one.
fn parts_of(row: Row, rivals: [Rival], samples: [Sample]) -> List<Part> {
  var (low, high) = extremes(samples[row.start..row.end()])
  var parts = List<Part>(), open = Part { start: row.start, end: row.start }
  for at in row.start..samples.size {
    low = min(low, samples[at].time)
    high = max(high, samples[at].time)
    if high - low > widest_spread or not is_clear(low, high, row.neighbors) { break }
    if rivals[at].is_first and open.member_count() > 0 {
      parts.push(replace(edit open, Part { start: at, end: at }))
    }

    open.end = at + 1
    if not rivals[at].is_held { open.stray_count += 1 }
  }

  if not rivals[open.end - 1].goes_on() { parts.push(open) }
  parts
}

// The first parts may be joined, up to the second that has as many members as a row. Two of those
// make a real step.
fn joinable_count(parts: [Part]) -> Size {
  var solid_count = 0
  for at, each in parts {
    if each.member_count() >= row_size { solid_count += 1 }
    if solid_count == 2 { return at }
  }

  parts.size
}

fn Part.size(self) -> Int { @end - @start }

fn Part.member_count(self) -> Int { @size() - @stray_count }

fn Part.needs_new_band(self, rivals: [Rival], samples: [Sample]) -> Bool {
  // Up to a quarter of a row may be wild results, but more than that are its scatter.
  if @size() >= row_size and 4 * @stray_count > @size() { return true }

  // A lone wild result has to be a stray, unless it carries on the flips beside the row. If it
  // completes the row, none of the others may be one.
  at = find_wild(samples[@start..@end]) else return false
  wild = rivals[@start + at]
  is_flip = wild.flips and [@start - 1, @end].any(beside => rivals.get(beside)?.flips == true)
  (wild.is_held and not is_flip) or @member_count() < row_size - 1
}

// Whether one wider band would hold all but a wild result, and be the better account.
fn Part.fits_one_band(self, rivals: [Rival], samples: [Sample]) -> Bool {
  results = without_wild(samples[@start..@end])
  if @size() < row_size or @member_count() >= results.size { return false }
  own = Band.of(results)
  results.all(each => own.holds(each.time))
    and results.any(each => each.noise < own.noise)
    and results.sum(each => own.merit(each.time)) - band.cost
      > rivals[@start..@end].sum(rival => rival.merit)
}

fn Part.make_level(self, edit fit: Fit) {
  proved require fit.is_in_order()
  claim fit.revises(old fit)

  results = fit.samples[@start..@end]
  least = results.map(each => each.noise).min() else panic("a part has results")
  add_level(row_band(results, least), @start, @end, edit fit)
}

// The strays just before a noisy level may only be strays because they were given the noise of the
// quiet one at `index`. The noisy level takes them over, as far back as at least half of them fit
// it and are well clear of the quiet one. Returns whether it took any.
fn take_in_edge(index: Size, edit fit: Fit) -> Bool {
  proved require fit.is_in_order()
  claim fit.revises(old fit)

  (before, after) = (fit.levels[index], fit.levels[index + 1])
  last_old = before.ends(fit.samples).1
  noise = opening(after, fit.samples).1
  var start: Size? = none, balance = 0
  for at in reverse last_old + 1..after.ends(fit.samples).0 {
    sample = fit.samples[at]
    fits = after.holds(Sample { ..sample, noise })
      and before.residual(sample).abs() > clearance * fit.samples[last_old].noise
    balance += if fits { 1 } else { -1 }
    if fits and balance >= 0 { start = at }
  }

  start is some(first) and extend_back(index + 1, first, edit fit)
}
