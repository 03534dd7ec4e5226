// Decides whether a row is well clear of the level before it.
part of rows

// Rows are looked for in two ways, which set two limits differently. None of the last
// `overlap_count` results before a row may lie within its spread, and the timer's tick is judged
// from `tick_count` results from the row's start.
//
// `anywhere` tries every build of a level, to find a step that isn't there yet, so it's the more
// wary. It judges the tick by the row alone, since the results after it may be at a slower speed,
// where a tick counts for less. A coarse timer's next value would then pass for a row.
//
// `at_step` only tries the builds just after a level's members, where there's a step already. It
// looks further for the tick, since eight results may be as far apart as a coarse timer's by
// chance. Their row then wouldn't be clear, and its wild first result could clear a build.
table Search | overlap_count: Size | tick_count: Size {
  anywhere   | 3                   | row_size
  at_step    | 1                   | nearby_count
}

// The level before a row, and its results up to there. `flip_bands` is empty unless it flips.
data Lead { level: Level, results: List<Sample>, flip_bands: List<Band> }

fn Lead.new(level: Level, take results: List<Sample>, samples: [Sample]) -> Lead {
  Lead {
    level,
    results,
    flip_bands: if level.flips() { band.of_level(level, samples) } else { [] },
  }
}

// Returns the rows that start before `limit`, and are well clear of the results of `before` that
// precede them.
fn rows_after(before: Level, limit: Size, samples: [Sample]) -> List<Row> {
  var rows = List<Row>(), lead = Lead(before, [], samples)
  for start in before.start..min(limit, samples.size + 1 - row_size) {
    has_lead = lead.results.size >= 3 and 2 * lead.results.size > start - before.start
    if has_lead and row_at(start, lead, :anywhere, samples) is some(row) { rows.push(row) }

    // A level that the row has pulled its way may leave its own results well outside its band.
    sample = samples[start]
    if start < before.end and before.residual(sample).abs() <= 2 * clearance * sample.noise {
      lead.results.push(sample)
    }
  }

  rows
}

// Returns the row at `start`, if it's compact and well clear of its lead.
fn row_at(start: Size, lead: Lead, search: Search, samples: [Sample]) -> Row? {
  (low, high) = extremes(samples[start..start + row_size])
  overlaps = lead.results.last_items(search.overlap_count).any(each => low <= each.time <= high)
  if overlaps or high - low > widest_spread { return none }
  neighbors = bands_to_clear(start, lead, search, samples)
  if is_clear(low, high, neighbors) { Row { start, neighbors } } else { none }
}

// A level that flips has a band for each speed. Any other has the band of its latest results.
fn bands_to_clear(start: Size, lead: Lead, search: Search, samples: [Sample]) -> List<Band> {
  if lead.level.flips() and search is :at_step { return lead.flip_bands }
  beside = band_beside(samples[start..].first_items(search.tick_count), lead)
  if flips_before(start, lead, beside, samples) { lead.flip_bands } else { [beside] }
}

// A row inside a level may be the only reason that it seems to flip, so this goes by the lead.
fn flips_before(start: Size, lead: Lead, beside: Band, samples: [Sample]) -> Bool {
  if not lead.level.flips() { return false }

  // A few results that the test never comes back to aren't a stay among its flips.
  rest = samples[start..max(start + row_size, lead.level.end)]
  is_left_for_good =
    lead.results.size < row_size and rest.all(each => is_clear(each.time, each.time, [beside]))
  not is_left_for_good and lead.results.last_items(nearby_count).any(each => lead.level.holds(each))
}

// Whether the times from `low` to `high` are well clear of each band, and all on one side of it.
fn is_clear(low: LogTime, high: LogTime, bands: [Band]) -> Bool {
  bands.all(each => max(low - each.speed, each.speed - high) > clearance * each.noise)
}

// Returns the band that a row has to clear, going by the results just before it. They may wander
// more than their estimated noise suggests. Or they may be quieter, if the row's own scatter
// inflated that estimate and moved the level, unless a coarse timer just makes them all alike. The
// results `ahead` help to show its tick.
fn band_beside(ahead: [Sample], lead: Lead) -> Band {
  nearby = lead.results.last_items(nearby_count)
  own = Band.cautious(nearby)
  estimate = nearby[nearby.size - 1].noise
  if own.noise >= estimate {
    return Band {
      speed: lead.level.fast,
      noise: Band.of(nearby).noise.clamp(estimate, 3 * estimate),
    }
  }

  spacings = times.spacings((nearby + ahead).map(sample => sample.time))
  tick =
    spacings.map(each => each.size()).min() else panic("the row differs from the results beside it")
  Band { ..own, noise: max(own.noise, min(tick / 2, estimate)) }
}
