// Goes by how long a test stays at each of two speeds. A stay that far outlasts the brief ones is a
// lasting change, however often the test has been at that speed before.
import ./band
import ./evidence
import ./level { Fit, Level, Sample, in_order }
import ./times { LogTime }

// With fewer changes of speed than this, they're steps or strays.
pub const least_flips = 6

// A stay of this many builds is a level of its own, if it outlasts each shorter one by this factor.
const long_stay = 100
const long_factor = 5

// A change that's undone within this many builds is taken for stray results.
pub const longest_blip = 5

// A level flips quickly if its stays average fewer builds than this.
const quick_stay = 8

// A level's first or last stay is near the rest of its flips if the stay that parts them has at
// most this many builds.
const edge_reach = 20

// Some of a level's members in a row, `size` of them, that are at the same one of its speeds. They
// run from `start` up to `end`, perhaps with strays in between.
pub data Stay { speed: LogTime, size: Size, start: Size, end: Size }

fn Stay.builds(self) -> Int { @end - @start }

pub fn of(during: Level, samples: [Sample]) -> List<Stay> {
  var members = List<Stay>()
  for at in during.start..during.end {
    speed = during.speed_nearest(samples[at].time)
    if during.holds(samples[at]) {
      members.push(Stay { speed, size: 1, start: at, end: at + 1 })
    }
  }

  joined(members)
}

// Joins the neighbors that are at the same speed.
pub fn joined(stays: [Stay]) -> List<Stay> {
  stays.chunks_by(stay => stay.speed).map(run => {
    Stay { ..run[0], size: run.sum(stay => Int(stay.size)), end: run[run.size - 1].end }
  })
}

// Takes each long stay out of the levels that flip, along with whatever then changes too seldom.
pub fn separate_long(edit fit: Fit) {
  proved require fit.is_in_order()
  claim fit.is_in_order() and fit.samples == old fit.samples

  Fit { samples, levels } = fit
  var kept = List<Level>()
  for index, own in levels {
    if own.flips()
        and levels_by_stays(own, with_neighbors(index, levels, samples), samples) is some(parts) {
      kept.append(divided(own, parts, samples))
    } else {
      kept.push(own)
    }
  }

  if kept != levels { fit.levels = with_stays_whole(kept, samples) }
}

// Whether any of a level still flips, apart from its long stays.
pub fn leave_flips(own: Level, samples: [Sample]) -> Bool {
  parts = levels_by_stays(own, [own], samples) else return true
  parts.any(part => part.flips())
}

// Returns the levels that the stays call for, or none if no stay is long. `around` is the level
// that flips, along with any beside it whose stays count too.
fn levels_by_stays(own: Level, around: [Level], samples: [Sample]) -> List<Level>? {
  whole = Level { ..own, start: around[0].start, end: around[around.size - 1].end }

  // Any other lone result is a stray, and ends no stay.
  flips = Set.of(around.flat_map(each => sure_flips(each, samples)).map(stay => stay.start))
  stays = joined(of(whole, samples).filter(stay => stay.size > 1 or flips.has(stay.start)))
  finished = stays.filter(stay => whole.end < samples.size or stay != stays[stays.size - 1])
  longest_brief = finished.map(stay => stay.builds()).filter(builds => builds < long_stay).max()
  least = max(long_stay, long_factor * (longest_brief else 0))
  if stays.all(stay => stay.builds() < least) { return none }

  var parts = List<Level>()
  for run in stays.chunks_by(stay => stay.builds() >= least) {
    if run[0].builds() < least and run.size > least_flips {
      parts.push(Level { ..own, start: run[0].start, end: run[run.size - 1].end })
      continue
    }

    for stay in run {
      is_undone = stay != stays[0] and stay != stays[stays.size - 1]
      if is_undone and stay.size <= longest_blip { continue }
      parts.push(Level { start: stay.start, end: stay.end, fast: stay.speed, slow: stay.speed })
    }
  }

  parts
}

// Returns the level at `index`, with those beside it that have no other speed.
fn with_neighbors(index: Size, levels: [Level], samples: [Sample]) -> List<Level> {
  bands = band.of_level(levels[index], samples)
  var first = index, end = index + 1
  while first > 0 and band.hold_speeds(bands, levels[first - 1]) { first -= 1 }
  while end < levels.size and band.hold_speeds(bands, levels[end]) { end += 1 }
  copy levels[first..end]
}

// Returns the stays that count even if they're lone results. That's all of them if the level flips
// quickly, and otherwise its first and last, if they're near the rest.
fn sure_flips(during: Level, samples: [Sample]) -> List<Stay> {
  stays = of(during, samples)
  if during.size() < quick_stay * stays.size { return stays }
  var edges = List<Stay>()
  for inward in [copy stays, stays.reversed()] {
    if inward is [edge, next, ..] and next.builds() <= edge_reach { edges.push(edge) }
  }

  edges
}

// Divides a level's stretch among the parts that reach into it.
fn divided(own: Level, parts: [Level], samples: [Sample]) -> List<Level> {
  proved require own.start <= own.end
  claim in_order(result, own.end) and every each in result { own.start <= each.start }

  var pieces = List<Level>(), start = own.start
  for part in parts {
    invariant own.start <= start <= own.end and in_order(pieces, start)

    piece = Level { ..part, start, end: min(part.end, own.end) }
    if start < piece.end and not piece.members(samples).is_empty() {
      pieces.push(piece.centered(samples))
      start = piece.end
    }
  }

  pieces
}

// A stay may have begun in a steady level and gone on in one that flipped. This joins its halves.
fn with_stays_whole(levels: [Level], samples: [Sample]) -> List<Level> {
  proved require in_order(levels, samples.size)
  claim in_order(result, samples.size)

  needed = evidence.needed(levels, samples)
  var kept = List<Level>()
  for next in levels {
    if kept.last() is some(last) and is_same_stay(last, next, needed, samples) {
      kept[kept.size - 1] = Level { ..last, end: next.end }.centered(samples)
    } else {
      kept.push(next)
    }
  }

  kept
}

fn is_same_stay(before: Level, after: Level, needed: F64, samples: [Sample]) -> Bool {
  not before.flips()
    and not after.flips()
    and band.hold_speeds(band.of_level(before, samples), after)
    and evidence.of_step(before, after, samples) < needed
}
