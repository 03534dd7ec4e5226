import random
import server/scenarios { CommandResult, read_file, run_command }
import ./analysis { Analysis, analyze }
import ./main { expect_summary, with_results }
import ./outcomes { suspects }
import ./samples { build_at, history_of, lines_of, noisy, one_of, steady, wobbly, written }

fn quiet(count: Int, seed: Int) -> List<F64> { noisy(steady([(count, 120.0)]), 0.3, seed) }

// Draws results that are all clear of 120 ms on one side, and within a factor of two.
fn draw_row(count: Int, edit rng: random.Rng) -> List<F64> {
  nearest = 1.04 * (1.0 + rng.float()).powi(2)
  spread = 1.0 + 0.99 * rng.float()
  power = if rng.chance(0.5) { 1.0 } else { -1.0 }
  List.filled_by(count, _ => 120.0 * (nearest * spread.pow(rng.float())).pow(power))
}

// A row's analysis, and the row's positions in the history.
data Placed { found: Analysis, first: Size, end: Size }

// Puts quiet builds before the row, after it or both. They wobble by up to `percent`.
fn placed(row: [F64], edit rng: random.Rng, percent: F64 = 0.2) -> Placed {
  (has_before, has_after) = one_of([(true, false), (false, true), (true, true)], edit rng)
  [before, after] = [has_before, has_after].map(is_there => {
    wobbly(steady([(if is_there { rng.between(12, 60) } else { 0 }, 120.0)]), percent, edit rng)
  }) else panic("there are two sides")

  Placed {
    found: analyze(history_of(before + row + after)),
    first: before.size,
    end: before.size + row.size,
  }
}

fn Placed.stray_count(self) -> Int {
  members = @found.levels.flat_map(each => each.members(@found.samples))
  @end - @first - members.count(member => build_at(@first) <= member.build < build_at(@end))
}

fn Placed.has_exact_edges(self) -> Bool {
  [Int(@first), Int(@end)].all(edge => {
    edge == 0
      or edge == @found.samples.size
      or suspects(@found).has((build_at(edge), build_at(edge)))
  })
}

// Whether the row is one level at its geometric mean, whose noise is about its own scatter.
fn Placed.is_one_level(self) -> Bool {
  only =
    @found.levels.first_where(each => each.start == @first and each.end == @end) else return false
  logs = @found.history.points[@first..@end].map(point => F64(point.time))
  mean = logs.sum() / F64(logs.size)
  scatter = max((logs.sum(log => (log - mean).powi(2)) / F64(logs.size - 1)).sqrt(), 1_000.0)
  noise = F64(only.noise_at(only.fast, @found.samples))
  not only.flips() and F64(only.fast).is_near(mean, scatter / 4.0) and 0.5 < noise / scatter < 2.0
}

// These span a factor of exactly two, and the first is far nearer to 120 ms than to their mean.
const widest_row = [125.0, 250.0, 161.0, 205.0, 140.0, 232.0, 183.0, 150.0]

// A clear row, and the position of its lone wild result.
data Spoiled { speeds: List<F64>, wild: Size }

// The wild result is anywhere in the row, above or below the others, and often only just far enough
// from them. The row is clear of builds at 120 ms that wobble by `percent`.
fn draw_spoiled(count: Int, percent: F64, edit rng: random.Rng) -> Spoiled {
  spread = one_of([1.0, 1.004, 1.015, 1.037, 1.06, 1.12], edit rng)
  nearest = 1.0005 * spread * max(1.2, spread.powi(5))
  ratio = nearest * (1.99 / nearest).pow(if rng.chance(0.3) { 0.0 } else { rng.float() })
  wild = rng.below(count)
  var ratios = List.filled_by(count - 1, _ => spread.pow(rng.float()))
  ratios.insert(wild, ratio)
  if rng.chance(0.5) { ratios = ratios.map(each => ratio / each) }
  margin = (1.02 + 0.05 * percent) * one_of([1.0, 1.1, 2.5], edit rng).pow(rng.float())
  power = one_of([1.0, -1.0], edit rng)
  Spoiled { speeds: ratios.map(each => 120.0 * (margin * each).pow(power)), wild }
}

// Returns the row's samples, apart from the one at `wild`.
fn Placed.others(self, wild: Size) -> List<Sample> {
  @found.samples[@first..@end].filter(sample => sample.build != build_at(@first + wild))
}

fn Placed.levels_with(self, results: [Sample]) -> List<Level> {
  @found.levels.filter(each => each.members(@found.samples).any(member => results.has(member)))
}

fn expect_wild_left_out(seed: u32) {
  var rng = random.new(seed)
  percent = one_of([0.0, 0.2, 1.0, 2.5, 5.0, 20.0], edit rng)
  spoiled = draw_spoiled(one_of([8, 8, 9, 10, 12, 30], edit rng), percent, edit rng)
  row = placed(spoiled.speeds, edit rng, percent)
  (wild, others) = (row.found.samples[row.first + spoiled.wild], row.others(spoiled.wild))
  (low, high) = extremes(others)
  levels = row.levels_with(others)
  expect not levels.is_empty()
  for each in levels {
    // The noise beside the row may pass for flips, which the row then carries on.
    if each.flips() and row.found.levels.any(other => other != each and other.flips()) { continue }
    expect not each.holds(wild)
    expect not each.holds(Sample { ..wild, noise: each.noise_at(each.fast, row.found.samples) })

    // A small step may be placed a build off, which gives one of the row to the level beside it.
    is_beside = each.end <= row.first + 1 or each.start >= row.end - 1
    expect is_beside or (low <= each.fast and each.slow <= high)
  }
}

fn expect_wild_edge_at_no_level(seed: u32) {
  var rng = random.new(seed)
  percent = one_of([0.0, 0.2, 1.0, 5.0], edit rng)
  var spoiled = draw_spoiled(one_of([8, 8, 12, 30], edit rng), percent, edit rng)
  wild = one_of([0, spoiled.wild, spoiled.speeds.size - 1], edit rng)
  spoiled.speeds.swap(wild, spoiled.wild)
  row = placed(spoiled.speeds, edit rng, percent)
  build = build_at(row.first + wild)
  expect row.levels_with([row.found.samples[row.first + wild]]).is_empty()
  if wild == 0 and row.first > 0 {
    expect suspects(row.found).any(((first, last)) => first <= build < last)
  }
}

test "a clear row of any length and scatter is a shift each way, wherever it is" {
  seed = each(0..150)
  (has_before, has_after) = each((true, false), (false, true), (true, true))
  var rng = random.new(seed)
  row = draw_row(if rng.chance(0.5) { 8 } else { rng.between(9, 60) }, edit rng)
  var speeds = if has_before { quiet(rng.between(12, 80), seed) } else { [] }
  first = build_at(speeds.size)
  for at, ms in row {
    if at > 0 and rng.chance(0.2) { speeds.push(0.0) }
    speeds.push(ms)
  }

  end = build_at(speeds.size)
  if has_after { speeds.append(quiet(rng.between(12, 80), seed + 1_000)) }
  shifts = analyze(history_of(speeds)).shifts
  is_slower = row[0] > 120.0
  if has_before {
    expect shifts.any(shift => shift.suspects.has(first) and (shift.change > 0) == is_slower)
  }

  if has_after {
    expect shifts.any(shift => shift.suspects.has(end) and (shift.change < 0) == is_slower)
  }
}

test "at most a quarter of a clear row is strays, even if some results agree" (seed: u32) {
  var rng = random.new(seed), row = draw_row(rng.between(8, 40), edit rng)
  (usual, share) = (row[0], one_of([0.0, 0.3, 0.5], edit rng))
  for edit ms in row {
    if rng.chance(share) { ms = usual * (1.0 + 0.002 * rng.float()) }
  }

  expect 4 * placed(row, edit rng).stray_count() <= row.size
}

// A row's results may fall by chance like two steps, like flips, or like a level and a wild result.
test "a clear row nearly always has exact edges and no strays, and is one level at its mean" {
  set_time_limit(120s)
  var inexact = 0, with_strays = 0, divided = 0
  for seed in 0..3_000 {
    var rng = random.new(seed)
    row = placed(draw_row(rng.between(8, 30), edit rng), edit rng)
    if not row.has_exact_edges() { inexact += 1 }
    if row.stray_count() > 0 { with_strays += 1 }
    if not row.is_one_level() { divided += 1 }
  }

  expect inexact <= 1
  expect with_strays <= 3
  expect divided <= 20
}

test "a row is one level even if eight of its results, or half, agree by chance" {
  times = each(
    """
      449.2 458.2 447.8 470.2 471.6 475.8 482.9 492.5 451.1 451.7 447.1 449.5 470.9 448.8 496.0
      492.5 498.5 450.3 463.3
      """,
    """
      45.6 46.3 47.7 45.9 47.7 46.8 46.4 47.6 48.0 48.0 47.5 45.6 47.0 47.2 46.2 46.9 47.6 47.6
      48.0 45.8 46.3 48.0 46.3 46.5 47.6
      """,
    "263.5 210.0 311.2 210.3 210.8 349.5 209.8 215.2",
  )
  row = written(times)
  found = analyze(history_of(quiet(50, 1) + row + quiet(50, 2)))
  whole = Placed { found, first: 50, end: 50 + row.size }
  expect whole.has_exact_edges() and whole.stray_count() == 0 and whole.is_one_level()
}

test "a row is a level at its geometric mean, with a band as wide as its scatter" {
  found = analyze(history_of(quiet(40, 1) + widest_row + quiet(40, 2)))
  expect suspects(found) == [(41, 41), (49, 49)]
  members = found.levels[1].members(found.samples)
  mean = (widest_row.sum(ms => ms.ln()) / 8.0).exp()
  expect times.value_of(found.levels[1].fast).is_near(mean, 0.001)
  expect members.size == 8 and members.all(member => 240_000 < member.noise < 250_000)
}

test "a row is found after a few quiet builds, whose noise it swamps" {
  size = each(5, 10, 20)
  expect suspects(analyze(history_of(quiet(size, 3) + widest_row + widest_row)))
    == [(size + 1, size + 1)]
}

test "a row is found after three quiet builds that were taken for its strays" {
  speeds = [119.7, 119.4, 120.2, 219.5, 217.5, 234.5, 200.6, 212.4, 139.0, 170.1, 170.2]
  expect suspects(analyze(history_of(speeds))) == [(4, 4)]
}

test "a row isn't taken for flips with the few quiet builds before it" {
  times = """
    119.8 119.9 119.9 119.7 120.2 212.0 140.2 244.2 229.0 134.7 196.1 145.4 178.2 225.4 139.2
    145.3 131.5
    """
  expect suspects(analyze(history_of(written(times)))) == [(6, 6)]
}

test "a wide row is nearly always a shift beside only a few quiet builds" {
  (count, size, is_first) = (each(4, 5, 7), each(12, 20), each(false, true))
  var missed = 0
  for seed in 0..150 {
    var rng = random.new(seed)
    speeds = quiet(count, seed + 1_000) + List.filled_by(size, _ => 128.0 * F64(2).pow(rng.float()))
    found = analyze(history_of(if is_first { speeds.reversed() } else { speeds }))
    if not found.shifts.any(shift => (shift.change < 0) == is_first) { missed += 1 }
  }

  expect missed <= 1
}

test "a wild result beside a row is at neither level" {
  expect suspects(analyze(history_of(quiet(40, 1) + [900.0] + widest_row))) == [(41, 42)]
}

test "a wild result doesn't cut a noisy level off from its first results, or its last" {
  times = """
    120.14 120.10 119.94 119.81 120.09 119.92 119.97 119.94 120.16 120.03 120.01 119.79 119.98
    119.95 120.10 120.01 120.18 119.80 120.05 120.05 119.94 120.18 120.12 761.08 120.05 119.78
    119.89 120.07 119.97 119.82 120.11 120.04 120.14 120.04 120.09 119.98 119.90 120.05 120.12
    120.13 119.87 120.19 120.13 120.06 194.51 174.25 1304.22 180.48 193.44 172.98 181.59 187.09
    186.42 198.40 186.86 189.59 195.75 196.59 190.20 178.27 187.34 191.66 203.36 193.74 189.34
    207.49 190.16 183.08 177.12 193.02 197.08 17.74 184.47 193.23 188.61 197.22 201.42 196.08
    184.06 183.86 179.00
    """
  expect suspects(analyze(history_of(written(times)))) == [(45, 45)]
  expect suspects(analyze(history_of(written(times).reversed()))) == [(38, 38)]
}

test "a row is found after a test that flips" {
  flipped = noisy(samples.with_flips(steady([(80, 80.0)]), 1.3, 0.5, 1), 0.3, 1)
  found = analyze(history_of(flipped + widest_row))
  expect suspects(found) == [(81, 81)] and not found.levels[1].flips()
}

test "a row is found after a test that was drifting" {
  times = """
    100.3 102.6 105.9 109.4 112.2 115.9 119.5 122.7 126.2 130.6 134.8 138.2 142.4 147.6 151.0
    155.6 161.6 164.5 170.7 174.3 180.3 186.9 192.3 196.8 203.0 209.4 214.8 222.5 230.3 234.7
    360.6 506.9 476.9 636.3 473.9 481.8 471.8 418.4
    """
  expect suspects(analyze(history_of(written(times)))).has((31, 31))
}

test "a doubling or halving is nearly always found, whatever drift is beside it" {
  (drift, ratio, is_first) =
    (each(0.97, 0.99, 1.005, 1.02, 1.03), each(0.5, 2.0), each(false, true))
  slope = List.filled_by(30, at => 120.0 * drift.pow(F64(at)))
  edge = (if ratio > 1.0 { slope.max() } else { slope.min() }) else panic("there are 30")
  var missed = 0
  for seed in 0..50 {
    speeds = noisy(slope, 0.3, seed) + noisy(steady([(8, edge * ratio)]), 10.0, seed + 100)
    shifts = analyze(history_of(if is_first { speeds.reversed() } else { speeds })).shifts
    if not shifts.any(shift => shift.suspects.has(if is_first { 9 } else { 31 })) { missed += 1 }
  }

  expect missed <= 2
}

test "results that are too few, too wild or on both sides aren't a row" {
  burst: List<F64> = each(
    copy widest_row[1..],
    [150.0, 700.0, 260.0, 420.0, 190.0, 980.0, 330.0, 560.0],
    [150.0, 95.0, 133.0, 104.0, 160.0, 88.0, 141.0, 110.0],
  )
  expect analyze(history_of(quiet(40, 1) + burst + quiet(each(0, 40), 2))).shifts.is_empty()
}

test "eight builds at the next tick of a coarse timer aren't a row" {
  expect analyze(history_of(steady([(40, 12.0), (8, 13.0), (40, 12.0)]), 0)).shifts.is_empty()
}

test "eight builds at a coarse timer's next tick aren't a row, though far slower results follow" {
  speeds = steady([(40, 12.0), (8, 13.0), (10, 12.0), (1, 100.0), (1, 101.0), (30, 12.0)])
  expect analyze(history_of(speeds, 0)).shifts.is_empty()
}

test "two brief steps in a quiet test stay two steps" {
  speeds = noisy(steady([(60, 100.0), (4, 110.0), (4, 120.0)]), 1.0, each(0..20))
  expect analyze(history_of(speeds)).shifts.size == 2
}

test "a lone wild result has no part in the speed or band of a clear row" (seed: u32) {
  expect_wild_left_out(seed)
}

test "a row whose first few results agree isn't a quiet stretch and then a noisy spell" {
  expect_wild_left_out(2_621_195_453)
}

// The seven may fall by chance like two steps, as they may without a wild result.
test "a row that a wild result completes holds the other seven, nearly always at their mean" {
  var divided = 0
  for seed in 0..1_500 {
    var rng = random.new(seed)
    percent = one_of([0.0, 0.2, 1.0, 2.5, 5.0, 20.0], edit rng)
    spoiled = draw_spoiled(8, percent, edit rng)
    row = placed(spoiled.speeds, edit rng, percent)
    others = row.others(spoiled.wild)
    levels = row.levels_with(others)
    expect levels.flat_map(each => each.members(row.found.samples)) == others
    if levels is [only] {
      expect not only.flips() and (only.fast - others.sum(each => each.time) / 7).abs() <= 1
    } else {
      divided += 1
    }
  }

  expect divided <= 5
}

test "a result is wild from exactly 20% away, and five times the spread" {
  (usual, other, ms) = each(
    (150.0, 150.0, 180.0),
    (180.0, 180.0, 150.0),
    (85.0, 85.0, 102.0),
    (200.0, 220.0, 354.3122),
    (354.3122, 322.102, 200.0),
  )
  wild = each(0..8)
  var row: List<F64> = [usual, other, other, usual, usual, other, usual]
  row.insert(wild, ms)
  found = analyze(history_of(quiet(40, 1) + row, 4))
  whole = Placed { found, first: 40, end: 48 }
  expect found.levels is [_, last] and last.members(found.samples) == whole.others(wild)
}

test "a wild result that starts a row isn't taken for the last of the quiet builds" {
  row = [126.8, 238.3, 238.7, 227.0, 239.4, 243.6, 231.2, 245.7]
  expect suspects(analyze(history_of(quiet(40, 1) + row))) == [(41, 42)]
}

test "a row's wild result is at no level, so at its edge it widens the range" (seed: u32) {
  expect_wild_edge_at_no_level(seed)
}

test "a row's wild result is at no level, though its first eight are spaced like a coarse timer's" {
  expect_wild_edge_at_no_level(3_527_438_615)
}

test "a row's wild result isn't a second speed in a test that flips nowhere else" {
  times = """
    54.26 43.62 44.80 43.95 44.25 44.58 44.15 44.21 110.54 102.51 120.39 120.01 117.40 102.58
    110.63 130.76 138.78 108.30 116.63 137.04 136.03 118.41 107.73 120.80 139.31 107.36 111.55
    118.73 116.12 119.87
    """
  found = analyze(history_of(written(times)))
  expect found.levels is [row, _] and row.members(found.samples) == found.samples[1..8]
}

test "a row is a level though its wild result lands on the next one" {
  row = [131.4, 131.9, 136.2, 124.2, 239.0, 135.5, 129.4, 137.5]
  later = noisy(steady([(30, 239.0)]), 0.3, 2)
  expect suspects(analyze(history_of(quiet(40, 1) + row + later))) == [(41, 41), (49, 49)]
}

test "a row of eight keeps its seven results, whichever neighbor its wild one lands on" {
  (seed, is_reversed) = (each(0..200), each(false, true))
  var rng = random.new(seed), spoiled = draw_spoiled(8, 0.2, edit rng)

  // At the very edge, it would simply be that neighbor's first result.
  wild = rng.below(7)
  spoiled.speeds.swap(wild, spoiled.wild)
  speeds = wobbly(steady([(30, 120.0)]), 0.2, edit rng)
    + spoiled.speeds
    + wobbly(steady([(30, spoiled.speeds[wild])]), 0.2, edit rng)
  found = analyze(history_of(if is_reversed { speeds.reversed() } else { speeds }))
  members = found.levels.flat_map(each => each.members(found.samples))
  others = Placed { found, first: 30, end: 38 }.others(if is_reversed { 7 - wild } else { wild })
  expect members.filter(member => 31 <= member.build <= 38) == others
}

test "a wild result in a row of eight doesn't put it ahead of a larger slowdown" with scenarios {
  parse = """
    98.5 97.9 100.7 99.4 98.9 100.7 100.2 100.0 101.1 99.8 99.2 100.4 99.2 99.5 100.2 100.5 100.4
    100.4 99.0 98.3 100.9 100.6 101.4 98.7 101.1 100.1 100.2 99.5 101.2 98.6 99.6 99.2 101.0 101.2
    100.6 100.6 99.8 98.0 100.1 100.3 112.6 110.5 106.7 110.5 195.1 108.4 111.1 106.9
    """
  splay = steady([(20, 200.0), (28, 226.0)])
  with_results(lines_of("parse", written(parse)) + lines_of("splay", splay), () => {
    expect run_command("in.csv out") == CommandResult {
      stdout: """
        2 tests, 2 slowdowns, 0 speedups, 2 groups

        Group 1: build 21
          +13.0%  splay, build 21, 200.0 to 226.0 ms

        Group 2: build 41
           +9.6%  parse, build 41, 99.92 to 109.5 ms

        """,
    }

    expect read_file("out/tests-001.svg") is some(page)
      and page.contains("<title>build 45: 195.1 ms</title>")
  })
}

test "a wild result is in neither shift of a row in the middle of a history" with scenarios {
  times = """
    100.1 99.4 101.3 100.6 100.2 99.6 99.3 99.7 98.6 99.3 99.9 100.3 99.9 100.0 100.2 100.5 100.2
    99.6 99.7 99.3 107.6 108.1 195.2 109.0 111.5 111.0 112.2 108.1 99.6 100.8 98.3 100.2 99.8
    102.5 99.3 99.6 100.8 99.6 100.5 99.5 99.3 101.2 100.7 97.9 99.4 100.2 98.1 100.3
    """
  expect_summary(lines_of("parse", written(times)), """
    1 test, 1 slowdown, 1 speedup, 2 groups

    Group 1: build 21
       +9.8%  parse, build 21, 99.88 to 109.6 ms

    Group 2: build 29
       -8.9%  parse, build 29, 109.6 to 99.87 ms

    """)
}
