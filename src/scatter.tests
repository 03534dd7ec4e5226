import random
import ./analysis { Analysis, analyze }
import ./samples { history_of, noisy, one_of, steady, wobbly }
import ./times

// Analyzes 200 histories, and counts those that `is_wrong` rejects. Each has these stretches of a
// count, a speed and a noise in percent.
fn mistakes(stretches: [(Int, F64, F64)], is_wrong: fn(Analysis) -> Bool) -> Int {
  var count = 0
  for seed in 0..200 {
    var speeds = List<F64>()
    for at, (size, ms, percent) in stretches {
      speeds.append(noisy(steady([(size, ms)]), percent, 10 * seed + at))
    }

    if is_wrong(analyze(history_of(speeds))) { count += 1 }
  }

  count
}

fn Analysis.flips(self) -> Bool { @levels.any(each => each.flips()) }

fn is_steady(found: Analysis) -> Bool { found.shifts.is_empty() and not found.flips() }

// Draws results around 120 ms, with a noisier stretch somewhere among them.
fn partly_scattered(edit rng: random.Rng) -> List<F64> {
  percent = one_of([2.0, 5.0, 15.0, 30.0], edit rng)
  stretches = [(rng.between(12, 60), 0.5), (rng.between(8, 40), percent), (rng.between(0, 40), 0.5)]
  speeds = stretches.flat_map(((size, most)) => wobbly(steady([(size, 120.0)]), most, edit rng))
  if rng.chance(0.5) { speeds.reversed() } else { speeds }
}

test "more scatter alone is seldom a shift or flipping, wherever it is" {
  (size, most) = each((8, 14), (12, 12), (20, 6), (28, 6))
  scattered = (size, 120.0, each(1.5, 3.0, 10.0))
  quiet = (60, 120.0, 0.5)
  stretches: List<(Int, F64, F64)> =
    each([quiet, scattered], [scattered, quiet], [quiet, scattered, quiet])
  expect mistakes(stretches, found => not is_steady(found)) <= most
}

test "a slowdown to a noisier level is nearly always just one shift" {
  stretches = [(60, 120.0, 0.5), (each(8, 13, 20, 28), 180.0, each(3.0, 5.0, 10.0))]
  expect mistakes(stretches, found => {
    not (found.shifts is [only] and only.suspects.has(61) and not found.flips())
  }) <= 6
}

test "a noisier level may be followed by another, or by a brief one" {
  stretches = [(40, 120.0, 0.3), (12, 180.0, 4.0), (each(5, 12), 270.0, 4.0)]
  expect mistakes(stretches, found => {
    not (found.shifts is [first, second] and first.suspects.has(41) and second.suspects.has(53))
  }) <= 6
}

test "a wild result doesn't break a noisier level, or count toward its speed" {
  before = [182.5, 172.4, 195.8, 169.4, 191.3, 187.9]
  after = [175.1, 165.5, 159.0, 203.7, 185.1, 177.6]
  quiet = noisy(steady([(40, 120.0)]), 0.3, 1)
  found = analyze(history_of(quiet + before + [each(700.0, 30.0)] + after))
  expect found.shifts is [only] and only.suspects.first == 41 and only.suspects.last == 41
  expect times.value_of(found.levels[1].fast).is_near(180.0, 0.05)
}

test "a quiet stretch keeps its narrow band, and its speed, beside a longer noisy one" {
  seed = each(0..20)
  speeds = noisy(steady([(15, 120.0)]), 0.2, seed) + noisy(steady([(20, 120.0)]), 10.0, seed + 100)
  found = analyze(history_of(noisy(steady([(15, 120.0)]), 0.2, seed + 200) + speeds))
  expect found.levels is [only] and times.value_of(only.fast).is_near(120.0, 0.2)
  expect found.samples[10].noise < 4_000 and found.samples[45].noise > 40_000
}

test "bursts of wild results don't add up to a level" {
  var rng = random.new(each(0..20)), speeds = List<F64>()
  for burst in 0..2 {
    speeds.append(noisy(steady([(12, 120.0)]), 0.3, burst))
    for at in 0..5 { speeds.push(150.0 + 20.0 * F64(at) + 10.0 * rng.float()) }
  }

  expect is_steady(analyze(history_of(speeds)))
}

test "no noise is taken to be more than the results around it show" (seed: u32) {
  var rng = random.new(seed)
  speeds = partly_scattered(edit rng)
  farthest = speeds.map(ms => times.log_of(ms / 120.0).abs()).max() else panic("there are some")
  expect analyze(history_of(speeds)).samples.all(sample => sample.noise <= farthest)
}

test "no band is widened to hold one wild result, and no level moves toward it" (seed: u32) {
  var rng = random.new(seed), speeds = partly_scattered(edit rng)
  at = rng.below(speeds.size)
  speeds[at] *= one_of([0.001, 0.2, 5.0, 30.0, 1e6], edit rng)
  found = analyze(history_of(speeds))
  expect not found.levels.is_empty() and not found.levels.any(each => each.holds(found.samples[at]))
}

// A stray is at no level, but it nudges the noise, and so may tip a step that was nearly made
// anyway.
test "one stray hardly ever makes a step that a gap in its place wouldn't" {
  var tipped = 0
  for seed in 0..1_000 {
    var rng = random.new(seed), speeds = partly_scattered(edit rng)
    at = rng.below(speeds.size)
    speeds[at] *= one_of([0.001, 0.5, 0.9, 1.05, 1.5, 3.0], edit rng)
    if analyze(history_of(speeds)).shifts.is_empty() { continue }
    speeds[at] = 0.0
    if analyze(history_of(speeds)).shifts.is_empty() { tipped += 1 }
  }

  expect tipped <= 3
}

test "a very quiet test that gets very noisy hasn't shifted" {
  flat = steady([(200, 100.0)])
  expect is_steady(analyze(history_of(noisy(flat, 0.1, 1) + noisy(flat, 30.0, 2))))
}
