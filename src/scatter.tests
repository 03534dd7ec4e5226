import random
import server/scenarios
import ./analysis { Analysis, analyze }
import ./main { expect_summary }
import ./samples { history_of, lines_of, no_line, noisy, one_of, steady, wobbly, written }
import ./times

// Analyzes 200 histories, and counts those that `is_wrong` rejects. Each has these stretches of a
// count, a speed and a noise in percent.
fn mistakes(stretches: [(Int, F64, F64)], is_wrong: fn(Analysis) -> Bool) -> Int {
  var count = 0
  for seed in 0..200 {
    var speeds = List<F64>()
    for at, (size, ms, percent) in stretches {
      speeds.append(noisy(steady([(size, ms)]), percent, 10 * seed + at))
    }

    if is_wrong(analyze(history_of(speeds))) { count += 1 }
  }

  count
}

fn Analysis.flips(self) -> Bool { @levels.any(each => each.flips()) }

fn is_steady(found: Analysis) -> Bool { found.shifts.is_empty() and not found.flips() }

// Draws results around 120 ms, with a noisier stretch somewhere among them.
fn partly_scattered(edit rng: random.Rng) -> List<F64> {
  percent = one_of([2.0, 5.0, 15.0, 30.0], edit rng)
  stretches = [(rng.between(12, 60), 0.5), (rng.between(8, 40), percent), (rng.between(0, 40), 0.5)]
  speeds = stretches.flat_map(((size, most)) => wobbly(steady([(size, 120.0)]), most, edit rng))
  if rng.chance(0.5) { speeds.reversed() } else { speeds }
}

const forty_quiet = """
  120.05 119.92 120.01 119.93 120.04 119.95 120.37 119.88 120.19 120.10 119.87 120.43 120.13
  119.83 120.26 119.85 119.57 119.67 119.74 120.33 120.54 119.63 119.81 120.12 119.71 120.15
  120.17 119.76 119.46 120.29 120.21 119.79 119.90 120.24 120.02 120.08 119.96 119.99 120.07
  119.98
  """

const eighty_quiet = """
  119.97 120.04 120.00 119.97 120.02 120.03 120.27 120.09 119.94 119.50 120.13 120.15 120.22
  119.90 119.72 119.81 119.77 119.92 120.07 119.90 120.06 119.79 120.50 120.12 119.82 119.89
  119.91 119.76 120.08 120.14 120.60 119.94 119.40 120.34 119.59 119.84 119.75 120.38 119.88
  120.17 119.78 119.64 119.86 119.70 119.80 120.18 120.41 120.36 120.19 119.62 120.16 120.10
  120.24 119.85 120.45 120.20 120.23 119.68 120.32 120.05 119.87 119.93 120.21 120.10 120.30
  119.73 120.11 119.83 120.26 119.95 119.67 120.28 120.06 119.55 120.01 119.96 119.98 120.00
  120.03 119.99
  """

test "more scatter alone is seldom a shift or flipping, wherever it is" {
  (size, most) = each((8, 14), (12, 12), (20, 6), (28, 6))
  scattered = (size, 120.0, each(1.5, 3.0, 10.0))
  quiet = (60, 120.0, 0.5)
  stretches: List<(Int, F64, F64)> =
    each([quiet, scattered], [scattered, quiet], [quiet, scattered, quiet])
  expect mistakes(stretches, found => not is_steady(found)) <= most
}

test "a slowdown to a noisier level is nearly always just one shift" {
  stretches = [(60, 120.0, 0.5), (each(8, 13, 20, 28), 180.0, each(3.0, 5.0, 10.0))]
  expect mistakes(stretches, found => {
    not (found.shifts is [only] and only.suspects.has(61) and not found.flips())
  }) <= 6
}

test "a noisier level may be followed by another, or by a brief one" {
  stretches = [(40, 120.0, 0.3), (12, 180.0, 4.0), (each(5, 12), 270.0, 4.0)]
  expect mistakes(stretches, found => {
    not (found.shifts is [first, second] and first.suspects.has(41) and second.suspects.has(53))
  }) <= 6
}

test "a wild result doesn't break a noisier level, or count toward its speed" {
  before = [182.5, 172.4, 195.8, 169.4, 191.3, 187.9]
  after = [175.1, 165.5, 159.0, 203.7, 185.1, 177.6]
  quiet = noisy(steady([(40, 120.0)]), 0.3, 1)
  found = analyze(history_of(quiet + before + [each(700.0, 30.0)] + after))
  expect found.shifts is [only] and only.suspects.first == 41 and only.suspects.last == 41
  expect times.value_of(found.levels[1].fast).is_near(180.0, 0.05)
}

test "a quiet stretch keeps its narrow band, and its speed, beside a longer noisy one" {
  seed = each(0..20)
  speeds = noisy(steady([(15, 120.0)]), 0.2, seed) + noisy(steady([(20, 120.0)]), 10.0, seed + 100)
  found = analyze(history_of(noisy(steady([(15, 120.0)]), 0.2, seed + 200) + speeds))
  expect found.levels is [only] and times.value_of(only.fast).is_near(120.0, 0.2)
  expect found.samples[10].noise < 4_000 and found.samples[45].noise > 40_000
}

test "bursts of wild results don't add up to a level" {
  var rng = random.new(each(0..20)), speeds = List<F64>()
  for burst in 0..2 {
    speeds.append(noisy(steady([(12, 120.0)]), 0.3, burst))
    for at in 0..5 { speeds.push(150.0 + 20.0 * F64(at) + 10.0 * rng.float()) }
  }

  expect is_steady(analyze(history_of(speeds)))
}

test "no noise is taken to be more than the results around it show" (seed: u32) {
  var rng = random.new(seed)
  speeds = partly_scattered(edit rng)
  farthest = speeds.map(ms => times.log_of(ms / 120.0).abs()).max() else panic("there are some")
  expect analyze(history_of(speeds)).samples.all(sample => sample.noise <= farthest)
}

test "no band is widened to hold one wild result, and no level moves toward it" (seed: u32) {
  var rng = random.new(seed), speeds = partly_scattered(edit rng)
  at = rng.below(speeds.size)
  speeds[at] *= one_of([0.001, 0.2, 5.0, 30.0, 1e6], edit rng)
  found = analyze(history_of(speeds))
  expect not found.levels.is_empty() and not found.levels.any(each => each.holds(found.samples[at]))
}

// A stray is at no level, but it nudges the noise, and so may tip a step that was nearly made
// anyway.
test "one stray hardly ever makes a step that a gap in its place wouldn't" {
  var tipped = 0
  for seed in 0..1_000 {
    var rng = random.new(seed), speeds = partly_scattered(edit rng)
    at = rng.below(speeds.size)
    speeds[at] *= one_of([0.001, 0.5, 0.9, 1.05, 1.5, 3.0], edit rng)
    if analyze(history_of(speeds)).shifts.is_empty() { continue }
    speeds[at] = 0.0
    if analyze(history_of(speeds)).shifts.is_empty() { tipped += 1 }
  }

  expect tipped <= 3
}

test "a very quiet test that gets very noisy hasn't shifted" {
  flat = steady([(200, 100.0)])
  expect is_steady(analyze(history_of(noisy(flat, 0.1, 1) + noisy(flat, 30.0, 2))))
}

test "a slowdown is found when the test gets noisier with it" with scenarios {
  times = """
    182.5 172.4 195.8 169.4 191.3 187.9 175.1 165.5 159.0 203.7 185.1 177.6 180.0
    """
  expect_summary(lines_of("parse", written(forty_quiet) + written(times)), """
    1 test, 1 slowdown, 0 speedups, 1 group

    Group 1: build 41
      +50.0%  parse, build 41, 120.0 to 180.0 ms

    """)
}

test "a noisier level has its range and machine label, despite gaps" with scenarios {
  times = """
    120.05 119.92 120.01 119.93 120.04 119.95 120.37 119.88 120.19 120.10 119.87 120.43 120.13
    119.83 120.26 119.85 119.57 119.67 119.74 120.33 700.0 120.54 119.63 119.81 120.12 119.71
    120.15 120.17 119.76 119.46 120.29 120.21 119.79 119.90 120.24 120.02 120.08 119.96 119.99
    120.07 119.98
    """
  later = [180.0, 194.9, 174.8, 166.2, no_line, 185.4, 171.5, 177.5, 188.9, 182.6]
  expect_summary(
    lines_of("parse", written(times) + [no_line, F64.nan()] + later),
    """
      1 test, 1 slowdown, 0 speedups, 1 group

      Group 1: builds 42-44
        +50.0%  parse, builds 42-44, 120.0 to 180.0 ms, machine change: moved to a shared host

      """,
    machines: "43,moved to a shared host\n",
  )
}

test "a noisier level is found in the middle of a history" with scenarios {
  times = """
    175.1 187.9 203.7 165.5 159.0 191.3 195.8 169.4 172.4 185.1 182.5 180.0 177.6 120.07 119.92
    120.02 119.96 120.05 119.95 120.12 119.88 119.57 119.83 119.81 119.46 119.87 120.24 119.85
    120.43 120.15 120.37 119.63 119.90 120.54 120.17 119.76 120.26 120.19 119.74 119.79 119.67
    120.21 120.13 120.33 119.71 120.10 120.29 119.93 119.98 120.04 120.08 119.99 120.01
    """
  expect_summary(lines_of("parse", written(forty_quiet) + written(times)), """
    1 test, 1 slowdown, 1 speedup, 2 groups

    Group 1: build 41
      +50.0%  parse, build 41, 120.0 to 180.0 ms

    Group 2: build 54
      -33.3%  parse, build 54, 180.0 to 120.0 ms

    """)
}

test "a noisier level is found at the start of a history" with scenarios {
  times = """
    118.6 122.9 130.6 113.6 110.3 117.2 124.6 126.8 115.6 121.4 120.0 180.05 180.08 180.01 180.07
    179.96 179.95 179.71 179.80 179.61 180.11 180.25 180.13 180.57 179.87 179.89 180.41 179.82
    179.84 180.36 180.34 180.31 180.16 180.71 179.75 179.52 180.18 180.86 179.44 180.22 180.52
    180.15 179.77 179.59 180.29 180.20 180.62 180.27 179.30 179.38 179.56 180.45 179.14 179.73
    179.85 180.48 179.78 180.23 179.64 180.10 179.48 179.66 179.69 179.90 180.39 180.02 179.92
    180.04 179.99 179.93 179.98
    """
  expect_summary(lines_of("parse", written(times)), """
    1 test, 1 slowdown, 0 speedups, 1 group

    Group 1: build 12
      +50.0%  parse, build 12, 120.0 to 180.0 ms

    """)
}

test "brief bursts of wild results make no step" with scenarios {
  times = """
    171.0 203.0 158.0 186.0 120.07 119.92 120.02 119.96 120.05 119.95 120.12 119.88 119.57 119.83
    119.81 119.46 119.87 120.24 119.85 120.43 120.15 120.37 119.63 119.90 120.54 120.17 119.76
    120.26 120.19 119.74 119.79 119.67 120.21 120.13 120.33 119.71 120.10 120.29 119.93 119.98
    120.04 120.08 119.99 120.01 190.0 165.0
    """
  expect_summary(lines_of("parse", written(forty_quiet) + written(times)), """
    1 test, 0 slowdowns, 0 speedups, 0 groups

    """)
}

test "a noisier level's scatter makes no further shifts" with scenarios {
  times = """
    179.5 179.1 180.5 189.5 183.5 180.0 173.1 182.9 181.9 184.9 176.6 174.3 180.9 185.9 182.4
    177.7 175.9 171.0 184.2 177.1 178.2 187.1 175.2 178.6 181.4
    """
  expect_summary(lines_of("parse", written(eighty_quiet) + written(times)), """
    1 test, 1 slowdown, 0 speedups, 1 group

    Group 1: build 81
      +50.0%  parse, build 81, 120.0 to 180.0 ms

    """)
}

test "more scatter around the same speed is no shift" with scenarios {
  times = """
    118.5 122.6 119.5 121.3 117.0 125.0 121.9 115.2 122.2 120.0 117.4 116.3 121.6 120.5 117.8
    118.2 120.7 119.8 119.0 123.8 123.1 118.7 119.3 121.0 120.2
    """
  expect_summary(lines_of("parse", written(eighty_quiet) + written(times)), """
    1 test, 0 slowdowns, 0 speedups, 0 groups

    """)
}
