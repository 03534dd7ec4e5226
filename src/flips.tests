import random
import server/scenarios
import ./analysis { analyze }
import ./main { expect_summary }
import ./outcomes { analyze_with_noise, flip_pattern, is_about }
import ./samples {
  alternating, build_at, history_of, interrupted, lines_of, noisy, one_of, random_stays, steady,
  with_flips, wobbly, written,
}

fn flipping(levels: [(Int, F64)], chance: F64, seed: Int) -> List<F64> {
  with_flips(steady(levels), 1.3, chance, seed)
}

// Gives the results at 120 ms one noise, and those at 180 ms another.
fn unevenly(speeds: [F64], fast_percent: F64, slow_percent: F64, seed: Int) -> List<F64> {
  (fast, slow) = (noisy(speeds, fast_percent, seed), noisy(speeds, slow_percent, seed + 1_000))
  List.filled_by(speeds.size, at => if speeds[at] < 150.0 { fast[at] } else { slow[at] })
}

fn just_flips(speeds: [F64]) -> Bool {
  analyze(history_of(speeds)).levels is [only]
    and (times.value_of(only.fast) / 120.0).is_near(1.0, 0.03)
    and (times.value_of(only.slow) / 180.0).is_near(1.0, 0.03)
}

test "a test that flips has one level with two speeds" {
  seed = each(0..20)
  found = analyze_with_noise(flipping([(300, 100.0)], each(0.2, 0.5, 1.0), seed), seed)
  expect found.levels is [only] and is_about(only.fast, 100.0) and is_about(only.slow, 130.0)
}

test "a shift of both speeds is found among the flips" {
  seed = each(0..20)
  found =
    analyze_with_noise(flipping([(150, 100.0), (150, 110.0)], each(0.2, 0.5, 1.0), seed), seed)
  expect flip_pattern(found) == [true, true]
  expect found.shifts[0].suspects.has(151) and is_about(found.shifts[0].change, 1.1)
}

test "a recent slowdown of both speeds isn't a speedup" {
  recent = [110.0, 110.0, 110.0, 143.0, 110.0, 110.0, 110.0, 143.0, 143.0, 110.0]
  found = analyze(history_of(flipping([(200, 100.0)], 0.5, 1) + recent))
  expect found.shifts is [only] and is_about(only.change, 1.1) and only.after.flips()
}

test "a brief shift of both speeds is nearly always one shift of that size, at either end" {
  (ratio, size, is_first) = (each(0.5, 0.9, 1.1, 2.0), each(8, 12, 20), each(false, true))
  var wrong = 0
  for seed in 0..50 {
    speeds = noisy(flipping([(150, 100.0), (size, 100.0 * ratio)], 0.5, seed), 1.0, seed)
    found = analyze(history_of(if is_first { speeds.reversed() } else { speeds }))
    expected = times.log_of(if is_first { 1.0 / ratio } else { ratio })
    if not (found.shifts is [only] and (only.change - expected).abs() < 20_000) { wrong += 1 }
  }

  expect wrong <= 2
}

test "a test that has stopped flipping can step by as much as it used to flip" {
  size = each(40, 200)
  speeds = random_stays(12, 10, 30, each(0..5)) + steady([(size, 60.0), (size, 90.0)])
  expect flip_pattern(analyze(history_of(speeds))) == [true, false, false]
}

test "a shift of only the slow speed is found" {
  seed = each(0..20)
  later = with_flips(steady([(150, 100.0)]), 1.6, 0.5, seed + 100)
  found = analyze_with_noise(flipping([(150, 100.0)], 0.5, seed) + later, seed)
  expect found.levels is [_, last] and is_about(last.fast, 100.0) and is_about(last.slow, 160.0)
}

test "starting to flip is a shift, and so is staying slow" {
  seed = each(0..20)
  speeds = steady([(100, 100.0)]) + flipping([(100, 100.0)], 0.5, seed) + steady([(100, 130.0)])
  found = analyze_with_noise(speeds, seed)
  expect flip_pattern(found) == [false, true, false]
  expect found.shifts.all(shift => shift.change > 0)
}

test "noise with a long tail isn't flipping" {
  var rng = random.new(each(0..20))
  speeds = steady([(400, 100.0)]).map(ms => ms - 2.0 * (1.0 - rng.float()).ln())
  expect flip_pattern(analyze(history_of(speeds))) == [false]
}

test "a change that lands, is reverted and lands again is three steps" {
  speeds = steady([(30, 100.0), (10, 130.0), (10, 100.0), (30, 130.0)])
  expect flip_pattern(analyze_with_noise(speeds, each(0..20))) == [false, false, false, false]
}

test "a test that stays at each speed for dozens of builds still flips" {
  speeds = alternating([40, 55, 35, 60, 45, 38, 52, 41], 100.0, 130.0)
  expect flip_pattern(analyze_with_noise(speeds, each(0..20))) == [true]
}

test "six changes are flipping, though one stay is too brief to be a level" {
  speeds = alternating([30, 25, 35, 3, 30, 28, 32], 100.0, 130.0)
  expect flip_pattern(analyze(history_of(speeds))) == [true]
}

test "a test that ends up slower for good is reported, however it flipped on the way" {
  var missed = 0
  for seed in 0..200 {
    var rng = random.new(seed)
    (shortest, longest) = one_of([(1, 3), (2, 8), (8, 14), (20, 40)], edit rng)
    flipped = random_stays(2 * rng.between(1, 6), shortest, longest, seed).reversed()
    [before, after] = [120.0, 180.0].map(ms => {
      steady([(2 * flipped.size + rng.between(30, 100), ms)])
    }) else panic("there are two ends")

    found = analyze_with_noise(before + flipped + after, seed)
    if not is_about(found.shifts.sum(shift => shift.change), 1.5) { missed += 1 }
  }

  expect missed <= 2
}

test "a test with just enough changes flips, wherever its brief stay is" {
  count = each(7, 8)
  (brief, length) = (each(0..count), each(2..6))
  usual = each(15, 40)
  lengths = List.filled_by(count, at => if at == brief { length } else { usual })
  expect just_flips(noisy(alternating(lengths, 120.0, 180.0), 1.0, brief))
}

test "lone strays at the other speed don't turn steps into flips" {
  count = each(2..=6)
  var speeds = random_stays(count, 40, 40, 0)
  for stay in 0..count {
    speeds[40 * stay + 20] = if stay % 2 == 0 { 180.0 } else { 120.0 }
  }

  expect flip_pattern(analyze(history_of(speeds))) == List.filled(count, false)
}

test "a test nearly always just flips, whichever speed is noisier and however long it stays" {
  (fast_percent, slow_percent) = each((0.5, 2.0), (2.0, 0.5), (0.3, 5.0), (5.0, 0.3))
  (count, shortest, longest) = each((80, 1, 3), (19, 4, 22), (8, 8, 14), (8, 30, 60))
  right_count = List
    .filled_by(50, seed => {
      just_flips(
        unevenly(random_stays(count, shortest, longest, seed), fast_percent, slow_percent, seed)
      )
    })
    .count(is_right => is_right)
  expect right_count >= 47
}

test "no test is blamed for each flip, among gaps and wild results" (seed: u32) {
  var rng = random.new(seed)
  count = rng.between(16, 40)
  (shortest, longest) = one_of([(1, 1), (1, 3), (1, 12), (4, 22), (8, 14), (30, 40)], edit rng)
  flipped = random_stays(count, shortest, longest, seed)
  slow_ms = 156.0 + 200.0 * rng.float()
  [fast, slow] = [120.0, slow_ms].map(ms => {
    wobbly(steady([(flipped.size, ms)]), one_of([0.5, 1.0, 2.0, 5.0], edit rng), edit rng)
  }) else panic("there are two speeds")

  speeds = List.filled_by(flipped.size, at => if flipped[at] < 150.0 { fast[at] } else { slow[at] })
  found = analyze(history_of(interrupted(speeds, edit rng)))
  expect found.levels.any(each => each.flips()) and 2 * found.shifts.size < count
}

test "a short history flips, though a few of its results happen to agree closely" {
  speeds = samples.written("""
    120.1 264.3 119.9 261.9 120.0 274.1 119.4 267.4 119.5 268.9 119.4 13.1 260.8 120.8 268.0 120.8
    271.8
    """)
  expect flip_pattern(analyze(history_of(speeds))) == [true]
}

test "a test whose two bands overlap is seldom blamed on builds" {
  shift_counts = List.filled_by(400, seed => {
    speeds = random_stays(20, 4, 18, seed).map(ms => if ms < 150.0 { 100.0 } else { 104.0 })
    analyze(history_of(noisy(speeds, 1.0, seed))).shifts.size
  })

  expect shift_counts.count(count => count > 0) <= 8
}

test "a second speed whose results reach past the middle is seldom blamed on builds" {
  shift_counts = List.filled_by(50, seed => {
    var rng = random.new(seed)
    speeds = noisy(random_stays(12, 8, 20, seed), 0.4, seed)
      .map(ms => if ms < 150.0 { ms } else { 135.0 * 1.78.pow(rng.float()) })
    analyze(history_of(speeds)).shifts.size
  })

  expect shift_counts.count(count => count == 0) >= 44
}

test "a test goes on flipping when both of its speeds get noisier" {
  right_count = List
    .filled_by(50, seed => {
      just_flips(
        noisy(random_stays(50, 1, 3, seed), 0.5, seed)
          + noisy(random_stays(14, 1, 3, seed), 3.0, seed + 100)
      )
    })
    .count(is_right => is_right)
  expect right_count >= 47
}

test "a shift is found among flips with a noisier speed" {
  seed = each(0..20)
  (before, after) = (random_stays(40, 1, 6, seed), random_stays(40, 1, 6, seed + 100))
  later = unevenly(after, 0.5, 2.0, seed + 100).map(ms => 1.2 * ms)
  found = analyze(history_of(unevenly(before, 0.5, 2.0, seed) + later))
  expect flip_pattern(found) == [true, true] and found.shifts[0].suspects.has(build_at(before.size))
}

test "a test flips even if one of its speeds is noisier" with scenarios {
  times = """
    120.22 119.98 120.22 119.78 119.78 120.02 180.0 182.0 178.1 179.2 181.6 175.7 182.2 178.0
    179.6 178.7 174.3 180.4 177.8 185.9 181.9 180.8 178.5 184.5 181.3 120.95 119.60 119.05 120.60
    120.00 120.45 119.55 119.40 120.33 120.40 119.67 181.6 172.9 178.4 180.0 187.3 120.96 120.35
    119.72 119.09 120.12 120.91 119.88 120.27 120.28 119.47 119.04 120.53 119.65 119.73 183.2
    176.5 180.5 177.6 175.1 180.9 179.0 179.1 176.8 178.6 179.7 178.3 181.0 181.8 180.3 182.4
    183.6 174.7 185.4 181.4 185.0 179.5 120.28 119.80 119.72 119.97 120.20 120.06 120.03 119.94
    178.5 179.1 181.5 180.9 179.4 180.0 180.6 120.18 119.39 120.06 120.61 119.94 120.00 119.80
    120.20 119.66 119.88 119.82 120.34 120.12 180.5 179.9 181.8 179.1 175.7 179.5 178.2 178.9
    184.5 181.1 180.1 175.2 179.6 177.8 184.9 180.9 182.3 180.4 119.51 120.49 120.00 119.64 120.36
    184.6 184.6 175.6 176.9 175.5 183.1 120.53 120.38 120.22 119.78 120.25 119.62 119.70 120.23
    120.04 119.47 119.78 120.41 119.59 120.30 119.96 119.75 178.2 175.2 172.9 187.3 183.8 181.7
    180.0 175.9 185.0 181.9 176.3 177.9 178.1 178.3 184.2 181.8 182.2 182.9 182.6 177.1 177.4
    120.09 119.55 120.45 119.91 119.82 120.18 120.00 181.0 179.1 178.5 181.5 120.66 119.62 120.64
    119.87 120.23 120.13 119.77 119.37 120.38 119.35 180.1 180.9 176.8 181.8 178.2 180.1 180.0
    178.0 182.0 172.9 179.9 179.9 187.3 179.1 183.3 119.85 119.95 120.15 120.96 120.05 119.04
    """
  expect_summary(lines_of("parse", written(times)), """
    1 test, 0 slowdowns, 0 speedups, 0 groups

    Tests that flip between two speeds:
      parse, 120.0/180.0 ms

    """)
}
