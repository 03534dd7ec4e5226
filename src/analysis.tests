import random
import ./outcomes { suspects }
import ./samples { build_at, history_of, interrupted, noisy, one_of, steady, wobbly, written }
import ./times

// Builds 1 to 20 take 100 ms, `middle` starts at build 21, and then 20 builds take 150 ms.
fn around(middle: [F64]) -> List<(Int, Int)> {
  suspects(analyze(history_of(steady([(20, 100.0)]) + middle + steady([(20, 150.0)]))))
}

test "with no gap, the only suspect is the first build at the new level" {
  expect around([]) == [(21, 21)]
}

test "builds that weren't measured are suspects" { expect around([0.0, 0.0, 0.0]) == [(21, 24)] }

test "a result at neither level clears no build" {
  expect around([each(900.0, 125.0, 1.0)]) == [(21, 22)]
  expect around([0.0, 900.0, 0.0, 30.0]) == [(21, 25)]
}

test "a stray that lands on the new level doesn't move the range" {
  expect around([150.0, 100.0, 100.0]) == [(24, 24)]
  expect around([150.0, 100.0]) == [(23, 23)]
}

test "a stray that lands on the old level doesn't move the range" {
  expect around([150.0, 150.0, 100.0]) == [(21, 21)]
}

test "results that are back at the old level after a wild burst clear the builds up to them" {
  times = """
    325.17 120.28 158.09 101.84 101.59 150.01 164.23 152.32 160.14 206.69 662.70 373.72 525.21
    244.65 435.49 396.70 137.92 137.12 135.81 134.96 63.44 63.60 63.77 63.64 45.31 63.65 45.32
    45.32 45.41 63.81 63.72 45.05 45.41 63.63
    """
  expect suspects(analyze(history_of(written(times)))) == [(21, 21)]
}

test "a result between two levels doesn't end the old one if more of its own follow" {
  times = """
    101.23 100.19 101.83 99.07 99.66 100.69 98.98 97.35 99.60 99.72 98.74 99.57 98.93 100.54 99.10
    100.25 100.60 99.85 100.24 100.33 100.90 100.11 101.74 99.36 100.26 98.58 100.31 109.67 109.38
    110.13 111.92 109.82 109.21 108.08 108.99 114.05 112.76 113.83 114.50 115.36 112.94 113.56
    114.61 113.93 112.07 114.81 114.08 112.16 111.94 114.03 114.69 114.44 111.39 111.88 113.29
    115.83 114.29 112.04 111.76 113.55 112.74 113.71 113.42 114.13 113.13 111.84 113.66 114.40
    114.94 114.60 115.23 115.64 113.66
    """
  expect suspects(analyze(history_of(written(times)))) == [(28, 28), (36, 36)]
}

// The model knows which results it spoiled, and works out the range from SPEC.md's words.
test "a planted shift is found with its exact range, among gaps and strays" (seed: u32) {
  var rng = random.new(seed), speeds = List<F64>(), last_old = 0, first_new = Int.max_value()
  culprit = rng.between(41, 161)
  new_ms = if rng.chance(0.5) { 125.0 } else { 80.0 }
  for build in 1..=200 {
    if rng.chance(0.25) {
      speeds.push(0.0)
    } else if rng.chance(0.04) {
      speeds.push(200.0 + 800.0 * rng.float())
    } else {
      // Triangular noise has no tails, so each of these is plainly at its level.
      wobble = 1.0 + 0.002 * (rng.float() - rng.float())
      speeds.push(wobble * if build < culprit { 100.0 } else { new_ms })
      if build < culprit { last_old = build } else { first_new = min(first_new, build) }
    }
  }

  expect suspects(analyze(history_of(speeds))) == [(last_old + 1, first_new)]
}

test "a lasting slowdown of any size and noise is found, among gaps and wild results" (seed: u32) {
  var rng = random.new(seed)
  ratio = 1.3 + 2.0 * rng.float()
  old_percent = one_of([0.2, 0.5, 1.0, 2.0], edit rng)
  new_percent = one_of([old_percent, 2.0, 5.0, 10.0], edit rng)
  before = wobbly(steady([(rng.between(12, 120), 120.0)]), old_percent, edit rng)
  after = wobbly(steady([(rng.between(8, 60), 120.0 * ratio)]), new_percent, edit rng)
  speeds = interrupted(before + after, edit rng)
  first_new = speeds.find(after[0]) else panic("no result is lost")
  worst = analyze(history_of(speeds)).shifts.max_by(each => each.change)
  expect worst is some(found)
    and found.suspects.has(build_at(first_new))
    and (times.value_of(found.change) / ratio).is_near(1.0, (old_percent + new_percent) / 100.0)
}

test "a clear shift's range includes the build that caused it" {
  speeds = noisy(steady([(100, 100.0), (100, 115.0)]), 1.0, each(0..100))
  expect suspects(analyze(history_of(speeds))) is [(first, last)] and first <= 101 <= last
}

test "two strays just before a shift aren't taken for noise, and so for the new level" {
  seed = each(0..30)
  before = noisy(steady([(150, 75.0)]), 2.5, seed) + [149.7, 76.0, 132.8, 74.0]
  expect suspects(analyze(history_of(before + noisy(steady([(200, 87.0)]), 1.0, seed + 100))))
    == [(155, 155)]
}

test "a shift is labeled with the machine changes in its range, and no others" {
  recorded = machine.read("""
    build,change,tests
    20,too early,
    21,at the start,
    22,in the gap,t
    22,for another test,u
    23,at the end,
    24,too late,
    """)
  found = analyze(history_of(steady([(20, 100.0), (2, 0.0), (20, 150.0)])), recorded)
  expect found.coinciding(found.shifts[0]).map(change => change.note)
    == ["at the start", "in the gap", "at the end"]
}
