import random
import ./samples { history_of, noisy, steady }

fn suspects(speeds: [F64]) -> List<(Int, Int)> {
  analyze(history_of(speeds)).shifts
    .map(found => { (Int(found.suspects.first), Int(found.suspects.last)) })
}

// Builds 0 to 19 take 100 ms, `middle` starts at build 20, and then 20 builds take 150 ms.
fn around(middle: [F64]) -> List<(Int, Int)> {
  suspects(steady([(20, 100.0)]) + middle + steady([(20, 150.0)]))
}

test "with no gap, the only suspect is the first build at the new level" {
  expect around([]) == [(20, 20)]
}

test "builds that weren't measured are suspects" { expect around([0.0, 0.0, 0.0]) == [(20, 23)] }

test "a result at neither level clears no build" {
  expect around([each(900.0, 125.0, 1.0)]) == [(20, 21)]
  expect around([0.0, 900.0, 0.0, 30.0]) == [(20, 24)]
}

test "a stray that lands on the new level doesn't move the range" {
  expect around([150.0, 100.0, 100.0]) == [(23, 23)]
  expect around([150.0, 100.0]) == [(22, 22)]
}

test "a stray that lands on the old level doesn't move the range" {
  expect around([150.0, 150.0, 100.0]) == [(20, 20)]
}

// The model knows which results it spoiled, and works out the range from SPEC.md's words.
test "a planted shift is found with its exact range, among gaps and strays" (seed: u32) {
  var rng = random.new(seed), speeds = List<F64>(), last_old = 0, first_new = Int.max_value()
  culprit = rng.between(40, 160)
  new_ms = if rng.chance(0.5) { 125.0 } else { 80.0 }
  for build in 0..200 {
    if rng.chance(0.25) {
      speeds.push(0.0)
    } else if rng.chance(0.04) {
      speeds.push(200.0 + 800.0 * rng.float())
    } else {
      // Triangular noise has no tails, so each of these is plainly at its level.
      wobble = 1.0 + 0.002 * (rng.float() - rng.float())
      speeds.push(wobble * if build < culprit { 100.0 } else { new_ms })
      if build < culprit { last_old = build } else { first_new = min(first_new, build) }
    }
  }

  expect suspects(speeds) == [(last_old + 1, first_new)]
}

test "a clear shift's range includes the build that caused it" {
  expect suspects(noisy(steady([(100, 100.0), (100, 115.0)]), 1.0, each(0..100))) is [(first, last)]
    and first <= 100 <= last
}

test "two strays just before a shift aren't taken for noise, and so for the new level" {
  seed = each(0..30)
  before = noisy(steady([(150, 75.0)]), 2.5, seed) + [149.7, 76.0, 132.8, 74.0]
  expect suspects(before + noisy(steady([(200, 87.0)]), 1.0, seed + 100)) == [(154, 154)]
}

test "a shift is labeled with the machine changes in its range, and no others" {
  recorded = machine.read("""
    build,change,tests
    19,too early,
    20,at the start,
    21,in the gap,t
    21,for another test,u
    22,at the end,
    23,too late,
    """)
  found = analyze(history_of(steady([(20, 100.0), (2, 0.0), (20, 150.0)])), recorded)
  expect found.coinciding(found.shifts[0]).map(change => change.note)
    == ["at the start", "in the gap", "at the end"]
}
