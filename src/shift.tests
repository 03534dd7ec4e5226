import random
import server/scenarios
import ./analysis { analyze }
import ./main { expect_summary }
import ./outcomes { suspects }
import ./samples {
  alternating, build_at, every_fourth_slow, history_of, interrupted, lines_of, no_line, noisy,
  one_of, steady, wobbly,
}
import ./words

fn sizes(speeds: [F64]) -> List<Text> {
  analyze(history_of(speeds)).shifts.map(found => words.change(found.change))
}

fn geometric_mean(speeds: [F64]) -> F64 { (speeds.sum(ms => ms.ln()) / F64(speeds.size)).exp() }

// Draws 400 builds that flip between one pair of speeds and then another, among gaps and strays.
fn flips_that_shift(before: (F64, F64), after: (F64, F64), edit rng: random.Rng) -> List<F64> {
  (culprit, chance) = (rng.between(150, 250), one_of([0.2, 0.5], edit rng))
  var speeds = List<F64>(), is_at_first = true
  for at in 0..400 {
    if rng.chance(chance) { is_at_first = not is_at_first }
    (first, second) = if at < culprit { before } else { after }
    ms = if is_at_first { first } else { second }
    speeds.push(if rng.chance(0.1) { 0.0 } else if rng.chance(0.02) { 900.0 } else { ms })
  }

  speeds
}

// Expects one shift, from just after the last result at a lost speed to the first at a gained one.
fn expect_exact_range(speeds: [F64], lost: [F64], gained: [F64], edit rng: random.Rng) {
  last_old = speeds.find_last_where(ms => lost.has(ms)) else panic("it was at that speed")
  first_new = speeds.find_where(ms => gained.has(ms)) else panic("it's at that speed")
  found = analyze(history_of(wobbly(speeds, one_of([0.0, 0.2], edit rng), edit rng)))
  expect suspects(found) == [(build_at(last_old) + 1, build_at(first_new))]
}

expect sizes(steady([(20, 100.0), (20, 125.0), (20, 100.0)])) == ["+25.0%", "-20.0%"]

// This is 1.1 to the power of 3/4, times 2 to the power of 1/4.
test "each speed of a test that flips counts by how often the test is at it" {
  expect sizes(every_fourth_slow(100.0, 150.0) + every_fourth_slow(110.0, 300.0)) == ["+27.7%"]
}

test "a shift is the ratio of the geometric means, without the wild results" (seed: u32) {
  var rng = random.new(seed)
  before = wobbly(steady([(rng.between(12, 80), 100.0)]), 0.2, edit rng)
  ratio = (1.05 + 3.0 * rng.float()).powi(if rng.chance(0.5) { 1 } else { -1 })
  after = wobbly(steady([(rng.between(12, 80), 100.0 * ratio)]), 0.2, edit rng)
  expected = geometric_mean(after) / geometric_mean(before)
  expect analyze(history_of(interrupted(before + after, edit rng), 6)).shifts is [only]
    and (times.value_of(only.change) / expected).is_near(1.0, 0.000_01)
}

test "if one of two speeds shifts, the suspects run from its last old result to its first new" {
  var rng = random.new(each(0..600))
  var three: List<F64> = [100.0, 130.0, one_of([169.0, 200.0], edit rng)]
  rng.shuffle(edit three)
  (kept, lost, gained) = (three[0], three[1], three[2])
  speeds = flips_that_shift((kept, lost), (kept, gained), edit rng)
  expect_exact_range(speeds, [lost], [gained], edit rng)
}

test "if both speeds shift, the suspects run from the last old result at either to the first new" {
  var rng = random.new(each(0..600))
  pairs = [(110.0, 143.0), (200.0, 260.0), (50.0, 65.0), (80.0, 160.0), (115.0, 200.0)]
  (fast, slow) = one_of(pairs, edit rng)
  speeds = flips_that_shift((100.0, 130.0), (fast, slow), edit rng)
  expect_exact_range(speeds, [100.0, 130.0], [fast, slow], edit rng)
}

test "a speed that moves less than its band is the one that was lost, if the other stays put" {
  speeds = noisy(every_fourth_slow(100.0, 150.0) + every_fourth_slow(102.3, 150.0), 1.0, 1)
  expect analyze(history_of(speeds)).shifts is [only]
    and only.swap == Swap { lost: only.before.fast, gained: only.after.fast }
}

test "when both speeds double, machine changes just outside the gap aren't labeled" with scenarios {
  speeds =
    alternating([2; 30], 100.0, 130.0) + [no_line, no_line] + alternating([2; 30], 200.0, 260.0)
  results = lines_of("parse", speeds, places: 1)
  stdout = """
    1 test, 1 slowdown, 0 speedups, 1 group

    Group 1: builds 61-63
     +100.0%  parse, builds 61-63, 100.0/130.0 to 200.0/260.0 ms

    Tests that flip between two speeds:
      parse, 200.0/260.0 ms

    """
  expect_summary(results, stdout, machines: "60,too early\n64,too late\n")
}
