import random
import ./analysis { analyze }
import ./samples { history_of, interrupted, steady, wobbly }
import ./times
import ./words

fn sizes(speeds: [F64]) -> List<Text> {
  analyze(history_of(speeds)).shifts.map(found => words.change(found.change))
}

// Three results in four are fast.
fn flipping(fast: F64, slow: F64) -> List<F64> {
  List.filled_by(120, at => if at % 4 == 2 { slow } else { fast })
}

expect sizes(steady([(20, 100.0), (20, 125.0), (20, 100.0)])) == ["+25.0%", "-20.0%"]

// This is 1.1 to the power of 3/4, times 2 to the power of 1/4.
test "each speed of a test that flips counts by how often the test is at it" {
  expect sizes(flipping(100.0, 150.0) + flipping(110.0, 300.0)) == ["+27.7%"]
}

fn geometric_mean(speeds: [F64]) -> F64 { (speeds.sum(ms => ms.ln()) / F64(speeds.size)).exp() }

test "a shift is the ratio of the geometric means, without the wild results" (seed: u32) {
  var rng = random.new(seed)
  before = wobbly(steady([(rng.between(12, 80), 100.0)]), 0.2, edit rng)
  ratio = (1.05 + 3.0 * rng.float()).powi(if rng.chance(0.5) { 1 } else { -1 })
  after = wobbly(steady([(rng.between(12, 80), 100.0 * ratio)]), 0.2, edit rng)
  expected = geometric_mean(after) / geometric_mean(before)
  expect analyze(history_of(interrupted(before + after, edit rng), 6)).shifts is [only]
    and (times.value_of(only.change) / expected).is_near(1.0, 0.000_01)
}
