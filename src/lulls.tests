import random
import server/scenarios
import ./analysis { analyze }
import ./main { expect_new_slowdown }
import ./samples { build_at, history_of, lines_of, one_of, repeated, steady, wobbly }

// Returns quiet builds at 100 ms, and then a spell whose results pair off on both sides of that.
// Its last two are far from the speeds that the tests go on at.
fn through_spell(percent: F64, edit rng: random.Rng) -> List<F64> {
  ratios = List.filled_by(one_of([5, 10, 20, 60], edit rng), _ => F64(1.43).pow(rng.float()))
  var spell = ratios.flat_map(ratio => [100.0 * ratio, 100.0 / ratio])
  rng.shuffle(edit spell)
  quiet = steady([(one_of([20, 40, 100], edit rng), 100.0)])
  wobbly(quiet, percent, edit rng) + spell + one_of([[70.0, 143.0], [143.0, 70.0]], edit rng)
}

// A spell's results may fall by chance like a step or like flips, whatever comes after it.
test "twelve quiet builds after a noisy spell are nearly always one shift, at their first" {
  var missed = 0, inexact = 0
  for seed in 0..1_000 {
    var rng = random.new(seed)
    (percent, ratio) = (one_of([0.0, 0.5, 1.5], edit rng), one_of([0.8, 1.06, 1.2], edit rng))
    before = through_spell(percent, edit rng)
    after = wobbly(steady([(one_of([12, 20, 50], edit rng), 100.0 * ratio)]), percent, edit rng)
    found = analyze(history_of(before + after))
    latest = found.levels[found.levels.size - 1]
    if not times.value_of(latest.fast).is_near(100.0 * ratio, 1.0) { missed += 1 }
    if not (found.shifts is [only] and only.suspects.last == build_at(before.size)) { inexact += 1 }
  }

  expect missed == 0
  expect inexact <= 20
}

test "going quiet again at the old speed is seldom a shift" {
  var shifted = 0
  for seed in 0..500 {
    var rng = random.new(seed)
    percent = one_of([0.0, 0.5, 1.5], edit rng)
    after = wobbly(steady([(rng.between(1, 50), 100.0)]), percent, edit rng)
    found = analyze(history_of(through_spell(percent, edit rng) + after))
    if not found.shifts.is_empty() { shifted += 1 }
  }

  expect shifted <= 10
}

test "a noisy spell doesn't hide the next slowdown" with scenarios {
  spell = repeated([80.0, 125.0, 90.0, 111.1, 70.0, 142.9, 95.0, 105.3, 133.3, 75.0], 4)
  speeds = steady([(100, 100.0)]) + spell + steady([(each(12, 20), 120.0)])
  expect_new_slowdown(lines_of("parse", speeds), "+20.0%", 141, "100.0 to 120.0 ms")
}
