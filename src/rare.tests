import random
import server/scenarios { CommandResult }
import ./analysis { analyze }
import ./main { expect_triage }
import ./outcomes { analyze_with_noise }
import ./samples { every_fourth_slow, history_of, lines_of, noisy, one_of, replaced, steady }
import ./words

// Puts `ms` in place of one speed in every `period`, at random, but not of the first or last two.
fn with_timeouts(take speeds: List<F64>, ms: F64, period: Int, edit rng: random.Rng) -> List<F64> {
  var places = List.filled_by(speeds.size - 4, at => at + 2)
  rng.shuffle(edit places)
  for at in places[..speeds.size / period] { speeds[at] = ms }
  speeds
}

// Now and then most of them fall together, and can't be told from a spell of flipping.
test "wild results that are all alike hardly ever change a shift's sign or size" {
  var changed = 0
  for seed in 0..2_000 {
    var rng = random.new(seed)
    ratio = one_of([0.67, 0.83, 1.2, 1.5], edit rng)
    step = steady([(rng.between(20, 100), 100.0), (rng.between(20, 100), 100.0 * ratio)])
    (ms, period) = (one_of([60_000.0, 300.0, 30.0], edit rng), rng.between(12, 20))
    speeds = noisy(with_timeouts(step, ms, period, edit rng), one_of([0.0, 1.0], edit rng), seed)
    is_right = analyze(history_of(speeds)).shifts is [only]
      and (times.value_of(only.change) / ratio).is_near(1.0, 0.012)
    if not is_right { changed += 1 }
  }

  expect changed <= 10
}

test "a test that really starts or stops flipping is reported so, among timeouts" {
  var rng = random.new(each(0..20))
  starting = steady([(60, each(100.0, 115.0))]) + every_fourth_slow(100.0, each(130.0, 300.0))
  speeds = with_timeouts(starting, 60_000.0, 15, edit rng)
  (ordered, said) = each((copy speeds, "starts flipping"), (speeds.reversed(), "stops flipping"))
  expect analyze(history_of(ordered)).shifts is [only] and words.flip_change(only) == said
}

test "a second speed that's rare, or a third, makes no steps" {
  seed = each(0..20)
  var rng = random.new(seed + 100)
  share = each(0.05, 0.1, 0.15)
  rare = steady([(400, 100.0)]).map(ms => if rng.chance(share) { 130.0 } else { ms })
  expect analyze_with_noise(rare, seed).shifts.is_empty()
  three = steady([(400, 100.0)]).map(ms => ms + 30.0 * F64(rng.below(3)))
  expect analyze_with_noise(three, seed).shifts.is_empty()
}

test "timeouts don't turn a slowdown into a speedup, or the reverse" with scenarios {
  timeouts = [4, 11, 17, 35, 52].map(build => (build, 60_000.0))
  parse = replaced(steady([(20, 100.0), (40, 150.0)]), timeouts)
  splay = parse.reversed()
  stdout = """
    2 tests, 1 slowdown, 1 speedup, 2 groups

    New slowdowns: 1
      +50.0%  parse, build 21, 100.0 to 150.0 ms, group 1

    Group 1: build 21
      +50.0%  parse, build 21, 100.0 to 150.0 ms, new

    Group 2: build 41
      -33.3%  splay, build 41, 150.0 to 100.0 ms

    """
  results = lines_of("parse", parse, places: 0) + lines_of("splay", splay, places: 0)
  expect_triage(results, "build,note\n", CommandResult { exit_code: 4, stdout })
}
