import random
import server/scenarios { CommandResult }
import ./main { expect_new_slowdown, expect_triage }
import ./noise
import ./outcomes { percent_noise }
import ./samples { history_of, lines_of, noisy, one_of, repeated, replaced, steady, with_flips }

test "a coarse timer's ticks count as noise, however they're written" {
  speeds = noisy(steady([(300, 20.0)]), 3.0, each(0..10)).map(ms => ms.round())
  expect 2.4 <= percent_noise(speeds, 150, each(0, 3)) <= 6.0
}

test "a timer's tick counts for less at a longer time" {
  (short, long) = (each(1.0, 2.0, 5.0, 10.0), each(100.0, 250.0, 500.0))
  (first, second) = each((short, long), (long, short))
  speeds = steady([(each(40, 200), first), (each(40, 200), second)])
  for at in [0, speeds.size - 1] {
    expect percent_noise(speeds, at, 0).is_near(50.0 * (1.0 + 1.0 / speeds[at]).ln(), 0.01)
  }
}

test "a few strays add no noise to whole milliseconds that step or flip" {
  var inflated = 0
  for seed in 0..3_000 {
    var rng = random.new(seed)
    (fast, slow) = one_of([(20.0, 26.0), (20.0, 30.0), (40.0, 53.0), (100.0, 150.0)], edit rng)
    var speeds = if rng.chance(0.5) {
      steady([(rng.between(40, 100), fast), (rng.between(8, 40), slow)])
    } else {
      with_flips(steady([(rng.between(100, 200), fast)]), slow / fast, 0.5, seed)
    }

    for _ in 0..rng.between(1, 7) {
      speeds[rng.below(speeds.size)] = fast * (0.5 + 2.5 * rng.float())
    }

    half_a_millisecond = times.log_of(1.0 + 1.0 / fast) / 2
    noises = noise.estimate(history_of(speeds, 0).points)
    if noises.any(noise => noise > 2 * half_a_millisecond) { inflated += 1 }
  }

  expect inflated == 0
}

test "strays that are all alike aren't a timer's next tick" {
  var speeds = with_flips(steady([(200, 20.0)]), 1.5, 0.5, each(0..3))
  ms = each(13.0, 40.0, 45.0)
  for at in 0..each(1, 3, 8) { speeds[10 + 23 * at] = ms }
  expect percent_noise(speeds, 100, 0) < 2.5
}

test "flips on one side of a speed, and later on the other, aren't a timer's jitter" {
  speeds = with_flips(steady([(100, 100.0), (100, 130.0)]), 1.3, 0.5, each(0..10))
  expect percent_noise(speeds, 50, 0) < 0.5
}

test "four strays don't hide a slowdown in whole milliseconds" with scenarios {
  parse = replaced(steady([(40, 100.0), (30, 150.0)]), [
    (5, 900.0),
    (12, 1700.0),
    (46, 3000.0),
    (53, 350.0),
  ])
  splay =
    replaced(steady([(40, 20.0), (30, 26.0)]), [(3, 31.0), (29, 31.0), (43, 44.0), (49, 69.0)])
  stdout = """
    2 tests, 2 slowdowns, 0 speedups, 1 group

    New slowdowns: 2
      +50.0%  parse, build 41, 100.0 to 150.0 ms, group 1
      +30.0%  splay, build 41, 20.00 to 26.00 ms, group 1

    Group 1: build 41
      +50.0%  parse, build 41, 100.0 to 150.0 ms, new
      +30.0%  splay, build 41, 20.00 to 26.00 ms, new

    """
  results = lines_of("parse", parse, places: 0) + lines_of("splay", splay, places: 0)
  expect_triage(results, "build,note\n", CommandResult { exit_code: 4, stdout })
}

test "old strays don't hide a recent slowdown in whole milliseconds" with scenarios {
  strays = [(9, 116.0), (46, 57.0), (61, 117.0), (62, 80.0), (64, 60.0), (99, 59.0)]
  speeds = replaced(steady([(100, 40.0), (8, 53.0)]), strays)
  results = lines_of("parse", speeds, places: 0)
  expect_new_slowdown(results, "+32.5%", 101, "40.00 to 53.00 ms")
}

test "one stray doesn't make a test that flips steady" with scenarios {
  speeds = repeated([20.0, 30.0, 30.0, 20.0], 50)
  results = lines_of("parse", replaced(speeds, [(100, 45.0)]), places: 0)
  stdout = """
    1 test, 0 slowdowns, 0 speedups, 0 groups

    New slowdowns: 0

    Tests that flip between two speeds:
      parse, 20.00/30.00 ms

    """
  expect_triage(results, "build,note\n", CommandResult { stdout })
}
