import random
import ./samples { history_of, noisy, one_of, steady, with_flips, with_strays }

fn percent_at(speeds: [F64], at: Int, places: Int = 3) -> F64 {
  F64(estimate(history_of(speeds, places).points)[at]) / 10_000.0
}

test "steps and strays don't count as noise" {
  seed = each(0..10)
  speeds = noisy(steady([(200, 100.0), (100, 150.0), (200, 90.0)]), 2.0, seed)
  expect percent_at(with_strays(speeds, 0.05, seed), 250).is_near(2.0, 0.4)
}

test "flips don't count as noise" {
  seed = each(0..10)
  speeds = with_flips(steady([(500, 100.0)]), 1.25, each(0.1, 0.5, 1.0), seed)
  expect percent_at(noisy(speeds, 2.0, seed), 250).is_near(2.0, 0.4)
}

test "a few results that agree by chance don't set a short history's noise" {
  var too_low = 0
  for seed in 0..5_000 {
    speeds = noisy(with_flips(steady([(12 + seed % 9, 100.0)]), 2.0, 1.0, seed), 2.0, seed)
    if percent_at(speeds, 0) < 0.6 { too_low += 1 }
  }

  expect too_low == 0
}

test "the noise may change along a history" {
  seed = each(0..10)
  flat = steady([(200, 100.0)])
  speeds = noisy(flat, 1.0, seed) + noisy(flat, 5.0, seed + 100)
  expect percent_at(speeds, 180).is_near(1.0, 0.3) and percent_at(speeds, 220).is_near(5.0, 1.5)
}

test "each long stretch has its own noise, however much they differ" {
  seed = each(0..3)
  flat = steady([(200, 100.0)])
  quiet = each(0.1, 0.3, 1.0)
  loud = each(5.0, 10.0, 20.0, 30.0, 50.0)
  (first, second) = each((quiet, loud), (loud, quiet))
  speeds = noisy(flat, first, seed) + noisy(flat, second, seed + 100)
  expect (percent_at(speeds, 180) / first).is_near(1.0, 0.3)
  expect (percent_at(speeds, 220) / second).is_near(1.0, 0.3)
}

test "noise that changes at a step changes exactly there" {
  seed = each(0..10)
  speeds = noisy(steady([(200, 100.0)]), 4.0, seed) + noisy(steady([(200, 150.0)]), 1.0, seed + 100)
  expect percent_at(speeds, 199) > 3.0 and percent_at(speeds, 200) < 1.5
}

test "a coarse timer's ticks count as noise, however they're written" {
  speeds = noisy(steady([(300, 20.0)]), 3.0, each(0..10)).map(ms => ms.round())
  expect 2.4 <= percent_at(speeds, 150, each(0, 3)) <= 6.0
}

test "a timer's tick counts for less at a longer time" {
  (short, long) = (each(1.0, 2.0, 5.0, 10.0), each(100.0, 250.0, 500.0))
  (first, second) = each((short, long), (long, short))
  speeds = steady([(each(40, 200), first), (each(40, 200), second)])
  for at in [0, speeds.size - 1] {
    expect percent_at(speeds, at, 0).is_near(50.0 * (1.0 + 1.0 / speeds[at]).ln(), 0.01)
  }
}

expect percent_at(steady([(50, 100.0)]), 25) == 0.1
expect percent_at([100.0], 0) == 0.1

test "a few strays add no noise to whole milliseconds that step or flip" {
  var inflated = 0
  for seed in 0..3_000 {
    var rng = random.new(seed)
    (fast, slow) = one_of([(20.0, 26.0), (20.0, 30.0), (40.0, 53.0), (100.0, 150.0)], edit rng)
    var speeds = if rng.chance(0.5) {
      steady([(rng.between(40, 100), fast), (rng.between(8, 40), slow)])
    } else {
      with_flips(steady([(rng.between(100, 200), fast)]), slow / fast, 0.5, seed)
    }

    for _ in 0..rng.between(1, 7) {
      speeds[rng.below(speeds.size)] = fast * (0.5 + 2.5 * rng.float())
    }

    half_a_millisecond = log_of(1.0 + 1.0 / fast) / 2
    noises = estimate(history_of(speeds, 0).points)
    if noises.any(noise => noise > 2 * half_a_millisecond) { inflated += 1 }
  }

  expect inflated == 0
}

test "strays that are all alike aren't a timer's next tick" {
  var speeds = with_flips(steady([(200, 20.0)]), 1.5, 0.5, each(0..3))
  ms = each(13.0, 40.0, 45.0)
  for at in 0..each(1, 3, 8) { speeds[10 + 23 * at] = ms }
  expect percent_at(speeds, 100, 0) < 2.5
}

test "flips on one side of a speed, and later on the other, aren't a timer's jitter" {
  speeds = with_flips(steady([(100, 100.0), (100, 130.0)]), 1.3, 0.5, each(0..10))
  expect percent_at(speeds, 50, 0) < 0.5
}
