import ./outcomes { percent_noise }
import ./samples { noisy, steady, with_flips, with_strays }

test "steps and strays don't count as noise" {
  seed = each(0..10)
  speeds = noisy(steady([(200, 100.0), (100, 150.0), (200, 90.0)]), 2.0, seed)
  expect percent_noise(with_strays(speeds, 0.05, seed), 250).is_near(2.0, 0.4)
}

test "flips don't count as noise" {
  seed = each(0..10)
  speeds = with_flips(steady([(500, 100.0)]), 1.25, each(0.1, 0.5, 1.0), seed)
  expect percent_noise(noisy(speeds, 2.0, seed), 250).is_near(2.0, 0.4)
}

test "a few results that agree by chance don't set a short history's noise" {
  var too_low = 0
  for seed in 0..5_000 {
    speeds = noisy(with_flips(steady([(12 + seed % 9, 100.0)]), 2.0, 1.0, seed), 2.0, seed)
    if percent_noise(speeds, 0) < 0.6 { too_low += 1 }
  }

  expect too_low == 0
}

test "the noise may change along a history" {
  seed = each(0..10)
  flat = steady([(200, 100.0)])
  speeds = noisy(flat, 1.0, seed) + noisy(flat, 5.0, seed + 100)
  expect percent_noise(speeds, 180).is_near(1.0, 0.3)
    and percent_noise(speeds, 220).is_near(5.0, 1.5)
}

test "each long stretch has its own noise, however much they differ" {
  seed = each(0..3)
  flat = steady([(200, 100.0)])
  quiet = each(0.1, 0.3, 1.0)
  loud = each(5.0, 10.0, 20.0, 30.0, 50.0)
  (first, second) = each((quiet, loud), (loud, quiet))
  speeds = noisy(flat, first, seed) + noisy(flat, second, seed + 100)
  expect (percent_noise(speeds, 180) / first).is_near(1.0, 0.3)
  expect (percent_noise(speeds, 220) / second).is_near(1.0, 0.3)
}

test "noise that changes at a step changes exactly there" {
  seed = each(0..10)
  speeds = noisy(steady([(200, 100.0)]), 4.0, seed) + noisy(steady([(200, 150.0)]), 1.0, seed + 100)
  expect percent_noise(speeds, 199) > 3.0 and percent_noise(speeds, 200) < 1.5
}

expect percent_noise(steady([(50, 100.0)]), 25) == 0.1
expect percent_noise([100.0], 0) == 0.1
