import ./samples { history_of, noisy, steady, wandering, with_strays, written }

fn starts(speeds: [F64]) -> List<Int> {
  of(history_of(speeds).points).levels.map(found => Int(found.start))
}

// Returns how many of 200 histories have a step.
fn false_alarms(speeds: fn(Int) -> List<F64>) -> Int {
  List.filled_by(200, seed => starts(speeds(seed)).size).count(size => size > 1)
}

expect starts([0.0]).is_empty()
expect starts([100.0, 100.0]).is_empty()
expect starts([100.0, 101.0, 99.0]) == [0]
expect starts([100.0, 101.0, 99.0, 150.0, 151.0, 149.0]) == [0, 3]

test "clear steps are found exactly" {
  speeds = steady([(80, 100.0), (12, 112.0), (60, 90.0), (5, 300.0)])
  expect starts(noisy(speeds, 1.0, each(0..20))) == [0, 80, 92, 152]
}

// Even with both levels known, about 1 in 20 such steps would be placed more than 11 builds off.
test "a step no larger than the noise is found if it lasts" {
  var near_count = 0
  for seed in 0..40 {
    found = starts(noisy(steady([(300, 100.0), (300, 102.0)]), 2.0, seed))
    expect found.size == 2
    if (found[1] - 300).abs() <= 11 { near_count += 1 }
  }

  expect near_count >= 34
}

test "a lasting step is nearly always found, even if the two bands overlap" {
  speeds = steady([(60, 100.0), (12, each(103.0, 103.5, 104.0, 104.5, 105.0, 96.5))])
  ordered = if each(false, true) { speeds.reversed() } else { speeds }
  sizes = List.filled_by(100, seed => starts(noisy(ordered, 1.0, seed)).size)
  expect sizes.count(size => size == 2) >= 97
}

test "a large slowdown is found though its scatter reaches toward the old level" {
  times = """
    122.40 118.33 115.91 123.14 121.15 121.03 121.34 115.99 123.27 118.94 117.43 118.53 120.56
    404.04 169.64 130.44 197.15 177.36 175.44 182.82 152.04 152.13 175.81 185.88 184.11 214.77
    186.43 188.72 162.31 178.95 158.85 205.64 153.52 170.90 185.90 169.80 154.71 187.76 174.60
    156.90 165.57 181.91 158.27 172.80 181.08 150.72
    """
  expect starts(written(times)) == [0, 14]
}

test "one stray never becomes a step, wherever it is and however wild" {
  size = each(3, 4, 6, 10, 40)
  var speeds = noisy(steady([(size, 100.0)]), each(0.0, 1.0), size)
  speeds[each(0..size)] = each(0.001, 95.0, 104.0, 200.0, 1e300)
  expect starts(speeds).size <= 1
}

test "a brief excursion isn't a level" {
  expect starts(noisy(steady([(50, 100.0), (4, 200.0), (50, 100.0)]), 1.0, each(0..10))) == [0]
}

test "noise alone makes no steps" {
  flat = steady([(each(30, 100, 400), 100.0)])
  expect false_alarms(seed => with_strays(noisy(flat, 2.0, seed), 0.05, seed)) == 0
}

test "noise seldom makes a step in a short history" {
  flat = steady([(each(6, 8, 12, 20), 100.0)])
  expect false_alarms(seed => noisy(flat, 2.0, seed)) <= 2
}

test "noise that wanders or grows seldom makes a step" {
  flat = steady([(200, 100.0)])
  expect false_alarms(seed => wandering(flat + flat, 2.0, 0.6, seed)) <= 10
  expect false_alarms(seed => noisy(flat, 1.0, seed) + noisy(flat, 4.0, seed + 200)) <= 2
}

test "a step to a quieter machine doesn't make steps in the noise before it" {
  for seed in 0..200 {
    speeds = noisy(steady([(150, 75.0)]), 2.5, seed) + noisy(steady([(150, 95.0)]), 1.0, seed + 200)
    expect starts(speeds).size == 2
  }
}

test "a step is found after a time that was too short for its timer" {
  found = of(history_of(steady([(200, 2.0), (30, 100.0), (30, 120.0)]), 0).points)
  expect found.levels.map(each => Int(each.start)) == [0, 200, 230]
}

test "a coarse timer's jitter seldom makes a step" {
  (tick, ticks) = (each(1.0, 15.625), each(3.0, 5.3, 20.5))
  flat = steady([(100, ticks)])
  expect false_alarms(seed => noisy(flat, 50.0 / ticks, seed).map(each => tick * each.round())) <= 2
}
