import random

fn starts(times: [LogTime]) -> List<Int> {
  divide(times, List.filled(times.size, Noise(10))).map(piece => Int(piece.start))
}

expect starts([]).is_empty()
expect starts([5]) == [0]
expect starts([0, 5, -5, 500, 505, 495]) == [0, 3]
expect starts([0, 5, -5, 0, 9_000_000, 5, -5, 0]) == [0]
expect starts([0, 5, -5, 0, 500, 500]) == [0]

// A slow model of the objective: a piece is worth what it scores at the best of all the levels.
fn worth(times: [LogTime], noises: [Noise], spacing: Int, gap: Int) -> Int {
  var best = 0
  for line in -150 / spacing..=400 / spacing {
    var steady = 0, flipping = 0
    for at, time in times {
      fast = 90_000 - (100 * (time - line * spacing).abs() / noises[at]).pow(2)
      slow = 90_000 - (100 * (time - line * spacing - gap).abs() / noises[at]).pow(2)
      steady += max(fast, 0)
      flipping += max(max(fast, slow) - 10_000, 0)
    }

    best = max(best, max(steady, flipping))
  }

  best
}

test "no other division scores higher" (seed: u32) {
  var rng = random.new(seed), times = List<LogTime>(), noises = List<Noise>(), level = 200
  for _ in 0..rng.between(1, 24) {
    if rng.chance(0.2) { level = rng.between(100, 300) }
    times.push(if rng.chance(0.3) { rng.between(50, 350) } else { level + rng.between(-20, 20) })
    noises.push(rng.between(13, 24))
  }

  spacing = grid_spacing(noises)
  gap = rng.between(30, 150)
  var best_up_to: List<Int> = [0]
  for end in 1..=times.size {
    var best = Int.min_value()
    for start in 0..end {
      last = worth(times[start..end], noises[start..end], spacing, gap)
      best = max(best, best_up_to[start] + last - 200_000)
    }

    best_up_to.push(best)
  }

  var found = 0, covered = 0
  for Piece { start, end, .. } in divide(times, noises, [gap]) {
    expect start == covered and start < end
    found += worth(times[start..end], noises[start..end], spacing, gap) - 200_000
    covered = end
  }

  expect covered == times.size
  expect found == best_up_to[times.size]
}
