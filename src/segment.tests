import random

fn starts(times: [LogTime]) -> List<Int> {
  divide(times, List.filled(times.size, Noise(10))).map(piece => Int(piece.start))
}

expect starts([]).is_empty()
expect starts([5]) == [0]
expect starts([0, 5, -5, 500, 505, 495]) == [0, 3]
expect starts([0, 5, -5, 0, 9_000_000, 5, -5, 0]) == [0]
expect starts([0, 5, -5, 0, 500, 500]) == [0]

// A slow model of the objective: a piece is worth what it scores at the best of all the levels.
fn worth(times: [LogTime], noises: [Noise], spacing: Int) -> Int {
  var best = 0
  for level in 0..=400 by spacing {
    var total = 0
    for at, time in times {
      hundredths = 100 * (time - level).abs() / noises[at]
      total += max(90_000 - hundredths * hundredths, 0)
    }

    best = max(best, total)
  }

  best
}

test "no other division scores higher" (seed: u32) {
  var rng = random.new(seed), times = List<LogTime>(), noises = List<Noise>(), level = 200
  for _ in 0..rng.between(1, 24) {
    if rng.chance(0.2) { level = rng.between(100, 300) }
    times.push(if rng.chance(0.1) { rng.between(50, 350) } else { level + rng.between(-20, 20) })
    noises.push(rng.between(13, 24))
  }

  spacing = grid_spacing(noises)
  var best_up_to: List<Int> = [0]
  for end in 1..=times.size {
    var best = Int.min_value()
    for start in 0..end {
      last = worth(times[start..end], noises[start..end], spacing)
      best = max(best, best_up_to[start] + last - 200_000)
    }

    best_up_to.push(best)
  }

  var found = 0, covered = 0
  for Piece { start, end, .. } in divide(times, noises) {
    expect start == covered and start < end
    found += worth(times[start..end], noises[start..end], spacing) - 200_000
    covered = end
  }

  expect covered == times.size
  expect found == best_up_to[times.size]
}
