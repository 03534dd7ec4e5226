// Makes up histories for the tests. Each is written as CSV and read as a user's file would be.
import random
import ./history { History }

// Returns each speed as many times as it says, as in `steady([(20, 100.0), (20, 110.0)])`.
pub fn steady(levels: [(Int, F64)]) -> List<F64> {
  levels.flat_map(((count, ms)) => List.filled(count, ms))
}

// Adds normal noise, whose standard deviation is `percent`.
pub fn noisy(speeds: [F64], percent: F64, seed: Int) -> List<F64> {
  var rng = random.new(seed)
  speeds.map(ms => ms * (rng.normal() * percent / 100.0).exp())
}

// Makes about `share` of the speeds wild, by factors from 1/2 to 4.
pub fn with_strays(speeds: [F64], share: F64, seed: Int) -> List<F64> {
  var rng = random.stream(seed, 1)
  speeds.map(ms => if rng.chance(share) { ms * (0.5 + 3.5 * rng.float()) } else { ms })
}

// Multiplies by `ratio` while the test is slow. It changes speed at each build with that `chance`.
pub fn with_flips(speeds: [F64], ratio: F64, chance: F64, seed: Int) -> List<F64> {
  var rng = random.stream(seed, 2), is_slow = false
  speeds.map(ms => {
    if rng.chance(chance) { is_slow = not is_slow }
    if is_slow { ms * ratio } else { ms }
  })
}

// Returns a row for each speed, whose build is its index. A speed of 0 is a gap.
pub fn rows(name: Str, speeds: [F64], places: Int = 3) -> Text {
  var text = ""
  for build, ms in speeds { text.add("{build},{name},{ms.to_fixed(places)}\n") }
  text
}

pub fn history_of(speeds: [F64], places: Int = 3) -> History {
  histories = history.read("build,test,ms\n{rows("t", speeds, places)}") catch e {
    panic("{e.problem}")
  }

  histories[0]
}

// Adds noise that drifts: each build keeps `echo` of the one before's.
pub fn wandering(speeds: [F64], percent: F64, echo: F64, seed: Int) -> List<F64> {
  var rng = random.new(seed), offset = 0.0
  speeds.map(ms => {
    offset = echo * offset + (1.0 - echo * echo).sqrt() * rng.normal()
    ms * (offset * percent / 100.0).exp()
  })
}
