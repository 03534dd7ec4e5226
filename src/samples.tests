// Makes up histories for the tests. Each is written as CSV and read as a user's file would be.
import random
import ./history { History }

// Returns each speed as many times as it says, as in `steady([(20, 100.0), (20, 110.0)])`.
pub fn steady(levels: [(Int, F64)]) -> List<F64> {
  levels.flat_map(((count, ms)) => List.filled(count, ms))
}

pub fn repeated(speeds: [F64], count: Size) -> List<F64> {
  List.filled_by(count * speeds.size, at => speeds[at % speeds.size])
}

// Returns stays of these lengths, which alternate between two speeds.
pub fn alternating(lengths: [Int], first: F64, second: F64) -> List<F64> {
  steady(
    List.filled_by(lengths.size, at => (lengths[at], if at % 2 == 0 { first } else { second }))
  )
}

// Returns `count` stays that alternate between 120 and 180 ms, each of a length in that range.
pub fn random_stays(count: Int, shortest: Int, longest: Int, seed: Int) -> List<F64> {
  var rng = random.stream(seed, 3)
  alternating(List.filled_by(count, _ => rng.between(shortest, longest)), 120.0, 180.0)
}

// Returns 120 results that flip, of which three in four are fast.
pub fn every_fourth_slow(fast: F64, slow: F64) -> List<F64> {
  repeated([fast, fast, slow, fast], 30)
}

// Adds normal noise, whose standard deviation is `percent`.
pub fn noisy(speeds: [F64], percent: F64, seed: Int) -> List<F64> {
  var rng = random.new(seed)
  speeds.map(ms => ms * (rng.normal() * percent / 100.0).exp())
}

// Adds noise of at most `percent`. It has no tails, so no result is a stray by chance.
pub fn wobbly(speeds: [F64], percent: F64, edit rng: random.Rng) -> List<F64> {
  speeds.map(ms => ms * ((rng.float() - rng.float()) * percent / 100.0).exp())
}

// Makes about `share` of the speeds wild, by factors from 1/2 to 4.
pub fn with_strays(speeds: [F64], share: F64, seed: Int) -> List<F64> {
  var rng = random.stream(seed, 1)
  speeds.map(ms => if rng.chance(share) { ms * (0.5 + 3.5 * rng.float()) } else { ms })
}

// Replaces the speeds of some builds.
pub fn replaced(take speeds: List<F64>, replacements: [(Int, F64)]) -> List<F64> {
  for (build, ms) in replacements { speeds[build - 1] = ms }
  speeds
}

// Puts gaps and wild results between the speeds. A wild one is 3 to 30 times outside their range.
pub fn interrupted(speeds: [F64], edit rng: random.Rng) -> List<F64> {
  low = speeds.min() else return []
  high = speeds.max() else return []
  var mixed = List<F64>()
  for ms in speeds {
    while rng.chance(0.2) { mixed.push(0.0) }
    factor = 3.0 * F64(10).pow(rng.float())
    if rng.chance(0.03) { mixed.push(one_of([low / factor, high * factor], edit rng)) }
    mixed.push(ms)
  }

  mixed
}

// Multiplies by `ratio` while the test is slow. It changes speed at each build with that `chance`.
pub fn with_flips(speeds: [F64], ratio: F64, chance: F64, seed: Int) -> List<F64> {
  var rng = random.stream(seed, 2), is_slow = false
  speeds.map(ms => {
    if rng.chance(chance) { is_slow = not is_slow }
    if is_slow { ms * ratio } else { ms }
  })
}

pub const header = "build,test,ms\n"

// A line of a machines file.
pub const new_disk = "12,new disk,b\n"

// Every made-up history starts at build 1.
pub fn build_at(position: Int) -> Int { position + 1 }

// A speed of 0 is a gap, as in a user's file. This one leaves out the build's line altogether.
pub const no_line = -1.0

// Returns a line of CSV for each speed. With few `places`, the timer is taken to be coarse.
pub fn lines_of(name: Str, speeds: [F64], places: Int = 3) -> Text {
  var text = ""
  for at, ms in speeds {
    if ms != no_line { text.add("{build_at(at)},{name},{ms.to_fixed(places)}\n") }
  }

  text
}

pub fn history_of(speeds: [F64], places: Int = 3) -> History {
  histories = history.read(header + lines_of("t", speeds, places)) catch e { panic("{e.problem}") }

  histories[0]
}

// Adds noise that drifts: each build keeps `echo` of the one before's.
pub fn wandering(speeds: [F64], percent: F64, echo: F64, seed: Int) -> List<F64> {
  var rng = random.new(seed), offset = 0.0
  speeds.map(ms => {
    offset = echo * offset + (1.0 - echo * echo).sqrt() * rng.normal()
    ms * (offset * percent / 100.0).exp()
  })
}

// Reads times that are separated by spaces.
pub fn written(times: Str) -> List<F64> {
  times.words().map(word => word.to_float() else panic("that's not a time"))
}

pub fn one_of<T: Copy>(items: [T], edit rng: random.Rng) -> T { items[rng.below(items.size)] }

// Strings together stretches of every kind: brief and long, quiet and wild, flipping and drifting.
// There's no right answer to these, so they're for the rules that hold whatever is found.
pub fn jumbled(seed: Int) -> List<F64> {
  var rng = random.new(seed), speeds = List<F64>(), ms = 1_000.0
  for _ in 0..rng.between(1, 6) {
    ms *= one_of([0.33, 0.67, 0.9, 1.0, 1.02, 1.1, 1.5, 3.0], edit rng)
    size = if rng.chance(0.5) { rng.between(1, 9) } else { rng.between(8, 60) }
    drift = if rng.chance(0.2) { 1.01 } else { 1.0 }
    own_seed = rng.below(1 << 32)
    var stretch = List.filled_by(size, at => ms * drift.pow(F64(at)))
    if rng.chance(0.2) { stretch = with_flips(stretch, 1.4, 0.5, own_seed) }
    stretch = noisy(stretch, one_of([0.0, 0.3, 1.0, 3.0, 10.0, 30.0, 80.0], edit rng), own_seed)
    speeds.append(with_strays(stretch, one_of([0.0, 0.0, 0.05, 0.3], edit rng), own_seed))
  }

  speeds.map(each => if rng.chance(0.1) { 0.0 } else { each })
}

// Some of the stretches flip, so a test may start, stop, start again or change both its speeds.
pub fn on_and_off(edit rng: random.Rng) -> List<F64> {
  var speeds = List<F64>()
  for _ in 0..rng.between(1, 4) {
    stretch = steady([(40, if rng.chance(0.5) { 100.0 } else { 200.0 })])
    speeds.append(if rng.chance(0.5) { with_flips(stretch, 1.3, 1.0, 0) } else { stretch })
  }

  speeds
}
