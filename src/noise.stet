// Estimates how noisy a history is, before any level is known, from the jumps between nearby
// results. Steps, flips and strays make large jumps, so only the cluster of small ones counts.
import ./history { Point, jumps }
import ./segment { Noise }
import ./timer
import ./times { LogTime, log_of, median }

// The estimate stays between 0.1%, for a test that repeats exactly, and a factor of two, beyond
// which results are simply wild.
pub const least_noise = 1_000
pub const most_noise = 693_147

// Later passes may raise the noise only this far, or to the highest estimate. It's the most that
// eight results within a factor of two can have, and its band reaches about a factor of three.
pub const most_raised_noise = 371_000

// Looking this far back pairs up results of the same speed, even if a test strictly alternates.
const neighbors = 4

// A shorter stretch says too little about its own noise, and may just be a few strays.
const trusted_size = 30

// Too low an estimate makes false steps, so the higher one reaches this far past a change,
// unless a step shows just where that is.
const margin = 4

// Returns the noise at each point. It changes along a history, as when a machine is replaced.
pub fn estimate(points: [Point]) -> List<Noise> {
  claim every noise in result { noise <= 693_147 }

  if points.is_empty() { return [] }
  pieces = stretches(points).filter(piece => piece.end - piece.start >= trusted_size)
  longest = pieces.max_by(piece => piece.end - piece.start)
    else return List.filled(points.size, steady_noise(points, points))

  usual = steady_noise(points[longest.start..longest.end], points)
  by_piece = pieces.map(piece => {
    own = steady_noise(points[piece.start..piece.end], points)
    if may_be_luck(own, usual, piece.end - piece.start) { usual } else { own }
  })

  var noises = List<Noise>()
  for next in 1..pieces.size {
    invariant every noise in noises { noise <= most_noise }

    (before, after) = (by_piece[next - 1], by_piece[next])
    start = max(noises.size, pieces[next - 1].start)
    noises.grow_to(start + change_of_noise(points[start..pieces[next].end], before, after), before)
  }

  noises.grow_to(points.size, by_piece[by_piece.size - 1])
  noises
}

// Whether a stretch could look quieter than usual just by luck.
fn may_be_luck(own: Noise, usual: Noise, size: Int) -> Bool {
  own < usual and F64(own) * (1.0 + 6.0 / F64(size).sqrt()) > F64(usual)
}

// Returns the likeliest point for the noise to change at. A jump that's too large for either noise
// may be a step, and whatever moves the level often changes the noise too, so it gets a head start.
fn change_of_noise(points: [Point], before: Noise, after: Noise) -> Size {
  // The cap keeps one stray from deciding, but a large jump still has to favor the higher noise.
  cap = max(5.0, (F64(before) / F64(after)).ln().abs() + 2.0)
  var total = 0.0, best = 0.0, cut = 0, is_at_step = false
  for at, jump in jumps(points, 1) {
    may_be_step = jump > 4 * max(before, after)
    if not may_be_step {
      total += log_likelihood(jump, before, cap) - log_likelihood(jump, after, cap)
    }

    merit = if may_be_step { total + 8.0 } else { total }
    if merit > best {
      best = merit
      cut = at + 1
      is_at_step = may_be_step
    }
  }

  if is_at_step { return cut }
  if before > after { min(cut + margin, points.size) } else { max(cut - margin, 0) }
}

fn log_likelihood(jump: LogTime, noise: Noise, cap: F64) -> F64 {
  -F64(noise).ln() - min((F64(jump) / F64(noise)).powi(2) / 4.0, cap)
}

// Divides a history where its noise changes, by segmenting the logarithms of its jumps.
fn stretches(points: [Point]) -> List<segment.Piece> {
  sizes = List.filled_by(points.size, at => {
    jump = (points[at].time - points[max(at - 1, 0)].time).abs()
    log_of(F64(max(jump, least_for(points[at].tick))))
  })

  // The logarithm of a normal variable's size varies this much, whatever its scale.
  segment.divide(sizes, List.filled(sizes.size, Noise(1_200_000)))
}

// A timer can't show less noise than half of its tick.
pub fn least_for(tick: LogTime) -> Noise { max(tick / 2, least_noise) }

// Returns the noise of `points`, which are a stretch of the `whole` history.
fn steady_noise(points: [Point], whole: [Point]) -> Noise {
  claim result <= most_noise

  least = least_for(timer.tick_of(points, whole))
  var sizes = List<LogTime>()
  for lag in 1..=neighbors { sizes.append(jumps(points, lag)) }
  sizes.sort()

  // A normal jump's lower quartile is 0.45 of the noise. Of those within 2.83 times the noise,
  // the median is 0.90 of it. Of those within 4 times, the mean square is 1.92 of its square.
  var noise = least
  if not sizes.is_empty() {
    noise = max(sizes[sizes.size / 4] * 100 / 45, least)

    // A few jumps may be tiny by chance, and the cluster mustn't shrink to those.
    least_count = min(trusted_size, sizes.size / 2)
    for _ in 0..8 {
      small_count = sizes.partition_point(size => size * 100 <= noise * 283)
      noise = max(sizes[max(small_count, least_count) / 2] * 100 / 90, least)
    }

    // Now that the cluster is found, its mean square gives a steadier estimate than its median.
    small = sizes[..sizes.partition_point(size => size <= 4 * noise)]
    variance = small.sum(size => F64(size).powi(2)) / F64(small.size) / 1.92
    noise = max(variance.sqrt().to_int() else panic("a jump is less than the largest float"), least)
  }

  min(noise, most_noise)
}
