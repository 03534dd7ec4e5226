// Estimates how noisy a history is, before any level is known, from the jumps between nearby
// results. Steps, flips and strays make large jumps, so only the cluster of small ones counts.
import ./history { Point }
import ./segment { Noise }
import ./times { LogTime, log_of, median }

// The estimate stays between 0.1%, for a test that repeats exactly, and a factor of two, beyond
// which results are simply wild.
const least_noise = 1_000
const most_noise = 693_147

// Looking this far back pairs up results of the same speed, even if a test strictly alternates.
const neighbors = 4

// A shorter stretch says too little about its own noise.
const trusted_size = 30

// Returns the noise at each point. It changes along a history, as when a machine is replaced.
pub fn estimate(points: [Point]) -> List<Noise> {
  pieces = stretches(points).map(piece => points[piece.start..piece.end])
  longest = pieces.max_by(stretch => stretch.size) else return []
  usual = steady_noise(if longest.size < trusted_size { points } else { longest })
  var noises = List<Noise>()
  for stretch in pieces {
    own = steady_noise(stretch)
    noises.grow_by(stretch.size, if may_be_luck(own, usual, stretch.size) { usual } else { own })
  }

  noises
}

// Whether a stretch could look quieter than usual just by luck.
fn may_be_luck(own: Noise, usual: Noise, size: Size) -> Bool {
  own < usual and (size < trusted_size or F64(own) * (1.0 + 6.0 / F64(size).sqrt()) > F64(usual))
}

// Divides a history where its noise changes, by segmenting the logarithms of its jumps.
fn stretches(points: [Point]) -> List<segment.Piece> {
  sizes = List.filled_by(points.size, at => {
    jump = (points[at].time - points[max(at - 1, 0)].time).abs()
    log_of(F64(max(jump, least_noise)))
  })

  // The logarithm of a normal variable's size varies this much, whatever its scale.
  segment.divide(sizes, List.filled(sizes.size, Noise(1_200_000)))
}

// Returns how far each time is from the one `lag` before it.
fn jumps(points: [Point], lag: Int) -> List<LogTime> {
  List.filled_by(max(points.size - lag, 0), at => (points[at + lag].time - points[at].time).abs())
}

fn steady_noise(points: [Point]) -> Noise {
  tick = max(median(points.map(point => point.tick)), hidden_tick(points))
  least = max(tick / 2, least_noise)
  var sizes = List<LogTime>()
  for lag in 1..=neighbors { sizes.append(jumps(points, lag)) }
  sizes.sort()

  // A normal jump's lower quartile is 0.45 of the noise. Of those within 2.83 times the noise,
  // the median is 0.90 of it.
  var noise = least
  if not sizes.is_empty() {
    noise = max(sizes[sizes.size / 4] * 100 / 45, least)
    for _ in 0..8 {
      small_count = sizes.partition_point(size => size * 100 <= noise * 283)
      noise = max(sizes[small_count / 2] * 100 / 90, least)
    }
  }

  min(noise, most_noise)
}

// A coarse timer's results may be written with more digits than it has, as in 12.000 and 13.000.
// They give it away by often repeating, and otherwise moving among evenly spaced values. Returns
// that spacing, or 0.
fn hidden_tick(points: [Point]) -> LogTime {
  moves = jumps(points, 1).filter(jump => jump > 0).sorted()
  if moves.size < max(8, points.size / 10) or moves.size > points.size * 9 / 10 { return 0 }
  tick = moves[moves.size / 4]
  var values = points.map(point => point.time).sorted()
  values.dedup()
  is_one_tick = List.filled_by(values.size - 1, at => {
    (values[at + 1] - values[at] - tick).abs() <= tick / 4
  })

  for at in 1..is_one_tick.size {
    if is_one_tick[at - 1] and is_one_tick[at] { return tick }
  }

  0
}
