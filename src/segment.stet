// Penalized segmentation. Each result scores for how near it is to its piece's level, each new
// piece costs a penalty, and the division with the highest total wins.
//
// The score is least squares with a cap: a result beyond the noise band scores nothing, however
// wild it is. Levels are tried on a grid, and each result only touches the few that are near it, so
// the search takes linear time.
import ./times { LogTime }

// A standard deviation.
pub type Noise = LogTime where it > 0

// A result scores `full_score` less the square of its distance, in hundredths of the noise.
pub const score_unit = 100 * 100

// The band's half width, in standard deviations.
pub const band_width = 3
pub const full_score = band_width * band_width * score_unit

// This is more than two results can score, so it takes at least three to start a level.
pub const penalty = 20 * score_unit

// A piece with two speeds pays this for each result, or it would always beat a piece with one. The
// second speed pays its way once about one result in eight is at it.
pub const flip_toll = score_unit

// The points from `start` up to `end`, and the speeds that fit them best, which may be equal.
pub data Piece { start: Size, end: Size, fast: LogTime, slow: LogTime }

// The pieces are within this many points, and each ends before the later ones start.
pub spec fn in_order(pieces: [Piece], size: Int) -> Bool {
  (every each in pieces { each.start <= each.end <= size }) and every later in 0..pieces.size {
    every earlier in 0..later { pieces[earlier].end <= pieces[later].start }
  }
}

// The best division so far that ends in a certain way, and its last piece's start and speeds.
data Ending { score: Int = 0, start: Size = 0, fast: LogTime = 0, slow: LogTime = 0 }

pub fn score(distance: LogTime, noise: Noise) -> Int {
  // No result can pay for a step, even with another's help.
  claim 0 <= result and 2 * result < penalty

  if distance.abs() >= band_width * noise { return 0 }
  hundredths = 100 * distance.abs() / noise
  full_score - hundredths * hundredths
}

fn grid_spacing(noises: [Noise]) -> LogTime {
  (noises.min() else panic("there are times")).ceil_div(4)
}

fn score_at(time: LogTime, noise: Noise, fast: LogTime, slow: LogTime) -> Int {
  if fast == slow { return score(time - fast, noise) }
  max(score(min((time - fast).abs(), (time - slow).abs()), noise) - flip_toll, 0)
}

// Divides `times`, each of which has its own noise, into pieces that cover them in order. A piece
// has one speed, or two that are one of `gaps` apart.
pub fn divide(times: [LogTime], noises: [Noise], gaps: [LogTime] = []) -> List<Piece> {
  require times.size == noises.size
  claim in_order(result, times.size)

  if times.is_empty() { return [] }
  spacing = grid_spacing(noises)
  var shapes = List<(LogTime, Map<LogTime, Ending>)>(), best = Ending {}, bests = List<Ending>()
  shapes.push((0, Map()))
  for gap in gaps { shapes.push((gap, Map())) }
  for at, time in times {
    // No score is negative, so the latest restart is the best one, and a level that the results in
    // between didn't touch has missed nothing.
    restart_score = best.score - penalty
    reach = band_width * noises[at]
    for edit (gap, by_speed) in shapes {
      // The result may be at the slow speed or at the fast one. No line is visited twice.
      var next_line = Int.min_value()
      for middle in [time - gap, time] {
        first_line = max((middle - reach).ceil_div(spacing), next_line)
        next_line = (middle + reach).floor_div(spacing) + 1
        for line in first_line..next_line {
          fast = line * spacing
          edit ending = by_speed.get_or_insert(fast, Ending { fast, slow: fast + gap })
          if restart_score > ending.score {
            ending.score = restart_score
            ending.start = at
          }

          ending.score += score_at(time, noises[at], ending.fast, ending.slow)
          if ending.score > best.score { best = ending }
        }
      }
    }

    bests.push(best)
  }

  trace_back(bests)
}

// `bests[i]` is the best division of the first i + 1 points.
fn trace_back(bests: [Ending]) -> List<Piece> {
  require every at, best in bests { best.start <= at }
  claim in_order(result, bests.size)

  var pieces = List<Piece>(), end = bests.size
  while end > 0 {
    invariant every each in pieces { end <= each.start <= each.end <= bests.size }
    invariant every j in 0..pieces.size {
      every i in 0..j { pieces[j].end <= pieces[i].start }
    }

    Ending { start, fast, slow, .. } = bests[end - 1]
    pieces.push(Piece { start, end, fast, slow })
    end = start
  }

  pieces.reversed()
}
