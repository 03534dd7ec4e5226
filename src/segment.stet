// Penalized segmentation. Each result scores for how near it is to its piece's level, each new
// piece costs a penalty, and the division with the highest total wins.
//
// The score is least squares with a cap: a result beyond the noise band scores nothing, however
// wild it is. Levels are tried on a grid, and each result only touches the few that are near it, so
// the search takes linear time.
import ./times { LogTime }

// A standard deviation.
pub type Noise = LogTime where it > 0

// A result scores `full_score` less the square of its distance, in hundredths of the noise.
pub const score_unit = 100 * 100

// The band's half width, in standard deviations.
pub const band_width = 3
pub const full_score = band_width * band_width * score_unit

// This is more than two results can score, so it takes at least three to start a level.
pub const penalty = 20 * score_unit

// The points from `start` up to `end`, and the level on the grid that fits them best.
pub data Piece { start: Size, end: Size, level: LogTime }

// The best division so far that ends in a certain way, and its last piece's start and level.
data Ending { score: Int = 0, start: Size = 0, level: LogTime = 0 }

pub fn score(distance: LogTime, noise: Noise) -> Int {
  // No result can pay for a step, even with another's help.
  claim 0 <= result and 2 * result < penalty

  if distance.abs() >= band_width * noise { return 0 }
  hundredths = 100 * distance.abs() / noise
  full_score - hundredths * hundredths
}

fn grid_spacing(noises: [Noise]) -> LogTime {
  (noises.min() else panic("there are times")).ceil_div(4)
}

// Divides `times`, each of which has its own noise, into pieces that cover them in order.
pub fn divide(times: [LogTime], noises: [Noise]) -> List<Piece> {
  require times.size == noises.size

  if times.is_empty() { return [] }
  spacing = grid_spacing(noises)
  var by_level = Map<Int, Ending>(), best = Ending {}, bests = List<Ending>()
  for at, time in times {
    // No score is negative, so the latest restart is the best one, and a level that the results in
    // between didn't touch has missed nothing.
    restart_score = best.score - penalty
    reach = band_width * noises[at]
    for line in (time - reach).ceil_div(spacing)..=(time + reach).floor_div(spacing) {
      level = line * spacing
      edit ending = by_level.get_or_insert(level, Ending { level })
      if restart_score > ending.score { ending = Ending { score: restart_score, start: at, level } }
      ending.score += score(time - level, noises[at])
      if ending.score > best.score { best = ending }
    }

    bests.push(best)
  }

  trace_back(bests)
}

// `bests[i]` is the best division of the first i + 1 points.
fn trace_back(bests: [Ending]) -> List<Piece> {
  var pieces = List<Piece>(), end = bests.size
  while end > 0 {
    Ending { start, level, .. } = bests[end - 1]
    pieces.push(Piece { start, end, level })
    end = start
  }

  pieces.reversed()
}
