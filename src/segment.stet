// Penalized segmentation. Each result scores for how near it is to its piece's level, each new
// piece costs a penalty, and the division with the highest total wins.
//
// The score is least squares with a cap: a result beyond the noise band scores nothing, however
// wild it is. Levels are tried on a grid, and each result only touches the few that are near it, so
// the search takes linear time.
import ./times { LogTime }

// A standard deviation.
pub type Noise = LogTime where it > 0

// A result scores `full_score` less the square of its distance, in hundredths of the noise.
pub const score_unit = 100 * 100

// The band's half width, in standard deviations.
pub const band_width = 3
pub const full_score = band_width * band_width * score_unit

// This is more than two results can score, so it takes at least three to start a level.
pub const penalty = 20 * score_unit

// A piece with two speeds pays this for each result, or it would always beat a piece with one. The
// second speed pays its way once about one result in eight is at it.
pub const flip_toll = score_unit

// The points from `start` up to `end`, and the speeds that fit them best, which may be equal.
pub data Piece { start: Size, end: Size, fast: LogTime, slow: LogTime }

// The pieces are within this many points, and each ends before the later ones start.
pub spec fn in_order(pieces: [Piece], size: Int) -> Bool {
  (every each in pieces { each.start <= each.end <= size }) and every later in 0..pieces.size {
    every earlier in 0..later { pieces[earlier].end <= pieces[later].start }
  }
}

// The best division so far that ends in a certain way, and its last piece's start and speeds.
data Ending { score: Int = 0, start: Size = 0, fast: LogTime = 0, slow: LogTime = 0 }

// An ending for each line of the grid, whose two speeds are `gap` apart. A noisy result touches
// thousands of lines if another is quiet, so they're looked up a block at a time.
data Grid { spacing: LogTime, gap: LogTime, blocks: Map<Int, List<Ending>> = Map() }

const block_size = 32

pub fn score(distance: LogTime, noise: Noise) -> Int {
  // No result can pay for a step, even with another's help.
  claim 0 <= result and 2 * result < penalty

  if distance.abs() >= band_width * noise { return 0 }
  hundredths = 100 * distance.abs() / noise
  full_score - hundredths * hundredths
}

fn grid_spacing(noises: [Noise]) -> LogTime {
  (noises.min() else panic("there are times")).ceil_div(4)
}

fn score_at(time: LogTime, noise: Noise, fast: LogTime, slow: LogTime) -> Int {
  if fast == slow { return score(time - fast, noise) }
  max(score(min((time - fast).abs(), (time - slow).abs()), noise) - flip_toll, 0)
}

// Divides `times`, each of which has its own noise, into pieces that cover them in order. A piece
// has one speed, or two that are one of `gaps` apart.
pub fn divide(times: [LogTime], noises: [Noise], gaps: [LogTime] = []) -> List<Piece> {
  require times.size == noises.size
  claim in_order(result, times.size)

  if times.is_empty() { return [] }
  spacing = grid_spacing(noises)
  var grids: List<Grid> = [Grid { spacing, gap: 0 }], best = Ending {}, bests = List<Ending>()
  for gap in gaps { grids.push(Grid { spacing, gap }) }
  for at, time in times {
    // No score is negative, so the latest restart is the best one, and a level that the results in
    // between didn't touch has missed nothing.
    restart_score = best.score - penalty
    reach = band_width * noises[at]
    for edit grid in grids {
      // The result may be at the slow speed or at the fast one. No line is visited twice.
      var next_line = Int.min_value()
      for middle in [time - grid.gap, time] {
        first_line = max((middle - reach).ceil_div(spacing), next_line)
        next_line = (middle + reach).floor_div(spacing) + 1
        grid.visit(first_line, next_line, (edit ending) => {
          if restart_score > ending.score {
            ending.score = restart_score
            ending.start = at
          }

          ending.score += score_at(time, noises[at], ending.fast, ending.slow)
          if ending.score > best.score { best = ending }
        })
      }
    }

    bests.push(best)
  }

  trace_back(bests)
}

// Passes `update` the ending of each line from `first` up to `end`.
fn Grid.visit(edit self, first: Int, end: Int, update: fn(edit Ending)) {
  (spacing, gap) = (@spacing, @gap)
  for index in first.floor_div(block_size)..end.ceil_div(block_size) {
    base = index * block_size
    edit block = @blocks.get_or_insert_by(index, () => List.filled_by(block_size, offset => {
      fast = (base + offset) * spacing
      Ending { fast, slow: fast + gap }
    }))

    for edit ending in block[max(first - base, 0)..min(end - base, block_size)] {
      update(edit ending)
    }
  }
}

// `bests[i]` is the best division of the first i + 1 points.
fn trace_back(bests: [Ending]) -> List<Piece> {
  require every at, best in bests { best.start <= at }
  claim in_order(result, bests.size)

  var pieces = List<Piece>(), end = bests.size
  while end > 0 {
    invariant every each in pieces { end <= each.start <= each.end <= bests.size }
    invariant every j in 0..pieces.size {
      every i in 0..j { pieces[j].end <= pieces[i].start }
    }

    Ending { start, fast, slow, .. } = bests[end - 1]
    pieces.push(Piece { start, end, fast, slow })
    end = start
  }

  pieces.reversed()
}
