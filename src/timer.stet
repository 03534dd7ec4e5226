// Works out how coarse a test's timer is. Its tick is the least difference that it can show.
import ./history { Point, jumps }
import ./times { LogTime, median, value_of }

// From this many ticks up, a result that's one tick away is too near to pass for a wild one.
const fine_ticks = 12.0

// Returns the tick in `points`, which are a stretch of the `whole` history.
pub fn tick_of(points: [Point], whole: [Point]) -> LogTime {
  max(median(points.map(point => point.tick)), hidden_tick(points, whole))
}

// A coarse timer's results may be written with more digits than it has, as in 12.000 and 13.000.
// They give it away by often repeating, and otherwise moving among evenly spaced values. Returns
// that spacing, or 0.
fn hidden_tick(points: [Point], whole: [Point]) -> LogTime {
  moves = jumps(points, 1).filter(jump => jump > 0).sorted()
  if moves.size < max(8, points.size / 10) or moves.size > points.size * 9 / 10 { return 0 }
  tick = moves[moves.size / 4]
  spacings = times.spacings(points.map(point => point.time))
  for at in 1..spacings.size {
    (below, above) = (spacings[at - 1], spacings[at])
    are_even = [below, above].all(each => (each.size() - tick).abs() <= tick / 4)
    three = [below.faster, below.slower, above.slower]
    if are_even and is_jitter(three, points, whole) { return tick }
  }

  0
}

// Whether the test keeps moving to either side of the middle one of three evenly spaced values.
// Strays may be evenly spaced too, so the less the values look like a timer's, the more often it
// has to change sides. A step changes sides at most once, and a stray twice.
fn is_jitter(three: [LogTime], points: [Point], whole: [Point]) -> Bool {
  match whole_ticks(three) {
    some(count) => changes_sides(three, if count >= fine_ticks { 2 } else { 3 }, whole)
    none => changes_sides(three, max(6, points.size / 8), points)
  }
}

// Whether the moves to and from the middle value change sides `count` times.
fn changes_sides(three: [LogTime], count: Int, points: [Point]) -> Bool {
  var sides = List<LogTime>()
  for at in 1..points.size {
    pair = [points[at - 1].time, points[at].time]
    for side in [three[0], three[2]] {
      if pair.has(three[1]) and pair.has(side) and sides.last() != side { sides.push(side) }
    }

    if sides.size > count { return true }
  }

  false
}

// If three times are one tick's multiples in a row, as 30, 40 and 50 ms are, returns how many ticks
// the middle one has. They may have been rounded by a sixteenth of a tick.
fn whole_ticks(three: [LogTime]) -> F64? {
  (below, above) = (1.0 - value_of(three[0] - three[1]), value_of(three[2] - three[1]) - 1.0)
  count = (2.0 / (below + above)).round()
  if [below, above].all(step => (step * count).is_near(1.0, 1.0 / 16.0)) { count } else { none }
}
