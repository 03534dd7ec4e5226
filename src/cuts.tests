import ./analysis { analyze }
import ./samples { history_of, jumbled, written }

// Each letter is a result at a speed of that name.
fn spelled(letters: Str) -> List<Sample> {
  List.filled_by(letters.size, build => Sample { build, time: speed(letters[build]), noise: 1_000 })
}

fn speed(letter: u8) -> Int { 100_000 * Int(letter) }

fn level_at(letter: u8, start: Size, end: Size) -> Level {
  Level { start, end, fast: speed(letter), slow: speed(letter) }
}

// Settles a level at a that ends at `end`, and one at b that starts at `start`.
fn stretches(letters: Str, end: Size, start: Size) -> Text {
  var fit = Fit {
    samples: spelled(letters),
    levels: [level_at('a', 1, end), level_at('b', start, letters.size - 1)],
  }

  settle(edit fit)
  fit.levels.map(each => letters[each.start..each.end]).join(" ")
}

test stretches {
  "aaaabbbb", 4, 4    => "aaaa bbbb"
  "aaaaxaxbbbb", 4, 7 => "aaaaxax bbbb"
  "aaaaxbxbbbb", 4, 7 => "aaaax bxbbbb"
  "aaaaxabbbb", 4, 4  => "aaaaxa bbbb"
  "aaaabaabbbb", 4, 4 => "aaaabaa bbbb"
  "aaaabbabbbb", 7, 7 => "aaaa bbabbbb"
  "aaaabbabbbb", 4, 7 => "aaaa bbabbbb"
  "aaaabbabbbb", 4, 4 => "aaaa bbabbbb"
  "aaaabaabbx", 4, 4  => "aaaabaabbx"
  "xaabbx", 3, 3      => ""
}

fn expect_covered_with_tight_ranges(speeds: [F64], places: Int = 3) {
  found = analyze(history_of(speeds, places))
  expect found.levels.is_empty()
    or found.levels.flat_map(each => copy found.samples[each.start..each.end]) == found.samples
  for shift in found.shifts {
    passed = found.samples.filter(each => shift.suspects.first <= each.build < shift.suspects.last)

    // It may pass over those at a speed that both levels share.
    expect not passed.any(each => match shift.swap {
      some(swap) =>
        shift.before.holds_at(swap.lost, each) or shift.after.holds_at(swap.gained, each)
      none => shift.before.holds(each) or shift.after.holds(each)
    })
  }
}

test "the levels cover any history, and no range passes over their results" (seed: u32) {
  expect_covered_with_tight_ranges(jumbled(seed))
}

test "where one of two speeds shifts, no range passes over the lost speed or the gained one" {
  speeds = jumbled(254_309_161)
  expect analyze(history_of(speeds)).shifts.any(shift => shift.swap is not none)
  expect_covered_with_tight_ranges(speeds)
}

test "a level that's dropped to make room for a row leaves no hole" {
  times = """
    119.99 120.20 120.09 120.05 119.92 120.04 119.98 119.92 119.87 119.94 119.88 120.18 120.14
    119.85 120.01 119.88 120.07 119.86 200.36 202.16 199.62 203.82 1135.57 200.13 204.23 200.58
    204.40 202.57 203.56 202.43 202.72 203.21
    """
  expect_covered_with_tight_ranges(written(times))
  expect analyze(history_of(written(times))).shifts is [only] and only.suspects.last == 19
}

test "a level that loses all of its results to a noisy spell leaves no hole" {
  times = """
    173 100 304 100 355 100 106 100 365 100 341 100 100 101 103 81 123 147 106 157 60000 106 60000
    114 134 60000 60000 111 150 150 150 150 150 150 150 150 150 150 248 210 173 150 150 411 163
    150 186 150 150 150 150 150 141
    """
  expect_covered_with_tight_ranges(written(times), places: 0)
}
