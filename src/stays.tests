import random
import server/scenarios { CommandResult, run_command, write_file }
import ./analysis { analyze }
import ./main { expect_new_slowdown, expect_summary, expect_triage, with_results }
import ./outcomes { analyze_with_noise, flip_pattern, is_about }
import ./samples {
  alternating, every_fourth_slow, history_of, interrupted, lines_of, noisy, one_of, random_stays,
  steady, wobbly,
}

// A stay of 100 builds or more is a level of its own if it's at least five times as long as every
// finished stay of under 100. The last of these lengths isn't finished.
fn is_own_level(at: Int, lengths: [Int]) -> Bool {
  lengths[at] >= 100
    and lengths[..lengths.size - 1].all(other => other >= 100 or lengths[at] >= 5 * other)
}

fn expect_levels_by_stays(seed: u32) {
  var rng = random.new(seed)
  longest = one_of([12, 20, 30, 99], edit rng)
  lengths = List.filled_by(rng.between(2, 20), _ => if rng.chance(0.25) {
    one_of([100, 5 * longest - 1, 5 * longest, 500], edit rng)
  } else {
    one_of([longest, rng.between(8, longest)], edit rng)
  })

  speeds = alternating(lengths, 100.0, 130.0)
  levels = analyze(history_of(wobbly(speeds, one_of([0.0, 0.2], edit rng), edit rng))).levels
  var start = 0
  places = List.filled_by(lengths.size, at => at)
  for run in places.chunks_by(at => is_own_level(at, lengths)) {
    end = start + run.sum(at => lengths[at])
    found = levels.filter(each => each.start < end and start < each.end)
    if is_own_level(run[0], lengths) or run.size <= 6 {
      expect found.map(each => each.size()) == run.map(at => lengths[at])
      expect not found.any(each => each.flips())
    } else {
      expect found.any(each => each.flips()) and found.size < run.size
    }

    start = end
  }
}

test "slow flips don't hide a slowdown that then lasts" {
  flipped = alternating([40; 8], 100.0, 130.0)
  found = analyze_with_noise(flipped + steady([(2_000, 130.0)]), each(0..5))
  expect flip_pattern(found) == [true, false] and found.shifts[0].change > 0
}

test "a slowdown that lasts isn't hidden by three reverts on the way" {
  reverts = alternating([10; 6], 130.0, 100.0)
  found = analyze(history_of(steady([(200, 100.0)]) + reverts + steady([(200, 130.0)])))
  expect flip_pattern(found) == List.filled(8, false)
  expect found.shifts[6].suspects.first == 261 and is_about(found.shifts[6].change, 1.3)
}

test "a test starts flipping and stops, between two long stays that its flips outlast" {
  flipped = alternating([20; 10], 130.0, 100.0)
  found = analyze_with_noise(steady([(150, 100.0)]) + flipped + steady([(150, 130.0)]), each(0..5))
  expect flip_pattern(found) == [false, true, false] and found.shifts.all(shift => shift.change > 0)
}

test "each long stay is a level, and the rest flip only if they change often enough" (seed: u32) {
  expect_levels_by_stays(seed)
}

test "a long stay keeps its first build, though the flips before it had taken that one" {
  expect_levels_by_stays(50_030_089)
}

test "gaps, wild results and lone results at the other speed don't end a long stay" {
  var rng = random.new(each(0..20)), lasting = steady([(160, 180.0)])
  for at in [45, 48, 110] { lasting[at] = 120.0 }
  found = analyze(history_of(interrupted(random_stays(9, 20, 25, 0) + lasting, edit rng)))
  expect flip_pattern(found) == [true, false] and found.shifts[0].change > 0
}

test "quick flips aren't a long stay, though they're beside others at nearly the same speeds" {
  speeds = every_fourth_slow(100.0, 150.0) + every_fourth_slow(102.3, 150.0)
  expect flip_pattern(analyze(history_of(noisy(speeds, 1.0, each(0..40))))) == [true, true]
}

test "old reverts don't hide a lasting slowdown" with scenarios {
  speeds = alternating([500, 10, 490, 10, 490, 10, 490, 500], 100.0, 130.0)
  stdout = """
    1 test, 1 slowdown, 0 speedups, 1 group, since build 1900

    New slowdowns: 1
      +30.0%  parse, build 2001, 100.0 to 130.0 ms, group 1

    Group 1: build 2001
      +30.0%  parse, build 2001, 100.0 to 130.0 ms, new

    """
  with_results(lines_of("parse", speeds, places: 0), () => {
    write_file("known.csv", "build,note\n")
    expect run_command("in.csv out --known known.csv --since 1900")
      == CommandResult { exit_code: 4, stdout }
    whole = run_command("in.csv out --known known.csv").stdout
    expect whole.starts_with("1 test, 4 slowdowns, 3 speedups, 7 groups\n\nNew slowdowns: 1\n")
    for build in [501, 1_001, 1_501] {
      expect whole.contains("build {build}, 100.0 to 130.0 ms, recovered in build {build + 10}\n")
    }
  })
}

test "a long stay after slow flips is a slowdown" with scenarios {
  speeds = alternating([30; 7], 100.0, 150.0) + steady([(300, 150.0)])
  results = lines_of("parse", speeds, places: 0)
  expect_new_slowdown(results, "+26.1%", 211, "100.0/150.0 to 150.0 ms, stops flipping")
}

test "a test whose every stay is 100 builds has a shift for each change" with scenarios {
  results = lines_of("parse", alternating([100; 8], 100.0, 130.0), places: 1)
  stdout = """
    1 test, 4 slowdowns, 3 speedups, 7 groups

    New slowdowns: 1
      +30.0%  parse, build 701, 100.0 to 130.0 ms, group 4

    Group 1: build 101
      +30.0%  parse, build 101, 100.0 to 130.0 ms, recovered in build 201

    Group 2: build 301
      +30.0%  parse, build 301, 100.0 to 130.0 ms, recovered in build 401

    Group 3: build 501
      +30.0%  parse, build 501, 100.0 to 130.0 ms, recovered in build 601

    Group 4: build 701
      +30.0%  parse, build 701, 100.0 to 130.0 ms, new

    Group 5: build 201
      -23.1%  parse, build 201, 130.0 to 100.0 ms

    Group 6: build 401
      -23.1%  parse, build 401, 130.0 to 100.0 ms

    Group 7: build 601
      -23.1%  parse, build 601, 130.0 to 100.0 ms

    """
  expect_triage(results, "build,note\n", CommandResult { exit_code: 4, stdout })
}

test "flips between two long stays are two shifts, which share the change" with scenarios {
  speeds = steady([(150, 100.0)]) + alternating([20; 10], 130.0, 100.0) + steady([(150, 130.0)])
  results = lines_of("parse", speeds, places: 1)
  stdout = """
    1 test, 2 slowdowns, 0 speedups, 2 groups

    Group 1: build 151
      +14.0%  parse, build 151, 100.0 to 100.0/130.0 ms, starts flipping

    Group 2: build 351
      +14.0%  parse, build 351, 100.0/130.0 to 130.0 ms, stops flipping

    """
  expect_summary(results, stdout)
}

// This records today's answer, which NOTES.md questions. The model would have the last seven flip.
test "stays of 100 builds are steps, if only a stay among earlier quick flips is over 20" {
  lengths = [12, 60, 12, 12, 10, 12, 11, 9, 12, 12, 500, 8, 100, 9, 10, 9, 100, 11]
  found = analyze(history_of(alternating(lengths, 100.0, 130.0)))
  expect flip_pattern(found) == [true] + List.filled(8, false)
}
