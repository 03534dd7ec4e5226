import random
import ./outcomes { analyses_of }
import ./samples { build_at, lines_of, one_of, steady, with_flips }
import ./words

// Returns each test's remarks in words.
fn remarks_on(tests: [List<F64>], start: Build = 0) -> List<Text> {
  results = List.filled_by(tests.size, at => lines_of("t{at}", tests[at]))
  found = analyses_of(results.join(""))
  remarks(found, start).map(each => words.remarks(each) else "")
}

fn after_thirty(ending: [F64]) -> Text { remarks_on([steady([(30, 100.0)]) + ending])[0] }

test "a test is slow since the first of the slow strays that end its history" {
  expect after_thirty([200.0, 0.0, 300.0, 150.0]) == "slow since build 31"
  expect after_thirty([300.0, each(40.0, 100.1), 200.0, 260.0]) == "slow since build 33"
}

test "one slow stray isn't watched, nor are two that something else follows" {
  expect after_thirty([200.0]) == "" and after_thirty([40.0, 200.0]) == ""
  expect after_thirty([200.0, 260.0, each(40.0, 100.0)]) == ""
  expect after_thirty([100.1, 100.1]) == ""
}

test "a test that flips is slow only above both of its speeds" {
  flipping = with_flips(steady([(60, 100.0)]), 1.5, 1.0, 0)
  expect remarks_on([flipping + [115.0, 130.0], flipping + [250.0, 320.0]])
    == ["", "slow since build 61"]
}

test "a test with no levels isn't watched, but its builds count" {
  late = steady([(29, 0.0), (1, 100.0)])
  expect remarks_on([steady([(20, 100.0)]), steady([(20, 0.0), (9, 100.0)]), late, [5.0], [0.0]])
    == ["no result since build 20", "", "", "", ""]
}

test "a test that once missed twelve builds is watched when it has missed thirteen" {
  patchy = steady([(8, 100.0), (12, 0.0), (8, 100.0)])
  expect remarks_on([patchy, steady([(40, 100.0)])])[0] == ""
  expect remarks_on([patchy, steady([(41, 100.0)])])[0] == "no result since build 28"
}

test "slow strays are left out once they're all before the report, but a silent test isn't" {
  tests = [steady([(18, 100.0), (1, 180.0), (1, 250.0)]), steady([(40, 100.0)])]
  expect remarks_on(tests, 20)[0] == "slow since build 19, no result since build 20"
  expect remarks_on(tests, each(21, 40))[0] == "no result since build 20"
}

// The model writes a letter for each build that either test measured, and looks for runs of them.
test "missed builds are counted as a plain model counts them" (seed: u32) {
  var rng = random.new(seed), own = steady([(8, 100.0)]), other = steady([(8, 0.0)])
  for _ in 0..rng.between(1, 8) {
    size = rng.between(1, 14)
    own.append(steady([(size, one_of([0.0, 0.0, 100.0], edit rng))]))
    other.append(steady([(size, one_of([0.0, 100.0, 100.0], edit rng))]))
  }

  var letters = "", last = 0
  for at, ms in own {
    if ms > 0.0 { last = build_at(at) }
    letters.add(if ms > 0.0 { "r" } else if other[at] > 0.0 { "m" } else { "" })
  }

  missed = letters.cut_last('r').1 else panic("it has results")
  is_silent = missed.size >= 10 and not letters.contains("{missed}r")
  expect remarks_on([own, other])[0] == if is_silent { "no result since build {last}" } else { "" }
}
