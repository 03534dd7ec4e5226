import ./analysis { analyze }
import ./samples { history_of, steady }
import ./words

fn sizes(speeds: [F64]) -> List<Text> {
  analyze(history_of(speeds)).shifts.map(found => words.change(found.change))
}

// Three results in four are fast.
fn flipping(fast: F64, slow: F64) -> List<F64> {
  List.filled_by(120, at => if at % 4 == 2 { slow } else { fast })
}

expect sizes(steady([(20, 100.0), (20, 125.0), (20, 100.0)])) == ["+25.0%", "-20.0%"]

// This is 1.1 to the power of 3/4, times 2 to the power of 1/4.
test "each speed of a test that flips counts by how often the test is at it" {
  expect sizes(flipping(100.0, 150.0) + flipping(110.0, 300.0)) == ["+27.7%"]
}
