// Times are handled as logarithms, so that a slowdown of 10% is the same size in every test. They
// are whole numbers, which makes every comparison exact.

// The natural logarithm of a time in milliseconds, in millionths. So 10,000 is about 1%.
pub type LogTime = Int

const scale = 1_000_000.0

// Returns the logarithm of a time, or of the ratio of two times.
pub fn log_of(number: F64) -> LogTime {
  require number > 0.0 and number.is_finite()

  (number.ln() * scale).round().to_int() else panic("a finite float's logarithm is small")
}

pub fn value_of(time: LogTime) -> F64 { (F64(time) / scale).exp() }

// Returns the middle number. Of two in the middle it takes the lower, since their average might be
// a speed that the test never ran at.
pub fn median(take numbers: List<Int>) -> Int {
  require numbers.size > 0
  claim (old numbers).has(result)
  claim 2 * (old numbers).count(each => each >= result) > (old numbers).size

  numbers.sort()
  numbers[(numbers.size - 1) / 2]
}

// Two times that have no other between them.
pub data Spacing { faster: LogTime, slower: LogTime }

pub fn Spacing.size(self) -> LogTime { @slower - @faster }

// Pairs each distinct time with the next slower one, fastest first.
pub fn spacings(take times: List<LogTime>) -> List<Spacing> {
  require times.size > 0

  times.sort()
  times.dedup()
  List.filled_by(times.size - 1, at => Spacing { faster: times[at], slower: times[at + 1] })
}

expect log_of(1.0) == 0 and log_of(1.01) == 9_950
expect value_of(log_of(250.0)).is_near(250.0, 0.001)
expect median([9, 1, 5]) == 5 and median([9, 1, 5, 7]) == 5
expect spacings([9, 1, 4, 1]).map(each => each.size()) == [3, 5] and spacings([7, 7]).is_empty()
