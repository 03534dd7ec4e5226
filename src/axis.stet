// Maps builds and times to pixels, and picks round numbers to mark.
import ./shift { Range }
import ./sheet { Build }
import ./times { LogTime, log_of, value_of }

// Each build has a slot of the same width.
pub data BuildAxis { builds: Range, left: F64, right: F64 }

pub fn BuildAxis.slot(self) -> F64 { (@right - @left) / (F64(@builds.last - @builds.first) + 1.0) }

pub fn BuildAxis.left_of(self, build: Build) -> F64 { @left + F64(build - @builds.first) * @slot() }

pub fn BuildAxis.middle_of(self, build: Build) -> F64 { @left_of(build) + @slot() / 2.0 }

pub fn BuildAxis.right_of(self, build: Build) -> F64 { @left_of(build) + @slot() }

// A range that begins before the axis is cut off at its edge.
pub fn BuildAxis.start_of(self, range: Range) -> F64 { @left_of(max(range.first, @builds.first)) }

pub fn BuildAxis.center(self, range: Range) -> F64 {
  (@start_of(range) + @right_of(range.last)) / 2.0
}

pub fn BuildAxis.ticks(self) -> List<Build> {
  // Long build numbers need more room.
  most = if @builds.last < 1_000_000_000 { 10 } else { 5 }
  step = round_step((@builds.last - @builds.first).ceil_div(most))
  first = @builds.first.ceil_div(step)
  List.filled_by(@builds.last / step - first + 1, at => Build((first + at) * step))
}

// Returns the least of 1, 2, 5, 10, 20 and so on that's at least `least`.
fn round_step(least: Int) -> Int {
  var power = 1
  while 5 * power < least { power *= 10 }
  if power >= least { power } else if 2 * power >= least { 2 * power } else { 5 * power }
}

// It's logarithmic, so equal ratios are equally tall.
pub data TimeAxis { low: LogTime, high: LogTime, top: F64, bottom: F64 } where low < high

pub fn TimeAxis.y(self, time: LogTime) -> F64 {
  @bottom - (@bottom - @top) * F64(time - @low) / F64(@high - @low)
}

pub fn TimeAxis.ticks(self) -> List<LogTime> {
  decade = log_of(10.0)
  first_decade = @low.floor_div(decade)
  var ticks = List<LogTime>()
  if @high - @low < log_of(5.0) {
    // Evenly spaced values, counted in thousandths of the power of ten below them.
    base = (first_decade - 3) * decade
    low = value_of(@low - base).to_int() else panic("that's under 10,000")
    high = value_of(@high - base).to_int() else panic("that's under 50,000")
    step = round_step((high - low).ceil_div(6))
    for value in low.round_up(step)..=high by step { ticks.push(base + log_of(F64(value))) }
  } else if @high - @low < 5 * decade / 2 {
    for power in first_decade..first_decade + 4 {
      for digit in [1.0, 2.0, 5.0] { ticks.push(power * decade + log_of(digit)) }
    }
  } else {
    step = (@high - @low).ceil_div(5 * decade)
    for at in 0..=6 { ticks.push((first_decade + at * step) * decade) }
  }

  ticks.filter(time => @low <= time <= @high)
}
