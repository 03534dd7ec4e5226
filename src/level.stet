// A level is a stretch of a history in which a test keeps to one speed, or flips between the same
// two.
import ./history { Point }
import ./noise { least_noise }
import ./segment { Noise, band_width }
import ./sheet { Build }
import ./times { LogTime }

// A build's time, and how noisy the test was around that build.
pub data Sample { build: Build, time: LogTime, noise: Noise }

// It covers the samples from `start` up to `end`. Those that it holds are its members, and the rest
// are strays. Its two speeds are equal unless it flips.
pub data Level { start: Size, end: Size, fast: LogTime, slow: LogTime }

// A history's samples, and its levels in order.
pub data Fit { samples: List<Sample>, levels: List<Level> }

const least_members = 3

// The levels are within a history of this size, and each ends before the later ones start.
pub spec fn in_order(levels: [Level], size: Int) -> Bool {
  (every each in levels { each.start <= each.end <= size }) and every later in 0..levels.size {
    every earlier in 0..later { levels[earlier].end <= levels[later].start }
  }
}

// Each level starts where the last one ended, and they run from the first sample through the last.
pub spec fn cover(levels: [Level], size: Int) -> Bool {
  levels.size == 0
    or (levels[0].start == 0
      and levels[levels.size - 1].end == size
      and every next in 1..levels.size { levels[next - 1].end == levels[next].start })
}

pub spec fn Fit.is_in_order(self) -> Bool { in_order(@levels, @samples.size) }

pub spec fn by_build(samples: [Sample]) -> Bool {
  every later in 0..samples.size {
    every earlier in 0..later { samples[earlier].build < samples[later].build }
  }
}

// The most noise that a pass may give any sample: 37.1%, or as much as one of them already has.
pub spec fn ceiling(samples: [Sample]) -> Int {
  claim result >= 371_000 and every each in samples { each.noise <= result }
  claim result == 371_000 or any each in samples { each.noise == result }

  last = samples.last() else return 371_000
  max(ceiling(samples[..samples.size - 1]), Int(last.noise))
}

// Only the noise has changed, and none was raised past the ceiling.
pub spec fn keep_results(samples: [Sample], earlier: [Sample]) -> Bool {
  samples.size == earlier.size
    and ceiling(samples) <= ceiling(earlier)
    and every at, each in samples {
      each.build == earlier[at].build and each.time == earlier[at].time
    }
}

// This is what every pass has to keep to, however it changes the levels and the noise.
pub spec fn Fit.revises(self, earlier: Fit) -> Bool {
  @is_in_order() and keep_results(@samples, earlier.samples)
}

// The sample is within three standard deviations of one of the level's speeds.
pub spec fn Sample.is_at(self, level: Level) -> Bool {
  (@time - level.fast).abs() < 3 * @noise or (@time - level.slow).abs() < 3 * @noise
}

// It's at the level, and this is the nearer of the level's speeds, or the fast one in a tie.
pub spec fn Sample.is_at_speed(self, speed: LogTime, level: Level) -> Bool {
  is_fast = (@time - level.fast).abs() <= (@time - level.slow).abs()
  @is_at(level) and speed == if is_fast { level.fast } else { level.slow }
}

// The samples in a level's stretch that are at it.
pub spec fn Level.results(self, samples: [Sample]) -> [Sample] {
  samples[@start..@end].filter(each => each.is_at(self))
}

// Those of them that are at this speed.
pub spec fn Level.results_at(self, speed: LogTime, samples: [Sample]) -> [Sample] {
  samples[@start..@end].filter(each => each.is_at_speed(speed, self))
}

pub fn samples_of(points: [Point], noises: [Noise]) -> List<Sample> {
  require noises.size == points.size
  claim result.size == points.size
  claim every at, point in points {
    result[at].build == point.build
      and result[at].time == point.time
      and result[at].noise == noises[at]
  }

  List.filled_by(points.size, at => {
    Sample { build: points[at].build, time: points[at].time, noise: noises[at] }
  })
}

// Whether the sample is inside the noise band around a speed.
pub fn Sample.is_near(self, speed: LogTime) -> Bool { (@time - speed).abs() < band_width * @noise }

pub fn Level.size(self) -> Int { @end - @start }

pub fn Level.flips(self) -> Bool { @fast != @slow }

pub fn Level.speeds(self) -> List<LogTime> {
  if @flips() { [@fast, @slow] } else { [@fast] }
}

pub fn Level.other_speed(self, speed: LogTime) -> LogTime {
  if speed == @fast { @slow } else { @fast }
}

pub fn Level.speed_nearest(self, time: LogTime) -> LogTime {
  if (time - @fast).abs() <= (time - @slow).abs() { @fast } else { @slow }
}

// Whether a sample is "at this level".
pub fn Level.holds(self, sample: Sample) -> Bool {
  claim result == sample.is_at(self)

  sample.is_near(@speed_nearest(sample.time))
}

pub fn Level.residual(self, sample: Sample) -> LogTime { sample.time - @speed_nearest(sample.time) }

pub fn Level.members(self, samples: [Sample]) -> List<Sample> {
  claim result == @results(samples)
  claim every at in @start..@end {
    if @holds(samples[at]) { result.has(samples[at]) }
  }

  claim every member in result { @holds(member) and samples[@start..@end].has(member) }

  samples[@start..@end].filter(sample => @holds(sample))
}

pub fn Level.holds_at(self, speed: LogTime, sample: Sample) -> Bool {
  claim result == sample.is_at_speed(speed, self)

  @speed_nearest(sample.time) == speed and sample.is_near(speed)
}

pub fn Level.members_at(self, speed: LogTime, samples: [Sample]) -> List<Sample> {
  claim result == @results_at(speed, samples)

  samples[@start..@end].filter(each => @holds_at(speed, each))
}

// Returns the speed that has the most members.
pub fn Level.usual_speed(self, samples: [Sample]) -> LogTime {
  @speeds().max_by(speed => @members_at(speed, samples).size) else panic("a level has a speed")
}

pub fn Level.steady_at(self, speed: LogTime) -> Level { Level { ..self, fast: speed, slow: speed } }

// Returns the usual noise of the members at a speed, which is the least if there are none.
pub fn Level.noise_at(self, speed: LogTime, samples: [Sample]) -> Noise {
  spec results = @results_at(speed, samples)
  claim result <= ceiling(samples)
  claim if results.size == 0 {
    result == 1_000
  } else {
    2 * results.count(each => each.noise >= result) > results.size
  }

  noises = @members_at(speed, samples).map(member => member.noise)
  if noises.is_empty() { least_noise } else { times.median(noises) }
}

// Returns the positions of the first member and the last.
pub fn Level.ends(self, samples: [Sample]) -> (Size, Size) {
  claim @start <= result.0 <= result.1 < @end <= samples.size
  claim samples[result.0].is_at(self) and samples[result.1].is_at(self)
  claim every at in @start..@end {
    if samples[at].is_at(self) { result.0 <= at <= result.1 }
  }

  claim @results(samples).first() == samples[result.0]
    and @results(samples).last() == samples[result.1]

  stretch = samples[@start..@end]
  first = stretch.find_where(sample => @holds(sample)) else panic("a level has members")
  last = stretch.find_last_where(sample => @holds(sample)) else panic("a level has members")
  (@start + first, @start + last)
}

pub fn Level.is_lasting(self, samples: [Sample]) -> Bool {
  claim result == (@results(samples).size >= 3)

  @members(samples).size >= least_members
}

pub fn Fit.drop_brief_levels(edit self) {
  @levels = @levels.filter(each => each.is_lasting(@samples))
}

// Moves each speed to the mean of its members. That may change who they are, so it's done again.
pub fn Level.centered(self, samples: [Sample]) -> Level {
  claim result.start == @start and result.end == @end

  var level = self
  for _ in 0..2 {
    means = level.speeds().map(speed => middle(level.members_at(speed, samples)) else speed)
    level.fast = means[0]
    level.slow = means[means.size - 1]
  }

  level
}

// Returns the mean time. Samples count the same, unless some are so much noisier than others that
// they could pull the band off the quiet ones.
fn middle(take members: List<Sample>) -> LogTime? {
  alike = 2 * (try members.min_by(member => member.noise)).noise
  for edit member in members { member.noise = max(member.noise, alike) }
  mean(members)?.time
}

// `weight` is one over the mean's variance.
pub data Mean { time: LogTime, weight: F64 }

// Weighs each sample by how quiet it is.
pub fn mean(samples: [Sample]) -> Mean? {
  if samples.is_empty() { return none }
  weight = samples.sum(sample => F64(sample.noise).powi(-2))
  total = samples.sum(sample => F64(sample.time) * F64(sample.noise).powi(-2))
  Mean { time: (total / weight).round().to_int() else panic("a mean is among its times"), weight }
}
