// Notices trouble at the end of a history, which is too recent or too silent to be a shift.
import ./analysis { Analysis }
import ./sheet { Build }

pub data Remarks { slow_since: Build? = none, no_result_since: Build? = none }

const least_slow_builds = 2
const least_missed_builds = 10

// Returns each test's remarks, for a report that starts at `start`.
pub fn remarks(tests: [Analysis], start: Build = 0) -> List<Remarks> {
  claim result.size == tests.size

  builds = measured_builds(tests)
  tests.map(each => if each.levels.is_empty() {
    Remarks {}
  } else {
    Remarks { slow_since: slow_since(each, start), no_result_since: no_result_since(each, builds) }
  })
}

// Returns the builds on which some test has a result, in order.
fn measured_builds(tests: [Analysis]) -> List<Build> {
  var builds = Set<Build>()
  for each in tests {
    for sample in each.samples { builds.add(sample.build) }
  }

  builds.keys().sorted()
}

fn slow_since(analysis: Analysis, start: Build) -> Build? {
  if (try analysis.samples.last()).build < start { return none }
  latest = try analysis.levels.last()
  last_other = analysis.samples.find_last_where(sample => {
    latest.holds(sample) or sample.time <= max(latest.fast, latest.slow)
  }) else panic("a level has members")

  slow = analysis.samples[last_other + 1..]
  if slow.size >= least_slow_builds { slow[0].build } else { none }
}

fn no_result_since(analysis: Analysis, builds: [Build]) -> Build? {
  last = (try analysis.samples.last()).build
  missed = builds.size - count_through(last, builds)
  if missed < least_missed_builds { return none }
  counts = analysis.samples.map(sample => count_through(sample.build, builds))
  for next in 1..counts.size {
    if counts[next] - counts[next - 1] - 1 >= missed { return none }
  }

  last
}

fn count_through(last: Build, builds: [Build]) -> Size {
  builds.partition_point(build => build <= last)
}
