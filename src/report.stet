// Puts the tests and their shifts in the order that a reader should see them.
import ./analysis { Analysis }
import ./group { Finding, Group }
import ./known
import ./marks { Marks }
import ./sheet { Build }
import ./times { LogTime }
import ./triage { Triage }

pub data Report {
  tests: List<Analysis>,
  groups: List<Group>,
  group_positions: Map<Finding, Size>,
  triage: Triage?,  // There's one only if a file of known slowdowns was given.
  since: Build?,    // This is where the report was asked to start.
}

pub fn Report.new(
  take analyses: List<Analysis>,
  known_rows: List<known.Row>? = none,
  since: Build? = none,
) -> Report {
  claim is_permutation(result.tests, (old analyses).map(each => each.since(since else 0)))

  // Nothing that's listed, counted or called new is from before `since`.
  claim result.since == since
  claim if since is some(build) { result.has_nothing_before(build) }

  // No test comes before one that has a larger slowdown than any of its own.
  claim every later, second in result.tests {
    every first in result.tests[..later] {
      every slowdown in second.shifts {
        if slowdown.change > 0 { first.shifts.any(shift => shift.change >= slowdown.change) }
      }
    }
  }

  claim group.are_ranked(result.groups)

  // Every shift is in a group, and none is added.
  claim every rank, each in result.tests {
    every shift in each.shifts {
      result.groups.any(found => found.members.has(Finding { rank, shift }))
    }
  }

  claim result.groups.sum(found => found.members.size) == result.tests.sum(each => each.shifts.size)

  // With a file of known slowdowns, the new ones are all listed, and with none, nothing is.
  claim result.triage?.rows == known_rows
  claim if result.triage is some(given) {
    triage.lists_the_new(given.new_slowdowns, result.tests, given.rows)
      and triage.are_ranked(given.new_slowdowns)
  }

  start = since else 0
  var tests = List<Analysis>()
  for each in take analyses { tests.push(each.since(start)) }
  tests.sort_by(test_key)
  groups = group.gather(findings_of(tests))
  triaged = known_rows.map(rows => Triage.new(tests, rows, start))
  group_positions = positions_in(groups)
  Report { tests, groups, group_positions, triage: triaged, since }
}

pub spec fn Report.has_nothing_before(self, build: Int) -> Bool {
  (every each in @tests {
    every shift in each.shifts { shift.suspects.last >= build }
  })
    and (every each in @groups { are_since(each.members, build) })
    and (if @triage is some(given) { are_since(given.new_slowdowns, build) } else { true })
}

spec fn are_since(findings: [Finding], build: Int) -> Bool {
  every found in findings { found.shift.suspects.last >= build }
}

// The summary and the pages all get their marks here.
pub fn Report.marks_of(self, finding: Finding) -> Marks {
  claim result.is_new
    == (@triage is some(given) and marks.is_new(@tests[finding.rank], finding.shift, given.rows))

  given = @triage else return Marks {}
  marks.of(@tests[finding.rank], finding.shift, given.rows)
}

pub fn Report.has_new_slowdowns(self) -> Bool {
  @triage is some(given) and not given.new_slowdowns.is_empty()
}

// Returns the position of a shift's group.
pub fn Report.group_of(self, finding: Finding) -> Size {
  @group_positions.get(finding) else panic("every shift is in a group")
}

// Maps each shift to its group's position.
fn positions_in(groups: [Group]) -> Map<Finding, Size> {
  var positions = Map<Finding, Size>()
  for position, each in groups {
    for member in each.members { positions[member] = position }
  }

  positions
}

fn findings_of(tests: [Analysis]) -> List<Finding> {
  claim every rank, each in tests {
    every shift in each.shifts { result.has(Finding { rank, shift }) }
  }

  claim every found in result {
    found.rank < tests.size and tests[found.rank].shifts.has(found.shift)
  }

  claim result.size == tests.sum(each => each.shifts.size)
  claim group.is_ranked(result)

  var findings = List<Finding>()
  for rank, each in tests {
    invariant every done, earlier in tests[..rank] {
      every shift in earlier.shifts { findings.has(Finding { rank: done, shift }) }
    }

    findings.append(each.shifts.map(shift => Finding { rank, shift }))
  }

  findings.sort_by(finding => shift_key(finding.shift.change))
  findings
}

// Slowdowns come first, and then speedups, each with the largest first.
fn shift_key(change: LogTime) -> (Int, Int) {
  if change > 0 { (0, -change) } else { (1, change) }
}

// A test is as urgent as its worst shift. Of those that have none, the ones that flip come first.
fn test_key(each: Analysis) -> (Int, Int) {
  worst = each.shifts.min_by(shift => shift_key(shift.change))
  if worst is some(shift) {
    shift_key(shift.change)
  } else if each.flipping_now() is not none {
    (2, 0)
  } else {
    (3, 0)
  }
}
