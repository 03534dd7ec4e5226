// What a run with a file of known slowdowns adds to the report.
import ./analysis { Analysis }
import ./group { Finding }
import ./known
import ./marks
import ./sheet { Build }
import ./shift { Shift }
import ./watch

pub data Triage {
  rows: List<known.Row>,
  new_slowdowns: List<Finding>,  // The largest is first.
  remarks: List<watch.Remarks>,  // Each test has its own, by rank.
  unmatched: List<known.Row>,
}

// The tests are in the report's order, and it starts at `start`.
pub fn Triage.new(tests: [Analysis], rows: [known.Row], start: Build = 0) -> Triage {
  claim result.rows == rows
  claim lists_the_new(result.new_slowdowns, tests, rows) and are_ranked(result.new_slowdowns)
  claim every row in rows {
    result.unmatched.has(row) == (row.builds.last >= start and not is_matched(row, tests))
  }

  Triage {
    rows,
    new_slowdowns: ranked(new_findings(tests, rows), tests),
    remarks: watch.remarks(tests, start),
    unmatched: rows.filter(row => row.builds.last >= start and not matches_a_slowdown(row, tests)),
  }
}

// A slowdown from before the report counts too, since a longer report still needs its row.
spec fn is_matched(row: known.Row, tests: [Analysis]) -> Bool {
  any each in tests {
    is_about_any(row, each, each.shifts) or is_about_any(row, each, each.earlier_shifts)
  }
}

spec fn is_about_any(row: known.Row, analysis: Analysis, shifts: [Shift]) -> Bool {
  any shift in shifts { shift.change > 0 and marks.is_about(row, analysis, shift) }
}

fn matches_a_slowdown(row: known.Row, tests: [Analysis]) -> Bool {
  claim result == is_matched(row, tests)

  tests.any(each => {
    covers_any(row, each, each.shifts) or covers_any(row, each, each.earlier_shifts)
  })
}

fn covers_any(row: known.Row, analysis: Analysis, shifts: [Shift]) -> Bool {
  shifts.any(shift => shift.change > 0 and row.covers(analysis.history.name, shift.suspects))
}

// The list has every new slowdown, and nothing else.
pub spec fn lists_the_new(listed: [Finding], tests: [Analysis], rows: [known.Row]) -> Bool {
  (every rank, each in tests {
    every shift in each.shifts {
      if marks.is_new(each, shift, rows) { listed.has(Finding { rank, shift }) }
    }
  })
    and every found in listed {
      found.rank < tests.size
        and tests[found.rank].shifts.has(found.shift)
        and marks.is_new(tests[found.rank], found.shift, rows)
    }
}

// None comes before one that's larger by more than a millionth.
pub spec fn are_ranked(listed: [Finding]) -> Bool {
  every later in 0..listed.size {
    every earlier in 0..later {
      listed[earlier].shift.change + 1 >= listed[later].shift.change
    }
  }
}

fn new_findings(tests: [Analysis], rows: [known.Row]) -> List<Finding> {
  claim lists_the_new(result, tests, rows)

  var findings = List<Finding>()
  for rank, each in tests {
    invariant lists_the_new(findings, tests[..rank], rows)

    shifts = each.shifts.filter(shift => marks.of(each, shift, rows).is_new)
    findings.append(shifts.map(shift => Finding { rank, shift }))
  }

  findings
}

// Puts the largest first, with ties by name and then build. Rounding can leave the logarithms of
// two equal ratios 1 apart, so those are given the same size.
fn ranked(take findings: List<Finding>, tests: [Analysis]) -> List<Finding> {
  claim is_permutation(result, old findings) and are_ranked(result)

  sizes = Set.of(findings.map(found => found.shift.change))
  findings.sort_by(found => {
    change = found.shift.change
    size = if sizes.has(change + 1) { change + 1 } else { change }
    (-size, tests[found.rank].history.name[..], found.shift.suspects.first)
  })

  findings
}
