// Groups the shifts that happened together. A group's ranges all have a build in common, so a long
// gap in one test can't chain unrelated shifts.
import ./sheet { Build }
import ./shift { Range, Shift }

// A shift, and its test's position in the report.
pub data Finding { rank: Size, shift: Shift }

pub type Group { pub readonly builds: Range, pub readonly members: List<Finding> }
  // Any one of the group's builds could have caused all of its shifts.
  claim every member in @members {
    member.shift.suspects.first <= @builds.first and @builds.last <= member.shift.suspects.last
  }

// Whether it's right for `first` to come before `second`, as far as slowdowns go.
spec fn may_precede(first: Finding, second: Finding) -> Bool {
  second.shift.change <= 0 or first.shift.change >= second.shift.change
}

// No shift comes before a larger slowdown.
pub spec fn is_ranked(findings: [Finding]) -> Bool {
  every later in 0..findings.size {
    every earlier in 0..later { may_precede(findings[earlier], findings[later]) }
  }
}

// So it is in each group, and no group has a larger slowdown than the first of an earlier one.
pub spec fn are_ranked(groups: [Group]) -> Bool {
  (every group in groups { group.members.size > 0 and is_ranked(group.members) })
    and every later in 0..groups.size {
      every earlier in 0..later {
        may_precede(groups[earlier].members[0], groups[later].members[0])
      }
    }
}

fn Group.add(edit self, member: Finding) {
  claim @members == old @members + [member]

  suspects = member.shift.suspects
  @builds = Range {
    first: max(@builds.first, suspects.first),
    last: min(@builds.last, suspects.last),
  }

  @members.push(member)
}

// Members keep their order, and the groups are in the order of their first members.
pub fn gather(findings: [Finding]) -> List<Group> {
  // Every shift is in a group, and none is added.
  claim every finding in findings { result.any(group => group.members.has(finding)) }
  claim every group in result {
    every member in group.members { findings.has(member) }
  }

  claim result.sum(group => group.members.size) == findings.size
  claim if is_ranked(findings) { are_ranked(result) }

  builds = shared_builds(findings.map(finding => finding.shift.suspects))
  var groups = List<Group>(), by_build = Map<Build, Size>()
  for at, finding in findings {
    invariant every done in findings[..at] { groups.any(group => group.members.has(done)) }
    invariant groups.sum(group => group.members.size) == at
    invariant if is_ranked(findings) {
      are_ranked(groups) and every group in groups {
        every member in group.members {
          every next in at..findings.size { may_precede(member, findings[next]) }
        }
      }
    }

    if by_build.get(builds[at]) is some(position) {
      groups[position].add(finding)
    } else {
      by_build[builds[at]] = groups.size
      groups.push(Group { builds: finding.shift.suspects, members: [finding] })
    }
  }

  groups
}

// Picks a build from each range. The build that's in the most ranges takes them all, then the one
// that's in the most of the rest, and so on. Only the ranges' last builds need to be tried.
fn shared_builds(ranges: [Range]) -> List<Build> {
  var picks = ranges.map(range => range.last), candidates = picks.sorted()
  candidates.dedup()
  var crowds = List.filled(candidates.size, 0), waiting = List.filled_by(ranges.size, at => at)
  for range in ranges { tally(edit crowds, candidates, range, 1) }
  while crowds.find_max_by(crowd => crowd) is some(busiest) and crowds[busiest] > 1 {
    build = candidates[busiest]
    for at in waiting {
      if not ranges[at].has(build) { continue }
      picks[at] = build
      tally(edit crowds, candidates, ranges[at], -1)
    }

    waiting.retain(at => not ranges[at].has(build))
  }

  picks
}

// Adds `amount` to the crowd of each candidate that's in the range.
fn tally(edit crowds: [Int], candidates: [Build], range: Range, amount: Int) {
  start = candidates.partition_point(build => build < range.first)
  for at in start..candidates.partition_point(build => build <= range.last) { crowds[at] += amount }
}
