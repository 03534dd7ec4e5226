import ./level { Level }

// Each finding's rank is its position in `ranges`.
fn gathered(ranges: [(Int, Int)]) -> List<Group> {
  level = Level { start: 0, end: 0, fast: 0, slow: 0 }
  gather(List.filled_by(ranges.size, rank => {
    suspects = Range { first: ranges[rank].0, last: ranges[rank].1 }
    Finding { rank, shift: Shift { before: level, after: level, suspects, change: 1 } }
  }))
}

fn ranks(ranges: [(Int, Int)]) -> Text {
  "{gathered(ranges).map(group => group.members.map(member => member.rank))}"
}

expect gathered([]).is_empty()
expect gathered([(3, 9), (5, 12), (1, 7)])[0].builds == Range { first: 5, last: 7 }

test "neighboring builds are different groups" { expect ranks([(5, 5), (6, 6)]) == "[[0], [1]]" }

test "overlaps don't chain" {
  expect ranks([(1, 5), (5, 9), (9, 12), (12, 15)]) == "[[0, 1], [2, 3]]"
}

test "a wide range joins the largest group that it could belong to" {
  expect ranks([(1, 50), (10, 10), (30, 30), (30, 31)]) == "[[0, 2, 3], [1]]"
}

type Small = Int where 0 <= it <= 12

test "no two groups could have been one" (pairs: List<(Small, Small)>) {
  groups = gathered(pairs.map(((first, extra)) => (Int(first), first + extra / 4)))
  for at, a in groups {
    for b in groups[at + 1..] {
      expect a.builds.last < b.builds.first or b.builds.last < a.builds.first
    }
  }
}
