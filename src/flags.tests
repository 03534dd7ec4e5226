import ./level { Level }
import ./shift { Range }

type Place = Int where 0 <= it <= 299

test "flags stay on the card, over their poles and off each other" (places: List<(Place, Bool)>) {
  level = Level { start: 0, end: 0, fast: 0, slow: 0 }
  across = svg.build_axis(Range { first: 0, last: 299 })
  labels = places.sorted().map(((build, is_machine)) => Label {
    shift: Shift {
      before: level,
      after: level,
      suspects: Range { first: build, last: build },
      change: 50_000,
    },
    details: "group 1",
    machine_label: if is_machine { "machine change: ".repeat(40) } else { none },
  })

  flags = arrange(labels, across)
  expect flags.size == labels.size
  for at, flag in flags {
    expect svg.left <= flag.left and flag.right <= svg.right + 0.001
    expect flag.left <= across.center(flag.label.shift.suspects) <= flag.right
    expect flags[..at].all(other => other.lane != flag.lane or flag.right < other.left)
  }
}

type Kind = unmarked | is_new | known | every_mark

fn marks_for(kind: Kind, range: Range) -> Marks {
  match kind {
    :unmarked => Marks {}
    :is_new => Marks { is_new: true }
    :known => Marks { notes: ["bug 12"] }
    :every_mark => Marks { notes: ["bug 12", "W".repeat(30)], recovery: range }
  }
}

test "marked flags stay on the card and off each other, with room for their marks" (
  places: List<(Place, Kind, Bool)>,
  has_long_builds: Bool,
) {
  level = Level { start: 0, end: 0, fast: 0, slow: 0 }
  first = if has_long_builds { Int.max_value() - 300 } else { 0 }
  labels = places.sorted_by(place => place.0).map(((build, kind, is_machine)) => {
    suspects = Range { first: first + build, last: first + build + 1 }
    Label {
      shift: Shift { before: level, after: level, suspects, change: 50_000 },
      details: "group 1000 with 799 others, starts flipping",
      machine_label: if is_machine { "machine change: ".repeat(4) } else { none },
      marks: marks_for(kind, suspects),
    }
  })

  flags = arrange(labels, svg.build_axis(Range { first, last: first + 300 }))
  expect flags.size == labels.size
  for at, flag in flags {
    expect svg.left <= flag.left and flag.right <= svg.right + 0.001
    beside = if flag.end_lane == flag.lane + 1 { flag.label.unmarked_width() } else { 0.0 }
    expect flag.left + beside + tags.width(flag.label.marks) <= flag.right + 0.001
    expect flags[..at].all(other => {
      other.end_lane <= flag.lane or flag.end_lane <= other.lane or flag.right < other.left
    })
  }
}
