import ./level { Level }
import ./shift { Range }

type Place = Int where 0 <= it <= 299

test "flags stay on the card, over their poles and off each other" (places: List<(Place, Bool)>) {
  level = Level { start: 0, end: 0, fast: 0, slow: 0 }
  across = svg.build_axis(Range { first: 0, last: 299 })
  labels = places.sorted().map(((build, is_machine)) => Label {
    shift: Shift {
      before: level,
      after: level,
      suspects: Range { first: build, last: build },
      change: 50_000,
    },
    details: "group 1",
    machine_label: if is_machine { "machine change: ".repeat(40) } else { none },
  })

  flags = arrange(labels, across)
  expect flags.size == labels.size
  for at, flag in flags {
    expect svg.left <= flag.left and flag.right <= svg.right + 0.001
    expect flag.left <= across.center(flag.label.shift.suspects) <= flag.right
    expect flags[..at].all(other => other.lane != flag.lane or flag.right < other.left)
  }
}
