// Says whether a slowdown is known, has recovered, or is new.
import ./analysis { Analysis }
import ./known
import ./pattern
import ./shift { Range, Shift }
import ./times { LogTime, log_of, value_of }

pub data Marks {
  notes: List<Text> = [],  // The slowdown is known if there are any.
  recovery: Range? = none,
  is_new: Bool = false,
}

// Each logarithm is rounded, which mustn't keep a test that's exactly at its limit from recovering.
const rounding = 5

pub fn of(analysis: Analysis, found: Shift, rows: [known.Row]) -> Marks {
  claim if found.change <= 0 { result == Marks {} }
  claim result.is_new == is_new(analysis, found, rows)

  // No slowdown goes by in silence, and none that's been explained raises the alarm.
  claim if found.change > 0 {
    result.is_new
      != (result.notes.size > 0
        or result.recovery is not none
        or has_machine_label(analysis, found))
  }

  // No note and no recovery comes from nowhere, or from before the slowdown.
  claim if rows.is_empty() { result.notes.is_empty() }
  claim if result.recovery is some(builds) { builds.first > found.suspects.last }
  claim if found.change > 0 {
    result.notes == notes_on(analysis, found, rows)
      and result.recovery == recovery_of(analysis, found)
  }

  if found.change <= 0 { return Marks {} }
  notes = notes_on(analysis, found, rows)
  recovery = recovery_of(analysis, found)
  is_labeled = not analysis.coinciding(found).is_empty()
  Marks { notes, recovery, is_new: not is_labeled and notes.is_empty() and recovery is none }
}

// It's a slowdown that has no machine label, isn't known and hasn't recovered.
pub spec fn is_new(analysis: Analysis, found: Shift, rows: [known.Row]) -> Bool {
  found.change > 0
    and not has_machine_label(analysis, found)
    and (every row in rows { not is_about(row, analysis, found) })
    and every at in 0..analysis.shifts.size { not recovers_at(analysis, found, at) }
}

spec fn has_machine_label(analysis: Analysis, found: Shift) -> Bool {
  any change in analysis.machine_changes {
    found.suspects.first <= change.build <= found.suspects.last
  }
}

// The row shares a build with the suspect range, and its pattern matches the test.
pub spec fn is_about(row: known.Row, analysis: Analysis, found: Shift) -> Bool {
  max(row.builds.first, found.suspects.first) <= min(row.builds.last, found.suspects.last)
    and pattern.matches(row.tests, analysis.history.name)
}

// Only later shifts count toward a recovery, and none that has a machine label.
spec fn counts(analysis: Analysis, found: Shift, other: Shift) -> Bool {
  other.suspects.first > found.suspects.last and not has_machine_label(analysis, other)
}

// What's left of a slowdown after the first `count` of its test's shifts.
spec fn left_after(analysis: Analysis, found: Shift, count: Int) -> Int {
  found.change + analysis.shifts[..count].sum(other => {
    if counts(analysis, found, other) { other.change } else { 0 }
  })
}

spec fn recovers_at(analysis: Analysis, found: Shift, at: Int) -> Bool {
  counts(analysis, found, analysis.shifts[at])
    and left_after(analysis, found, at + 1) <= allowance(found.change)
}

fn notes_on(analysis: Analysis, found: Shift, rows: [known.Row]) -> List<Text> {
  claim every row in rows {
    if is_about(row, analysis, found) { result.has(row.note) }
  }

  claim every note in result {
    any row in rows { row.note == note and is_about(row, analysis, found) }
  }

  var notes = List<Text>()
  for row in rows {
    if row.covers(analysis.history.name, found.suspects) { notes.push_unique(row.note) }
  }

  notes
}

// Returns the suspects of the first shift that undoes enough of a slowdown.
fn recovery_of(analysis: Analysis, found: Shift) -> Range? {
  claim (result is none)
    == every at in 0..analysis.shifts.size { not recovers_at(analysis, found, at) }
  claim if result is some(suspects) {
    any at, other in analysis.shifts {
      other.suspects == suspects
        and recovers_at(analysis, found, at)
        and every earlier in 0..at { not recovers_at(analysis, found, earlier) }
    }
  }

  allowed = allowance(found.change)
  var left = found.change
  for at, other in analysis.shifts {
    invariant left == left_after(analysis, found, at)
    invariant every earlier in 0..at { not recovers_at(analysis, found, earlier) }

    if other.suspects.first <= found.suspects.last { continue }

    // A faster machine mends no code.
    if not analysis.coinciding(other).is_empty() { continue }
    left += other.change
    if left <= allowed { return other.suspects }
  }

  none
}

// Returns how much of a slowdown may be left: 2%, or a fifth of its percentage if that's less.
fn allowance(slowdown: LogTime) -> LogTime {
  // The two limits meet at 10%, and a huge slowdown's ratio wouldn't fit in a float.
  ratio = value_of(min(slowdown, log_of(1.1)))
  log_of(1.0 + (ratio - 1.0) / 5.0) + rounding
}
