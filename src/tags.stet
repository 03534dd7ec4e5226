// Draws a slowdown's marks, in the same way on its chart's flag and on its row in the overview.
import markup
import printf
import ./marks { Marks }
import ./svg
import ./words

const badge_width = 38.0
const notes_width = 300.0

// Only the notes are shortened, so that no mark is lost.
fn short_text(given: Marks) -> Text {
  if given.notes.is_empty() { return words.marks(given).join(", ") }
  notes = svg.shorten(printf.replace_control_chars(given.notes.join("; ")), notes_width)
  words.marks(Marks { ..given, notes: [notes] }).join(", ")
}

// It's 0 if there are no marks.
pub fn width(given: Marks) -> F64 {
  if given.is_new { return badge_width }

  // The usual guess is too narrow for the capitals of other alphabets.
  shown = short_text(given)
  svg.text_width(shown) + 3.0 * F64(shown.char_list().count(char => Int(char) > 127))
}

// The marks end at `right`, so that a wider font can't push them off the page.
pub fn draw(given: Marks, right: F64, y: F64) -> Html {
  if given == Marks {} { return "" }
  if given.is_new {
    badge = svg.box("ink slower", right - badge_width, y - 11.0, right, y + 3.0)
    return Html.join([
      badge,
      svg.text(right - badge_width / 2.0, y, "paper strong middle", short_text(given)),
    ])
  }

  "<g><title>{words.marks(given).join(", ")}</title>{svg.text(right, y, "end", short_text(given))}</g>"
}
