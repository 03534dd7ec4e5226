// The report as plain text.
import printf
import ./analysis { Analysis }
import ./words

pub fn text(analyses: [Analysis]) -> Text {
  var text = ""
  for each in analyses {
    name = printf.replace_control_chars(each.history.name)
    for shift in each.shifts {
      change = words.change(shift.change).pad_start(8)
      text.add("{change}  {name}, {words.builds(shift.suspects)}, {words.from_and_to(shift)}")
      if words.flip_change(shift) is some(note) { text.add(", {note}") }
      if words.machine_label(each.coinciding(shift)) is some(label) {
        text.add(", {printf.replace_control_chars(label)}")
      }

      text.add("\n")
    }
  }

  text
}
