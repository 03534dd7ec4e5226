// What all the pages are made of.
import markup
import unicode
import ./axis { BuildAxis }
import ./shift { Range }

pub const width = 1200.0

// The edges of what's inside a card.
pub const left = 40.0
pub const right = 1160.0

const header_height = 92.0
const card_gap = 14.0
const style: Html = embed "style.svg"

// A white panel. Its contents are measured from its top.
pub data Card { height: F64, contents: Html }

// Whole tenths of a pixel are fine enough.
pub fn px(position: F64) -> Text { position.to_fixed(1) }

pub fn text(x: F64, y: F64, class: Str, words: Str) -> Html {
  "<text x='{px(x)}' y='{px(y)}' class='{class}'>{words}</text>"
}

pub fn path(class: Str, outline: Str) -> Html { "<path class='{class}' d='{outline}'/>" }

pub fn box(class: Str, x: F64, top: F64, end_x: F64, bottom: F64) -> Html {
  "<rect class='{class}' x='{px(x)}' y='{px(top)}' width='{px(end_x - x)}' height='{px(bottom - top)}'/>"
}

// Returns the class that colors a shift.
pub fn color(change: Int, is_machine_change: Bool) -> Str {
  if is_machine_change { "machine" } else if change > 0 { "slower" } else { "faster" }
}

// A generous guess at the width of text at the usual size, since the viewer chooses the font.
pub fn text_width(words: Str) -> F64 {
  var total = 0.0
  for char in words.chars {
    total += match char {
      ' ' | '.' | ',' | ':' | ';' | '/' | '-' | 'f' | 'i' | 'j' | 'l' | 'r' | 't' => 3.9
      'm' | 'w' | 'M' | 'W' | '%' | '@' | '…' => 11.0
      'A'..='Z' => 8.7
      else => 6.7 * F64(unicode.char_width(char))
    }
  }

  total
}

// Cuts the middle out of text that's too wide, since long names tend to differ at their ends.
pub fn shorten(words: Str, room: F64) -> Text {
  if text_width(words) <= room { return words }
  var columns = min(unicode.display_width(words), room.to_int_clamped(0, 1_000)) / 2
  loop {
    short = unicode.truncate(words, columns) + unicode.truncate_start(words, columns, "")
    if columns == 0 or text_width(short) <= room { return short }
    columns -= 1
  }
}

// Leaves room on the left for the other axis's labels.
pub fn build_axis(builds: Range) -> BuildAxis { BuildAxis { builds, left: left + 56.0, right } }

pub fn build_grid(axis: BuildAxis, top: F64, bottom: F64) -> Html {
  Html.join(axis.ticks().map(build => {
    x = axis.middle_of(build)
    half = text_width("{build}") / 2.0
    label = text(min(x, right + 12.0 - half), bottom + 17.0, "muted middle", "{build}")
    Html.join([path("grid", "M{px(x)} {px(top)}V{px(bottom + 4.0)}"), label])
  }))
}

// Returns a whole file, with the cards stacked under a header. `extras` goes in the header.
pub fn page(title: Str, subtitle: Str, extras: Html, cards: [Card]) -> Text {
  var stack = List<Html>(), y = header_height
  for card in cards {
    stack.push("""
      <g transform='translate(0 {px(y)})'>
      <rect class='card' x='20' width='{px(width - 40.0)}' height='{px(card.height)}' rx='6'/>
      {card.contents}
      </g>

      """)
    y += card.height + card_gap
  }

  size = "0 0 {px(width)} {px(y + 6.0)}"
  whole: Html = """
    <svg xmlns='http://www.w3.org/2000/svg' width='{px(width)}' height='{px(y + 6.0)}' viewBox='{size}'>
    <title>{title}</title>
    {style}{box("paper", 0.0, 0.0, width, y + 6.0)}
    {text(24.0, 42.0, "heading", title)}{text(24.0, 70.0, "muted", subtitle)}{extras}
    {stack}</svg>

    """
  whole.xml()
}

expect shorten("linux/json-parse", 200.0) == "linux/json-parse"
expect shorten("linux/json-parse/large-arrays", 100.0) == "linux/j…e-arrays"
