// Draws the pages and reads back what they show, for the tests.
import ./outcomes { report_of }
import ./pages { Page, draw }
import ./sheet { Build }

const letters = ascii_set_where(byte => byte.is_letter())

pub fn pages_of(
  results: Str,
  known_rows: Str? = none,
  machines: Str = "",
  since: Build? = none,
) -> List<Page> {
  draw(report_of(results, known_rows, machines, since))
}

pub fn source_of(name: Str, pages: [Page]) -> Text {
  pages.first_where(page => page.name == name)?.source else panic("there's no such page")
}

// Returns every label on a series of pages, from the first page to the last.
pub fn labels_of(series: Str, pages: [Page]) -> List<Text> {
  pages
    .filter(page => page.name.starts_with(series))
    .sorted_by(page => page.name[..])
    .flat_map(page => page.source.split('>').filter_map(part => {
      (label, tag) = part.cut('<')
      if tag == "/text" or tag == "/tspan" { "{label}" } else { none }
    }))
}

// Returns each test's card, in order.
pub fn charts_of(pages: [Page]) -> List<Text> {
  pages
    .filter(page => page.name.starts_with("tests"))
    .flat_map(page => page.source.split_text("class='card'").list()[1..].map(card => "{card}"))
}

pub fn number_in(text: Str?) -> F64 { text?.to_float() else panic("that's not a number") }

// Returns the height at which a label is drawn, within its card.
pub fn height_of(label_start: Str, source: Str) -> F64 {
  tag = source.cut_text("'>{label_start}").0.cut_last('<').1 else panic("a label has a tag")
  tag.cut_text("y='").1?.cut('\'').0.to_float() else panic("a label has a height")
}

// Returns the heights of each band's rectangles, in pixels.
pub fn band_heights(source: Str) -> List<List<F64>> {
  plot = source.cut_text("class='card'").1 else panic("there's a card")
  plot.split_text("class='band' d='").list()[1..].map(rest => {
    rest.cut('\'').0.split('M').list()[1..].map(box => {
      top = box.cut(' ').1?.cut('H').0.to_float() else panic("a box starts at its top")
      bottom = box.cut('V').1?.cut('H').0.to_float() else panic("a box goes down to its bottom")
      bottom - top
    })
  })
}

// Returns the places that a card's paths of one class move or draw to, apart from relative ones.
pub fn points_of(class: Str, card: Str) -> List<(F64, F64)> {
  var points = List<(F64, F64)>(), x = 0.0, y = 0.0
  for rest in card.split_text("<path class='{class}'").list()[1..] {
    outline = rest.cut_text(" d='").1?.cut('\'').0 else panic("a path has an outline")
    operands = outline.split_in(letters).list()
    for at, command in outline.bytes.filter(byte => letters.has(byte)) {
      if command is not 'M' | 'L' | 'H' | 'V' { continue }
      (first, second) = operands[at + 1].cut(' ')
      if command == 'V' { y = number_in(first) } else { x = number_in(first) }
      if second is not none { y = number_in(second) }
      points.push((x, y))
    }
  }

  points
}

// Returns the center of each dot and ring, and the tip of each arrow. A ring is drawn from its top.
pub fn results_on(chart: Str) -> List<(F64, F64)> {
  card = chart.replace("class='strays' d=", "class='rings' d=")
  ["dots", "dots large", "strays"].flat_map(class => points_of(class, card))
    + points_of("rings", card).map(((x, top)) => (x, top + 2.5))
}

// Returns the left and right edges of a card's boxes of one class.
pub fn edges_of(class: Str, card: Str) -> List<(F64, F64)> {
  card.split_text("<rect class='{class}' x='").list()[1..].map(rest => {
    left = number_in(rest.cut('\'').0)
    (left, left + number_in(rest.cut_text("width='").1?.cut('\'').0))
  })
}
