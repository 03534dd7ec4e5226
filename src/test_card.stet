// Draws one test's card: its name and its plot.
import markup
import ./analysis { Analysis }
import ./axis { BuildAxis }
import ./plot
import ./report { Report }
import ./svg { Card }
import ./words

const plot_height = 150.0

pub fn draw(report: Report, rank: Size, across: BuildAxis) -> Card {
  analysis = report.tests[rank]
  top = 44.0
  bottom = top + plot_height
  parts = [heading(analysis, rank), plot.draw(analysis, across, top, bottom)]
  Card { height: bottom + 32.0, contents: Html.join(parts) }
}

fn heading(analysis: Analysis, rank: Size) -> Html {
  name = analysis.history.name
  title = svg.text(svg.left, 27.0, "name", "{rank + 1}. {svg.shorten(name, 480.0)}")
  "<g id='test-{rank + 1}'><title>{name}</title>{title}</g>{svg.text(svg.right, 27.0, "muted end", status(analysis))}"
}

fn status(analysis: Analysis) -> Text {
  latest = analysis.levels.last() else return "too few steady results to judge"
  state = if latest.flips() { "flips between two speeds," } else { "steady at" }
  "{if analysis.shifts.is_empty() { "" } else { "now " }}{state} {words.speeds(latest)} ms"
}
