// Draws one test's raw dots, noise bands and fitted steps.
import markup
import ./analysis { Analysis }
import ./axis { BuildAxis, TimeAxis }
import ./level { Level, Sample }
import ./segment { band_width }
import ./svg { px }
import ./times { LogTime }
import ./words

pub fn draw(analysis: Analysis, across: BuildAxis, top: F64, bottom: F64) -> Html {
  up = time_axis(analysis, top, bottom)
    else return svg.text(svg.width / 2.0, (top + bottom) / 2.0, "muted middle", "no results")

  var parts: List<Html> = [svg.build_grid(across, top, bottom), time_grid(across, up)]
  var lines = ""
  for each in analysis.levels {
    members = each.members(analysis.samples)
    for speed in each.speeds() {
      parts.push(svg.path("band", band(with_noise_of(speed, each, members), speed, across, up)))
      start = across.left_of(members[0].build)
      lines.add(
        "M{px(start)} {px(up.y(speed))}H{px(across.right_of(members[members.size - 1].build))}"
      )
    }
  }

  parts.append([dots(analysis, across, up), svg.path("level", lines)])
  parts.push(svg.path("level dashed", risers(analysis, across, up)))
  Html.join(parts)
}

// The axis fits the bands and the results near them, so that a wild one can't flatten the chart.
fn time_axis(analysis: Analysis, top: F64, bottom: F64) -> TimeAxis? {
  var shown = List<LogTime>()
  for each in analysis.levels {
    noise = each.members(analysis.samples).map(member => member.noise).max()
      else panic("a level has members")
    shown.append([each.fast - band_width * noise, each.slow + band_width * noise])
  }

  results = analysis.history.results.map(result => result.time)
  if shown.min() is some(low) and shown.max() is some(high) {
    reach = (high - low) / 3
    shown.append(results.filter(time => low - reach <= time <= high + reach))
  } else {
    shown = results
  }

  low = try shown.min()
  high = try shown.max()
  padding = max((high - low) / 12, 2_000)
  TimeAxis { low: low - padding, high: high + padding, top, bottom }
}

fn time_grid(across: BuildAxis, up: TimeAxis) -> Html {
  Html.join(up.ticks().map(time => {
    line = svg.path("grid", "M{px(across.left - 4.0)} {px(up.y(time))}H{px(across.right)}")
    Html.join([
      line,
      svg.text(across.left - 8.0, up.y(time) + 4.0, "muted end", words.round_ms(time)),
    ])
  }))
}

// Each speed of a test that flips has its own noise, which it keeps while the test is at the other.
fn with_noise_of(speed: LogTime, level: Level, members: [Sample]) -> List<Sample> {
  first = members.first_where(member => level.speed_nearest(member.time) == speed) else members[0]
  var noise = first.noise
  members.map(member => {
    if level.speed_nearest(member.time) == speed { noise = member.noise }
    Sample { ..member, noise }
  })
}

// Returns a rectangle for each stretch of members that have the same noise.
fn band(members: [Sample], speed: LogTime, across: BuildAxis, up: TimeAxis) -> Text {
  var outline = "", start = across.left_of(members[0].build)
  for stretch in members.chunks_by(member => member.noise) {
    end = across.right_of(stretch[stretch.size - 1].build)
    reach = band_width * stretch[0].noise
    outline.add(
      "M{px(start)} {px(up.y(speed + reach))}H{px(end)}V{px(up.y(speed - reach))}H{px(start)}Z"
    )
    start = end
  }

  outline
}

// Joins each level to the next, across the builds that are suspected.
fn risers(analysis: Analysis, across: BuildAxis, up: TimeAxis) -> Text {
  var outline = ""
  for shift in analysis.shifts {
    start = px(across.left_of(shift.suspects.first))
    end = px(across.left_of(shift.suspects.last))
    outline.add("M{start} {px(up.y(shift.before.fast))}L{end} {px(up.y(shift.after.fast))}")
    if shift.before.flips() or shift.after.flips() {
      outline.add("M{start} {px(up.y(shift.before.slow))}L{end} {px(up.y(shift.after.slow))}")
    }
  }

  outline
}

// Draws every result: as an arrow if it's off the scale, a ring if it's a stray, or else a dot.
fn dots(analysis: Analysis, across: BuildAxis, up: TimeAxis) -> Html {
  var plain = "", rings = "", arrows = List<Html>()
  is_stray = strays(analysis)
  for at, runs in analysis.history.results.chunks_by(result => result.build) {
    x = px(across.middle_of(runs[0].build))
    for run in runs {
      if run.time < up.low or run.time > up.high {
        tip = if run.time > up.high { "{px(up.top)}l4 7" } else { "{px(up.bottom)}l4 -7" }
        hint = "build {run.build}: {words.ms(run.time)} ms"
        arrows.push(
          "<path class='strays' pointer-events='all' d='M{x} {tip}h-8Z'><title>{hint}</title></path>"
        )
      } else if is_stray[at] {
        rings.add("M{x} {px(up.y(run.time) - 2.5)}a2.5 2.5 0 1 0 .1 0")
      } else {
        plain.add("M{x} {px(up.y(run.time))}h0")
      }
    }
  }

  dot_class = if analysis.history.results.size < 150 { "dots large" } else { "dots" }
  Html.join([svg.path(dot_class, plain), svg.path("strays", rings), Html.join(arrows)])
}

// Returns whether each sample is outside its band. With no levels, there's nothing to stray from.
fn strays(analysis: Analysis) -> List<Bool> {
  var is_stray = List.filled(analysis.samples.size, not analysis.levels.is_empty())
  for each in analysis.levels {
    for at in each.start..each.end { is_stray[at] = not each.holds(analysis.samples[at]) }
  }

  is_stray
}
