// Draws one test's raw dots, noise bands and fitted steps.
import markup
import ./analysis { Analysis }
import ./axis { BuildAxis, TimeAxis }
import ./history { Point }
import ./level { Level, Sample }
import ./segment { band_width }
import ./shift { Range }
import ./svg { px }
import ./times { LogTime }
import ./words

// The part of a level that's on the chart, at one of its speeds.
data Strip { speed: LogTime, left: F64, right: F64, members: List<Sample> }

pub fn draw(analysis: Analysis, across: BuildAxis, top: F64, bottom: F64) -> Html {
  all_results = analysis.history.results
  results = all_results[all_results.partition_point(each => each.build < across.builds.first)..]
  levels = analysis.levels.filter_map(each => strips_of(each, analysis.samples, across))
  up = time_axis(levels, results, top, bottom)
    else return svg.text(svg.width / 2.0, (top + bottom) / 2.0, "muted middle", "no results")

  var parts: List<Html> = [svg.build_grid(across, top, bottom), time_grid(across, up)]
  var lines = ""
  for strips in levels {
    for strip in strips {
      parts.push(svg.path("band", band(strip, across, up)))
      lines.add("M{px(strip.left)} {px(up.y(strip.speed))}H{px(strip.right)}")
    }
  }

  parts.append([dots(results, strays(analysis, across), across, up), svg.path("level", lines)])
  parts.push(svg.path("level dashed", risers(analysis, across, up)))
  Html.join(parts)
}

// Returns a strip for each speed, fastest first, or none if the level ends before the chart.
fn strips_of(level: Level, samples: [Sample], across: BuildAxis) -> List<Strip>? {
  members = level.members(samples)
  first_shown = try members.find_where(member => across.builds.has(member.build))
  builds = Range { first: members[0].build, last: members[members.size - 1].build }
  level.speeds().map(speed => Strip {
    speed,
    left: across.start_of(builds),
    right: across.right_of(builds.last),
    members: with_noise_of(speed, level, members)[first_shown..],
  })
}

// The axis fits the bands and the results near them, so that a wild one can't flatten the chart.
fn time_axis(levels: [List<Strip>], results: [Point], top: F64, bottom: F64) -> TimeAxis? {
  var shown = List<LogTime>()
  for strips in levels {
    noise = strips.flat_map(strip => strip.members.map(member => member.noise)).max()
      else panic("a strip has members")
    for strip in strips {
      shown.append([strip.speed - band_width * noise, strip.speed + band_width * noise])
    }
  }

  measured = results.map(result => result.time)
  if shown.min() is some(low) and shown.max() is some(high) {
    reach = (high - low) / 3
    shown.append(measured.filter(time => low - reach <= time <= high + reach))
  } else {
    shown = measured
  }

  low = try shown.min()
  high = try shown.max()
  padding = max((high - low) / 12, 2_000)
  TimeAxis { low: low - padding, high: high + padding, top, bottom }
}

fn time_grid(across: BuildAxis, up: TimeAxis) -> Html {
  Html.join(up.ticks().map(time => {
    line = svg.path("grid", "M{px(across.left - 4.0)} {px(up.y(time))}H{px(across.right)}")
    Html.join([
      line,
      svg.text(across.left - 8.0, up.y(time) + 4.0, "muted end", words.round_ms(time)),
    ])
  }))
}

// Each speed of a test that flips has its own noise, which it keeps while the test is at the other.
fn with_noise_of(speed: LogTime, level: Level, members: [Sample]) -> List<Sample> {
  first = members.first_where(member => level.speed_nearest(member.time) == speed) else members[0]
  var noise = first.noise
  members.map(member => {
    if level.speed_nearest(member.time) == speed { noise = member.noise }
    Sample { ..member, noise }
  })
}

// Returns a rectangle for each stretch of members that have the same noise.
fn band(strip: Strip, across: BuildAxis, up: TimeAxis) -> Text {
  var outline = "", start = strip.left
  for stretch in strip.members.chunks_by(member => member.noise) {
    end = across.right_of(stretch[stretch.size - 1].build)
    reach = band_width * stretch[0].noise
    (top, bottom) = (up.y(strip.speed + reach), up.y(strip.speed - reach))
    outline.add("M{px(start)} {px(top)}H{px(end)}V{px(bottom)}H{px(start)}Z")
    start = end
  }

  outline
}

// Joins each level to the next, across the builds that are suspected.
fn risers(analysis: Analysis, across: BuildAxis, up: TimeAxis) -> Text {
  var outline = ""
  for shift in analysis.shifts {
    outline.add(riser(shift.suspects, shift.before.fast, shift.after.fast, across, up))
    if shift.before.flips() or shift.after.flips() {
      outline.add(riser(shift.suspects, shift.before.slow, shift.after.slow, across, up))
    }
  }

  outline
}

fn riser(
  suspects: Range,
  before: LogTime,
  after: LogTime,
  across: BuildAxis,
  up: TimeAxis,
) -> Text {
  // A level that ends before the chart may be off the scale, and then the step starts at the edge.
  start = "{px(across.start_of(suspects))} {px(up.y(before.clamp(up.low, up.high)))}"
  "M{start}L{px(across.left_of(suspects.last))} {px(up.y(after))}"
}

// Draws every result: as an arrow if it's off the scale, a ring if it's a stray, or else a dot.
fn dots(results: [Point], is_stray: [Bool], across: BuildAxis, up: TimeAxis) -> Html {
  var plain = "", rings = "", arrows = List<Html>()
  for at, runs in results.chunks_by(result => result.build) {
    x = px(across.middle_of(runs[0].build))
    for run in runs {
      if run.time < up.low or run.time > up.high {
        tip = if run.time > up.high { "{px(up.top)}l4 7" } else { "{px(up.bottom)}l4 -7" }
        hint = "build {run.build}: {words.ms(run.time)} ms"
        arrows.push(
          "<path class='strays' pointer-events='all' d='M{x} {tip}h-8Z'><title>{hint}</title></path>"
        )
      } else if is_stray[at] {
        rings.add("M{x} {px(up.y(run.time) - 2.5)}a2.5 2.5 0 1 0 .1 0")
      } else {
        plain.add("M{x} {px(up.y(run.time))}h0")
      }
    }
  }

  dot_class = if results.size < 150 { "dots large" } else { "dots" }
  Html.join([svg.path(dot_class, plain), svg.path("strays", rings), Html.join(arrows)])
}

// Returns whether each sample on the chart is outside its band. With no levels, there's nothing to
// stray from.
fn strays(analysis: Analysis, across: BuildAxis) -> List<Bool> {
  var is_stray = List.filled(analysis.samples.size, not analysis.levels.is_empty())
  for each in analysis.levels {
    for at in each.start..each.end { is_stray[at] = not each.holds(analysis.samples[at]) }
  }

  is_stray.split_off(analysis.samples.partition_point(each => each.build < across.builds.first))
}
