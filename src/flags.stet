// Labels each shift with a flag, whose pole stands on its suspect builds.
import markup
import ./axis { BuildAxis }
import ./marks { Marks }
import ./shift { Shift }
import ./svg { px }
import ./tags
import ./words

pub const lane_height = 24.0

const padding = 7.0

// `details` follows the change and its suspects. A `machine_label` has to stay visible.
pub data Label { shift: Shift, details: Text, machine_label: Text?, marks: Marks = Marks {} }

// Lane 0 is the one just above the plot. A flag fills its lanes from `lane` up to `end_lane`.
pub data Flag { label: Label, left: F64, right: F64, lane: Size, end_lane: Size }

fn Label.headline(self) -> Text {
  "{words.change(@shift.change)} in {words.builds(@shift.suspects)}"
}

fn Label.short_machine_label(self) -> Text { svg.shorten(@machine_label else "", 360.0) }

// Returns the width and the number of lines. The marks have their own if one would be too wide.
fn Label.size(self) -> (F64, Size) {
  (plain, marked) = (@unmarked_width(), tags.width(@marks))
  if marked == 0.0 { return (plain, 1) }
  if plain + padding + marked <= svg.right - svg.left { return (plain + padding + marked, 1) }
  (max(plain, marked + 2.0 * padding), 2)
}

fn Label.unmarked_width(self) -> F64 {
  // Bold type is wider.
  headline = 1.07 * svg.text_width(@headline())
  machine = if @machine_label is none {
    0.0
  } else {
    padding + svg.text_width(@short_machine_label())
  }

  headline + svg.text_width(@details) + machine + 3.0 * padding
}

pub fn Label.color(self) -> Str { svg.color(@shift.change, @machine_label is not none) }

// Puts each flag in the lowest lane that has room. Flags fly to the right, so starting from the
// right keeps most poles clear of the flags below. The labels are in order of build.
pub fn arrange(labels: [Label], across: BuildAxis) -> List<Flag> {
  var flags = List<Flag>(), free_up_to = List<F64>()
  for label in reverse labels {
    (width, lines) = label.size()
    left = min(across.center(label.shift.suspects) - padding, svg.right - width)
    right = left + width
    var lane = 0
    while free_up_to[lane..].first_items(lines).any(edge => right + 4.0 > edge) { lane += 1 }
    free_up_to.grow_to(lane + lines, left)
    for edit edge in free_up_to[lane..lane + lines] { edge = left }
    flags.push(Flag { label, left, right, lane, end_lane: lane + lines })
  }

  flags
}

fn Flag.top(self, plot_top: F64) -> F64 { plot_top - F64(@end_lane) * lane_height - 2.0 }

fn Flag.height(self) -> F64 { F64(@end_lane - @lane) * lane_height - 4.0 }

// Shades the suspect builds, and draws the pole.
pub fn Flag.draw_range(self, across: BuildAxis, plot_top: F64, plot_bottom: F64) -> Html {
  suspects = @label.shift.suspects
  x = across.center(suspects)
  reach = max(across.right_of(suspects.last) - x, 1.5)
  wash = svg.box("wash", x - reach, plot_top, x + reach, plot_bottom)
  pole = svg.path(
    "line",
    "M{px(x)} {px(@top(plot_top) + @height())}V{px(plot_top)}m{px(-reach)} 0h{px(2.0 * reach)}",
  )
  "<g class='{@label.color()}'>{wash}{pole}</g>"
}

pub fn Flag.draw_label(self, plot_top: F64) -> Html {
  top = @top(plot_top)
  var hint = words.from_and_to(@label.shift), machine: Html = ""
  if @label.machine_label is some(whole) {
    hint.add(", {whole}")
    machine = "<tspan class='ink' dx='{px(padding)}'>{@label.short_machine_label()}</tspan>"
  }

  bottom = top + @height()
  tint: Html = if @label.marks.is_new { svg.box("wash", @left, top, @right, bottom) } else { "" }
  tag = tags.draw(@label.marks, @right - padding, bottom - 6.0)
  """
    <g class='{@label.color()}'><title>{hint}</title>
    <rect class='flag' x='{px(@left)}' y='{px(top)}' width='{px(@right - @left)}' height='{@height()}' rx='4'/>{tint}
    <text x='{px(@left + padding)}' y='{px(top + 14.0)}'><tspan class='ink strong'>{@label.headline()}</tspan><tspan class='muted' dx='{px(padding)}'>{@label.details}</tspan>{machine}</text>{tag}
    </g>
    """
}
