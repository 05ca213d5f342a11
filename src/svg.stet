// The few SVG shapes that the chart is made of.
import markup
import ./fonts { Font }
import ./text_direction { mark_for, shown }

pub table Color | hex: Literal {
  paper         | "#ffffff"
  ink           | "#1d2733"
  muted         | "#5d6b7a"
  faint         | "#a9b4c0"
  advanced      | "#2f6690"
  waiting       | "#f0b840"
  lost          | "#cf4453"
  won           | "#1b3a57"
  flow          | "#d9e5f0"
  skipped       | "#c9b6e8"
  came_back     | "#0a84e8"
  jumped        | "#7a4fbf"
  late          | "#12877a"
  highlight     | "#fdeff0"
  alarm         | "#8f1d2c"
}

pub type Anchor = start | middle | end

// A stretch of the horizontal axis.
pub data Span { left: F64, width: F64 }

pub fn Span.ending_at(right: F64, width: F64) -> Span { Span { left: right - width, width } }

pub fn Span.right(self) -> F64 { @left + @width }

// The span of this width that begins where this one ends.
pub fn Span.followed_by(self, width: F64) -> Span { Span { left: @right(), width } }

// Its text is safe to show.
pub type Tooltip { text: Text }

pub fn Tooltip.new(words: Str) -> Tooltip { Tooltip { text: shown(words) } }

// Such as "Dana, Q2 2026: $500". A subject may be a name from the log, in any alphabet.
pub fn Tooltip.about(subjects: [Str], figure: Str) -> Tooltip {
  names = subjects.map(subject => shown(subject) + mark_for(subject))
  Tooltip { text: names.join(", ") + shown(": {figure}") }
}

// Shapes are painted in the order that they're added.
pub type Canvas { shapes: List<Html> = [] }

pub fn Canvas.new() -> Canvas { Canvas {} }

pub fn Canvas.box(
  edit self,
  span: Span,
  top: F64,
  height: F64,
  color: Color,
  tooltip: Tooltip? = none,
) {
  if span.width <= 0.0 { return }
  @shapes.push("""
    <rect x="{number(span.left)}" y="{number(top)}" width="{number(span.width)}" height="{number(height)}" fill="{color.hex}">{title(tooltip)}</rect>
    """)
}

// An S-shaped ribbon from one span down to another.
pub fn Canvas.band(
  edit self,
  from: Span,
  top: F64,
  to: Span,
  bottom: F64,
  color: Color,
  tooltip: Tooltip,
) {
  if from.width <= 0.0 { return }
  middle = (top + bottom) / 2.0
  outline = [
    "M{point(from.left, top)}",
    "C{point(from.left, middle)} {point(to.left, middle)} {point(to.left, bottom)}",
    "L{point(to.right(), bottom)}",
    "C{point(to.right(), middle)} {point(from.right(), middle)} {point(from.right(), top)}",
  ]
  @fill(outline, color, tooltip)
}

// Curves up from its base, and narrows to a tip.
pub fn Canvas.wedge(
  edit self,
  base: Span,
  bottom: F64,
  tip_x: F64,
  tip_y: F64,
  color: Color,
  tooltip: Tooltip,
) {
  outline = [
    "M{point(base.left, bottom)}",
    "Q{point(base.left, tip_y)} {point(tip_x, tip_y)}",
    "Q{point(base.right(), tip_y)} {point(base.right(), bottom)}",
  ]
  @fill(outline, color, tooltip)
}

pub fn Canvas.left_arrow(edit self, span: Span, middle: F64, color: Color, tooltip: Tooltip) {
  neck = span.left + 16.0
  outline = [
    "M{point(span.left, middle)}",
    "L{point(neck, middle - 8.0)} {point(neck, middle - 1.5)} {point(span.right(), middle - 1.5)}",
    "L{point(span.right(), middle + 1.5)} {point(neck, middle + 1.5)} {point(neck, middle + 8.0)}",
  ]
  @fill(outline, color, tooltip)
}

// The stroke keeps a shape for very few deals from vanishing.
fn Canvas.fill(edit self, outline: [Text], color: Color, tooltip: Tooltip) {
  @shapes.push("""
    <path d="{outline.join(" ")} Z" fill="{color.hex}" stroke="{color.hex}" stroke-width="0.4">{title(tooltip)}</path>
    """)
}

pub fn Canvas.text(
  edit self,
  x: F64,
  baseline: F64,
  words: Str,
  font: Font,
  color: Color = :ink,
  anchor: Anchor = :start,
) {
  @shapes.push("""
    <text x="{number(x)}" y="{number(baseline)}" font-size="{number(font.size)}" font-weight="{font.weight}" fill="{color.hex}" text-anchor="{anchor.name}">{shown(words)}</text>
    """)
}

pub fn Canvas.document(self, width: F64, height: F64, description: Str) -> Text {
  lines: List<Html> = @shapes.map(shape => "{shape}\n")
  page: Html = """
    <svg xmlns="http://www.w3.org/2000/svg" width="{number(width)}" height="{number(height)}" viewBox="0 0 {number(width)} {number(height)}" font-family="Helvetica, Arial, sans-serif">
    <desc>{shown(description)}</desc>
    <rect width="100%" height="100%" fill="{Color.paper.hex}"></rect>
    {lines}</svg>

    """
  page.xml()
}

fn title(tooltip: Tooltip?) -> Html {
  if tooltip is some(given) { "<title>{given.text}</title>" } else { "" }
}

fn point(x: F64, y: F64) -> Text { "{number(x)},{number(y)}" }

fn number(value: F64) -> Text { value.to_fixed(2).without_trailing_zeros() }
