// The few SVG shapes that the chart is made of.
import markup
import printf
import unicode
import unicode/wrapping
import ./letter_widths

pub table Color | hex: Literal {
  paper         | "#ffffff"
  ink           | "#1d2733"
  muted         | "#5d6b7a"
  faint         | "#a9b4c0"
  advanced      | "#2f6690"
  waiting       | "#f0b840"
  lost          | "#cf4453"
  won           | "#1b3a57"
  flow          | "#d9e5f0"
  skipped       | "#c9b6e8"
  came_back     | "#0a84e8"
  jumped        | "#7a4fbf"
  late          | "#12877a"
  highlight     | "#fdeff0"
  alarm         | "#8f1d2c"
}

pub table Font | size: F64 | weight: Int {
  title        | 26.0      | 700
  figure       | 22.0      | 700
  heading      | 18.0      | 700
  name         | 15.0      | 700
  body         | 15.0      | 400
  small        | 12.5      | 400
  small_bold   | 12.5      | 700
}

pub type Anchor = start | middle | end

// A stretch of the horizontal axis.
pub data Span { left: F64, width: F64 }

pub fn Span.ending_at(right: F64, width: F64) -> Span { Span { left: right - width, width } }

pub fn Span.right(self) -> F64 { @left + @width }

// The span of this width that begins where this one ends.
pub fn Span.followed_by(self, width: F64) -> Span { Span { left: @right(), width } }

// Shapes are painted in the order that they're added.
pub type Canvas { shapes: List<Html> = [] }

pub fn Canvas.new() -> Canvas { Canvas {} }

// If the box stands for a name from the log, its tooltip begins with that.
pub fn Canvas.box(
  edit self,
  span: Span,
  top: F64,
  height: F64,
  color: Color,
  tooltip: Str = "",
  name: Str = "",
) {
  if span.width <= 0.0 { return }
  @shapes.push("""
    <rect x="{number(span.left)}" y="{number(top)}" width="{number(span.width)}" height="{number(height)}" fill="{color.hex}">{title(tooltip, name)}</rect>
    """)
}

// An S-shaped ribbon from one span down to another.
pub fn Canvas.band(
  edit self,
  from: Span,
  top: F64,
  to: Span,
  bottom: F64,
  color: Color,
  tooltip: Str,
) {
  if from.width <= 0.0 { return }
  middle = (top + bottom) / 2.0
  outline = [
    "M{point(from.left, top)}",
    "C{point(from.left, middle)} {point(to.left, middle)} {point(to.left, bottom)}",
    "L{point(to.right(), bottom)}",
    "C{point(to.right(), middle)} {point(from.right(), middle)} {point(from.right(), top)}",
  ]
  @fill(outline, color, tooltip)
}

// Curves up from its base, and narrows to a tip.
pub fn Canvas.wedge(
  edit self,
  base: Span,
  bottom: F64,
  tip_x: F64,
  tip_y: F64,
  color: Color,
  tooltip: Str,
) {
  outline = [
    "M{point(base.left, bottom)}",
    "Q{point(base.left, tip_y)} {point(tip_x, tip_y)}",
    "Q{point(base.right(), tip_y)} {point(base.right(), bottom)}",
  ]
  @fill(outline, color, tooltip)
}

pub fn Canvas.left_arrow(edit self, span: Span, middle: F64, color: Color, tooltip: Str) {
  neck = span.left + 16.0
  outline = [
    "M{point(span.left, middle)}",
    "L{point(neck, middle - 8.0)} {point(neck, middle - 1.5)} {point(span.right(), middle - 1.5)}",
    "L{point(span.right(), middle + 1.5)} {point(neck, middle + 1.5)} {point(neck, middle + 8.0)}",
  ]
  @fill(outline, color, tooltip)
}

// The stroke keeps a shape for very few deals from vanishing.
fn Canvas.fill(edit self, outline: [Text], color: Color, tooltip: Str) {
  @shapes.push("""
    <path d="{outline.join(" ")} Z" fill="{color.hex}" stroke="{color.hex}" stroke-width="0.4">{title(tooltip)}</path>
    """)
}

pub fn Canvas.text(
  edit self,
  x: F64,
  baseline: F64,
  words: Str,
  font: Font,
  color: Color = :ink,
  anchor: Anchor = :start,
) {
  @shapes.push("""
    <text x="{number(x)}" y="{number(baseline)}" font-size="{number(font.size)}" font-weight="{font.weight}" fill="{color.hex}" text-anchor="{anchor.name}">{shown(words)}</text>
    """)
}

// An estimate on the wide side, since the viewer chooses the typeface.
pub fn Font.width_of(self, words: Str) -> F64 {
  F64(unicode.display_width(words)) * @column_width()
}

// A name from the log may be all capitals, or other letters that are wider than most.
fn Font.room_for(self, words: Str) -> F64 {
  max(@width_of(words), @size * letter_widths.total(words))
}

// Shortens the words, if they'd be wider than this.
pub fn Font.fit(self, words: Str, width: F64) -> Text {
  @cut(printf.replace_control_chars(words), width, "…")
}

fn Font.cut(self, words: Str, width: F64, ellipsis: Str) -> Text {
  var columns = @columns_in(width)
  loop {
    kept = unicode.truncate(words, columns, ellipsis)
    if columns == 1 or @room_for(kept) <= width { return kept }
    columns -= 1
  }
}

// Breaks the words into lines at their spaces, and inside any word that's wider than a line.
pub fn Font.wrap(self, words: Str, width: F64) -> List<Text> {
  lines = wrapping.at_spaces(words, width, word => @room_for(word))
  lines.flat_map(line => @pieces_of(line, width))
}

fn Font.pieces_of(self, word: Str, width: F64) -> List<Text> {
  head = @cut(word, width, ellipsis: "")
  if head.size == word.size or head.is_empty() { return [word] }
  end = head.bytes.find_last_where(byte => byte is '/' | '-').map(at => at + 1) else head.size
  first: List<Text> = [word[..end]]
  first + @pieces_of(word[end..], width)
}

fn Font.columns_in(self, width: F64) -> Int {
  (width / @column_width()).to_int_clamped(1, Int.max_value())
}

fn Font.column_width(self) -> F64 {
  @size * if @weight > 400 { 0.58 } else { 0.52 }
}

pub fn Canvas.document(self, width: F64, height: F64, description: Str) -> Text {
  lines: List<Html> = @shapes.map(shape => "{shape}\n")
  page: Html = """
    <svg xmlns="http://www.w3.org/2000/svg" width="{number(width)}" height="{number(height)}" viewBox="0 0 {number(width)} {number(height)}" font-family="Helvetica, Arial, sans-serif">
    <desc>{shown(description)}</desc>
    <rect width="100%" height="100%" fill="{Color.paper.hex}"></rect>
    {lines}</svg>

    """
  page.xml()
}

fn title(tooltip: Str, name: Str = "") -> Html {
  if tooltip.is_empty() {
    ""
  } else {
    "<title>{shown(name)}{mark_for(name)}{shown(tooltip)}</title>"
  }
}

// Makes the words safe to show, and keeps what's before an arrow at its tail.
fn shown(words: Str) -> Text {
  mark = mark_for(words)
  printf.replace_control_chars(words).replace(" → ", "{mark} → {mark}")
}

// A viewer lays out the arrows, digits and punctuation beside right-to-left text as part of that
// text, unless an invisible left-to-right mark comes between them.
fn mark_for(words: Str) -> Text {
  if words.chars.any(char => is_right_to_left(char)) { "\u{200e}" } else { "" }
}

// These are the blocks that Unicode sets aside for such alphabets, and their digits.
fn is_right_to_left(char: Char) -> Bool {
  Int(char) is 0x590..=0x8ff | 0xfb1d..=0xfdff | 0xfe70..=0xfefc | 0x10800..=0x10fff
    | 0x1e800..=0x1efff
}

fn point(x: F64, y: F64) -> Text { "{number(x)},{number(y)}" }

fn number(value: F64) -> Text { value.to_fixed(2).without_trailing_zeros() }
