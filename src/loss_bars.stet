// Draws expected losses as bars on one scale, each with its amount at its end.
import ./fonts { Font }
import ./svg { Canvas, Color, Span, Tooltip }
import ./wording

const amount_gap = 6.0

// The largest loss has a bar as wide as `reach`.
pub type LossBars { left: F64, reach: F64, largest: i128, currency: Text }

// The longest bar leaves room in the column for its amount.
pub fn LossBars.new(column: Span, largest: i128, currency: Str) -> LossBars {
  amount_width = Font.small_bold.usual_width(wording.money(largest, currency))
  reach = max(column.width - amount_width - amount_gap, 0.0)
  LossBars { left: column.left, reach, largest, currency }
}

// `subjects` say in the tooltip whose loss it is.
pub fn LossBars.draw(
  self,
  edit canvas: Canvas,
  loss: i128?,
  top: F64,
  color: Color,
  subjects: [Str],
) {
  share = if loss is some(cents) and cents > 0 { F64(cents) / F64(@largest) } else { 0.0 }
  bar = Span { left: @left, width: @reach * share }
  amount = wording.money(loss, @currency)
  canvas.box(bar, top, 14.0, color, Tooltip.about(subjects, amount))
  canvas.text(bar.right() + if share > 0.0 { amount_gap } else { 0.0 }, top + 11.5, amount, :small)
}
