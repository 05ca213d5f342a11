// Draws the groups at the arrow's step, under the funnels. Each has a line for either period.
import ./comparison { Comparison }
import ./fonts { Font }
import ./funnel { Tally }
import ./groups { Breakdown }
import ./layout { margin, page_width }
import ./loss_bars { LossBars }
import ./revenue
import ./svg { Canvas, Color, Span }
import ./wording

const max_named_groups = 8

const full_width = Span { left: margin, width: page_width - 2.0 * margin }
const name_width = 400.0
const period_left = 450.0
const loss_left = 1120.0
const loss_width = page_width - margin - loss_left
const row_pitch = 48.0

// Each column of figures has a heading and a right edge.
const columns: [(Str, F64); 5] = [
  ("In", 710.0),
  ("Advanced", 800.0),
  ("Lost", 885.0),
  ("Waiting", 975.0),
  ("Conversion", 1080.0),
]

data Row { name: Text, earlier: Tally, later: Tally }

fn rows_at(stage: Size, breakdown: Breakdown) -> List<Row> {
  all = breakdown.stages[stage]
  named = all.first_items(max_named_groups)
  var rows = named.map(group => {
    Row { name: breakdown.name_of(group), earlier: group.earlier, later: group.later }
  })

  others = all[named.size..]
  if not others.is_empty() {
    rows.push(Row {
      name: wording.counted(others.size, "other"),
      earlier: Tally.sum_of(others.map(group => group.earlier)),
      later: Tally.sum_of(others.map(group => group.later)),
    })
  }

  rows
}

// Returns where the panel ends, which is `top` if there's none.
pub fn draw(edit canvas: Canvas, comparison: Comparison, top: F64, currency: Str) -> F64 {
  breakdown = comparison.breakdown else return top
  stage = comparison.worst_stage() else return top
  draw_headings(edit canvas, wording.step_by(comparison, stage, breakdown.grouping.column), top)

  rows = rows_at(stage, breakdown)
  chance = comparison.chances[stage]
  most_lost = rows.map(row => max(row.earlier.lost_cents, row.later.lost_cents)).max() else 0
  largest = revenue.expected_loss(most_lost, chance) else panic("the arrow's step has a chance")
  bars = LossBars(Span { left: loss_left, width: loss_width }, largest, currency)

  var row_top = top + 102.0
  for row in rows {
    canvas.text(margin, row_top + 21.0, Font.name.fit(row.name, name_width), :name)
    lines: [(Text, Tally, Color); 2] = [
      (comparison.terms.earlier.label(), row.earlier, :faint),
      (comparison.terms.later.label(), row.later, :lost),
    ]
    for line, (period, tally, color) in lines {
      line_top = row_top + 17.0 * F64(line)
      draw_figures(edit canvas, period, tally, line_top + 11.5)

      loss = revenue.expected_loss(tally.lost_cents, chance)
      bars.draw(edit canvas, loss, line_top, color, [row.name, period])
    }

    canvas.box(full_width, row_top + 39.0, 1.0, :flow)
    row_top += row_pitch
  }

  row_top - 8.0
}

fn draw_headings(edit canvas: Canvas, title: Str, top: F64) {
  canvas.text(margin, top + 62.0, Font.heading.fit(title, full_width.width), :heading)
  canvas.box(full_width, top + 70.0, 1.0, :faint)

  baseline = top + 90.0
  canvas.text(period_left, baseline, "Opened", :small_bold, :muted)
  for (heading, right) in columns {
    canvas.text(right, baseline, heading, :small_bold, :muted, :end)
  }

  canvas.text(loss_left, baseline, "Expected loss", :small_bold, :muted)
}

fn draw_figures(edit canvas: Canvas, period: Str, tally: Tally, baseline: F64) {
  canvas.text(period_left, baseline, period, :small, :muted)
  var figures =
    [tally.total(), tally.advanced, tally.lost, tally.waiting].map(count => count.with_commas())
  figures.push(wording.percent(tally.conversion()))
  for at, (_, right) in columns {
    canvas.text(right, baseline, figures[at], :small, :ink, :end)
  }
}
