// Draws the expected revenue lost at each step, and points to the step that lost the most.
import ./cohort { Cohort }
import ./comparison { Comparison }
import ./layout { Panel, bar_height, bar_middle, bar_top, loss_left, loss_width }
import ./loss_bars { LossBars }
import ./svg { Canvas, Color, Span, Tooltip }
import ./wording

const column = Span { left: loss_left, width: loss_width }

// This goes behind everything else.
pub fn highlight(edit canvas: Canvas, comparison: Comparison) {
  stage = comparison.worst_stage() else return
  row = Span { left: layout.margin - 14.0, width: layout.page_width - 2.0 * layout.margin + 28.0 }
  canvas.box(row, bar_top(stage) - 10.0, bar_height + 22.0, :highlight)
}

pub fn draw(edit canvas: Canvas, comparison: Comparison, later: Panel, currency: Str) {
  baseline = layout.heading_baseline
  canvas.text(loss_left, baseline, "Expected revenue lost", :heading)
  canvas.box(column, baseline + 8.0, 1.0, :faint)

  series = [
    Series.of(comparison, comparison.earlier, :faint),
    Series.of(comparison, comparison.later, :lost),
  ]
  amounts = series.flat_map(one => one.losses.filter_map(loss => loss))
  bars = LossBars(column, amounts.max() else 0, currency)
  for line, one in series {
    offset = 17.0 * F64(line)
    canvas.box(Span { left: loss_left, width: 10.0 }, baseline + 16.5 + offset, 10.0, one.color)
    canvas.text(loss_left + 16.0, baseline + 26.0 + offset, one.label, :small, :muted)

    for stage, loss in one.losses {
      bars.draw(edit canvas, loss, bar_top(stage) + offset, one.color, [one.label])
    }
  }

  for stage, chance in comparison.chances {
    label = if chance is none {
      "Chance of winning not yet known"
    } else {
      "{wording.chance(chance)} chance of winning from here"
    }

    canvas.text(loss_left, bar_top(stage) + 47.0, label, :small, :muted)
  }

  if comparison.worst_stage() is some(stage) { draw_pointer(edit canvas, later, stage) }
}

data Series { label: Text, color: Color, losses: List<i128?> }

fn Series.of(comparison: Comparison, cohort: Cohort, color: Color) -> Series {
  Series { label: cohort.period.label(), color, losses: comparison.expected_losses(cohort) }
}

// An arrow from the amount to the lost deals.
fn draw_pointer(edit canvas: Canvas, later: Panel, stage: Size) {
  tip = later.segments(stage).lost.right() + 6.0
  arrow = Span { left: tip, width: loss_left - 8.0 - tip }
  canvas.left_arrow(arrow, bar_middle(stage), :alarm, Tooltip("Most expected revenue lost"))
  canvas.text(arrow.right(), bar_middle(stage) - 11.0, "Biggest loss", :small_bold, :alarm, :end)
}
