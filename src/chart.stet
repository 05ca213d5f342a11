// Draws a comparison as an SVG picture.
import ./cohort { Cohort }
import ./comparison { Comparison }
import ./fonts { Font }
import ./funnel { Bar }
import ./group_panel
import ./layout { Panel, bar_height, bar_middle, bar_top, margin, page_width }
import ./loss_column
import ./revenue
import ./side_doors
import ./svg { Canvas, Color, Span, Tooltip }
import ./wording

const legend: [(Color, Str); 8] = [
  (:advanced, "Advanced"),
  (:waiting, "Still waiting"),
  (:lost, "Lost"),
  (:late, "Entered late"),
  (:muted, "Fell back in"),
  (:skipped, "Skipped the stage"),
  (:came_back, "Jumped over it, came back later"),
  (:jumped, "Jumped in from above"),
]

pub fn draw(comparison: Comparison, currency: Str) -> Text {
  // Each period's funnel is drawn under its own heading, and the arrow is in the later period's.
  claim before draw_panel(_, _, cohort, panel) {
    identical(panel.funnel, cohort.funnel)
      and (identical(cohort, comparison.earlier) or identical(cohort, comparison.later))
  }

  claim before loss_column.draw_pointer(_, panel, stage) {
    identical(panel.funnel, comparison.later.funnel)
      and revenue.is_worst(stage, panel.funnel.bars.map(bar => bar.lost_cents), comparison.chances)
  }

  deal_width = layout.deal_width([comparison.earlier.funnel, comparison.later.funnel])
  earlier = Panel { funnel: comparison.earlier.funnel, left: layout.earlier_left, deal_width }
  later = Panel { funnel: comparison.later.funnel, left: layout.later_left, deal_width }

  var canvas = Canvas()
  loss_column.highlight(edit canvas, comparison)
  draw_header(edit canvas, comparison, currency)
  draw_stage_names(edit canvas, comparison)
  draw_panel(edit canvas, comparison, comparison.earlier, earlier)
  draw_panel(edit canvas, comparison, comparison.later, later)
  draw_rate_changes(edit canvas, earlier, later)
  loss_column.draw(edit canvas, comparison, later, currency)

  bottom =
    group_panel.draw(edit canvas, comparison, layout.bar_bottom(comparison.stages.size), currency)

  var baseline = bottom + 44.0
  for note in wording.picture_footnotes(comparison) {
    canvas.text(margin, baseline, note, :small, :muted)
    baseline += 19.0
  }

  canvas.document(page_width, baseline + 12.0, wording.finding(comparison))
}

fn draw_header(edit canvas: Canvas, comparison: Comparison, currency: Str) {
  finding = Font.title.fit(wording.finding(comparison), page_width - 2.0 * margin)
  canvas.text(margin, 54.0, finding, :title)
  canvas.text(margin, 83.0, wording.evidence(comparison, currency), :body)
  canvas.text(margin, 105.0, wording.basis(comparison), :body, :muted)

  var x = margin
  for (color, label) in legend {
    canvas.box(Span { left: x, width: 14.0 }, 124.0, 14.0, color)
    canvas.text(x + 20.0, 135.5, label, :small)
    x += Font.small.usual_width(label) + 40.0
  }

  canvas.text(x, 135.5, "The large percentages are conversion rates.", :small, :muted)
}

fn draw_stage_names(edit canvas: Canvas, comparison: Comparison) {
  width = layout.name_width - 10.0
  for stage in 0..=comparison.stages.size {
    name = Font.name.fit(comparison.stage_name(stage).replace("\n", " "), 2.5 * width)
    lines = Font.name.wrap(name, width)
    var baseline = bar_middle(stage) + 5.0 - 9.0 * F64(lines.size - 1)
    for line in lines {
      canvas.text(margin, baseline, line, :name)
      baseline += 18.0
    }
  }
}

fn draw_panel(edit canvas: Canvas, comparison: Comparison, cohort: Cohort, panel: Panel) {
  baseline = layout.heading_baseline
  rule = Span { left: panel.left, width: layout.panel_width - 24.0 }
  canvas.text(panel.left, baseline, "Opened {cohort.period.label()}", :heading)
  canvas.box(rule, baseline + 8.0, 1.0, :faint)
  canvas.text(panel.left, baseline + 26.0, wording.cohort_summary(cohort), :small, :muted)
  if wording.too_young(comparison, cohort) is some(line) {
    canvas.text(panel.left, baseline + 43.0, line, :small, :muted)
  }

  side_doors.draw(edit canvas, panel)
  for stage, bar in panel.funnel.bars {
    draw_bar(edit canvas, panel, stage, bar, comparison.stage_name(stage))
  }

  last = comparison.stages.size
  wins = panel.funnel.won.total().with_commas()
  canvas.box(panel.bar(last), bar_top(last), bar_height, :won, Tooltip("{wins} won"))
  canvas.text(panel.left, bar_middle(last) + 8.0, "{wins} won", :figure)
}

fn draw_bar(edit canvas: Canvas, panel: Panel, stage: Size, bar: Bar, name: Str) {
  top = bar_top(stage)
  total = bar.arrivals.total()
  size = if total < 10_000 { wording.counted(total, "deal") } else { total.with_commas() }
  canvas.text(panel.left, top + 9.0, size, :small, :muted)
  canvas.text(panel.left, top + 32.0, wording.percent(bar.conversion()), :figure)

  segments = panel.segments(stage)
  parts: [(Span, Color, Int); 3] = [
    (segments.advanced, :advanced, bar.advanced),
    (segments.waiting, :waiting, bar.waiting),
    (segments.lost, :lost, bar.lost),
  ]
  for line, (span, color, count) in parts {
    label = "{count.with_commas()} {color.name}"
    canvas.box(span, top, bar_height, color, Tooltip.about([name], label))

    baseline = top + 11.0 + 16.5 * F64(line)
    canvas.box(Span { left: panel.left + 72.0, width: 4.0 }, baseline - 10.0, 11.0, color)
    canvas.text(panel.left + 81.0, baseline, label, :small)
  }
}

fn draw_rate_changes(edit canvas: Canvas, earlier: Panel, later: Panel) {
  for stage, bar in later.funnel.bars {
    before = earlier.funnel.bars[stage].conversion() else continue
    change = (bar.conversion() else continue) - before
    if change == 0 { continue }
    (sign, color) = if change > 0 { ("▲", Color.advanced) } else { ("▼", Color.lost) }
    label = "{sign} {wording.counted(change.abs(), "pt")}"
    canvas.text(later.left, bar_top(stage) + 48.0, label, :small_bold, color)
  }
}
