// Draws how deals get from bar to bar: straight down, around a stage, or in from the side.
import ./layout { Panel, bar_bottom, bar_height, bar_middle, bar_top }
import ./svg { Canvas, Color, Span, Tooltip }
import ./wording

pub fn draw(edit canvas: Canvas, panel: Panel) {
  for stage in 0..panel.funnel.bars.size {
    draw_flows(edit canvas, panel, stage)
    draw_lane(edit canvas, panel, stage)
  }

  for stage in 0..=panel.funnel.bars.size { draw_entries(edit canvas, panel, stage) }
}

// The bands between this stage's row and the next.
fn draw_flows(edit canvas: Canvas, panel: Panel, stage: Size) {
  top = bar_bottom(stage)
  bottom = bar_top(stage + 1)
  arrivals = panel.funnel.arrivals(stage + 1)
  doors = panel.doors(stage + 1)
  jumpers = panel.funnel.jumped_from(stage)
  passers = panel.funnel.jumped_over(stage) - arrivals.jumped

  // Jumps leave from the left end of a bar, and the deals that take one step come next.
  leaving = Span { left: panel.bar(stage).left, width: panel.width_of(jumpers) }
  stepping = leaving.followed_by(doors.stepped.width)
  canvas.band(
    stepping,
    top,
    doors.stepped,
    bottom,
    :flow,
    tooltip(arrivals.stepped, "took the next step"),
  )

  // In the lane, deals that jump over both rows keep to the outside.
  passing = Span { left: panel.lane(stage).left, width: panel.width_of(passers) }
  passed = Span { left: panel.lane(stage + 1).left, width: passing.width }
  landing = passing.followed_by(doors.jumped.width)
  canvas.band(passing, top, passed, bottom, :skipped, tooltip(passers, "jumped over both stages"))
  canvas.band(
    leaving,
    top,
    passed.followed_by(leaving.width),
    bottom,
    :skipped,
    tooltip(jumpers, "jumped ahead"),
  )
  canvas.band(landing, top, doors.jumped, bottom, :jumped, tooltip(arrivals.jumped, "jumped in"))

  if arrivals.jumped > 0 {
    edge = min(panel.lane(stage).left, panel.lane(stage + 1).left)
    label = "+{arrivals.jumped.with_commas()} jumped in"
    canvas.text(edge - 6.0, bottom - 22.0, label, :small_bold, :jumped, :end)
  }
}

// Every deal that jumped over the stage is in its lane, so that the ribbons stay whole. Those that
// later fell back into it are on the side nearest the bar.
fn draw_lane(edit canvas: Canvas, panel: Panel, stage: Size) {
  top = bar_top(stage)
  lane = panel.lane(stage)
  skippers = panel.funnel.bars[stage].skipped
  returners = panel.funnel.jumped_over(stage) - skippers
  skipped = Span { left: lane.left, width: panel.width_of(skippers) }
  came_back = skipped.followed_by(panel.width_of(returners))
  label_x = lane.left - 6.0

  if skippers > 0 {
    canvas.box(skipped, top, bar_height, :skipped, tooltip(skippers, "skipped this stage"))
    canvas.text(label_x, bar_middle(stage) - 3.0, skippers.with_commas(), :small, :jumped, :end)
    canvas.text(label_x, bar_middle(stage) + 11.0, "skipped", :small, :jumped, :end)
  }

  if returners > 0 {
    what = "jumped over this stage, and later fell back into it"
    canvas.box(came_back, top, bar_height, :came_back, tooltip(returners, what))

    // This label is too long to fit beside the stage's figures, so it goes just below them.
    label = "{returners.with_commas()} came back"
    canvas.text(label_x, bar_bottom(stage) + 11.0, label, :small, :came_back, :end)
  }
}

// The wedges on the right, for deals that didn't come from a stage above.
fn draw_entries(edit canvas: Canvas, panel: Panel, stage: Size) {
  arrivals = panel.funnel.arrivals(stage)
  doors = panel.doors(stage)
  wedges: [(Span, Int, Color, Str); 2] = [
    (doors.late, panel.funnel.entered_late(stage), :late, "entered late"),
    (doors.slipped, arrivals.slipped, :muted, "fell back in"),
  ]

  tip_x = panel.bar(stage).right() + 18.0
  var tip_y = bar_top(stage) - if stage == 0 { 18.0 } else { 36.0 }
  for (base, count, color, what) in wedges {
    if count == 0 { continue }
    canvas.wedge(base, bar_top(stage), tip_x, tip_y, color, tooltip(count, what))
    canvas.text(tip_x + 5.0, tip_y + 4.0, "+{count.with_commas()} {what}", :small_bold, color)
    tip_y -= 16.0
  }
}

fn tooltip(count: Int, what: Str) -> Tooltip { Tooltip("{wording.counted(count, "deal")} {what}") }
