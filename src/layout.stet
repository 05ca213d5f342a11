// Where the parts of the chart go, in pixels.
import ./funnel { Funnel }
import ./svg { Span }

pub const page_width = 1660.0
pub const margin = 36.0
pub const name_width = 140.0
pub const panel_width = 616.0
pub const earlier_left = margin + name_width
pub const later_left = earlier_left + panel_width
pub const loss_left = later_left + panel_width
pub const loss_width = page_width - margin - loss_left

pub const heading_baseline = 182.0
pub const bar_height = 46.0
const first_bar_top = 272.0
const row_pitch = 116.0

// A panel has its figures on the left, and then the funnel.
const funnel_center = 380.0
const funnel_reach = 140.0
const lane_gap = 22.0

pub fn bar_top(stage: Size) -> F64 { first_bar_top + F64(stage) * row_pitch }
pub fn bar_bottom(stage: Size) -> F64 { bar_top(stage) + bar_height }
pub fn bar_middle(stage: Size) -> F64 { bar_top(stage) + bar_height / 2.0 }

// One period's half of the chart.
pub data Panel { funnel: Funnel, left: F64, deal_width: F64 }

// The width of one deal. It's the same in both panels, so that bars can be compared by eye.
pub fn deal_width(funnels: [Funnel]) -> F64 {
  var widest = 1
  for funnel in funnels {
    for stage in 0..=funnel.bars.size {
      // A bar is centered, but its lane is all on one side.
      widest = max(widest, funnel.arrivals(stage).total() + 2 * funnel.jumped_over(stage))
    }
  }

  2.0 * funnel_reach / F64(widest)
}

pub fn Panel.width_of(self, deals: Int) -> F64 { F64(deals) * @deal_width }

// The row after the last stage's is for the wins.
pub fn Panel.bar(self, stage: Size) -> Span {
  width = @width_of(@funnel.arrivals(stage).total())
  Span { left: @left + funnel_center - width / 2.0, width }
}

pub data Segments { advanced: Span, waiting: Span, lost: Span }

pub fn Panel.segments(self, stage: Size) -> Segments {
  bar = @funnel.bars[stage]
  advanced = Span { left: @bar(stage).left, width: @width_of(bar.advanced) }
  waiting = advanced.followed_by(@width_of(bar.waiting))
  Segments { advanced, waiting, lost: waiting.followed_by(@width_of(bar.lost)) }
}

// The top edge of a bar, divided by how its deals came in.
pub data Doors { jumped: Span, stepped: Span, slipped: Span, late: Span }

pub fn Panel.doors(self, stage: Size) -> Doors {
  arrivals = @funnel.arrivals(stage)
  jumped = Span { left: @bar(stage).left, width: @width_of(arrivals.jumped) }
  stepped = jumped.followed_by(@width_of(arrivals.stepped))
  late = Span.ending_at(@bar(stage).right(), @width_of(@funnel.entered_late(stage)))
  Doors { jumped, stepped, slipped: Span.ending_at(late.left, @width_of(arrivals.slipped)), late }
}

// The deals that jump over a stage pass to the left of its bar.
pub fn Panel.lane(self, stage: Size) -> Span {
  Span.ending_at(@bar(stage).left - lane_gap, @width_of(@funnel.jumped_over(stage)))
}
