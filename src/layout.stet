// Where the parts of the chart go, in pixels.
import ./funnel { Funnel }
import ./svg { Span }

pub const page_width = 1520.0
pub const margin = 36.0
pub const name_width = 140.0
pub const panel_width = 548.0
pub const earlier_left = margin + name_width
pub const later_left = earlier_left + panel_width

pub const heading_baseline = 182.0
pub const bar_height = 46.0
const first_bar_top = 272.0
const row_pitch = 116.0

// A panel has its figures on the left, and then the funnel.
const funnel_center = 362.0
const funnel_reach = 140.0

pub fn bar_top(stage: Size) -> F64 { first_bar_top + F64(stage) * row_pitch }
pub fn bar_bottom(stage: Size) -> F64 { bar_top(stage) + bar_height }
pub fn bar_middle(stage: Size) -> F64 { bar_top(stage) + bar_height / 2.0 }

// One period's half of the chart.
pub data Panel { funnel: Funnel, left: F64, deal_width: F64 }

// The width of one deal. It's the same in both panels, so that bars can be compared by eye.
pub fn deal_width(funnels: [Funnel]) -> F64 {
  var widest = 1
  for funnel in funnels {
    for stage in 0..=funnel.bars.size { widest = max(widest, funnel.arrivals(stage).total()) }
  }

  2.0 * funnel_reach / F64(widest)
}

pub fn Panel.width_of(self, deals: Int) -> F64 { F64(deals) * @deal_width }

// The row after the last stage's is for the wins.
pub fn Panel.bar(self, stage: Size) -> Span {
  width = @width_of(@funnel.arrivals(stage).total())
  Span { left: @left + funnel_center - width / 2.0, width }
}

pub data Segments { advanced: Span, waiting: Span, lost: Span }

pub fn Panel.segments(self, stage: Size) -> Segments {
  bar = @funnel.bars[stage]
  advanced = Span { left: @bar(stage).left, width: @width_of(bar.advanced) }
  waiting = advanced.followed_by(@width_of(bar.waiting))
  Segments { advanced, waiting, lost: waiting.followed_by(@width_of(bar.lost)) }
}
