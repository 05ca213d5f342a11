import ./helpers { Letters, funnel_of, paths_of }

test "each bar is divided into advanced, lost and waiting" {
  funnel = funnel_of("0 0L 01 01L 012121 0123W 0123L")
  expect funnel.bars.map(bar => (bar.advanced, bar.lost, bar.waiting))
    == [(5, 1, 1), (3, 1, 1), (2, 0, 1), (1, 1, 0)]
  expect funnel.won == Arrivals { stepped: 1 }
  expect funnel.slipped_back == 1
}

test "side doors are counted where deals leave, pass and land" {
  funnel = funnel_of("03 02 01W 2 021")
  expect funnel.arrivals(1) == Arrivals { stepped: 1, slipped: 1 }
  expect funnel.arrivals(2) == Arrivals { entered: 1, jumped: 2 }
  expect funnel.arrivals(4) == Arrivals { jumped: 1 }
  expect [0, 1, 2, 3].map(stage => funnel.jumped_from(stage)) == [3, 1, 0, 0]
  expect [0, 1, 2, 3].map(stage => funnel.jumped_over(stage)) == [0, 3, 2, 1]
}

test "deals that are waiting don't change a conversion rate" {
  expect funnel_of("01 01 0L").bars[0].conversion() == 67
  expect funnel_of("01 01 0L 0 0 0 0").bars[0].conversion() == 67
  expect funnel_of("0 0").bars[0].conversion() is none
}

test "deals flow from bar to bar, and each ends in one place" (deals: List<Letters>) {
  funnel = funnel_of(paths_of(deals))
  for stage, bar in funnel.bars {
    // A deal that fell back into a stage had already moved on from an earlier one.
    next = funnel.arrivals(stage + 1)
    expect bar.advanced == next.stepped + funnel.jumped_from(stage) + bar.arrivals.slipped
    expect funnel.jumped_over(stage) + funnel.jumped_from(stage)
      == next.jumped + funnel.jumped_over(stage + 1)
  }

  stopped = funnel.bars.sum(bar => bar.lost + bar.waiting)
  expect stopped + funnel.won.total() + funnel.lost_without_stage == deals.size
}
