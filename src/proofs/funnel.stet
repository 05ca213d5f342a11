// Carries a funnel's counts back from the deals' progress to their histories.
part of funnel

pub spec fn all_follow(deals: [Progress], histories: [List<Change>], stage_count: Int) -> Bool {
  deals.size == histories.size and every at, deal in deals {
    deal.doors.size == stage_count and deal.follows(histories[at])
  }
}

proof fn bar_shows_histories(
  bar: Bar,
  stage: Size,
  stage_count: Int,
  deals: [Progress],
  histories: [List<Change>],
) {
  require stage < stage_count, all_follow(deals, histories, stage_count), bar.adds_up(stage, deals)
  claim bar.shows(stage, histories)
}

pub proof fn shows_histories(funnel: Funnel, deals: [Progress], histories: [List<Change>]) {
  require all_follow(deals, histories, funnel.bars.size), funnel.adds_up(deals)
  claim funnel.shows(histories)

  prove every stage, bar in funnel.bars { bar.shows(stage, histories) } by {
    bar_shows_histories(bar, stage, funnel.bars.size, deals, histories)
  }
}

// The deals that are lost or waiting in the first bars are those that got no further.
proof fn stopped_in(bars: [Bar], deals: [Progress]) {
  require every stage, bar in bars { bar.adds_up(stage, deals) }
  claim bars.sum(bar => bar.lost + bar.waiting) == deals.count(deal => {
    deal.standing is not :won and deal.furthest is some(stage) and stage < bars.size
  })

  if bars.size > 0 { stopped_in(bars[..bars.size - 1], deals) }
}

pub proof fn each_deal_ends_once(funnel: Funnel, deals: [Progress]) {
  require funnel.adds_up(deals),
    every deal in deals {
      deal.doors.size == funnel.bars.size
        and (deal.furthest is not none or deal.standing is not :open)
    }

  claim funnel.ended() == funnel.deal_count

  stopped_in(funnel.bars, deals)
}

pub proof fn is_made_of_shares(bar: Bar, stage: Int, histories: [List<Change>]) {
  require bar.shows(stage, histories)
  claim bar.advanced + bar.lost + bar.waiting
    == histories.sum(it => history.share(it, stage, :deals))
  claim bar.lost == histories.sum(it => history.share(it, stage, :lost))
  claim bar.waiting == histories.sum(it => history.share(it, stage, :waiting))
  claim bar.lost_cents == histories.sum(it => history.share(it, stage, :lost_cents))
}
