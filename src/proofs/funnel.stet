// Carries a funnel's counts back from the deals' progress to their histories.
part of funnel

pub spec fn all_follow(deals: [Progress], histories: [List<Change>], stage_count: Int) -> Bool {
  deals.size == histories.size and every at, deal in deals {
    deal.doors.size == stage_count and deal.follows(histories[at])
  }
}

proof fn bar_shows_histories(
  bar: Bar,
  stage: Size,
  stage_count: Int,
  deals: [Progress],
  histories: [List<Change>],
) {
  require stage < stage_count, all_follow(deals, histories, stage_count), bar.adds_up(stage, deals)
  claim bar.shows(stage, histories)
}

pub proof fn shows_histories(funnel: Funnel, deals: [Progress], histories: [List<Change>]) {
  require all_follow(deals, histories, funnel.bars.size), funnel.adds_up(deals)
  claim funnel.shows(histories)

  prove every stage, bar in funnel.bars { bar.shows(stage, histories) } by {
    bar_shows_histories(bar, stage, funnel.bars.size, deals, histories)
  }
}
