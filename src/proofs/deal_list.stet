// Why the list's lost and waiting deals are those of the bars.
part of deal_list

spec fn Entry.is_at(self, side: Side, stage: Int, outcome: Outcome) -> Bool {
  @period == side and @outcome == outcome and @stage is some(furthest) and furthest == stage
}

spec fn match_bar(entries: [Entry], bar: Bar, side: Side, stage: Int) -> Bool {
  entries.sum(entry => entry.share(side, stage, :lost)) == bar.lost
    and entries.sum(entry => entry.share(side, stage, :waiting)) == bar.waiting
    and entries.sum(entry => entry.share(side, stage, :lost_cents)) == bar.lost_cents
}

pub proof fn list_matches_the_bars(pipeline: Pipeline, terms: Terms, stage: Size) {
  require stage < pipeline.stages.size
  claim if comparison.compare(pipeline, terms) returns compared
      and entries_of(pipeline, terms) returns entries {
    match_bar(entries, compared.earlier.funnel.bars[stage], :earlier, stage)
      and match_bar(entries, compared.later.funnel.bars[stage], :later, stage)
  }

  if comparison.compare(pipeline, terms) returns compared
      and entries_of(pipeline, terms) returns entries {
    matches_one_bar(entries, compared.earlier.funnel.bars[stage], pipeline, terms, :earlier, stage)
    matches_one_bar(entries, compared.later.funnel.bars[stage], pipeline, terms, :later, stage)
  }
}

// What a reader who adds up the list counts this entry as.
spec fn Entry.share(self, side: Side, stage: Int, figure: Figure) -> Int {
  match figure {
    :deals => 0
    :lost => Int(@is_at(side, stage, :lost))
    :waiting => Int(@is_at(side, stage, :waiting))
    :lost_cents => if @is_at(side, stage, :lost) { @amount else 0 } else { 0 }
  }
}

spec fn period_of(terms: Terms, side: Side) -> Period {
  if side is :earlier { terms.earlier } else { terms.later }
}

// What the deal adds to a figure of one period's bar.
spec fn share_of(deal: Deal, terms: Terms, side: Side, stage: Int, figure: Figure) -> Int {
  period = period_of(terms, side)
  if period.first <= deal.opened() <= period.last and deal.opened() + terms.age <= terms.as_of {
    history.share(deal.known_on(deal.opened() + terms.age), stage, figure)
  } else {
    0
  }
}

spec fn are_listed(entries: [Entry], deals: [Deal], stage_count: Int, terms: Terms) -> Bool {
  every stage in 0..stage_count {
    every side: Side {
      every figure: Figure {
        figure is :deals
          or entries.sum(entry => entry.share(side, stage, figure))
            == deals.sum(deal => share_of(deal, terms, side, stage, figure))
      }
    }
  }
}

proof fn matches_one_bar(
  entries: [Entry],
  bar: Bar,
  pipeline: Pipeline,
  terms: Terms,
  side: Side,
  stage: Size,
) {
  spec deals = pipeline.deals
  spec histories = cohort.histories_at(deals, period_of(terms, side), terms.age, terms.as_of)

  require stage < pipeline.stages.size, are_listed(entries, deals, pipeline.stages.size, terms)
  require bar.shows(stage, histories)

  claim match_bar(entries, bar, side, stage)

  funnel.is_made_of_shares(bar, stage, histories)
  prove bar.lost == deals.sum(deal => share_of(deal, terms, side, stage, :lost))
  prove bar.waiting == deals.sum(deal => share_of(deal, terms, side, stage, :waiting))
  prove bar.lost_cents == deals.sum(deal => share_of(deal, terms, side, stage, :lost_cents))
  prove every figure: Figure {
    figure is :deals
      or entries.sum(entry => entry.share(side, stage, figure))
        == deals.sum(deal => share_of(deal, terms, side, stage, figure))
  }
}
