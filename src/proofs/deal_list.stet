// Why the list's lost and waiting deals are those of the bars.
part of deal_list

spec fn Listing.is_at(self, side: Side, stage: Int, status: Status) -> Bool {
  @period == side and @status == status and @stage is some(furthest) and furthest == stage
}

spec fn match_bar(listings: [Listing], bar: Bar, side: Side, stage: Int) -> Bool {
  listings.sum(listing => listing.share(side, stage, :lost)) == bar.lost
    and listings.sum(listing => listing.share(side, stage, :waiting)) == bar.waiting
    and listings.sum(listing => listing.share(side, stage, :lost_cents)) == bar.lost_cents
}

pub proof fn list_matches_the_bars(pipeline: Pipeline, terms: Terms, stage: Size) {
  require stage < pipeline.stages.size
  claim if comparison.compare(pipeline, terms) returns compared
      and listings_of(pipeline, terms) returns listings {
    match_bar(listings, compared.earlier.funnel.bars[stage], :earlier, stage)
      and match_bar(listings, compared.later.funnel.bars[stage], :later, stage)
  }

  if comparison.compare(pipeline, terms) returns compared
      and listings_of(pipeline, terms) returns listings {
    matches_one_bar(listings, compared.earlier.funnel.bars[stage], pipeline, terms, :earlier, stage)
    matches_one_bar(listings, compared.later.funnel.bars[stage], pipeline, terms, :later, stage)
  }
}

// What a reader who adds up the list counts this listing as.
spec fn Listing.share(self, side: Side, stage: Int, figure: Figure) -> Int {
  match figure {
    :deals => 0
    :lost => Int(@is_at(side, stage, :lost))
    :waiting => Int(@is_at(side, stage, :waiting))
    :lost_cents => if @is_at(side, stage, :lost) { @amount else 0 } else { 0 }
  }
}

spec fn period_of(terms: Terms, side: Side) -> Period {
  if side is :earlier { terms.earlier } else { terms.later }
}

// What the deal adds to a figure of one period's bar.
spec fn share_of(deal: Deal, terms: Terms, side: Side, stage: Int, figure: Figure) -> Int {
  period = period_of(terms, side)
  if period.first <= deal.opened() <= period.last and deal.opened() + terms.age <= terms.as_of {
    history.share(deal.known_on(deal.opened() + terms.age), stage, figure)
  } else {
    0
  }
}

spec fn are_listed(listings: [Listing], deals: [Deal], stage_count: Int, terms: Terms) -> Bool {
  every stage in 0..stage_count {
    every side: Side {
      every figure: Figure {
        figure is :deals
          or listings.sum(listing => listing.share(side, stage, figure))
            == deals.sum(deal => share_of(deal, terms, side, stage, figure))
      }
    }
  }
}

proof fn matches_one_bar(
  listings: [Listing],
  bar: Bar,
  pipeline: Pipeline,
  terms: Terms,
  side: Side,
  stage: Size,
) {
  spec deals = pipeline.deals
  spec histories = cohort.histories_at(deals, period_of(terms, side), terms.age, terms.as_of)

  require stage < pipeline.stages.size, are_listed(listings, deals, pipeline.stages.size, terms)
  require bar.shows(stage, histories)

  claim match_bar(listings, bar, side, stage)

  funnel.is_made_of_shares(bar, stage, histories)
  prove bar.lost == deals.sum(deal => share_of(deal, terms, side, stage, :lost))
  prove bar.waiting == deals.sum(deal => share_of(deal, terms, side, stage, :waiting))
  prove bar.lost_cents == deals.sum(deal => share_of(deal, terms, side, stage, :lost_cents))
  prove every figure: Figure {
    figure is :deals
      or listings.sum(listing => listing.share(side, stage, figure))
        == deals.sum(deal => share_of(deal, terms, side, stage, figure))
  }
}
