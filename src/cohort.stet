// The deals of one period, each seen at the same age.
part proofs/cohort

import ./deals { Age, Change, Day, Deal, Pipeline }
import ./funnel { Funnel }
import ./history
import ./period { Period }
import ./progress { Progress }

pub data Cohort {
  period: Period,
  funnel: Funnel,
  too_young: Size,  // Deals of the period that are left out.
  young_and_open: Size,
}

// The history of each of the period's deals that's old enough, up to that age.
pub spec fn histories_at(deals: [Deal], period: Period, age: Int, as_of: Int) -> [List<Change>] {
  deals
    .filter(deal => period.first <= deal.opened() <= period.last and deal.opened() + age <= as_of)
    .map(deal => deal.known_on(deal.opened() + age))
}

pub spec fn Cohort.shows(self, pipeline: Pipeline, period: Period, age: Int, as_of: Int) -> Bool {
  @period == period
    and @funnel.bars.size == pipeline.stages.size
    and @funnel.shows(histories_at(pipeline.deals, period, age, as_of))
}

// A deal that's compared, as it stood at the age compared.
pub type Member { pub readonly changes: List<Change>, pub readonly progress: Progress }
  claim @progress.follows(@changes)

pub type Admission = outside | too_young | compared(Member)

// `as_of` is the last day that the log covers.
pub fn is_opened_in(deal: Deal, period: Period, as_of: Day) -> Bool {
  period.has(deal.opened()) and deal.opened() <= as_of
}

// Whether a deal is compared in this period. The bars, their groups and the list all go by this.
pub fn admit(deal: Deal, period: Period, age: Age, as_of: Day, stage_count: Size) -> Admission {
  if not is_opened_in(deal, period, as_of) { return :outside }
  if as_of - deal.opened() < age { return :too_young }
  changes = deal.at_age(age)
  :compared(Member { progress: progress.replay(changes, stage_count), changes })
}

pub fn gather(pipeline: Pipeline, period: Period, age: Age, as_of: Day) -> Cohort {
  claim result.shows(pipeline, period, age, as_of)
  claim result.funnel.ended() == result.funnel.deal_count

  // A deal is drawn if, and only if, the log covers all of its first `age` days.
  claim result.funnel.deal_count == pipeline.deals.count(deal => {
    period.first <= deal.opened() <= period.last and deal.opened() + age <= as_of
  })

  claim result.too_young == pipeline.deals.count(deal => {
    period.first <= deal.opened() <= period.last and deal.opened() <= as_of < deal.opened() + age
  })

  claim result.young_and_open == pipeline.deals.count(deal => {
    period.first <= deal.opened() <= period.last
      and deal.opened() <= as_of < deal.opened() + age
      and history.is_open(deal.known_on(as_of))
  })

  stage_count = pipeline.stages.size
  var compared = List<Progress>(), too_young = 0, young_and_open = 0
  for at, deal in pipeline.deals {
    invariant funnel.all_follow(
      compared,
      histories_at(pipeline.deals[..at], period, age, as_of),
      stage_count,
    )
    invariant every done in compared { done.furthest is not none or done.standing is not :open }

    match admit(deal, period, age, as_of, stage_count) {
      :outside => {}
      :compared(member) => compared.push(member.progress)
      :too_young => {
        too_young += 1
        if progress.replay(deal.until(as_of), stage_count).standing is :open { young_and_open += 1 }
      }
    }
  }

  drawn = Funnel.of(compared, stage_count)
  proof funnel.shows_histories(drawn, compared, histories_at(pipeline.deals, period, age, as_of))
  proof funnel.each_deal_ends_once(drawn, compared)
  Cohort { period, funnel: drawn, too_young, young_and_open }
}
