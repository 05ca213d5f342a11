// The deals of one period, each seen at the same age.
import ./deals { Age, Day, Deal, Pipeline }
import ./funnel { Funnel }
import ./period { Period }
import ./progress

pub data Cohort {
  period: Period,
  funnel: Funnel,
  too_young: Size,  // Deals of the period that are left out.
  young_and_open: Size,
}

// `as_of` is the last day that the log covers.
pub fn gather(pipeline: Pipeline, period: Period, age: Age, as_of: Day) -> Cohort {
  // A deal is drawn if, and only if, the log covers all of its first `age` days.
  claim result.funnel.deal_count == pipeline.deals.count(deal => {
    period.first <= deal.opened() <= period.last and deal.opened() + age <= as_of
  })

  claim result.too_young == pipeline.deals.count(deal => {
    period.first <= deal.opened() <= period.last and deal.opened() <= as_of < deal.opened() + age
  })

  stage_count = pipeline.stages.size
  var compared = List<progress.Progress>(), too_young = 0, young_and_open = 0
  for deal in pipeline.deals {
    if not period.has(deal.opened()) or deal.opened() > as_of { continue }
    if has_reached(deal, age, as_of) {
      compared.push(progress.replay(deal.at_age(age), stage_count))
    } else {
      too_young += 1
      if progress.replay(deal.until(as_of), stage_count).standing is :open { young_and_open += 1 }
    }
  }

  Cohort { period, funnel: funnel.tally(compared, stage_count), too_young, young_and_open }
}

fn has_reached(deal: Deal, age: Age, as_of: Day) -> Bool { as_of - deal.opened() >= age }
