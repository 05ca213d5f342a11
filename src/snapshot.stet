// The pipeline as it stood on the last day. Later rows are dropped here, so that they can't reach
// the comparison or the guess at the stages.
part proofs/snapshot

import ./deals { Day, Deal, Pipeline, Unopened }
import ./stage_order { is_in_use }

// It has the deals that had been opened by that day, each with just the changes up to then.
pub spec fn is_snapshot(snapshot: Pipeline, log: Pipeline, day: Day) -> Bool {
  opened = log.deals.filter(deal => deal.opened() <= day)
  snapshot.deals.size == opened.size
    and snapshot.grouping == log.grouping
    and snapshot.passed_over.days == log.passed_over.days.filter(ignored => ignored <= day)
    and snapshot.passed_over.never_opened == log.passed_over.never_opened
    and snapshot.opened_later
      == log.opened_later + log.deals
        .filter(deal => deal.opened() > day)
        .map(deal => Unopened { id: deal.id, opened: deal.opened() })
    and every at, deal in opened {
      known = deal.known_on(day)
      kept = snapshot.deals[at].changes
      snapshot.deals[at].id == deal.id
        and if log.is_order_guessed {
          stage_order.tell_the_same(known, log.stages, kept, snapshot.stages)
        } else {
          kept == known
        }
    }
    and (log.is_order_guessed or snapshot.stages == log.stages)
}

pub fn on_day(take log: Pipeline, day: Day) -> Pipeline {
  claim is_snapshot(result, old log, day)
  claim every stage in result.stages { (old log).stages.has(stage) }
  claim result.is_order_guessed == (old log).is_order_guessed
  claim if result.is_order_guessed { result.stages.size == stage_order.count_in_use(old log, day) }

  log.passed_over.days.retain(ignored => ignored <= day)
  log.opened_later += log.deals
    .filter(deal => deal.opened() > day)
    .map(deal => Unopened { id: deal.id, opened: deal.opened() })
  log.deals.retain(deal => deal.opened() <= day)
  for edit deal in log.deals { deal = Deal(deal.id, deal.until(day)) }

  prove every stage in 0..log.stages.size {
    is_in_use(stage, log.deals, none) == is_in_use(stage, (old log).deals, day)
  } by {
    cutting_keeps_stages((old log).deals, log.deals, stage, day)
  }

  if log.is_order_guessed { stage_order.arrange(log) } else { log }
}
