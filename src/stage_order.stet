// Works out the order of the stages from the way that deals move through them.
import ./deals { Change, Day, Deal, Pipeline, Place }
import ./majorities { can_follow_majorities, can_lead, follows_majorities }
import ./straight_moves { StraightMoves }

const max_stages = 100

pub data TooManyStages { count: Size }

pub TooManyStages is Shown {
  fn text(self) -> Text {
    advice = "Check its stage column, or name them with --stages"
    "the log has {@count} open stages, and at most {max_stages} can be guessed. {advice}"
  }
}

// Some row names the stage, by the last day if there is one.
spec fn is_named_in(changes: [Change], stage: Int, last_day: Day?) -> Bool {
  any change in changes {
    change.place is :stage(named) and named == stage and change.day <= (last_day else change.day)
  }
}

pub spec fn is_in_use(stage: Int, deals: [Deal], last_day: Day?) -> Bool {
  any deal in deals { is_named_in(deal.changes, stage, last_day) }
}

pub spec fn count_in_use(log: Pipeline, last_day: Day?) -> Int {
  range_list(0, log.stages.size).count(stage => is_in_use(stage, log.deals, last_day))
}

pub fn refuse_too_many(log: Pipeline, last_day: Day?) {
  claim fails == (log.is_order_guessed and count_in_use(log, last_day) > 100)

  if not log.is_order_guessed or log.stages.size <= max_stages { return }
  count = stages_in_use(log, last_day).size
  if count > max_stages { fail TooManyStages { count } }
}

fn stages_in_use(log: Pipeline, last_day: Day?) -> List<Size> {
  claim result
    == range_list(0, log.stages.size).filter(stage => is_in_use(stage, log.deals, last_day))

  var is_used = List.filled(log.stages.size, false)
  for done, deal in log.deals {
    invariant every stage, used in is_used { used == is_in_use(stage, log.deals[..done], last_day) }

    for change in deal.changes {
      if last_day is some(day) and change.day > day { continue }
      if change.place is :stage(stage) { is_used[stage] = true }
    }
  }

  stages: List<Size> = List.filled_by(log.stages.size, stage => stage)
  stages.filter(stage => is_used[stage])
}

// The two say the same thing, each by its own list of stages.
spec fn mean_the_same(a: Change, a_stages: [Text], b: Change, b_stages: [Text]) -> Bool {
  a.day == b.day and a.amount == b.amount and a.group == b.group and match a.place {
    :stage(stage) =>
      b.place is :stage(other) and stage < a_stages.size and b_stages.get(other) == a_stages[stage]
    :won => b.place is :won
    :lost => b.place is :lost
  }
}

pub spec fn tell_the_same(a: [Change], a_stages: [Text], b: [Change], b_stages: [Text]) -> Bool {
  a.size == b.size and every at, change in a { mean_the_same(change, a_stages, b[at], b_stages) }
}

// Renumbers the stages, so that deals mostly move forward, and drops those that no deal has been
// in.
pub fn arrange(take pipeline: Pipeline) -> Pipeline {
  // It has as many stages as the deals have been in.
  claim result.stages.size == count_in_use(old pipeline, none)
  claim result.is_order_guessed
  claim every stage in result.stages { (old pipeline).stages.has(stage) }

  // Every change stays where it was, and keeps the name of its stage.
  claim result.opened_later == (old pipeline).opened_later
  claim result.grouping == (old pipeline).grouping
  claim result.passed_over == (old pipeline).passed_over
  claim result.deals.size == (old pipeline).deals.size
  claim every at, deal in (old pipeline).deals {
    result.deals[at].id == deal.id
      and tell_the_same(
        deal.changes,
        (old pipeline).stages,
        result.deals[at].changes,
        result.stages,
      )
  }

  order = likely_order(pipeline, stages_in_use(pipeline, none))
  var positions = List.filled(pipeline.stages.size, 0)
  for position, stage in order {
    invariant positions.size == pipeline.stages.size
    invariant every done in order[..position] { order.get(positions[done]) == done }

    positions[stage] = position
  }

  prove every stage in 0..pipeline.stages.size {
    if is_in_use(stage, pipeline.deals, none) { order.get(positions[stage]) == stage }
  }

  spec names = order.map(stage => pipeline.stages[stage])
  for at, edit deal in pipeline.deals {
    invariant every done in 0..at {
      pipeline.deals[done].id == (old pipeline).deals[done].id
        and tell_the_same(
          (old pipeline).deals[done].changes,
          pipeline.stages,
          pipeline.deals[done].changes,
          names,
        )
    }

    deal = Deal(deal.id, deal.changes.map(change => renumbered(change, positions)))
  }

  Pipeline {
    stages: order.map(stage => pipeline.stages[stage]),
    deals: pipeline.deals,
    is_order_guessed: true,
    opened_later: pipeline.opened_later,
    grouping: pipeline.grouping,
    passed_over: pipeline.passed_over,
  }
}

fn renumbered(change: Change, positions: [Int]) -> Change {
  :stage(stage) = change.place else return change
  Change { ..change, place: Place.stage(positions[stage]) }
}

// Takes one stage after another, each time one that no majority puts after a stage still to be
// placed. If there are several, or none because the majorities go in a circle, the straight moves
// decide.
fn likely_order(pipeline: Pipeline, stages: [Size]) -> List<Size> {
  proved require majorities.are_distinct(stages)
  claim is_permutation(result, stages)
  claim if can_follow_majorities(stages, pipeline.deals) {
    follows_majorities(result, pipeline.deals)
  }

  visits = majorities.first_visits_of(pipeline.deals)
  votes = majorities.count_votes(visits, stages)
  var moves = StraightMoves.of(visits, pipeline.stages.size)
  var order = List<Size>(), unplaced = copy stages
  loop {
    invariant is_permutation(order + unplaced, stages)
    invariant if can_follow_majorities(stages, pipeline.deals) {
      follows_majorities(order, pipeline.deals)
        and every placed in order { can_lead(placed, unplaced, pipeline.deals) }
    }

    proof majorities.one_can_lead(unplaced, stages, pipeline.deals)
    leaders = votes.leaders_among(unplaced)
    prove every stage in unplaced {
      leaders.has(stage) == can_lead(stage, unplaced, pipeline.deals)
    }

    candidates = if leaders.is_empty() { unplaced } else { leaders }
    next = moves.likeliest_next(candidates, pipeline.stages) else return order

    prove if can_follow_majorities(stages, pipeline.deals) {
      can_lead(next, unplaced, pipeline.deals)
    }

    _ = unplaced.swap_remove(unplaced.find(next) else panic("a candidate hasn't been placed"))
    order.push(next)
    moves.mark_placed(next)
  }
}
