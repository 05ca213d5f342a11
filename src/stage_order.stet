// Works out the order of the stages from the way that deals move through them.
import ./deals { Change, Deal, Pipeline, Place }
import ./history

// The two say the same thing, each by its own list of stages.
spec fn mean_the_same(a: Change, a_stages: [Text], b: Change, b_stages: [Text]) -> Bool {
  a.day == b.day and a.amount == b.amount and match a.place {
    :stage(stage) =>
      b.place is :stage(other) and stage < a_stages.size and b_stages.get(other) == a_stages[stage]
    :won => b.place is :won
    :lost => b.place is :lost
  }
}

pub spec fn tell_the_same(a: [Change], a_stages: [Text], b: [Change], b_stages: [Text]) -> Bool {
  a.size == b.size and every at, change in a { mean_the_same(change, a_stages, b[at], b_stages) }
}

// Renumbers the stages, so that deals mostly move forward, and drops those that no deal has been
// in.
pub fn arrange(take pipeline: Pipeline) -> Pipeline {
  // It has as many stages as the deals have been in.
  claim result.stages.size == range_list(0, (old pipeline).stages.size).count(stage => {
    (old pipeline).deals.any(deal => history.has_been_in(deal.changes, stage))
  })

  // Every change stays where it was, and keeps the name of its stage.
  claim result.opened_later == (old pipeline).opened_later
  claim result.deals.size == (old pipeline).deals.size
  claim every at, deal in (old pipeline).deals {
    tell_the_same(deal.changes, (old pipeline).stages, result.deals[at].changes, result.stages)
  }

  order = likely_order(pipeline).filter(stage => is_used(stage, pipeline.deals))
  var positions = List.filled(pipeline.stages.size, 0)
  for position, stage in order {
    invariant positions.size == pipeline.stages.size
    invariant every done in order[..position] { order.get(positions[done]) == done }

    positions[stage] = position
  }

  prove every stage in 0..pipeline.stages.size {
    if is_used(stage, pipeline.deals) { order.get(positions[stage]) == stage }
  }

  spec names = order.map(stage => pipeline.stages[stage])
  for at, edit deal in pipeline.deals {
    invariant every done in 0..at {
      tell_the_same(
        (old pipeline).deals[done].changes,
        pipeline.stages,
        pipeline.deals[done].changes,
        names,
      )
    }

    deal = Deal(deal.changes.map(change => renumbered(change, positions)))
  }

  Pipeline {
    stages: order.map(stage => pipeline.stages[stage]),
    deals: pipeline.deals,
    is_order_guessed: true,
    opened_later: pipeline.opened_later,
  }
}

fn is_used(stage: Size, deals: [Deal]) -> Bool {
  deals.any(deal => deal.changes.any(change => change.place == :stage(stage)))
}

fn renumbered(change: Change, positions: [Int]) -> Change {
  :stage(stage) = change.place else return change
  Change { ..change, place: Place.stage(positions[stage]) }
}

// Takes one stage after another, each time the one with the smallest share of its deals coming
// from stages still to be placed. A tie goes to the stage where more deals began, and then by name.
fn likely_order(pipeline: Pipeline) -> List<Size> {
  claim is_permutation(result, range_list(0, pipeline.stages.size))

  stage_count = pipeline.stages.size
  var starts = List.filled(stage_count, 0), visits = List.filled(stage_count, 0)
  var moves = Map<(Size, Size), Int>()
  for deal in pipeline.deals {
    path = first_visits(deal)
    if path.first() is some(start) { starts[start] += 1 }
    for stage in path { visits[stage] += 1 }
    for at in 1..path.size { moves.increment((path[at - 1], path[at])) }
  }

  // Between two stages, only the majority's margin counts.
  var inflow = List.filled(stage_count, 0)
  var outflows = List.filled(stage_count, List<(Size, Int)>())
  for (from, to), count in moves {
    margin = count - (moves.get((to, from)) else 0)
    if margin > 0 {
      inflow[to] += margin
      outflows[from].push((to, margin))
    }
  }

  var order = List<Size>(), unplaced: List<Size> = List.filled_by(stage_count, stage => stage)
  loop {
    invariant is_permutation(order + unplaced, range_list(0, stage_count))

    at = unplaced.find_min_by(stage => {
      share = if inflow[stage] == 0 { 0.0 } else { F64(inflow[stage]) / F64(visits[stage]) }
      (share, -starts[stage], pipeline.stages[stage][..])
    }) else return order

    next = unplaced.swap_remove(at)
    order.push(next)
    for (to, margin) in outflows[next] { inflow[to] -= margin }
  }
}

// Returns are left out, since they say nothing of which way is forward.
fn first_visits(deal: Deal) -> List<Size> {
  var seen = Set<Size>()
  for change in deal.changes {
    if change.place is :stage(stage) { _ = seen.add(stage) }
  }

  seen.keys()
}
