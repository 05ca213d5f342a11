// Works out the order of the stages from the way that deals move through them.
import ./deals { Change, Deal, Pipeline, Place }

// The two say the same thing, each by its own list of stages.
pub spec fn mean_the_same(a: Change, a_stages: [Text], b: Change, b_stages: [Text]) -> Bool {
  a.day == b.day and a.amount == b.amount and match a.place {
    :stage(stage) =>
      b.place is :stage(other) and stage < a_stages.size and b_stages.get(other) == a_stages[stage]
    :won => b.place is :won
    :lost => b.place is :lost
  }
}

pub spec fn tell_the_same(a: Deal, a_stages: [Text], b: Deal, b_stages: [Text]) -> Bool {
  a.changes.size == b.changes.size
    and every at, change in a.changes { mean_the_same(change, a_stages, b.changes[at], b_stages) }
}

// Renumbers the stages, so that deals mostly move forward.
pub fn arrange(take pipeline: Pipeline) -> Pipeline {
  // Every change stays where it was, and keeps the name of its stage.
  claim result.stages.size == (old pipeline).stages.size
  claim result.deals.size == (old pipeline).deals.size
  claim every at, deal in (old pipeline).deals {
    tell_the_same(deal, (old pipeline).stages, result.deals[at], result.stages)
  }

  order = likely_order(pipeline)
  var positions = List.filled(order.size, 0)
  for position, stage in order {
    invariant positions.size == order.size
    invariant every done in order[..position] { order.get(positions[done]) == done }

    positions[stage] = position
  }

  prove every stage in 0..order.size { order.get(positions[stage]) == stage }
  spec names = order.map(stage => pipeline.stages[stage])
  for at, edit deal in pipeline.deals {
    invariant every done in 0..at {
      tell_the_same((old pipeline).deals[done], pipeline.stages, pipeline.deals[done], names)
    }

    deal = Deal(deal.changes.map(change => renumbered(change, positions)))
  }

  Pipeline {
    stages: order.map(stage => pipeline.stages[stage]),
    deals: pipeline.deals,
    is_order_guessed: true,
  }
}

fn renumbered(change: Change, positions: [Int]) -> Change {
  :stage(stage) = change.place else return change
  Change { ..change, place: Place.stage(positions[stage]) }
}

// Takes one stage after another, each time the one with the smallest share of its deals coming
// from stages still to be placed. A tie goes to the stage where more deals began, and then by name.
fn likely_order(pipeline: Pipeline) -> List<Size> {
  claim result.size == pipeline.stages.size
  claim every stage in 0..pipeline.stages.size { result.has(stage) }
  claim every stage in result { stage < pipeline.stages.size }

  stage_count = pipeline.stages.size
  var starts = List.filled(stage_count, 0), visits = List.filled(stage_count, 0)
  var moves = Map<(Size, Size), Int>()
  for deal in pipeline.deals {
    path = first_visits(deal)
    if path.first() is some(start) { starts[start] += 1 }
    for stage in path { visits[stage] += 1 }
    for at in 1..path.size { moves.increment((path[at - 1], path[at])) }
  }

  // Between two stages, only the majority's margin counts.
  var inflow = List.filled(stage_count, 0)
  var outflows = List.filled(stage_count, List<(Size, Int)>())
  for (from, to), count in moves {
    margin = count - (moves.get((to, from)) else 0)
    if margin > 0 {
      inflow[to] += margin
      outflows[from].push((to, margin))
    }
  }

  var order = List<Size>(), unplaced: List<Size> = List.filled_by(stage_count, stage => stage)
  loop {
    invariant order.size + unplaced.size == stage_count
    invariant every stage in 0..stage_count { order.has(stage) or unplaced.has(stage) }
    invariant every stage in order + unplaced { stage < stage_count }

    at = unplaced.find_min_by(stage => {
      share = if inflow[stage] == 0 { 0.0 } else { F64(inflow[stage]) / F64(visits[stage]) }
      (share, -starts[stage], pipeline.stages[stage][..])
    }) else return order

    next = unplaced.swap_remove(at)
    order.push(next)
    for (to, margin) in outflows[next] { inflow[to] -= margin }
  }
}

// Returns are left out, since they say nothing of which way is forward.
fn first_visits(deal: Deal) -> List<Size> {
  var seen = Set<Size>()
  for change in deal.changes {
    if change.place is :stage(stage) { _ = seen.add(stage) }
  }

  seen.keys()
}
