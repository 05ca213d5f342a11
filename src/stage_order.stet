// Works out the order of the stages from the way that deals move through them.
import ./deals { Change, Deal, Pipeline, Place }

// Renumbers the stages, so that deals mostly move forward.
pub fn arrange(take pipeline: Pipeline) -> Pipeline {
  order = likely_order(pipeline)
  var positions = List.filled(order.size, 0)
  for position, stage in order { positions[stage] = position }

  for edit deal in pipeline.deals {
    deal = Deal(deal.changes.map(change => renumbered(change, positions)))
  }

  Pipeline {
    stages: order.map(stage => pipeline.stages[stage]),
    deals: pipeline.deals,
    is_order_guessed: true,
  }
}

fn renumbered(change: Change, positions: [Int]) -> Change {
  :stage(stage) = change.place else return change
  Change { ..change, place: Place.stage(positions[stage]) }
}

// Takes one stage after another, each time the one with the smallest share of its deals coming
// from stages still to be placed. A tie goes to the stage where more deals began, and then by name.
fn likely_order(pipeline: Pipeline) -> List<Size> {
  stage_count = pipeline.stages.size
  var starts = List.filled(stage_count, 0), visits = List.filled(stage_count, 0)
  var moves = Map<(Size, Size), Int>()
  for deal in pipeline.deals {
    path = first_visits(deal)
    if path.first() is some(start) { starts[start] += 1 }
    for stage in path { visits[stage] += 1 }
    for at in 1..path.size { moves.increment((path[at - 1], path[at])) }
  }

  // Between two stages, only the majority's margin counts.
  var inflow = List.filled(stage_count, 0)
  var outflows = List.filled(stage_count, List<(Size, Int)>())
  for (from, to), count in moves {
    margin = count - (moves.get((to, from)) else 0)
    if margin > 0 {
      inflow[to] += margin
      outflows[from].push((to, margin))
    }
  }

  var order = List<Size>(), unplaced: List<Size> = List.filled_by(stage_count, stage => stage)
  loop {
    at = unplaced.find_min_by(stage => {
      share = if inflow[stage] == 0 { 0.0 } else { F64(inflow[stage]) / F64(visits[stage]) }
      (share, -starts[stage], pipeline.stages[stage][..])
    }) else return order

    next = unplaced.swap_remove(at)
    order.push(next)
    for (to, margin) in outflows[next] { inflow[to] -= margin }
  }
}

// Returns are left out, since they say nothing of which way is forward.
fn first_visits(deal: Deal) -> List<Size> {
  var seen = Set<Size>()
  for change in deal.changes {
    if change.place is :stage(stage) { _ = seen.add(stage) }
  }

  seen.keys()
}
