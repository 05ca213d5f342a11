// Settles the choices that the majorities leave in a guessed order. It goes by straight moves: from
// one stage to the very next that a deal reached for the first time.
import ./majorities { Visits }

pub type StraightMoves { by_stage: List<Traffic> }

// Moves between two stages in opposite directions cancel out, so the flows are net.
data Traffic {
  visits: Int = 0,
  starts: Int = 0,
  inflow: Int = 0,  // From the stages that are still to be placed.
  outflows: List<Outflow> = [],
}

data Outflow { to: Size, deals: Int }

pub fn StraightMoves.of(deals: [Visits], stage_count: Size) -> StraightMoves {
  var by_stage = List.filled(stage_count, Traffic {})
  var moves = Map<(Size, Size), Int>()
  for visits in deals {
    if visits.first() is some(start) { by_stage[start].starts += 1 }
    for stage in visits { by_stage[stage].visits += 1 }
    for at in 1..visits.size { moves.increment((visits[at - 1], visits[at])) }
  }

  for (from, to), count in moves {
    net = count - (moves.get((to, from)) else 0)
    if net > 0 {
      by_stage[to].inflow += net
      by_stage[from].outflows.push(Outflow { to, deals: net })
    }
  }

  StraightMoves { by_stage }
}

// It's the one with the smallest share of its deals coming straight from stages still to be placed.
// A tie goes to the stage where more deals began, and then by name.
pub fn StraightMoves.likeliest_next(self, candidates: [Size], names: [Text]) -> Size? {
  claim if result is some(next) { candidates.has(next) } else { candidates.is_empty() }

  candidates.min_by(stage => {
    traffic = @by_stage[stage]
    share = if traffic.inflow == 0 { 0.0 } else { F64(traffic.inflow) / F64(traffic.visits) }
    (share, -traffic.starts, names[stage][..])
  })
}

// Once a stage has its place, the moves from it no longer hold any other back.
pub fn StraightMoves.mark_placed(edit self, stage: Size) {
  outflows = replace(edit @by_stage[stage].outflows, [])
  for outflow in outflows { @by_stage[outflow.to].inflow -= outflow.deals }
}
