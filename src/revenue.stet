// Puts a value on the deals that were lost at each stage.
import ./funnel { Funnel }

// Chances have 18 places and are rounded up, while losses are rounded down to a cent. So a third of
// $300 comes to $100 and not to $99.99, and two steps that lost the same are tied.
pub const certain = 1_000_000_000_000_000_000
pub type Chance = Int where 0 <= it <= certain

// The chance that a deal at each stage goes on to be won, or none where too little is decided yet.
//
// It's built up a step at a time from the last stage. Dividing wins by closed deals would be too
// low, since recent deals have had time to be lost but not to be won.
pub fn win_chances(funnel: Funnel) -> List<Chance?> {
  stage_count = funnel.bars.size
  var chances: List<Chance?> = List.filled_by(stage_count, _ => none)
  chances.push(certain)
  for stage in reverse 0..stage_count {
    var routes: List<Route> = [
      Route { deals: funnel.arrivals(stage + 1).stepped, chance: chances[stage + 1] },
    ]
    for jump, deals in funnel.jumps {
      if jump.from == stage { routes.push(Route { deals, chance: chances[jump.to] }) }
    }

    chances[stage] = chance_by(routes, funnel.bars[stage].lost)
  }

  chances.truncate(stage_count)
  chances
}

// Some deals that moved on to the same stage, and the chance of winning from there.
data Route { deals: Int, chance: Chance? }

fn chance_by(routes: [Route], lost: Size) -> Chance? {
  var moved: i128 = 0, known: i128 = 0, weighted: i128 = 0
  for route in routes {
    moved += route.deals
    chance = route.chance else continue
    known += route.deals
    weighted += i128(route.deals) * chance
  }

  if moved == 0 and lost > 0 { return 0 }
  if known == 0 { return none }

  // Deals at a stage with no record yet are taken to do as well as the others that moved on.
  Int(weighted.mul_div(moved, known * (moved + lost), :up) else panic("a chance is at most 1"))
}

// The cents that each stage's lost deals could have been expected to bring in.
pub fn expected_losses(funnel: Funnel, chances: [Chance?]) -> List<i128?> {
  require chances.size == funnel.bars.size
  claim result.size == funnel.bars.size
  claim every stage, bar in funnel.bars {
    match chances[stage] {
      some(chance) => result[stage] is some(cents) and cents == bar.lost_cents * chance / certain
      none => result[stage] is none
    }
  }

  List.filled_by(
    chances.size,
    stage => expected_loss(funnel.bars[stage].lost_cents, chances[stage]),
  )
}

pub fn expected_loss(lost_cents: i128, chance: Chance?) -> i128? {
  chance.map(known => share_of(lost_cents, known))
}

fn share_of(cents: i128, chance: Chance) -> i128 {
  cents.mul_div(chance, certain, :down) else panic("a share is no more than the whole")
}

// A stage whose chance is unknown has no loss to go by.
pub spec fn loss_at(stage: Int, lost_cents: [Int], chances: [Chance?]) -> Int {
  (lost_cents.get(stage) else 0) * ((chances.get(stage) else none) else 0) / certain
}

// The amounts lost at a stage whose chance is unknown are more than any stage's expected loss.
spec fn is_in_doubt(lost_cents: [Int], chances: [Chance?]) -> Bool {
  any unknown, cents in lost_cents {
    (chances.get(unknown) else none) is none
      and every stage in 0..lost_cents.size { loss_at(stage, lost_cents, chances) < cents }
  }
}

// The arrow is at the first of the stages that lost the most. There's none if nothing was lost, or
// if it's in doubt which stage that is.
pub spec fn is_worst(arrow: Size?, lost_cents: [Int], chances: [Chance?]) -> Bool {
  if is_in_doubt(lost_cents, chances) { return arrow is none }
  worst = arrow
    else return every stage in 0..lost_cents.size { loss_at(stage, lost_cents, chances) <= 0 }

  most = loss_at(worst, lost_cents, chances)
  most > 0 and every stage in 0..lost_cents.size {
    loss = loss_at(stage, lost_cents, chances)
    if stage < worst { loss < most } else { loss <= most }
  }
}

// No stage can have lost more than this one, whatever an unknown chance turns out to be.
pub spec fn is_beyond_doubt(worst: Size, lost_cents: [Int], chances: [Chance?]) -> Bool {
  every stage, cents in lost_cents {
    every guess: Chance {
      cents * ((chances.get(stage) else none) else guess) / certain
        <= loss_at(worst, lost_cents, chances)
    }
  }
}

// The first of the stages with the greatest known loss, or none if nothing was lost. It isn't
// always the arrow's, which `Comparison.worst_stage` gives.
pub fn first_largest(losses: [i128?]) -> Size? {
  claim (result is none) == every loss in losses { (loss else 0) <= 0 }
  claim if result is some(worst) {
    worst < losses.size and losses[worst] is some(most) and every stage, loss in losses {
      (loss else 0) <= most and (stage >= worst or (loss else 0) < most)
    }
  }

  var worst: Size? = none, most: i128 = 0
  for stage, loss in losses {
    invariant if worst is some(at) {
      at < stage and losses[at] == most and most > 0
    } else {
      most == 0
    }

    if loss is some(cents) and cents > most {
      worst = stage
      most = cents
    }
  }

  worst
}
