// The rule for a guessed order. Of the deals that have been in two stages, the majority's is the
// stage that more of them reached first, and it should come first.
part proofs/majorities

import ./deals { Change, Deal }

spec fn first_row_in(changes: [Change], stage: Int) -> Int? {
  changes.find_where(change => change.place is :stage(named) and named == stage)
}

// The deal has been in both stages, and reached `a` first.
spec fn reached_first(changes: [Change], a: Int, b: Int) -> Bool {
  first_row_in(changes, a) is some(at) and first_row_in(changes, b) is some(other) and at < other
}

spec fn votes(deals: [Deal], a: Int, b: Int) -> Int {
  deals.count(deal => reached_first(deal.changes, a, b))
}

pub spec fn follows_majorities(order: [Size], deals: [Deal]) -> Bool {
  every at, later in order {
    every earlier in order[..at] { votes(deals, later, earlier) <= votes(deals, earlier, later) }
  }
}

pub spec fn can_follow_majorities(stages: [Size], deals: [Deal]) -> Bool {
  any order: List<Size> {
    is_permutation(order, stages) and follows_majorities(order, deals)
  }
}

// The stages that a deal has been in, as it first reached them. Returns are left out, since they
// say nothing of which way is forward.
pub type Visits = List<Size>

pub fn first_visits_of(deals: [Deal]) -> List<Visits> {
  claim every visits in result { are_distinct(visits) }
  claim every a: Size {
    every b: Size {
      result.count(visits => comes_before(visits, a, b)) == votes(deals, a, b)
    }
  }

  deals.map(deal => first_visits(deal.changes))
}

fn first_visits(changes: [Change]) -> Visits {
  claim are_distinct(result)
  claim every a: Size {
    every b: Size { comes_before(result, a, b) == reached_first(changes, a, b) }
  }

  var visits = Visits()
  for done, change in changes {
    invariant every a: Size {
      visits.has(a) == (first_row_in(changes[..done], a) is not none)
    }

    invariant every a: Size {
      every b: Size {
        comes_before(visits, a, b) == reached_first(changes[..done], a, b)
      }
    }

    if change.place is :stage(stage) and not visits.has(stage) { visits.push(stage) }
  }

  visits
}

spec fn comes_before(visits: [Size], a: Size, b: Size) -> Bool {
  visits.find(a) is some(at) and visits.find(b) is some(other) and at < other
}

// For any two stages, how many deals reached the one and then the other. The table goes by
// positions in `stages`, since the log may name far more stages than are in use.
pub type Votes { stages: List<Size>, counts: List<List<Int>> }

pub spec fn Votes.are_of(self, deals: [Visits], stages: [Size]) -> Bool {
  @stages == stages and is_square(@counts, stages.size) and every i, a in stages {
    every j, b in stages {
      @counts[i][j] == deals.count(visits => comes_before(visits, a, b))
    }
  }
}

pub fn count_votes(deals: [Visits], stages: [Size]) -> Votes {
  proved require are_distinct(stages) and every visits in deals { are_distinct(visits) }
  claim result.are_of(deals, stages)

  var counts = List.filled(stages.size, List.filled(stages.size, 0))
  for visits in deals { add_votes(edit counts, visits, stages) }

  Votes { stages, counts }
}

fn add_votes(edit counts: [List<Int>], visits: [Size], stages: [Size]) {
  proved require are_distinct(visits) and are_distinct(stages) and is_square(counts, stages.size)
  claim is_square(counts, stages.size)
  claim every i, a in stages {
    every j, b in stages {
      counts[i][j] == (old counts)[i][j] + Int(comes_before(visits, a, b))
    }
  }

  var seen = List<Size>()  // As positions in `stages`.
  for done, stage in visits {
    invariant every i, a in stages { seen.count_of(i) == Int(visits[..done].has(a)) }

    // The table has the deal's votes as far as the stages that are done.
    invariant every i, a in stages {
      every j, b in stages {
        counts[i][j] == (old counts)[i][j] + Int(comes_before(visits[..done], a, b))
      }
    }

    next = stages.find(stage) else continue
    spec before = counts
    for at, earlier in seen {
      invariant every i in 0..stages.size {
        every j in 0..stages.size {
          counts[i][j] == before[i][j] + if j == next { seen[..at].count_of(i) } else { 0 }
        }
      }

      counts[earlier][next] += 1
    }

    seen.push(next)
  }
}

// Those of the stages that no majority puts after another of them.
pub fn Votes.leaders_among(self, stages: [Size]) -> List<Size> {
  stages.filter(stage => not stages.any(other => @has_majority(other, stage)))
}

// Whether, of the deals that have been in both, more reached `a` first.
fn Votes.has_majority(self, a: Size, b: Size) -> Bool {
  (some(i), some(j)) = (@stages.find(a), @stages.find(b)) else panic("both stages were counted")
  @counts[i][j] > @counts[j][i]
}
