// Why taking a stage that can lead, each time, follows the majorities.
part of majorities

pub spec fn are_distinct(stages: [Size]) -> Bool {
  every j in 0..stages.size {
    every i in 0..j { stages[i] != stages[j] }
  }
}

spec fn is_square(counts: [List<Int>], size: Int) -> Bool {
  counts.size == size and every row in counts { row.size == size }
}

// No majority puts it after any of the others.
pub spec fn can_lead(stage: Int, others: [Size], deals: [Deal]) -> Bool {
  every other in others { votes(deals, other, stage) <= votes(deals, stage, other) }
}

// Of some stages, the one that's first in an order that follows the majorities can lead the rest.
pub proof fn one_can_lead(rest: [Size], stages: [Size], deals: [Deal]) {
  require every stage in rest { stages.has(stage) }

  claim if rest.size > 0 and can_follow_majorities(stages, deals) {
    any stage in rest { can_lead(stage, rest, deals) }
  }

  prove every order: List<Size> {
    if rest.size > 0 and is_permutation(order, stages) and follows_majorities(order, deals) {
      any stage in rest { can_lead(stage, rest, deals) }
    }
  } by {
    if order.first_where(stage => rest.has(stage)) is some(first) {
      prove can_lead(first, rest, deals)
    }
  }
}
