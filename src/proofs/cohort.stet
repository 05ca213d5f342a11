// What follows from gather's claims, about two calls of it.
part of cohort

// A deal's later rows can't change a bar: two logs that agree up to each deal's age give the same.
pub proof fn hindsight_is_ignored(a: Pipeline, b: Pipeline, period: Period, age: Age, as_of: Day) {
  require a.stages == b.stages, a.deals.size == b.deals.size
  require every at, deal in a.deals { agree_to_age(deal, b.deals[at], age) }
  claim if gather(a, period, age, as_of) returns one
      and gather(b, period, age, as_of) returns other {
    one.funnel.bars.size == other.funnel.bars.size and every stage, bar in one.funnel.bars {
      bar.figures() == other.funnel.bars[stage].figures()
    }
  }

  same_histories(a.deals, b.deals, period, age, as_of)
}

pub spec fn agree_to_age(a: Deal, b: Deal, age: Int) -> Bool {
  a.opened() == b.opened() and a.known_on(a.opened() + age) == b.known_on(b.opened() + age)
}

proof fn same_histories(a: [Deal], b: [Deal], period: Period, age: Int, as_of: Int) {
  require a.size == b.size, every at, deal in a { agree_to_age(deal, b[at], age) }
  claim histories_at(a, period, age, as_of) == histories_at(b, period, age, as_of)
}
