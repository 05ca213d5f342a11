// Which periods to compare and at what age, worked out from the log where the user doesn't say.
part proofs/terms

import ./deals { Age, Day, Deal, Pipeline }
import ./period { Period }

pub data Terms { earlier: Period, later: Period, age: Age, as_of: Day }
  where earlier.last < later.first

pub type Side = earlier | later

// The only one of the two periods that could have this day.
pub fn Terms.possible_period(self, day: Day) -> (Side, Period) {
  if day < @later.first { (:earlier, @earlier) } else { (:later, @later) }
}

// Deals opened after this day haven't reached the age compared.
pub fn Terms.last_opening(self) -> Day { @as_of - @age }

pub data Wishes { periods: (Period, Period)? = none, age: Age? = none, as_of: Day? = none }

pub data NothingToCompare {}

spec fn Terms.grants(self, wishes: Wishes) -> Bool {
  (wishes.periods is none or wishes.periods == (@earlier, @later))
    and (wishes.age is none or wishes.age == @age)
    and (wishes.as_of is none or wishes.as_of == @as_of)
}

spec fn is_in_either(deal: Deal, earlier: Period, later: Period) -> Bool {
  earlier.first <= deal.opened() <= earlier.last or later.first <= deal.opened() <= later.last
}

spec fn opened_by(as_of: Int, deals: [Deal]) -> [Day] {
  deals.map(deal => deal.opened()).filter(day => day <= as_of)
}

spec fn within(period: Period, days: [Day]) -> [Day] {
  days.filter(day => period.first <= day <= period.last)
}

// Most of the deals that were opened on these days have reached the age.
spec fn keeps_most(days: [Day], age: Int, as_of: Int) -> Bool {
  days.is_empty() or 2 * days.count(day => day + age <= as_of) > days.size
}

pub fn choose(pipeline: Pipeline, wishes: Wishes) -> Terms {
  claim if succeeds { result.grants(wishes) }

  // There's always a deal to draw, and a full request is only refused if there's none.
  claim if succeeds {
    any deal in pipeline.deals {
      is_in_either(deal, result.earlier, result.later)
        and deal.opened() + result.age <= result.as_of
    }
  }

  claim if fails
      and wishes is Wishes { periods: some((earlier, later)), age: some(age), as_of: some(as_of) } {
    every deal in pipeline.deals {
      not is_in_either(deal, earlier, later) or deal.opened() + age > as_of
    }
  }

  // The default last day cuts off no row, and doesn't age the deals beyond what the log covers.
  claim if succeeds and wishes.as_of is none { is_last_day(result.as_of, pipeline) }

  // The default periods leave out no deal that had been opened by then.
  claim if succeeds and wishes.periods is none {
    every deal in pipeline.deals {
      is_in_either(deal, result.earlier, result.later) or deal.opened() > result.as_of
    }
  }

  // The default age never leaves out half of a period that was asked for, or else of the log.
  claim if succeeds and wishes.age is none {
    opened = opened_by(result.as_of, pipeline.deals)
    if wishes.periods is some((earlier, later)) {
      keeps_most(within(earlier, opened), result.age, result.as_of)
        and keeps_most(within(later, opened), result.age, result.as_of)
    } else {
      keeps_most(opened, result.age, result.as_of)
    }
  }

  as_of = wishes.as_of else last_day(pipeline)
  openings = pipeline.deals.map(deal => deal.opened()).filter(day => day <= as_of).sorted()
  if openings.is_empty() { fail NothingToCompare {} }

  prove every day in openings {
    any deal in pipeline.deals { deal.opened() == day }
  }

  cycle = sales_cycle(pipeline, as_of)
  if wishes.periods is some((earlier, later)) {
    by_period = [earlier, later].map(period => openings.filter(day => period.has(day)))
    if by_period.all(days => days.is_empty()) { fail NothingToCompare {} }
    age = wishes.age else fair_age(by_period, cycle, as_of)
    if not by_period.any(days => days.any(day => as_of - day >= age)) { fail NothingToCompare {} }
    prove any day in openings { (earlier.has(day) or later.has(day)) and day + age <= as_of }
    spec opened = opened_by(as_of, pipeline.deals)
    prove if wishes.age is none {
      keeps_most(by_period[0], age, as_of) and keeps_most(by_period[1], age, as_of)
    }

    prove if wishes.age is none { keeps_most(within(earlier, opened), age, as_of) } by {
      sorting_keeps_counts(opened, openings, earlier, age, as_of)
    }

    prove if wishes.age is none { keeps_most(within(later, opened), age, as_of) } by {
      sorting_keeps_counts(opened, openings, later, age, as_of)
    }

    return Terms { earlier, later, age, as_of }
  }

  age = wishes.age else fair_age([openings], cycle, as_of)
  split = middle_day(openings.filter(day => as_of - day >= age)) else fail NothingToCompare {}
  prove openings.has(split) and split + age <= as_of
  eve = Day.of(split - 1) else fail NothingToCompare {}
  Terms {
    earlier: Period { first: min(openings[0], eve), last: eve },
    later: Period { first: split, last: openings[openings.size - 1] },
    age,
    as_of,
  }
}

spec fn is_last_day(day: Int, log: Pipeline) -> Bool {
  (every deal in log.deals {
    every change in deal.changes { change.day <= day }
  })
    and (every ignored in log.passed_over.days { ignored <= day })
    and ((any ignored in log.passed_over.days { ignored == day }) or any deal in log.deals {
      any change in deal.changes { change.day == day }
    })
}

fn last_day(pipeline: Pipeline) -> Day {
  claim if succeeds { is_last_day(result, pipeline) }

  moved = pipeline.deals.map(deal => deal.changes[deal.changes.size - 1].day).max()
    else fail NothingToCompare {}
  max(moved, pipeline.passed_over.days.max() else moved)
}

// The days within which nine out of ten wins came, if there were any.
fn sales_cycle(pipeline: Pipeline, as_of: Day) -> Int? {
  lengths = pipeline.deals.filter_map(deal => days_to_win(deal, as_of))
  if lengths.is_empty() { none } else { lengths.sorted()[(9 * lengths.size).ceil_div(10) - 1] }
}

// It's none unless the deal stands as won. Any further Won rows only correct the first.
fn days_to_win(deal: Deal, as_of: Day) -> Int? {
  changes = deal.until(as_of)
  before_win = changes.find_last_where(change => change.place is not :won) else -1
  changes.get(before_win + 1).map(win => win.day - deal.opened())
}

// A whole sales cycle, unless that would leave out half of a period's deals, and longer if it
// leaves out none. Each period is given as the sorted days on which its deals opened. If no periods
// were asked for, the whole log counts as one.
fn fair_age(by_period: [List<Day>], cycle: Int?, as_of: Day) -> Age {
  proved require every days in by_period { days.is_sorted() }

  // The default age never leaves out half of a period.
  claim every days in by_period {
    days.is_empty() or 2 * days.count(day => day + result <= as_of) > days.size
  }

  filled = by_period.filter(days => not days.is_empty())
  reached_by_all = as_of - latest(filled.map(days => days[days.size - 1]))
  reached_by_most = as_of - latest(filled.map(days => days[days.size / 2]))
  age = max(reached_by_all, min(cycle else reached_by_most, reached_by_most))
  prove every days in by_period {
    days.is_empty() or 2 * days.count(day => day + age <= as_of) > days.size
  } by {
    most_are_by_the_middle(days, age, as_of)
  }

  age
}

fn latest(days: [Day]) -> Day { days.max() else panic("some period has deals") }

// The day on which the later half of these sorted days begins. It leaves something for the earlier
// half unless they're all the same day.
fn middle_day(days: [Day]) -> Day? {
  middle = try days.get(days.size / 2)
  days.first_where(day => day >= middle and day > days[0]) else middle
}
