import random
import ./deals { Change, Deal }
import ./helpers { deal_of, pipeline_of }
import ./model { Days, Opening }

// A deal is opened on each of the days 0 to 99, and is won four days later.
fn steady_sales() -> Pipeline {
  pipeline_of(List.filled_by(100, day => deal_of(day, "0123W")))
}

fn days(first: Day, last: Day) -> Period { Period { first, last } }

test "left to itself, it halves the deals that are a sales cycle old" {
  expect choose(steady_sales(), Wishes {})
    == Terms { earlier: days(0, 49), later: days(50, 99), age: 4, as_of: 103 }
  expect choose(steady_sales(), Wishes { age: 40, as_of: 79 })
    == Terms { earlier: days(0, 19), later: days(20, 79), age: 40, as_of: 79 }
}

test "an ignored row can be the log's last day" {
  (ignored, last) = each((102, 103), (110, 110))
  var pipeline = steady_sales()
  pipeline.passed_over.days = [ignored, 7]
  expect choose(pipeline, Wishes {}).as_of == last
}

test "periods that are long past are compared at the age of their youngest deal" {
  expect choose(steady_sales(), Wishes { periods: (days(0, 9), days(10, 19)) }).age == 84
}

test "a period that has just begun keeps most of its deals" {
  wishes = Wishes { periods: (days(0, 9), days(50, 59)), as_of: 54 }
  expect choose(steady_sales(), wishes).age == 2
}

test "a win is timed from when it came, and not from a row that corrects its amount" {
  corrected = pipeline_of(List.filled_by(100, day => deal_of(day, "0123WWWWWW")))
  expect choose(corrected, Wishes { as_of: 103 }).age == 4
}

test "a win that was taken back is timed from when it came again" {
  path = each("0W1WW", "0WLWW")
  reopened = pipeline_of(List.filled_by(100, day => deal_of(day, path)))
  expect choose(reopened, Wishes { as_of: 100 }).age == 3
}

test "a busy first day doesn't empty the earlier period" {
  pipeline = pipeline_of([deal_of(5, "0"), deal_of(5, "0"), deal_of(5, "0"), deal_of(8, "0")])
  expect choose(pipeline, Wishes { age: 0 }).later == days(8, 8)
}

test "deals that all opened on one day are the later period" {
  expect choose(pipeline_of([deal_of(5, "01")]), Wishes {})
    == Terms { earlier: days(4, 4), later: days(5, 5), age: 1, as_of: 6 }
}

test "wishes that no deal fits are refused" {
  wishes = each(
    Wishes { as_of: -1 },
    Wishes { age: Int.max_value() },
    Wishes { periods: (days(0, 9), days(10, 19)), age: 104 },
    Wishes { periods: (days(200, 209), days(210, 219)) },
  )
  expect choose(steady_sales(), wishes) fails NothingToCompare {}
}

// Generated lists are seldom long enough for nine in ten wins to differ from all of them.
test "the defaults match the model's, with up to 60 deals" (seed: u32, has_periods: Bool) {
  var rng = random.new(seed)
  openings = List.filled_by(1 + rng.below(60), _ => {
    day = rng.below(40)
    length = rng.below(25)
    Opening { day, days_to_win: if day + length <= 40 { length } else { none } }
  })

  pipeline = pipeline_of(openings.map(opening => {
    var changes: List<Change> = [Change { day: opening.day, place: :stage(0) }]
    if opening.days_to_win is some(length) {
      changes.push(Change { day: opening.day + length, place: :won })
    }

    Deal("deal", changes)
  }))

  var wishes = Wishes { as_of: 40 }, periods: (Days, Days)? = none
  if has_periods {
    last = 10 + rng.below(30)
    wishes.periods = (days(0, 9), days(10, last))
    periods = (Days { first: 0, last: 9 }, Days { first: 10, last })
  }

  (earlier, later, age) = model.terms_for(openings, periods, none, 40) else {
    expect choose(pipeline, wishes) fails NothingToCompare {}
    return
  }

  expect choose(pipeline, wishes) == Terms {
    earlier: days(earlier.first, earlier.last),
    later: days(later.first, later.last),
    age,
    as_of: 40,
  }
}
