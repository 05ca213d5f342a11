import ./helpers { deal_of, pipeline_of }

// A deal is opened on each of the days 0 to 99, and is won four days later.
fn steady_sales() -> Pipeline {
  pipeline_of(List.filled_by(100, day => deal_of(day, "0123W")))
}

fn days(first: Day, last: Day) -> Period { Period { first, last } }

test "left to itself, it halves the deals that are a sales cycle old" {
  expect choose(steady_sales(), Wishes {})
    == Terms { earlier: days(0, 49), later: days(50, 99), age: 4, as_of: 103 }
  expect choose(steady_sales(), Wishes { age: 40, as_of: 79 })
    == Terms { earlier: days(0, 19), later: days(20, 79), age: 40, as_of: 79 }
}

test "periods that are long past are compared at the age of their youngest deal" {
  expect choose(steady_sales(), Wishes { periods: (days(0, 9), days(10, 19)) }).age == 84
}

test "a period that has just begun keeps most of its deals" {
  wishes = Wishes { periods: (days(0, 9), days(50, 59)), as_of: 54 }
  expect choose(steady_sales(), wishes).age == 2
}

test "a busy first day doesn't empty the earlier period" {
  pipeline = pipeline_of([deal_of(5, "0"), deal_of(5, "0"), deal_of(5, "0"), deal_of(8, "0")])
  expect choose(pipeline, Wishes { age: 0 }).later == days(8, 8)
}

test "deals that all opened on one day are the later period" {
  expect choose(pipeline_of([deal_of(5, "01")]), Wishes {})
    == Terms { earlier: days(4, 4), later: days(5, 5), age: 1, as_of: 6 }
}

test "wishes that no deal fits are refused" {
  wishes = each(
    Wishes { as_of: -1 },
    Wishes { age: Int.max_value() },
    Wishes { periods: (days(0, 9), days(10, 19)), age: 104 },
    Wishes { periods: (days(200, 209), days(210, 219)) },
  )
  expect choose(steady_sales(), wishes) fails NothingToCompare {}
}
