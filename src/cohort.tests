import ./helpers { deal_of, pipeline_of }

const first_ten_days = Period { first: 0, last: 9 }

test "what happens after the age compared isn't seen" {
  pipeline = pipeline_of([deal_of(0, "012L"), deal_of(9, "0L01")])
  at_two_days = gather(pipeline, first_ten_days, 2, 100).funnel
  expect at_two_days.bars.map(bar => bar.waiting) == [1, 0, 1, 0]
  expect at_two_days.bars.all(bar => bar.lost == 0)
  expect gather(pipeline, first_ten_days, 3, 100).funnel.bars[2].lost == 1
}

test "a deal that's too young is set aside, even if it has closed" {
  pipeline = pipeline_of([deal_of(4, "0"), deal_of(5, "0"), deal_of(5, "0L"), deal_of(8, "0")])
  cohort = gather(pipeline, first_ten_days, 3, 7)
  expect cohort.funnel.deal_count == 1
  expect cohort.too_young == 2
  expect cohort.young_and_open == 1
  expect cohort.funnel.bars[0].lost == 0
}

test "a deal belongs to the period in which it was opened" {
  pipeline = pipeline_of([deal_of(-1, "012"), deal_of(9, "012"), deal_of(10, "012")])
  expect gather(pipeline, first_ten_days, 5, 100).funnel.deal_count == 1
}
