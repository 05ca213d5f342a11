import ./helpers { deal_of, funnel_of }
import ./progress

fn percents(paths: Str) -> List<Int?> {
  win_chances(funnel_of(paths)).map(chance => chance.map(known => known / (certain / 100)))
}

test "the chance of a win is the product of the steps ahead" {
  expect percents("0123W 0123L 01L 01L 0L 0L 0L 0L") == [12, 25, 50, 50]
}

test "a deal that jumps isn't charged for the steps that it skipped" {
  expect percents("0W 0123W 0123L 0L") == [50, 50, 50, 50]
  expect percents("0W 0L") == [50, none, none, none]
}

test "open deals don't lower a chance" {
  expect percents("0123W 0123L 0 01 012 0123") == [50, 50, 50, 50]
  expect percents("0L 01 012") == [none, none, none, none]
  expect percents("0W 01") == [100, none, none, none]
}

test "a large loss early can matter less than a small one late" {
  deals = [deal_of(0, "0L", 1000), deal_of(0, "0123L", 400), deal_of(0, "0123", 9000)]
  lost = Funnel.of(deals.map(deal => progress.replay(deal.changes, 4)), 4)
  losses = expected_losses(lost, [certain / 10, none, certain / 10 * 3, certain / 2])
  expect losses == [100, none, 0, 200]
  expect first_largest(losses) == 3
}

test "a tie goes to the earlier step, even if its chance is a third" {
  // The first stage loses 3 at a chance of a third, and the second loses 2 at a half.
  unit = each(1, 10_000, 1_000_000_000, 100_000_000_000_000)
  deals = [deal_of(0, "0L", 3 * unit), deal_of(0, "01L", 2 * unit), deal_of(0, "01W")]
  funnel = Funnel.of(deals.map(deal => progress.replay(deal.changes, 2)), 2)
  losses = expected_losses(funnel, win_chances(funnel))
  expect losses == [unit, unit]
  expect first_largest(losses) == 0
}

test "a loss can be far more than the largest amount" {
  deals = List.filled(100, deal_of(0, "0L", Int.max_value()))
  lost = Funnel.of(deals.map(deal => progress.replay(deal.changes, 1)), 1)
  expect expected_losses(lost, [certain / 2]) == [50 * i128(Int.max_value())]
}
