// Why the default age keeps most of a period's deals.
part of terms

proof fn most_are_by_the_middle(days: [Day], age: Int, as_of: Int) {
  require days.is_sorted()
  claim if days.size > 0 and days[days.size / 2] + age <= as_of {
    2 * days.count(day => day + age <= as_of) > days.size
  }

  if days.size > 0 and days[days.size / 2] + age <= as_of {
    spec half = days.size / 2 + 1
    prove every day in days[..half] { day + age <= as_of }
  }
}

// Sorting the days of the deals doesn't change how many are in a period, or are old enough.
proof fn sorting_keeps_counts(days: [Day], sorted: [Day], period: Period, age: Int, as_of: Int) {
  require is_permutation(sorted, days)

  spec in_period = sorted.filter(day => period.has(day))
  claim in_period.size == within(period, days).size
  claim in_period.count(day => day + age <= as_of)
    == within(period, days).count(day => day + age <= as_of)
}
