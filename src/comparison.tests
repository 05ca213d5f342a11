// Checks the whole calculation, from the log's text on, against the slow model.
import ./model { Days, Row, Seen, Small, seen_deals }
import ./model_runs { Request, Rows, open_stages, read_log }
import ./period { Period }
import ./snapshot
import ./terms { Wishes }
import ./text_report
import ./wording

fn expect_funnel(drawn: Funnel, deals: [Seen]) {
  expect drawn.deal_count == deals.size
  expect drawn.slipped_back == deals.count(deal => not deal.path().is_sorted())
  expect drawn.reopened == deals.count(deal => deal.was_reopened())
  expect drawn.lost_without_stage == deals.count(deal => deal.is_lost() and deal.path().is_empty())
  expect drawn.lost_without_amount == deals.count(deal => deal.is_lost() and deal.cents is none)

  for stage in 0..=drawn.bars.size {
    origins = deals.filter_map(deal => deal.came_from(stage))
    expect drawn.arrivals(stage) == funnel.Arrivals {
      entered: origins.count(from => from == -1),
      stepped: origins.count(from => from >= 0 and from == stage - 1),
      jumped: origins.count(from => 0 <= from < stage - 1),
      slipped: origins.count(from => from > stage),
    }
  }

  for stage, bar in drawn.bars {
    visitors = deals.filter(deal => deal.places.has(stage))
    stopped = visitors.filter(deal => deal.path().max() == stage)
    lost = stopped.filter(deal => deal.is_lost())
    expect bar.advanced == visitors.size - stopped.size
    expect bar.lost == lost.size
    expect bar.waiting == stopped.size - lost.size
    expect bar.lost_cents == lost.sum(deal => deal.cents else 0)

    jumpers = deals.filter(deal => deal.jumped_over(stage))
    expect drawn.jumped_over(stage) == jumpers.size
    expect bar.skipped == jumpers.count(deal => not deal.places.has(stage))
  }
}

// What a period lost at one stage, in cents.
data Loss { amount: Int, expected: Int? }

fn expect_cohort(compared: Comparison, cohort: Cohort, rows: [Row]) -> List<Loss> {
  Terms { age, as_of, .. } = compared.terms
  Period { first, last } = cohort.period
  old_enough = seen_deals(rows, compared.stages, opened => opened + age)
    .filter(deal => { first <= deal.opened <= last and deal.opened + age <= as_of })

  expect cohort.funnel.bars.size == compared.stages.size
  expect_funnel(cohort.funnel, old_enough)

  today = seen_deals(rows, compared.stages, _ => as_of)
  young = today.filter(deal => first <= deal.opened <= last and as_of - age < deal.opened <= as_of)
  expect cohort.too_young == young.size
  expect cohort.young_and_open == young.count(deal => deal.is_open())

  var losses = List<Loss>()
  for stage, loss in compared.expected_losses(cohort) {
    chance = model.chance_at(today, stage, compared.stages.size)
    cents = old_enough.filter(deal => deal.is_lost_at(stage)).sum(deal => deal.cents else 0)
    expected = chance.map(known => cents * known.above / known.below)
    expect loss == expected.map(known => i128(known))
    expect compared.chances[stage].map(known => wording.chance(known))
      == chance.map(known => percent_of(known))
    if chance is some(exact) and compared.chances[stage] is some(close) {
      expect (F64(close) / 1e18 - F64(exact.above) / F64(exact.below)).abs() < 1e-14
    }

    losses.push(Loss { amount: cents, expected })
  }

  losses
}

fn percent_of(chance: model.Fraction) -> Text {
  tenths = (2000 * chance.above + chance.below) / (2 * chance.below)
  "{tenths / 10}.{tenths % 10}%"
}

fn expect_comparison(compared: Comparison, rows: [Row]) {
  Terms { earlier, later, as_of, .. } = compared.terms
  expect (compared.earlier.period, compared.later.period) == (earlier, later)
  expect compared.outside == seen_deals(rows, compared.stages, _ => as_of).count(deal => {
    deal.places.is_empty() or [earlier, later].all(it => not (it.first <= deal.opened <= it.last))
  })

  _ = expect_cohort(compared, compared.earlier, rows)
  losses = expect_cohort(compared, compared.later, rows)
  largest = losses.filter_map(loss => loss.expected).max() else 0
  if largest == 0 or losses.any(loss => loss.expected is none and loss.amount > largest) {
    expect compared.worst_stage() is none
  } else {
    expect compared.worst_stage() == losses.find_where(loss => loss.expected == largest)
  }
}

type Order = shuffled | oldest_first | newest_first

fn in_order(rows: Rows, order: Order) -> List<Row> {
  match order {
    :shuffled => rows
    :oldest_first => rows.sorted_by(row => row.hour())
    :newest_first => rows.sorted_by(row => -row.hour())
  }
}

// The model takes a guessed order as it's given, as long as each stage in use is in it once.
fn compare_log(rows: [Row], is_named: Bool, chosen: Terms, ignored: [Text] = []) -> Comparison {
  log = read_log(model.log_of(rows), is_named, ignored: ignored)
  compared = compare(snapshot.on_day(log, chosen.as_of), chosen)
  known = rows.filter(row => row.day <= chosen.as_of)
  used = open_stages(ignored).filter(name => known.any(row => row.name() == name))
  expect if is_named {
    compared.stages == open_stages(ignored)
  } else {
    compared.stages.sorted() == used
  }

  expect compared.is_order_guessed == not is_named
  compared
}

test "the figures match the model's" (given: Rows, order: Order, request: Request) {
  rows = in_order(given, order)
  earlier = Period { first: 0, last: 0 }
  later = Period { first: 1, last: 3 }
  wanted = Terms { earlier, later, age: request.age, as_of: request.as_of }
  compared = compare_log(rows, request.is_named, wanted)
  expect compared.terms == wanted
  expect_comparison(compared, rows)
}

fn days_of(period: Period) -> Days { Days { first: period.first, last: period.last } }

fn expect_run(rows: [Row], is_named: Bool, wishes: Wishes, ignored: [Text] = []) {
  pipeline = read_log(model.log_of(rows), is_named, ignored: ignored)
  sifted = model.sift(rows, ignored)
  as_of = wishes.as_of else rows.map(row => row.day).max() else panic("the log has rows")
  periods = wishes.periods.map(((earlier, later)) => (days_of(earlier), days_of(later)))
  expected = model.terms_for(model.openings(sifted.kept, as_of), periods, wishes.age, as_of)
  chosen = terms.choose(pipeline, wishes) catch _ {
    expect expected is none
    return
  }

  expect expected == (days_of(chosen.earlier), days_of(chosen.later), chosen.age)
  expect chosen.as_of == as_of
  compared = compare_log(rows, is_named, chosen, ignored)
  expect_comparison(compared, sifted.kept)
  expect compared.ignored_rows == sifted.ignored.count(row => row.day <= as_of)
  expect compared.never_opened == sifted.never_opened.size
}

test "a run with no options matches the model's" (given: Rows, order: Order) {
  expect_run(in_order(given, order), false, Wishes {})
}

data Options { is_named: Bool, has_periods: Bool, age: Small?, as_of: Small? }

fn wishes_of(options: Options) -> Wishes {
  var wishes = Wishes {}
  if options.has_periods {
    wishes.periods = (Period { first: 0, last: 1 }, Period { first: 3, last: 4 })
  }

  if options.age is some(age) { wishes.age = age }
  if options.as_of is some(day) { wishes.as_of = day }
  wishes
}

test "a run with some options matches the model's" (rows: Rows, options: Options) {
  expect_run(rows, options.is_named, wishes_of(options))
}

test "a run with --ignore matches the model's" (given: Rows, order: Order, options: Options) {
  ignored: List<Text> = each(["B"], ["A", "D"])
  expect_run(in_order(given, order), options.is_named, wishes_of(options), ignored)
}

// The table of a run that gives only the last day, or none if it's refused.
fn table_on(as_of: Day, rows: [Row], is_named: Bool) -> Text? {
  log = read_log(model.log_of(rows), is_named)
  chosen = terms.choose(log, Wishes { as_of }) catch _ { return none }
  text_report.write(compare_log(rows, is_named, chosen), "$")
}

test "a row that says again where a deal stands changes nothing" (given: Rows, is_named: Bool) {
  rows = in_order(given, :oldest_first)
  repeats = Set.of(rows.map(row => row.deal)).keys().filter_map(deal => {
    Row { ..try rows.last_where(row => row.deal == deal), day: 5, is_evening: true, dollars: none }
  })

  expect table_on(5, rows + repeats, is_named) == table_on(5, rows, is_named)
}
