// Checks the whole calculation, from the log's text on, against a slow model of NOTES.md's rules.
import ./period { Period }
import ./stage_log
import ./vocabulary { Vocabulary }

// The stages are numbered 0 to 3.
const win = 4
const loss = 5
const names: [Str; 6] = ["A", "B", "C", "D", "Won", "Lost"]

type Small = Int where 0 <= it <= 5
data Row { deal: Small, day: Small, place: Small, dollars: Small? }

data Seen { opened: Int, places: List<Int>, cents: Int }

// Each deal, as seen on the day that `cutoff` gives for the day it was opened.
fn seen_deals(rows: [Row], cutoff: fn(Int) -> Int) -> List<Seen> {
  var deals = List<Seen>()
  for deal in 0..=5 {
    opened = rows.filter(row => row.deal == deal).map(row => row.day).min() else continue
    var seen = Seen { opened, places: [], cents: 0 }
    for day in 0..=cutoff(opened) {
      for row in rows.filter(row => row.deal == deal and row.day == day) {
        seen.places.push(row.place)
        if row.dollars is some(dollars) and (dollars, row.place) != (0, loss) {
          seen.cents = 100 * dollars
        }
      }
    }

    deals.push(seen)
  }

  deals
}

// The stages that the deal was in, and then its win if that still stands.
fn Seen.path(self) -> List<Int> {
  var path = @places.filter(place => place < win)
  if @places.last() == win { path.push(win) }
  path
}

fn Seen.is_lost_at(self, stage: Int) -> Bool { @places.last() == loss and @path().max() == stage }

// The furthest that the deal had got before it first came to this stage, or -1 if it began there.
fn Seen.came_from(self, stage: Int) -> Int? {
  path = @path()
  path[..try path.find(stage)].max() else -1
}

fn Seen.jumped_over(self, stage: Int) -> Bool {
  @path().any(to => to > stage and @came_from(to) is some(from) and 0 <= from < stage)
}

fn model_chance(deals: [Seen], stage: Int) -> F64? {
  if stage == win { return 1.0 }
  var moved = 0, onward = List<F64>()
  for to in stage + 1..=win {
    for _ in deals.filter(deal => deal.came_from(to) == stage) {
      moved += 1
      if model_chance(deals, to) is some(chance) { onward.push(chance) }
    }
  }

  lost = deals.count(deal => deal.is_lost_at(stage))
  if moved == 0 and lost > 0 { return 0.0 }
  if onward.is_empty() { return none }
  F64(moved) / F64(moved + lost) * onward.sum() / F64(onward.size)
}

fn expect_funnel(drawn: Funnel, deals: [Seen]) {
  expect drawn.deal_count == deals.size
  for stage in 0..=win {
    origins = deals.filter_map(deal => deal.came_from(stage))
    expect drawn.arrivals(stage) == funnel.Arrivals {
      entered: origins.count(from => from == -1),
      stepped: origins.count(from => from >= 0 and from == stage - 1),
      jumped: origins.count(from => 0 <= from < stage - 1),
      slipped: origins.count(from => from > stage),
    }
  }

  for stage, bar in drawn.bars {
    visitors = deals.filter(deal => deal.places.has(stage))
    stopped = visitors.filter(deal => deal.path().max() == stage)
    lost = stopped.filter(deal => deal.places.last() == loss)
    expect bar.advanced == visitors.size - stopped.size
    expect bar.lost == lost.size
    expect bar.waiting == stopped.size - lost.size
    expect bar.lost_cents == lost.sum(deal => deal.cents)

    jumpers = deals.filter(deal => deal.jumped_over(stage))
    expect drawn.jumped_over(stage) == jumpers.size
    expect bar.skipped == jumpers.count(deal => not deal.places.has(stage))
  }
}

test "the figures match the model's" (given: List<Row>, age: Small, as_of: Small) {
  // The first two rows show that the log doesn't run newest first.
  rows: List<Row> = [
    Row { deal: 0, day: 0, place: 0, dollars: 1 },
    Row { deal: 0, day: 1, place: 1, dollars: none },
  ] + given
  var text = "deal,date,stage,amount\n"
  for row in rows {
    amount = if row.dollars is some(dollars) { "{dollars}" } else { "" }
    text.add("{row.deal},1970-01-0{row.day + 1},{names[row.place]},{amount}\n")
  }

  earlier = Period { first: 0, last: 0 }
  later = Period { first: 1, last: 3 }
  pipeline = stage_log.read(text, Vocabulary(["A", "B", "C", "D"], [], []))
  compared = compare(pipeline, Terms { earlier, later, age, as_of })

  old_enough = seen_deals(rows, opened => opened + age).filter(deal => deal.opened + age <= as_of)
  later_deals = old_enough.filter(deal => 1 <= deal.opened <= 3)
  expect_funnel(compared.earlier.funnel, old_enough.filter(deal => deal.opened == 0))
  expect_funnel(compared.later.funnel, later_deals)

  var losses = List<F64>()
  for stage, chance in compared.chances {
    expected = model_chance(seen_deals(rows, _ => as_of), stage)
    expect (chance is none) == (expected is none)
    expect (F64(chance else 0) / 1e18 - (expected else 0.0)).abs() < 1e-8
    cents = later_deals.filter(deal => deal.is_lost_at(stage)).sum(deal => deal.cents)
    losses.push(F64(cents) * (expected else 0.0))
  }

  // The program rounds each loss down to a whole cent.
  pointed_to = compared.worst_stage().map(stage => losses[stage]) else 0.0
  expect losses.all(other => other < pointed_to + 1.001)
}
