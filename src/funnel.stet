// Adds up deals into a bar for each stage.
part proofs/funnel

import ./deals { Change }
import ./history
import ./progress { Door, Progress }

// The deals that came into a stage, by door.
pub data Arrivals { entered: Int = 0, stepped: Int = 0, jumped: Int = 0, slipped: Int = 0 }

pub fn Arrivals.total(self) -> Int { @entered + @stepped + @jumped + @slipped }

fn Arrivals.add(edit self, door: Door) {
  match door {
    :entered => @entered += 1
    :stepped => @stepped += 1
    :jumped(_) => @jumped += 1
    :slipped => @slipped += 1
  }
}

// What became of some deals at one stage: those of a whole bar, or one group's share of them.
pub data Tally { advanced: Size = 0, lost: Size = 0, waiting: Size = 0, lost_cents: i128 = 0 }

pub fn Tally.total(self) -> Int { @advanced + @lost + @waiting }

pub fn Tally.conversion(self) -> Int? { conversion(@advanced, @lost) }

// The deal has been in the stage.
pub fn Tally.add(edit self, deal: Progress, stage: Size) {
  match deal.outcome(stage) {
    :advanced => @advanced += 1
    :waiting => @waiting += 1
    :lost => {
      @lost += 1
      if deal.amount is some(cents) { @lost_cents += cents }
    }
  }
}

pub fn Tally.sum_of(tallies: [Tally]) -> Tally {
  Tally {
    advanced: tallies.sum(tally => tally.advanced),
    lost: tallies.sum(tally => tally.lost),
    waiting: tallies.sum(tally => tally.waiting),
    lost_cents: tallies.sum(tally => tally.lost_cents),
  }
}

pub type Bar {
  pub readonly arrivals: Arrivals = Arrivals {},
  pub readonly advanced: Size = 0,
  pub readonly lost: Size = 0,
  pub readonly waiting: Size = 0,
  pub readonly lost_cents: i128 = 0,
  pub readonly skipped: Size = 0,  // These deals aren't in the bar.
}
  // The deals coming in equal those advanced, lost and waiting.
  claim @arrivals.entered + @arrivals.stepped + @arrivals.jumped + @arrivals.slipped
    == @advanced + @lost + @waiting

// The share of deals that advanced, to the nearest percent, out of those that have advanced or
// been lost. It's none until one has.
pub fn Bar.conversion(self) -> Int? {
  claim (result is none) == (@advanced == 0 and @lost == 0)
  claim if result is some(percent) {
    (2 * percent * (@advanced + @lost) - 200 * @advanced).abs() <= @advanced + @lost
  }

  // Deals that are waiting can't pull the rate down.
  claim if @lost == 0 and result is some(percent) { percent == 100 }

  conversion(@advanced, @lost)
}

fn conversion(advanced: Size, lost: Size) -> Int? {
  decided = advanced + lost
  if decided == 0 { none } else { (200 * advanced + decided) / (2 * decided) }
}

pub spec fn Bar.adds_up(self, stage: Size, deals: [Progress]) -> Bool {
  @advanced + @lost + @waiting == deals.count(deal => deal.doors.get(stage) is some(some(_)))
    and @lost == deals.count(deal => deal.furthest == stage and deal.standing is :lost)
    and @waiting == deals.count(deal => deal.furthest == stage and deal.standing is :open)
    and @skipped == deals.count(deal => deal.has_skipped(stage))
    and @lost_cents == deals.sum(deal => {
      if deal.furthest == stage and deal.standing is :lost { deal.amount else 0 } else { 0 }
    })
}

fn bar_at(stage: Size, deals: [Progress]) -> Bar {
  claim result.adds_up(stage, deals)

  var arrivals = Arrivals {}, tally = Tally {}, skipped = 0
  for deal in deals {
    if deal.has_skipped(stage) { skipped += 1 }
    door = deal.doors[stage] else continue
    arrivals.add(door)
    tally.add(deal, stage)
  }

  Tally { advanced, lost, waiting, lost_cents } = tally
  Bar { arrivals, advanced, lost, waiting, lost_cents, skipped }
}

// Stage numbers, where the one after the last stage stands for a win.
pub data Jump { from: Size, to: Size }

pub data Funnel {
  bars: List<Bar>,
  won: Arrivals,
  jumps: Map<Jump, Int>,
  deal_count: Size,
  slipped_back: Size,
  reopened: Size,
  lost_without_stage: Size,
  lost_without_amount: Size,
}

pub spec fn Funnel.adds_up(self, deals: [Progress]) -> Bool {
  @deal_count == deals.size
    and @won.entered + @won.stepped + @won.jumped + @won.slipped
      == deals.count(deal => deal.standing is :won)
    and @lost_without_stage == deals.count(deal => deal.standing is :lost and deal.furthest is none)
    and @lost_without_amount == deals.count(deal => deal.standing is :lost and deal.amount is none)
    and every stage, bar in @bars { bar.adds_up(stage, deals) }
}

pub fn Funnel.of(deals: [Progress], stage_count: Size) -> Funnel {
  claim result.bars.size == stage_count
  claim result.adds_up(deals)

  // A deal that's in a stage's bar is never counted as having skipped it too.
  claim every stage, bar in result.bars {
    bar.skipped <= deals.count(deal => deal.doors.get(stage) is some(none))
  }

  var won = Arrivals {}, jumps = Map<Jump, Int>()
  for at, deal in deals {
    invariant won.entered + won.stepped + won.jumped + won.slipped
      == deals[..at].count(done => done.standing is :won)

    for to, door in deal.doors {
      if door is some(:jumped(from)) { jumps.increment(Jump { from, to }) }
    }

    door = deal.winning_door() else continue
    won.add(door)
    if door is :jumped(from) { jumps.increment(Jump { from, to: stage_count }) }
  }

  Funnel {
    bars: List.filled_by(stage_count, stage => bar_at(stage, deals)),
    won,
    jumps,
    deal_count: deals.size,
    slipped_back: deals.count(deal => deal.has_slipped),
    reopened: deals.count(deal => deal.was_reopened),
    lost_without_stage: deals.count(deal => deal.standing is :lost and deal.furthest is none),
    lost_without_amount: deals.count(deal => deal.standing is :lost and deal.amount is none),
  }
}

// The deals that are shown as lost, waiting or won, or are counted under the period's heading.
pub spec fn Funnel.ended(self) -> Int {
  @bars.sum(bar => bar.lost + bar.waiting)
    + (@won.entered + @won.stepped + @won.jumped + @won.slipped)
    + @lost_without_stage
}

pub spec fn Bar.figures(self) -> [Int] { [@advanced, @lost, @waiting, @skipped, @lost_cents] }

// The bar counts these histories, and nothing else.
pub spec fn Bar.shows(self, stage: Int, histories: [List<Change>]) -> Bool {
  @advanced + @lost + @waiting == histories.count(it => history.has_been_in(it, stage))
    and @lost == histories.count(it => history.is_lost(it) and history.is_furthest(it, stage))
    and @waiting == histories.count(it => history.is_open(it) and history.is_furthest(it, stage))
    and @skipped == histories.count(it => history.has_skipped(it, stage))
    and @lost_cents == history.cents_lost_at(stage, histories)
}

pub spec fn Funnel.shows(self, histories: [List<Change>]) -> Bool {
  @deal_count == histories.size
    and @won.entered + @won.stepped + @won.jumped + @won.slipped
      == histories.count(it => history.is_won(it))
    and @lost_without_stage
      == histories.count(it => history.is_lost(it) and history.has_no_stage(it))
    and @lost_without_amount
      == histories.count(it => history.is_lost(it) and history.amount(it) is none)
    and every stage, bar in @bars { bar.shows(stage, histories) }
}

// Takes the number after the last stage too, for the wins.
pub fn Funnel.arrivals(self, stage: Size) -> Arrivals {
  if stage == @bars.size { @won } else { @bars[stage].arrivals }
}

pub fn Funnel.entered_late(self, stage: Size) -> Int {
  if stage == 0 { 0 } else { @arrivals(stage).entered }
}

pub fn Funnel.jumped_from(self, stage: Size) -> Int { @count_jumps(jump => jump.from == stage) }

// Includes the deals that later fell back into the stage, so it can be more than skipped it.
pub fn Funnel.jumped_over(self, stage: Size) -> Int {
  @count_jumps(jump => jump.from < stage < jump.to)
}

fn Funnel.count_jumps(self, is_counted: fn(Jump) -> Bool) -> Int {
  var total = 0
  for jump, count in @jumps {
    if is_counted(jump) { total += count }
  }

  total
}
