// What a deal's history says about it, in the terms of README.md. Only claims use these, so that
// they share nothing with the code that they judge. A history's changes are oldest first.
import ./deals { Cents, Change, GroupId }

pub spec fn is_lost(changes: [Change]) -> Bool {
  changes.last() is some(last) and last.place is :lost
}

pub spec fn is_won(changes: [Change]) -> Bool {
  changes.last() is some(last) and last.place is :won
}

pub spec fn is_open(changes: [Change]) -> Bool { not is_lost(changes) and not is_won(changes) }

pub spec fn has_been_in(changes: [Change], stage: Int) -> Bool {
  any change in changes { change.place is :stage(named) and named == stage }
}

pub spec fn has_been_beyond(changes: [Change], stage: Int) -> Bool {
  any change in changes { change.place is :stage(named) and named > stage }
}

pub spec fn has_no_stage(changes: [Change]) -> Bool {
  every change in changes { change.place is not :stage(_) }
}

pub spec fn is_furthest(changes: [Change], stage: Int) -> Bool {
  has_been_in(changes, stage) and not has_been_beyond(changes, stage)
}

pub spec fn first_stage(changes: [Change]) -> Size? {
  last = changes.last() else return none
  if first_stage(changes[..changes.size - 1]) is some(first) { return first }
  if last.place is :stage(named) { named } else { none }
}

// It began before the stage and has got past it, without ever being in it.
pub spec fn has_skipped(changes: [Change], stage: Int) -> Bool {
  first_stage(changes) is some(first)
    and first < stage
    and (has_been_beyond(changes, stage) or is_won(changes))
    and not has_been_in(changes, stage)
}

// The latest amount that was given, apart from a zero on a Lost row.
pub spec fn amount(changes: [Change]) -> Cents? {
  last = changes.last() else return none
  if last.amount is none or (last.amount == 0 and last.place is :lost) {
    amount(changes[..changes.size - 1])
  } else {
    last.amount
  }
}

pub spec fn cents_lost_at(stage: Int, histories: [List<Change>]) -> Int {
  histories.sum(it => if is_lost(it) and is_furthest(it, stage) { amount(it) else 0 } else { 0 })
}

// The latest value that was given in the column of --by. The group numbered 0 is "(none)".
pub spec fn latest_group(changes: [Change]) -> GroupId {
  last = changes.last() else return 0
  last.group else latest_group(changes[..changes.size - 1])
}

// The value that the deal had on its last row in the stage.
pub spec fn group_at(changes: [Change], stage: Int) -> GroupId {
  last = changes.last() else return 0
  if last.place is :stage(named) and named == stage {
    latest_group(changes)
  } else {
    group_at(changes[..changes.size - 1], stage)
  }
}

// The figures of a bar. Its deals that aren't lost or waiting have advanced.
pub type Figure = deals | lost | waiting | lost_cents

// What the deal adds to a figure of the stage's bar.
pub spec fn share(changes: [Change], stage: Int, figure: Figure) -> Int {
  is_lost_here = is_lost(changes) and is_furthest(changes, stage)
  match figure {
    :deals => Int(has_been_in(changes, stage))
    :lost => Int(is_lost_here)
    :waiting => Int(is_open(changes) and is_furthest(changes, stage))
    :lost_cents => if is_lost_here { amount(changes) else 0 } else { 0 }
  }
}
