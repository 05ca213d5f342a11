// What a deal's history says about it, in the terms of NOTES.md. Only claims use these, so that
// they share nothing with the code that they judge. A history's changes are oldest first.
import ./deals { Cents, Change }

pub spec fn is_lost(changes: [Change]) -> Bool {
  changes.last() is some(last) and last.place is :lost
}

pub spec fn is_won(changes: [Change]) -> Bool {
  changes.last() is some(last) and last.place is :won
}

pub spec fn is_open(changes: [Change]) -> Bool { not is_lost(changes) and not is_won(changes) }

pub spec fn has_been_in(changes: [Change], stage: Int) -> Bool {
  any change in changes { change.place is :stage(named) and named == stage }
}

pub spec fn has_been_beyond(changes: [Change], stage: Int) -> Bool {
  any change in changes { change.place is :stage(named) and named > stage }
}

pub spec fn has_no_stage(changes: [Change]) -> Bool {
  every change in changes { change.place is not :stage(_) }
}

pub spec fn is_furthest(changes: [Change], stage: Int) -> Bool {
  has_been_in(changes, stage) and not has_been_beyond(changes, stage)
}

pub spec fn first_stage(changes: [Change]) -> Size? {
  last = changes.last() else return none
  if first_stage(changes[..changes.size - 1]) is some(first) { return first }
  if last.place is :stage(named) { named } else { none }
}

// It began before the stage and has got past it, without ever being in it.
pub spec fn has_skipped(changes: [Change], stage: Int) -> Bool {
  first_stage(changes) is some(first)
    and first < stage
    and (has_been_beyond(changes, stage) or is_won(changes))
    and not has_been_in(changes, stage)
}

// The latest amount that was given, apart from a zero on a Lost row.
pub spec fn amount(changes: [Change]) -> Cents? {
  last = changes.last() else return none
  if last.amount is none or (last.amount == 0 and last.place is :lost) {
    amount(changes[..changes.size - 1])
  } else {
    last.amount
  }
}

pub spec fn cents_lost_at(stage: Int, histories: [List<Change>]) -> Int {
  histories.sum(it => if is_lost(it) and is_furthest(it, stage) { amount(it) else 0 } else { 0 })
}
