// Reconstructs how far one deal has got from its stage changes.
import ./deals { Cents, Change }

// How a deal first came into a stage.
pub type Door =
  | entered       // Its history begins here.
  | stepped       // It came from the stage before.
  | jumped(Size)  // It came from this earlier stage, and skipped those between.
  | slipped       // It fell back here from further on.

pub type Standing = open | won | lost
pub type Outcome = advanced | lost | waiting

pub type Progress {
  // There's one slot for each stage, so a deal that returns has nowhere to count again.
  pub readonly doors: List<Door?>,
  pub readonly first: Size? = none,  // The stage where it began.
  pub readonly furthest: Size? = none,
  pub readonly standing: Standing = :open,
  pub readonly amount: Cents? = none,
  pub readonly has_slipped: Bool = false,
  pub readonly was_reopened: Bool = false,
}
  // `furthest` is the last of the stages that the deal has been in.
  claim if @furthest is some(last) { last < @doors.size and @doors[last] is not none }
  claim every stage, door in @doors {
    if door is not none { @furthest is some(last) and stage <= last }
  }

pub spec fn has_been_in(changes: [Change], stage: Int) -> Bool {
  any change in changes { change.place is :stage(named) and named == stage }
}

spec fn first_stage(changes: [Change]) -> Size? {
  last = changes.last() else return none
  if first_stage(changes[..changes.size - 1]) is some(first) { return first }
  if last.place is :stage(named) { named } else { none }
}

spec fn has_been_beyond(changes: [Change], stage: Int) -> Bool {
  any change in changes { change.place is :stage(named) and named > stage }
}

// `changes` are oldest first.
pub fn replay(changes: [Change], stage_count: Size) -> Progress {
  // The deal is in the stages that its history names, and in no others.
  claim result.doors.size == stage_count
  claim every stage in 0..stage_count {
    (result.doors[stage] is not none) == has_been_in(changes, stage)
  }

  // Only the latest change can close it, however long it has been quiet.
  claim (result.standing is :lost) == (changes.last() is some(last) and last.place is :lost)
  claim (result.standing is :won) == (changes.last() is some(last) and last.place is :won)

  // It has skipped the stages that it began before and has got past, without ever being in them.
  claim every stage in 0..stage_count {
    result.has_skipped(stage)
      == (first_stage(changes) is some(first)
        and first < stage
        and (has_been_beyond(changes, stage) or result.standing is :won)
        and not has_been_in(changes, stage))
  }

  var progress = Progress { doors: List.filled_by(stage_count, _ => none) }
  for at, change in changes {
    invariant progress.first == first_stage(changes[..at])
    invariant (progress.first is none) == (progress.furthest is none)
    invariant every done in changes[..at] {
      if done.place is :stage(named) { progress.furthest is some(last) and named <= last }
    }

    progress.apply(change)
  }

  progress
}

fn Progress.apply(edit self, change: Change) {
  // Teams often zero the amount as they give a deal up, which would hide what was lost.
  if change.amount is some(cents) and (cents > 0 or change.place is not :lost) { @amount = cents }

  match change.place {
    :won => @standing = :won
    :lost => @standing = :lost
    :stage(stage) => @move_to(stage)
  }
}

fn Progress.move_to(edit self, stage: Size) {
  if @standing is not :open { @was_reopened = true }
  @standing = :open

  if @first is none { @first = stage }
  if @doors[stage] is none { @doors[stage] = door_into(stage, @furthest) }
  if @furthest is some(furthest) and stage < furthest {
    @has_slipped = true
  } else {
    @furthest = stage
  }
}

fn door_into(stage: Size, furthest: Size?) -> Door {
  from = furthest else return :entered
  if stage < from { :slipped } else if stage == from + 1 { :stepped } else { :jumped(from) }
}

// A win isn't kept among the doors, since reopening the deal takes it back.
pub fn Progress.winning_door(self) -> Door? {
  if @standing is :won { door_into(@doors.size, @furthest) } else { none }
}

// Whether the deal has jumped over this stage, and has never been in it.
pub fn Progress.has_skipped(self, stage: Size) -> Bool {
  (some(first), some(furthest)) = (@first, @furthest) else return false
  first < stage and (stage < furthest or @standing is :won) and @doors.get(stage) is some(none)
}

// What became of the deal at a stage that it has been in.
pub fn Progress.outcome(self, stage: Size) -> Outcome {
  if @furthest != stage { return :advanced }
  match @standing {
    :won => :advanced
    :lost => :lost
    :open => :waiting
  }
}
