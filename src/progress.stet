// Reconstructs how far one deal has got from its stage changes.
import ./deals { Cents, Change, GroupId, is_oldest_first, no_group }
import ./history

// How a deal first came into a stage.
pub type Door =
  | entered       // Its history begins here.
  | stepped       // It came from the stage before.
  | jumped(Size)  // It came from this earlier stage, and skipped those between.
  | slipped       // It fell back here from further on.

pub type Standing = open | won | lost
pub type Outcome = advanced | lost | waiting

pub type Progress {
  // There's one slot for each stage, so a deal that returns has nowhere to count again.
  pub readonly doors: List<Door?>,
  pub readonly first: Size? = none,  // The stage where it began.
  pub readonly furthest: Size? = none,
  pub readonly standing: Standing = :open,
  pub readonly amount: Cents? = none,
  pub readonly has_slipped: Bool = false,
  pub readonly was_reopened: Bool = false,
}
  // `furthest` is the last of the stages that the deal has been in.
  claim if @furthest is some(last) { last < @doors.size and @doors[last] is not none }
  claim every stage, door in @doors {
    if door is not none { @furthest is some(last) and stage <= last }
  }

pub spec fn Progress.follows(self, changes: [Change]) -> Bool {
  // Only the latest change can close the deal, however long it has been quiet.
  (@standing is :lost) == history.is_lost(changes)
    and (@standing is :won) == history.is_won(changes)
    and @amount == history.amount(changes)
    and (@furthest is none) == history.has_no_stage(changes)
    and every stage in 0..@doors.size {
      // It's in the stages that its history names, and in no others.
      (@doors[stage] is not none) == history.has_been_in(changes, stage)
        and (@furthest == stage) == history.is_furthest(changes, stage)
        and @has_skipped(stage) == history.has_skipped(changes, stage)
    }
}

pub fn replay(changes: [Change], stage_count: Size) -> Progress {
  proved require is_oldest_first(changes)
  claim result.doors.size == stage_count
  claim result.follows(changes)

  // A deal that the log shows in a stage on a later day than any loss isn't lost.
  claim if result.standing is :lost {
    any loss in changes {
      loss.place is :lost and every other in changes { other.day <= loss.day }
    }
  }

  var progress = Progress { doors: List.filled_by(stage_count, _ => none) }
  for at, change in changes {
    invariant progress.first == history.first_stage(changes[..at])
    invariant (progress.first is none) == (progress.furthest is none)

    progress.apply(change)
  }

  progress
}

fn Progress.apply(edit self, change: Change) {
  // Teams often zero the amount as they give a deal up, which would hide what was lost.
  if change.amount is some(cents) and (cents > 0 or change.place is not :lost) { @amount = cents }

  match change.place {
    :won => @standing = :won
    :lost => @standing = :lost
    :stage(stage) => @move_to(stage)
  }
}

fn Progress.move_to(edit self, stage: Size) {
  if @standing is not :open { @was_reopened = true }
  @standing = :open

  if @first is none { @first = stage }
  if @doors[stage] is none { @doors[stage] = door_into(stage, @furthest) }
  if @furthest is some(furthest) and stage < furthest {
    @has_slipped = true
  } else {
    @furthest = stage
  }
}

fn door_into(stage: Size, furthest: Size?) -> Door {
  from = furthest else return :entered
  if stage < from { :slipped } else if stage == from + 1 { :stepped } else { :jumped(from) }
}

// A win isn't kept among the doors, since reopening the deal takes it back.
pub fn Progress.winning_door(self) -> Door? {
  if @standing is :won { door_into(@doors.size, @furthest) } else { none }
}

// Whether the deal has jumped over this stage, and has never been in it.
pub fn Progress.has_skipped(self, stage: Size) -> Bool {
  (some(first), some(furthest)) = (@first, @furthest) else return false
  first < stage and (stage < furthest or @standing is :won) and @doors.get(stage) is some(none)
}

// What became of the deal at a stage that it has been in.
pub fn Progress.outcome(self, stage: Size) -> Outcome {
  if @furthest != stage { return :advanced }
  match @standing {
    :won => :advanced
    :lost => :lost
    :open => :waiting
  }
}

// The group that a deal counts for at a stage that it has been in.
pub fn group_at(changes: [Change], stage: Size) -> GroupId {
  claim result == history.group_at(changes, stage)

  var current = no_group, at_stage = no_group
  for at, change in changes {
    invariant current == history.latest_group(changes[..at])

    if change.group is some(group) { current = group }
    if change.place == :stage(stage) { at_stage = current }
  }

  at_stage
}
