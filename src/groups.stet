// Divides each bar by the column that --by names.
part proofs/groups

import unicode
import ./cohort { Member }
import ./deals { Change, GroupId, Grouping, Pipeline }
import ./funnel { Bar, Tally }
import ./history { Figure }
import ./period { Period }
import ./progress
import ./terms { Side, Terms }

pub data Group { id: GroupId, earlier: Tally = Tally {}, later: Tally = Tally {} }

spec fn figure_in(tally: Tally, figure: Figure) -> Int {
  match figure {
    :deals => tally.advanced + tally.lost + tally.waiting
    :lost => tally.lost
    :waiting => tally.waiting
    :lost_cents => tally.lost_cents
  }
}

pub spec fn Group.figure(self, side: Side, figure: Figure) -> Int {
  if side is :earlier { figure_in(@earlier, figure) } else { figure_in(@later, figure) }
}

pub spec fn add_up_to(bar: Bar, groups: [Group], side: Side) -> Bool {
  groups.sum(group => group.figure(side, :deals)) == bar.advanced + bar.lost + bar.waiting
    and groups.sum(group => group.figure(side, :lost)) == bar.lost
    and groups.sum(group => group.figure(side, :waiting)) == bar.waiting
    and groups.sum(group => group.figure(side, :lost_cents)) == bar.lost_cents
}

// In one period, each group counts just its own deals, and together they count them all.
pub spec fn are_divided(
  groups: [Group],
  side: Side,
  stage: Int,
  histories: [List<Change>],
) -> Bool {
  every figure: Figure {
    groups.sum(group => group.figure(side, figure))
        == histories.sum(it => history.share(it, stage, figure))
      and every group in groups {
        group.figure(side, figure) == histories.sum(it => own_share(it, group.id, stage, figure))
      }
  }
}

spec fn own_share(changes: [Change], id: GroupId, stage: Int, figure: Figure) -> Int {
  if history.group_at(changes, stage) == id { history.share(changes, stage, figure) } else { 0 }
}

// Each stage has its groups, with the one that lost the most in the later period first.
pub data Breakdown { grouping: Grouping, stages: List<List<Group>> }

pub fn Breakdown.name_of(self, group: Group) -> Str { @grouping.names[group.id] }

pub spec fn Breakdown.shows(self, pipeline: Pipeline, terms: Terms) -> Bool {
  earlier = cohort.histories_at(pipeline.deals, terms.earlier, terms.age, terms.as_of)
  later = cohort.histories_at(pipeline.deals, terms.later, terms.age, terms.as_of)
  @stages.size == pipeline.stages.size and every stage, groups in @stages {
    are_divided(groups, :earlier, stage, earlier) and are_divided(groups, :later, stage, later)
  }
}

// It's none if the log was read without --by.
pub fn divide(pipeline: Pipeline, terms: Terms) -> Breakdown? {
  claim (result is none) == (pipeline.grouping is none)
  claim if result is some(breakdown) { breakdown.shows(pipeline, terms) }

  grouping = try pipeline.grouping
  earlier = members_of(pipeline, terms.earlier, terms)
  later = members_of(pipeline, terms.later, terms)
  stages =
    List.filled_by(pipeline.stages.size, stage => groups_at(stage, earlier, later, grouping.names))

  Breakdown { grouping, stages }
}

spec fn histories_of(members: [Member]) -> [List<Change>] { members.map(member => member.changes) }

fn members_of(pipeline: Pipeline, period: Period, terms: Terms) -> List<Member> {
  claim histories_of(result) == cohort.histories_at(pipeline.deals, period, terms.age, terms.as_of)

  var members = List<Member>()
  for deal in pipeline.deals {
    admission = cohort.admit(deal, period, terms.age, terms.as_of, pipeline.stages.size)
    if admission is :compared(member) { members.push(member) }
  }

  members
}

fn groups_at(stage: Size, earlier: [Member], later: [Member], names: [Text]) -> List<Group> {
  claim are_divided(result, :earlier, stage, histories_of(earlier))
  claim are_divided(result, :later, stage, histories_of(later))

  var by_id = Map<GroupId, Group>()
  add_members(edit by_id, :earlier, stage, earlier)
  add_members(edit by_id, :later, stage, later)

  proof are_counted(by_id, stage, histories_of(earlier), histories_of(later))

  var groups = by_id.values()
  groups.sort_by(group => (-group.later.lost_cents, unicode.lower(names[group.id])))

  // Sorting changes neither period's figures.
  proof any_order_will_do(groups, by_id.values(), :earlier, stage, histories_of(earlier))
  proof any_order_will_do(groups, by_id.values(), :later, stage, histories_of(later))
  groups
}

fn add_members(edit groups: Map<GroupId, Group>, side: Side, stage: Size, members: [Member]) {
  claim have_gained(groups, old groups, side, stage, histories_of(members))

  for at, member in members {
    invariant have_gained(groups, old groups, side, stage, histories_of(members[..at]))

    add_member(edit groups, side, stage, member)
  }
}

fn add_member(edit groups: Map<GroupId, Group>, side: Side, stage: Size, member: Member) {
  claim have_gained(groups, old groups, side, stage, [member.changes])

  if member.progress.doors[stage] is none { return }
  id = progress.group_at(member.changes, stage)
  edit group = groups.get_or_insert(id, Group { id })
  match side {
    :earlier => group.earlier.add(member.progress, stage)
    :later => group.later.add(member.progress, stage)
  }
}
