// Divides each bar by the column that --by names.
import unicode
import ./cohort
import ./deals { Change, GroupId, Grouping, Pipeline }
import ./funnel
import ./period { Period }
import ./progress { Progress }
import ./terms { Terms }

// One group's share of a bar.
pub data Tally { advanced: Size = 0, lost: Size = 0, waiting: Size = 0, lost_cents: i128 = 0 }

pub fn Tally.total(self) -> Int { @advanced + @lost + @waiting }

pub fn Tally.conversion(self) -> Int? { funnel.conversion(@advanced, @lost) }

fn Tally.add(edit self, deal: Progress, stage: Size) {
  match deal.outcome(stage) {
    :advanced => @advanced += 1
    :waiting => @waiting += 1
    :lost => {
      @lost += 1
      if deal.amount is some(cents) { @lost_cents += cents }
    }
  }
}

pub fn combined(tallies: [Tally]) -> Tally {
  Tally {
    advanced: tallies.sum(tally => tally.advanced),
    lost: tallies.sum(tally => tally.lost),
    waiting: tallies.sum(tally => tally.waiting),
    lost_cents: tallies.sum(tally => tally.lost_cents),
  }
}

pub data Group { id: GroupId, earlier: Tally = Tally {}, later: Tally = Tally {} }

// Each stage has its groups, with the one that lost the most in the later period first.
pub data Breakdown { grouping: Grouping, stages: List<List<Group>> }

pub fn Breakdown.name_of(self, group: Group) -> Str { @grouping.names[group.id] }

// It's none if the log was read without --by.
pub fn divide(pipeline: Pipeline, terms: Terms) -> Breakdown? {
  grouping = try pipeline.grouping
  earlier = members_of(pipeline, terms.earlier, terms)
  later = members_of(pipeline, terms.later, terms)
  stages = List.filled_by(pipeline.stages.size, stage => {
    ranked(groups_at(stage, earlier, later), grouping.names)
  })

  Breakdown { grouping, stages }
}

// A deal of a period, at the age compared.
data Member { changes: List<Change>, progress: Progress }

fn members_of(pipeline: Pipeline, period: Period, terms: Terms) -> List<Member> {
  var members = List<Member>()
  for deal in pipeline.deals {
    if period.has(deal.opened()) and cohort.has_reached(deal, terms.age, terms.as_of) {
      changes = deal.at_age(terms.age)
      members.push(Member { progress: progress.replay(changes, pipeline.stages.size), changes })
    }
  }

  members
}

fn groups_at(stage: Size, earlier: [Member], later: [Member]) -> List<Group> {
  var groups = Map<GroupId, Group>()
  for member in earlier {
    if member.progress.doors[stage] is none { continue }
    id = progress.group_at(member.changes, stage)
    groups.get_or_insert(id, Group { id }).earlier.add(member.progress, stage)
  }

  for member in later {
    if member.progress.doors[stage] is none { continue }
    id = progress.group_at(member.changes, stage)
    groups.get_or_insert(id, Group { id }).later.add(member.progress, stage)
  }

  groups.values()
}

fn ranked(take groups: List<Group>, names: [Text]) -> List<Group> {
  groups.sort_by(group => (-group.later.lost_cents, unicode.lower(names[group.id])))
  groups
}
