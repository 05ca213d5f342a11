// Why the groups add up to their bars.
part of groups

spec fn figure_of(groups: Map<GroupId, Group>, id: GroupId, side: Side, figure: Figure) -> Int {
  if groups.get(id) is some(group) { group.figure(side, figure) } else { 0 }
}

spec fn total_of(groups: Map<GroupId, Group>, side: Side, figure: Figure) -> Int {
  groups.values().sum(group => group.figure(side, figure))
}

spec fn are_keyed(groups: Map<GroupId, Group>) -> Bool {
  every id, group in groups { group.id == id }
}

// Each history has been added to its own group, in this period alone.
spec fn have_gained(
  after: Map<GroupId, Group>,
  before: Map<GroupId, Group>,
  period: Side,
  stage: Int,
  histories: [List<Change>],
) -> Bool {
  (are_keyed(after) or not are_keyed(before))
    and (every side: Side {
      every figure: Figure {
        total_of(after, side, figure)
          == total_of(before, side, figure)
            + if side == period { histories.sum(it => history.share(it, stage, figure)) } else { 0 }
      }
    })
    and every side: Side {
      every figure: Figure {
        every id: GroupId {
          figure_of(after, id, side, figure)
            == figure_of(before, id, side, figure)
              + if side == period {
                histories.sum(it => own_share(it, id, stage, figure))
              } else {
                0
              }
        }
      }
    }
}

proof fn are_counted(
  groups: Map<GroupId, Group>,
  stage: Int,
  earlier: [List<Change>],
  later: [List<Change>],
) {
  require are_keyed(groups)
  require every figure: Figure {
    total_of(groups, :earlier, figure) == earlier.sum(it => history.share(it, stage, figure))
      and total_of(groups, :later, figure) == later.sum(it => history.share(it, stage, figure))
      and every id: GroupId {
        figure_of(groups, id, :earlier, figure)
            == earlier.sum(it => own_share(it, id, stage, figure))
          and figure_of(groups, id, :later, figure)
            == later.sum(it => own_share(it, id, stage, figure))
      }
  }

  claim are_divided(groups.values(), :earlier, stage, earlier)
  claim are_divided(groups.values(), :later, stage, later)
}

proof fn any_order_will_do(
  sorted: [Group],
  groups: [Group],
  side: Side,
  stage: Int,
  histories: [List<Change>],
) {
  require is_permutation(sorted, groups), are_divided(groups, side, stage, histories)
  claim are_divided(sorted, side, stage, histories)
}

pub proof fn make_up_the_bar(
  bar: Bar,
  groups: [Group],
  side: Side,
  stage: Int,
  histories: [List<Change>],
) {
  require bar.shows(stage, histories), are_divided(groups, side, stage, histories)
  claim add_up_to(bar, groups, side)

  funnel.is_made_of_shares(bar, stage, histories)
}
