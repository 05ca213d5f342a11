import ./comparison { Comparison }
import ./model { Seen }
import ./model_runs { Request, Rows }

fn compare_log(text: Str, request: Request, by: Text?) -> Comparison {
  comparison.compare(request.snapshot_of(text, by), request.terms())
}

fn breakdown_of(compared: Comparison) -> Breakdown {
  compared.breakdown else panic("--by was given")
}

fn modeled(deals: [Seen], period: Period, stage: Int, owner: Str) -> Tally {
  own = deals.filter(
    deal => period.first <= deal.opened <= period.last and deal.owner_at(stage) == owner
  )
  lost = own.filter(deal => deal.is_lost_at(stage))
  Tally {
    advanced: own.count(deal => deal.path().max() != stage),
    lost: lost.size,
    waiting: own.count(deal => deal.is_open() and deal.path().max() == stage),
    lost_cents: lost.sum(deal => deal.cents else 0),
  }
}

test "the groups match the model's, and so does their order" (rows: Rows, request: Request) {
  compared = compare_log(model.log_of(rows), request, "owner")
  deals = model
    .seen_deals(rows, compared.stages, opened => opened + request.age)
    .filter(deal => deal.opened != 2 and deal.opened + request.age <= request.as_of)

  breakdown = breakdown_of(compared)
  expect breakdown.stages.size == compared.stages.size
  for stage, groups in breakdown.stages {
    expected = Set.of(deals.filter_map(deal => deal.owner_at(stage))).keys().map(owner => {
      (
        owner,
        modeled(deals, compared.terms.earlier, stage, owner),
        modeled(deals, compared.terms.later, stage, owner),
      )
    })

    expect groups.map(group => ("{breakdown.name_of(group)}", group.earlier, group.later))
      == expected.sorted_by(((owner, _, later)) => (-later.lost_cents, owner.lower_ascii()))
  }
}

test "any column's groups add up to the bars, and change no figure" (rows: Rows, request: Request) {
  compared =
    compare_log(model.log_of(rows), request, each("owner", "deal", "date", "stage", "amount"))
  for stage, groups in breakdown_of(compared).stages {
    for (tallies, bar) in [
      (groups.map(group => group.earlier), compared.earlier.funnel.bars[stage]),
      (groups.map(group => group.later), compared.later.funnel.bars[stage]),
    ] {
      expect tallies.sum(tally => tally.advanced) == bar.advanced
      expect tallies.sum(tally => tally.lost) == bar.lost
      expect tallies.sum(tally => tally.waiting) == bar.waiting
      expect tallies.sum(tally => tally.lost_cents) == bar.lost_cents
    }
  }

  expect Comparison { ..compared, breakdown: none }
    == compare_log(model.log_of(rows), request, none)
}

test "groups go by their lost amount, and then by the code points of their names in lower case" {
  text = """
    deal,date,stage,amount,owner
    a,1970-01-04,A,,Éva
    b,1970-01-04,A,,ébé
    c,1970-01-04,A,,Zed
    d,1970-01-04,A,,_x
    e,1970-01-01,A,900,ann
    e,1970-01-01,Lost,,
    f,1970-01-04,A,0.01,Zoe
    f,1970-01-04,Lost,,
    """
  breakdown = breakdown_of(compare_log(text, Request { is_named: true, age: 0, as_of: 5 }, "owner"))
  expect breakdown.stages[0].map(group => breakdown.name_of(group)).join(" ")
    == "Zoe _x ann Zed ébé Éva"
}
