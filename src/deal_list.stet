// Lists every deal of the log as CSV, with where the bars count it and where it is now.
part proofs/deal_list

import ./cohort
import ./comparison
import ./deals { Cents, Change, Day, Deal, GroupId, Money, Pipeline, Place, date_of }
import ./funnel { Bar }
import ./history { Figure }
import ./period { Period }
import ./progress
import ./terms { Side, Terms }

// What the `outcome` column says of a whole deal, and not of its visit to one stage.
type Status = lost | waiting | won | too_young | outside

// Where a deal sits, and the day that it last moved there.
data Position { place: Place, since: Day }

data Listing {
  id: Text,
  opened: Day?,  // It's none if all of the deal's rows are ignored.
  period: Side? = none,
  status: Status = :outside,
  stage: Size? = none,
  amount: Cents? = none,
  now: Position? = none,
  group: GroupId? = none,
}

// The pipeline is the snapshot on the last day.
pub fn write(pipeline: Pipeline, terms: Terms) -> Text {
  var text = "deal,opened,period,outcome,stage,amount,now,since"
  text.add(if pipeline.grouping is none { "\n" } else { ",group\n" })
  for listing in listings_of(pipeline, terms) {
    text.add(cells_of(listing, pipeline).map(cell => quoted(cell)).join(","))
    text.push('\n')
  }

  text
}

fn listings_of(pipeline: Pipeline, terms: Terms) -> List<Listing> {
  // Every deal is listed once.
  claim every id: Text {
    result.count(listing => listing.id == id)
      == pipeline.deals.count(deal => deal.id == id)
        + pipeline.opened_later.count(deal => deal.id == id)
        + pipeline.passed_over.never_opened.count(other => other == id)
  }

  claim are_listed(result, pipeline.deals, pipeline.stages.size, terms)

  var listings = List<Listing>()
  for deal in pipeline.deals { listings.push(listing_of(deal, pipeline.stages.size, terms)) }

  for at, deal in pipeline.opened_later {
    invariant every id: Text {
      listings.count(listing => listing.id == id)
        == pipeline.deals.count(done => done.id == id)
          + pipeline.opened_later[..at].count(done => done.id == id)
    }

    listings.push(Listing { id: deal.id, opened: deal.opened })
  }

  listings += pipeline.passed_over.never_opened.map(id => Listing { id, opened: none })

  // Those with no opening day go last.
  listings.sort_by(listing => {
    (if listing.opened is some(day) { Int(day) } else { Int.max_value() }, listing.id[..])
  })

  listings
}

fn listing_of(deal: Deal, stage_count: Size, terms: Terms) -> Listing {
  claim result.id == deal.id and result.opened == deal.opened()
  claim every stage in 0..stage_count {
    every side: Side {
      every figure: Figure {
        figure is :deals
          or result.share(side, stage, figure) == share_of(deal, terms, side, stage, figure)
      }
    }
  }

  // Its group is the one that it counts for in that stage's bar.
  claim result.group
    == result.stage.map(stage => history.group_at(deal.known_on(deal.opened() + terms.age), stage))

  var listing = Listing { id: deal.id, opened: deal.opened(), now: position_after(deal.changes) }
  (side, period) = terms.possible_period(deal.opened())
  admission = cohort.admit(deal, period, terms.age, terms.as_of, stage_count)
  if admission is :outside { return listing }
  listing.period = side
  :compared(member) = admission else {
    listing.status = :too_young
    return listing
  }

  listing.stage = member.progress.furthest
  listing.group = listing.stage.map(stage => progress.group_at(member.changes, stage))
  listing.amount = member.progress.amount
  listing.status = match member.progress.standing {
    :lost => :lost
    :open => :waiting
    :won => :won
  }

  listing
}

// A row that repeats the place before it is no move.
fn position_after(changes: [Change]) -> Position {
  // It has been there from a row of that day on, and the row before put it somewhere else.
  claim any moved, change in changes {
    change.day == result.since
      and (moved == 0 or changes[moved - 1].place != result.place)
      and every later in moved..changes.size { changes[later].place == result.place }
  }

  place = changes[changes.size - 1].place
  elsewhere = changes.find_last_where(change => change.place != place) else -1
  Position { place, since: changes[elsewhere + 1].day }
}

fn cells_of(listing: Listing, pipeline: Pipeline) -> List<Text> {
  var cells: List<Text> = [
    listing.id,
    if listing.opened is some(day) { "{date_of(day)}" } else { "" },
    if listing.period is some(side) { side.name } else { "" },
    if listing.status is :too_young { "too young" } else { listing.status.name },
    if listing.stage is some(stage) { pipeline.stages[stage] } else { "" },
    if listing.amount is some(cents) { Money.units(cents).text() } else { "" },
    if listing.now is some(now) { name_of(now.place, pipeline.stages) } else { "" },
    if listing.now is some(now) { "{date_of(now.since)}" } else { "" },
  ]
  if pipeline.grouping is some(grouping) {
    cells.push(if listing.group is some(group) { grouping.names[group] } else { "" })
  }

  cells
}

fn name_of(place: Place, stages: [Text]) -> Text {
  match place {
    :stage(stage) => stages[stage]
    :won => "Won"
    :lost => "Lost"
  }
}

const needing_quotes = ascii_set(",\"\r\n")

// The csv package's writer would also quote a cell that begins with a byte-order mark.
fn quoted(cell: Str) -> Text {
  if cell.find_in(needing_quotes) is none { cell } else { "\"{cell.replace("\"", "\"\"")}\"" }
}
