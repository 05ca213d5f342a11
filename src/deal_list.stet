// Lists every deal of the log as CSV, with where the bars count it and where it is now.
part proofs/deal_list

import ./cohort
import ./comparison
import ./deals { Cents, Change, Day, Deal, GroupId, Money, Pipeline, Place, date_of }
import ./funnel { Bar }
import ./history { Figure }
import ./period { Period }
import ./progress
import ./terms { Side, Terms }

type Outcome = lost | waiting | won | too_young | outside

// Where a deal sits, and the day that it last moved there.
data Position { place: Place, since: Day }

data Entry {
  id: Text,
  opened: Day?,  // It's none if all of the deal's rows are ignored.
  period: Side? = none,
  outcome: Outcome = :outside,
  stage: Size? = none,
  amount: Cents? = none,
  now: Position? = none,
  group: GroupId? = none,
}

// The pipeline is the snapshot on the last day.
pub fn write(pipeline: Pipeline, terms: Terms) -> Text {
  var text = "deal,opened,period,outcome,stage,amount,now,since"
  text.add(if pipeline.grouping is none { "\n" } else { ",group\n" })
  for entry in entries_of(pipeline, terms) {
    text.add(cells_of(entry, pipeline).map(cell => quoted(cell)).join(","))
    text.push('\n')
  }

  text
}

fn entries_of(pipeline: Pipeline, terms: Terms) -> List<Entry> {
  // Every deal is listed once.
  claim every id: Text {
    result.count(entry => entry.id == id)
      == pipeline.deals.count(deal => deal.id == id)
        + pipeline.opened_later.count(deal => deal.id == id)
        + pipeline.passed_over.never_opened.count(other => other == id)
  }

  claim are_listed(result, pipeline.deals, pipeline.stages.size, terms)

  var entries = List<Entry>()
  for at, deal in pipeline.deals {
    invariant are_listed(entries, pipeline.deals[..at], pipeline.stages.size, terms)

    entries.push(entry_of(deal, pipeline.stages.size, terms))
  }

  for at, deal in pipeline.opened_later {
    invariant every id: Text {
      entries.count(entry => entry.id == id)
        == pipeline.deals.count(done => done.id == id)
          + pipeline.opened_later[..at].count(done => done.id == id)
    }

    entries.push(Entry { id: deal.id, opened: deal.opened })
  }

  entries += pipeline.passed_over.never_opened.map(id => Entry { id, opened: none })

  // Those with no opening day go last.
  entries.sort_by(
    entry => (if entry.opened is some(day) { Int(day) } else { Int.max_value() }, entry.id[..])
  )
  entries
}

fn entry_of(deal: Deal, stage_count: Size, terms: Terms) -> Entry {
  claim result.id == deal.id and result.opened == deal.opened()
  claim every stage in 0..stage_count {
    every side: Side {
      every figure: Figure {
        figure is :deals
          or result.share(side, stage, figure) == share_of(deal, terms, side, stage, figure)
      }
    }
  }

  // Its group is the one that it counts for in that stage's bar.
  claim result.group
    == result.stage.map(stage => history.group_at(deal.known_on(deal.opened() + terms.age), stage))

  var entry = Entry { id: deal.id, opened: deal.opened(), now: position_after(deal.changes) }
  (side, period) = terms.possible_period(deal.opened())
  admission = cohort.admit(deal, period, terms.age, terms.as_of, stage_count)
  if admission is :outside { return entry }
  entry.period = side
  :compared(member) = admission else {
    entry.outcome = :too_young
    return entry
  }

  entry.stage = member.progress.furthest
  entry.group = entry.stage.map(stage => progress.group_at(member.changes, stage))
  entry.amount = member.progress.amount
  entry.outcome = match member.progress.standing {
    :lost => :lost
    :open => :waiting
    :won => :won
  }

  entry
}

// A row that repeats the place before it is no move.
fn position_after(changes: [Change]) -> Position {
  // It has been there from a row of that day on, and the row before put it somewhere else.
  claim any moved, change in changes {
    change.day == result.since
      and (moved == 0 or changes[moved - 1].place != result.place)
      and every later in moved..changes.size { changes[later].place == result.place }
  }

  place = changes[changes.size - 1].place
  elsewhere = changes.find_last_where(change => change.place != place) else -1
  Position { place, since: changes[elsewhere + 1].day }
}

fn cells_of(entry: Entry, pipeline: Pipeline) -> List<Text> {
  var cells: List<Text> = [
    entry.id,
    if entry.opened is some(day) { "{date_of(day)}" } else { "" },
    if entry.period is some(side) { side.name } else { "" },
    if entry.outcome is :too_young { "too young" } else { entry.outcome.name },
    if entry.stage is some(stage) { pipeline.stages[stage] } else { "" },
    if entry.amount is some(cents) { Money.units(cents).text() } else { "" },
    if entry.now is some(now) { name_of(now.place, pipeline.stages) } else { "" },
    if entry.now is some(now) { "{date_of(now.since)}" } else { "" },
  ]
  if pipeline.grouping is some(grouping) {
    cells.push(if entry.group is some(group) { grouping.names[group] } else { "" })
  }

  cells
}

fn name_of(place: Place, stages: [Text]) -> Text {
  match place {
    :stage(stage) => stages[stage]
    :won => "Won"
    :lost => "Lost"
  }
}

const needing_quotes = ascii_set(",\"\r\n")

// The csv package's writer would also quote a cell that begins with a byte-order mark.
fn quoted(cell: Str) -> Text {
  if cell.find_in(needing_quotes) is none { cell } else { "\"{cell.replace("\"", "\"\"")}\"" }
}
