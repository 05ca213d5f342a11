// Lists every deal of the log as CSV, with where the bars count it and where it is now.
import ./cohort
import ./deals { Cents, Change, Day, Deal, GroupId, Money, Pipeline, Place, date_of }
import ./progress
import ./terms { Side, Terms }

type Outcome = lost | waiting | won | too_young | outside

// Where a deal sits, and the day that it last moved there.
data Position { place: Place, since: Day }

data Entry {
  id: Text,
  opened: Day,
  period: Side? = none,
  outcome: Outcome = :outside,
  stage: Size? = none,
  amount: Cents? = none,
  now: Position? = none,
  group: GroupId? = none,
}

// The pipeline is the snapshot on the last day.
pub fn write(pipeline: Pipeline, terms: Terms) -> Text {
  var text = "deal,opened,period,outcome,stage,amount,now,since"
  text.add(if pipeline.grouping is none { "\n" } else { ",group\n" })
  for entry in entries_of(pipeline, terms) {
    text.add(cells_of(entry, pipeline).map(cell => quoted(cell)).join(","))
    text.push('\n')
  }

  text
}

fn entries_of(pipeline: Pipeline, terms: Terms) -> List<Entry> {
  var entries = pipeline.deals.map(deal => entry_of(deal, pipeline.stages.size, terms))
  entries += pipeline.opened_later.map(deal => Entry { id: deal.id, opened: deal.opened })
  entries.sort_by(entry => (entry.opened, entry.id[..]))
  entries
}

fn entry_of(deal: Deal, stage_count: Size, terms: Terms) -> Entry {
  var entry = Entry { id: deal.id, opened: deal.opened(), now: position_after(deal.changes) }
  entry.period = side_of(deal.opened(), terms) else return entry
  if not cohort.has_reached(deal, terms.age, terms.as_of) {
    entry.outcome = :too_young
    return entry
  }

  changes = deal.at_age(terms.age)
  seen = progress.replay(changes, stage_count)
  entry.stage = seen.furthest
  entry.group = seen.furthest.map(stage => progress.group_at(changes, stage))
  entry.amount = seen.amount
  entry.outcome = match seen.standing {
    :lost => :lost
    :open => :waiting
    :won => :won
  }

  entry
}

fn side_of(opened: Day, terms: Terms) -> Side? {
  if terms.earlier.has(opened) { :earlier } else if terms.later.has(opened) { :later } else { none }
}

// A row that repeats the place before it is no move.
fn position_after(changes: [Change]) -> Position {
  place = changes[changes.size - 1].place
  elsewhere = changes.find_last_where(change => change.place != place) else -1
  Position { place, since: changes[elsewhere + 1].day }
}

fn cells_of(entry: Entry, pipeline: Pipeline) -> List<Text> {
  var cells: List<Text> = [
    entry.id,
    "{date_of(entry.opened)}",
    if entry.period is some(side) { side.name } else { "" },
    if entry.outcome is :too_young { "too young" } else { entry.outcome.name },
    if entry.stage is some(stage) { pipeline.stages[stage] } else { "" },
    if entry.amount is some(cents) { Money.units(cents).text() } else { "" },
    if entry.now is some(now) { name_of(now.place, pipeline.stages) } else { "" },
    if entry.now is some(now) { "{date_of(now.since)}" } else { "" },
  ]
  if pipeline.grouping is some(grouping) {
    cells.push(if entry.group is some(group) { grouping.names[group] } else { "" })
  }

  cells
}

fn name_of(place: Place, stages: [Text]) -> Text {
  match place {
    :stage(stage) => stages[stage]
    :won => "Won"
    :lost => "Lost"
  }
}

const needing_quotes = ascii_set(",\"\r\n")

// The csv package's writer would also quote a cell that begins with a byte-order mark.
fn quoted(cell: Str) -> Text {
  if cell.find_in(needing_quotes) is none { cell } else { "\"{cell.replace("\"", "\"\"")}\"" }
}
