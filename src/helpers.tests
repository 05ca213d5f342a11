import ./deals { Cents, Change, Day, Deal, Pipeline, Place }
import ./funnel
import ./progress

// Turns "02L" into the first stage, the third stage and lost, on days 0, 1 and 2. W is won.
pub fn changes_of(path: Str) -> List<Change> {
  var changes = List<Change>()
  for day, letter in path.bytes {
    place: Place = match letter {
      'W' => :won
      'L' => :lost
      else => :stage(Int(letter - '0'))
    }

    changes.push(Change { day, place })
  }

  changes
}

pub type Letter = Int where 0 <= it <= 5
pub type Letters = List<Letter> where it.size > 0

// Spells generated deals as paths, separated by spaces.
pub fn paths_of(deals: [Letters]) -> Text {
  deals.map(letters => letters.map(at => "0123WL"[at..at + 1]).join("")).join(" ")
}

// A funnel of four stages, with a deal for each of the paths, which are separated by spaces.
pub fn funnel_of(paths: Str) -> funnel.Funnel {
  funnel.tally(paths.words().map(path => progress.replay(changes_of(path), 4)), 4)
}

// A deal that's opened on this day, and takes a day for each step of its path.
pub fn deal_of(opened: Day, path: Str, cents: Cents? = none) -> Deal {
  changes = changes_of(path).map(change => {
    Change { day: opened + change.day, place: change.place, amount: cents }
  })

  Deal("deal", changes)
}

pub fn pipeline_of(deals: [Deal]) -> Pipeline {
  Pipeline { stages: ["Lead", "Qualified", "Demo", "Proposal"], deals }
}
