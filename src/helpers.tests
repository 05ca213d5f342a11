import ./deals { Change, Place }

// Turns "02L" into the first stage, the third stage and lost, on days 0, 1 and 2. W is won.
pub fn changes_of(path: Str) -> List<Change> {
  var changes = List<Change>()
  for day, letter in path.bytes {
    place: Place = match letter {
      'W' => :won
      'L' => :lost
      else => :stage(Int(letter - '0'))
    }

    changes.push(Change { day, place })
  }

  changes
}
