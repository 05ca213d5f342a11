import ./helpers { changes_of }

fn follow(path: Str) -> Progress { replay(changes_of(path), 4) }

test "a deal that takes every step" {
  deal = follow("0123W")
  expect deal.doors == [:entered, :stepped, :stepped, :stepped]
  expect deal.winning_door() == :stepped
  expect deal.outcome(each(0..4)) == :advanced
  expect not deal.has_slipped and not deal.was_reopened
}

test "late entries and jumps come in by side doors" {
  expect follow("13").doors == [none, :entered, none, :jumped(1)]
  expect follow("01W").winning_door() == :jumped(1)
  expect follow("W").winning_door() == :entered
}

test "a deal that returns keeps the door that it first came in by" {
  deal = follow("012121")
  expect deal.doors == [:entered, :stepped, :stepped, none]
  expect deal.has_slipped
}

test "a deal that slips back waits, or is lost, at its furthest stage" {
  expect follow("0121").outcome(1) == :advanced
  expect follow("0121").outcome(2) == :waiting
  expect follow("0121L").outcome(2) == :lost
}

test "a deal can fall back into a stage that it had skipped" {
  expect follow("0213").doors == [:entered, :slipped, :jumped(0), :stepped]
}

test "a deal has skipped the stages that it jumped over and was never in" {
  (path, skipped) = each(
    ("03", "12"),
    ("032", "1"),
    ("03232", "1"),
    ("02L", "1"),
    ("2", ""),
    ("203", ""),
    ("130", "2"),
    ("1W", "23"),
    ("0W1", ""),
    ("0W2W", "13"),
    ("W", ""),
  )
  deal = follow(path)
  expect [0, 1, 2, 3].filter(stage => deal.has_skipped(stage)).map(stage => "{stage}").join("")
    == skipped
}

test "reopening takes back a loss or a win" {
  deal = follow(each("01L1", "01W1", "01L0"))
  expect deal.outcome(1) == :waiting
  expect deal.winning_door() is none
  expect deal.was_reopened
}

test "the amount is the latest one given, but a loss doesn't wipe it" {
  changes = [
    Change { day: 0, place: :stage(0), amount: 100 },
    Change { day: 1, place: :stage(1), amount: 250 },
    Change { day: 2, place: :stage(2) },
    Change { day: 3, place: :lost, amount: 0 },
  ]

  expect replay(changes, 3).amount == 250
  expect replay([Change { day: 0, place: :lost, amount: 70 }], 3).amount == 70
  expect replay(changes + [Change { day: 4, place: :lost, amount: 90 }], 3).amount == 90
}
