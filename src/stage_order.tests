import random
import ./helpers { Letters, deal_of, paths_of }
import ./progress

// The stages are named for the numbers that they have in the paths.
fn arranged(paths: Str) -> Pipeline {
  arrange(Pipeline {
    stages: ["0", "1", "2", "3", "4"],
    deals: paths.words().map(path => deal_of(0, path)),
  })
}

fn order_of(paths: Str) -> Text { arranged(paths).stages.join("") }

test "the order follows the deals, and their rows follow the order" {
  expect arranged("2031W 20L") == Pipeline {
    stages: ["2", "0", "3", "1"],
    deals: [deal_of(0, "0123W"), deal_of(0, "01L")],
    is_order_guessed: true,
  }
}

test "late entries, jumps and slips don't upset it" {
  expect order_of("32 210 210 210 210") == "3210"
  expect order_of("30 30 30 3210") == "3210"
  expect order_of("3210 3210 3120 32323") == "3210"
  expect order_of("3210 3210 3210 03") == "3210"
}

test "a rare last stage isn't put first because a few deals fell back to the first" {
  expect order_of("{"321 ".repeat(9)} 3210 13 13") == "3210"
}

test "a majority counts even if its deals took other stages in between" {
  expect order_of("210 01") == "201"
  expect order_of("{"023 ".repeat(10)} 0123 0123 0123 0231") == "0123"
}

test "if the majorities go in a circle, the rest of them still count once it's broken" {
  // One deal goes from 3 to 4, and one from 4 to 0.
  expect order_of("{"023 ".repeat(10)} 0123 0123 0123 0231 34 40") == "01234"
}

test "with no moves to go by, busier stages come first" { expect order_of("3 3 1 0 2L") == "3012" }

type Stage = Int where 0 <= it <= 3

test "every row keeps the name of its stage" (paths: List<(Stage, Stage, Stage)>) {
  texts = paths.map(((first, second, third)) => "{first}{second}{third}")
  pipeline = arranged(texts.join(" "))
  expect pipeline.stages.sorted().join("")
    == ["0", "1", "2", "3"].filter(name => texts.any(text => text.contains(name))).join("")
  for at, deal in pipeline.deals {
    names = deal.changes.map(change => if change.place is :stage(stage) {
      pipeline.stages[stage]
    } else {
      "?"
    })

    expect names.join("") == texts[at]
  }
}

// Each deal takes some of the stages, in an order that they all share.
test "no deal is made to slip back if none did" (picks: List<[Bool; 4]>, seed: u32) {
  var rng = random.new(seed), names: List<Text> = ["0", "1", "2", "3"]
  rng.shuffle(edit names)
  paths = picks.map(pick => [0, 1, 2, 3].filter(at => pick[at]).map(at => names[at]).join(""))
  for deal in arranged(paths.join(" ")).deals {
    expect not progress.replay(deal.changes, 4).has_slipped
  }
}

// Whether more of the deals that have been in both stages reached this one first.
fn most_reach_first(paths: [Text], stage: u8, other: u8) -> Bool {
  both = paths.filter(path => path.has(stage) and path.has(other))
  2 * both.count(path => path.cut(other).0.has(stage)) > both.size
}

fn goes_against_a_majority(order: Str, paths: [Text]) -> Bool {
  for at, stage in order.bytes {
    if order.bytes[..at].any(earlier => most_reach_first(paths, stage, earlier)) { return true }
  }

  false
}

fn orders_of(names: Str) -> List<Text> {
  if names.is_empty() { return [""] }
  names.char_list().flat_map(first => {
    orders_of(names.replace("{first}", "")).map(rest => "{first}{rest}")
  })
}

type Copies = Int where 1 <= it <= 12

test "the order goes against no majority, if some order satisfies them all" (
  kinds: List<(Letters, Copies)>,
) {
  paths = kinds.flat_map(((letters, copies)) => List.filled(copies, paths_of([letters])))
  if orders_of("0123").any(order => not goes_against_a_majority(order, paths)) {
    expect not goes_against_a_majority(order_of(paths.join(" ")), paths)
  }
}
