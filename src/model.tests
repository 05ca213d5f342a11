// A slow model of the rules in README.md and NOTES.md, which shares no code with the program.

pub type Small = Int where 0 <= it <= 5

pub const stage_names: List<Text> = ["A", "B", "C", "D"]
const place_names: List<Text> = stage_names + ["Won", "Lost"]

const owner_cells: List<Text> = ["ann", " Bob", "ANN ", "(none)", "bob", "Cy"]

// Days count from 1 January 1970.
pub data Row {
  deal: Small,
  day: Small,
  is_evening: Bool,
  place: Small,
  dollars: Small?,
  owner: Small?,
}

pub fn Row.name(self) -> Text { place_names[@place] }

fn Row.owner_cell(self) -> Text {
  if @owner is some(at) { owner_cells[at] } else { "" }
}

pub fn Row.hour(self) -> Int {
  24 * @day + if @is_evening { 23 } else { 0 }
}

pub fn log_of(rows: [Row]) -> Text {
  var text = "deal,date,stage,amount,owner\n"
  for row in rows {
    time = if row.is_evening { " 23:00" } else { "" }
    amount = if row.dollars is some(dollars) { "{dollars}" } else { "" }
    text.add("{row.deal},1970-01-0{row.day + 1}{time},{row.name()},{amount},{row.owner_cell()}\n")
  }

  text
}

// A log as --ignore leaves it.
pub data Sifted { kept: List<Row>, ignored: List<Row>, never_opened: List<Int> }

pub fn sift(file: [Row], names: [Text]) -> Sifted {
  var sifted = Sifted { kept: [], ignored: [], never_opened: [] }
  for row in file {
    if names.has(row.name()) { sifted.ignored.push(row) } else { sifted.kept.push(row) }
  }

  for deal in 0..=5 {
    rows = file.filter(row => row.deal == deal)
    if rows.size > 0 and rows.all(row => names.has(row.name())) { sifted.never_opened.push(deal) }
  }

  sifted
}

// Whether some deal has a row that's further down the file than an older one.
fn runs_forward(rows: [Row]) -> Bool {
  for at, row in rows {
    if rows[..at].any(above => above.deal == row.deal and above.hour() < row.hour()) { return true }
  }

  false
}

fn is_newest_first(file: [Row]) -> Bool {
  var lead = 0
  for deal in 0..=5 {
    rows = file.filter(row => row.deal == deal)
    if runs_forward(rows) { lead -= 1 } else if runs_forward(rows.reversed()) { lead += 1 }
  }

  lead > 0
}

// A deal as it stood on some day. Its places are stage numbers, `win` or `loss`.
pub data Seen {
  deal: Int,
  opened: Int,
  places: List<Int>,
  days: List<Int>,
  owners: List<Text>,
  cents: Int?,
  win: Int,
}

const loss = -1

// How the file first spells this owner, or none for a blank.
fn spelling_of(cell: Str, file: [Row]) -> Text? {
  if cell.is_empty() { return none }
  spellings: List<Text> = file.map(row => row.owner_cell().trim())
  spellings.first_where(other => other.lower_ascii() == cell.trim().lower_ascii())
}

// Each deal, as seen on the day that `cutoff` gives for the day it was opened.
pub fn seen_deals(file: [Row], stages: [Text], cutoff: fn(Int) -> Int) -> List<Seen> {
  rows = if is_newest_first(file) { file.reversed() } else { copy file }

  var deals = List<Seen>()
  for deal in 0..=5 {
    opened = rows.filter(row => row.deal == deal).map(row => row.day).min() else continue
    var seen = Seen {
      deal,
      opened,
      places: [],
      days: [],
      owners: [],
      cents: none,
      win: stages.size,
    }

    for hour in 0..24 * (cutoff(opened) + 1) {
      for row in rows {
        if row.deal != deal or row.hour() != hour { continue }
        place = stages.find(row.name()) else if row.name() == "Won" { seen.win } else { loss }
        seen.places.push(place)
        seen.days.push(row.day)
        seen.owners.push(spelling_of(row.owner_cell(), file) else seen.owners.last() else "(none)")
        if row.dollars is some(dollars) and (dollars, place) != (0, loss) {
          seen.cents = 100 * dollars
        }
      }
    }

    deals.push(seen)
  }

  deals
}

fn Seen.is_stage(self, place: Int) -> Bool { 0 <= place < @win }

pub fn Seen.is_lost(self) -> Bool { @places.last() == loss }
pub fn Seen.is_open(self) -> Bool { @places.last() is some(place) and @is_stage(place) }

// The stages that the deal was in, and then its win if that still stands.
pub fn Seen.path(self) -> List<Int> {
  var path = @places.filter(place => @is_stage(place))
  if @places.last() == @win { path.push(@win) }
  path
}

pub fn Seen.is_lost_at(self, stage: Int) -> Bool { @is_lost() and @path().max() == stage }

pub fn Seen.owner_at(self, stage: Int) -> Text? {
  @owners[try @places.find_last_where(place => place == stage)]
}

pub fn Seen.was_reopened(self) -> Bool {
  closed_at = @places.find_where(place => not @is_stage(place)) else return false
  @places[closed_at..].any(place => @is_stage(place))
}

// The furthest that the deal had got before it first came to this stage, or -1 if it began there.
pub fn Seen.came_from(self, stage: Int) -> Int? {
  path = @path()
  path[..try path.find(stage)].max() else -1
}

pub fn Seen.jumped_over(self, stage: Int) -> Bool {
  @path().any(to => to > stage and @came_from(to) is some(from) and 0 <= from < stage)
}

pub data Fraction { above: Int, below: Int }

fn fraction(above: Int, below: Int) -> Fraction {
  common = above.gcd(below)
  Fraction { above: above / common, below: below / common }
}

// The exact chance of winning from a stage.
pub fn chance_at(deals: [Seen], stage: Int, win: Int) -> Fraction? {
  if stage == win { return fraction(1, 1) }
  var moved = 0, known = 0, total = fraction(0, 1)
  for to in stage + 1..=win {
    for _ in deals.filter(deal => deal.came_from(to) == stage) {
      moved += 1
      onward = chance_at(deals, to, win) else continue
      known += 1
      above = total.above * onward.below + onward.above * total.below
      total = fraction(above, total.below * onward.below)
    }
  }

  lost = deals.count(deal => deal.is_lost_at(stage))
  if moved == 0 and lost > 0 { return fraction(0, 1) }
  if known == 0 { return none }
  fraction(moved * total.above, (moved + lost) * known * total.below)
}

// The days from a deal's first row to its win, if that still stands.
pub data Opening { day: Int, days_to_win: Int? }

// Each deal that had been opened by this day.
pub fn openings(rows: [Row], as_of: Int) -> List<Opening> {
  var known = List<Opening>()
  deals = Set.of(rows.map(row => row.deal)).keys().sorted()
  for at, seen in seen_deals(rows, stage_names, _ => as_of) {
    days = rows.filter(row => row.deal == deals[at] and row.day <= as_of).map(row => row.day)
    if days.is_empty() { continue }
    var days_to_win: Int? = none
    for step, day in days.sorted() {
      days_to_win = if seen.places[step] == seen.win {
        days_to_win else (day - seen.opened)
      } else {
        none
      }
    }

    known.push(Opening { day: seen.opened, days_to_win })
  }

  known
}

// A period's first and last days.
pub data Days { first: Int, last: Int }

fn default_age(deals: [Opening], by_period: [List<Opening>], as_of: Int) -> Int {
  wins = deals.filter_map(deal => deal.days_to_win)
  var age = 0
  loop {
    is_a_cycle = wins.size > 0 and 10 * wins.count(days => days <= age) >= 9 * wins.size
    most_are_older = by_period.all(in_period => {
      in_period.is_empty() or 2 * in_period.count(deal => as_of - deal.day > age) > in_period.size
    })

    all_are_older = by_period.all(in_period => in_period.all(deal => as_of - deal.day > age))
    if not all_are_older and (is_a_cycle or not most_are_older) { return age }
    age += 1
  }
}

// The day that splits the deals most evenly, without giving the earlier half more unless it would
// be empty.
fn default_split(days: [Int]) -> Int? {
  splits = days.filter(split => days.any(day => day < split))
  splits.filter(split => 2 * days.count(day => day < split) <= days.size).max()
    else splits.min()
    else days.min()
}

// The periods and the age, or none if the run is refused.
pub fn terms_for(
  deals: [Opening],
  wished_periods: (Days, Days)?,
  wished_age: Int?,
  as_of: Int,
) -> (Days, Days, Int)? {
  by_period: List<List<Opening>> = if wished_periods is some((earlier, later)) {
    [earlier, later].map(days => deals.filter(deal => days.first <= deal.day <= days.last))
  } else {
    [deals]
  }

  if by_period.all(in_period => in_period.is_empty()) { return none }
  age = wished_age else default_age(deals, by_period, as_of)
  old_enough = by_period
    .flat_map(in_period => in_period)
    .map(deal => deal.day)
    .filter(day => day + age <= as_of)
  split = try default_split(old_enough)
  if wished_periods is some((earlier, later)) { return (earlier, later, age) }

  days = deals.map(deal => deal.day)
  earlier = Days { first: min(try days.min(), split - 1), last: split - 1 }
  (earlier, Days { first: split, last: try days.max() }, age)
}

fn date_text(day: Int) -> Text { "1970-01-0{day + 1}" }

// The list's cells for where a deal is now, and since when.
fn Seen.position(self, stages: [Text]) -> List<Text> {
  var cells: List<Text> = ["", ""]
  for at, place in @places {
    if at > 0 and place == @places[at - 1] { continue }
    name: Text = if place == loss { "Lost" } else if place == @win { "Won" } else { stages[place] }
    cells = [name, date_text(@days[at])]
  }

  cells
}

// The list's cells for a deal's outcome, stage and amount.
fn Seen.result(self, stages: [Text]) -> List<Text> {
  furthest = @places.filter(place => @is_stage(place)).max()
  [
    if @is_lost() { "lost" } else if @is_open() { "waiting" } else { "won" },
    if furthest is some(stage) { stages[stage] } else { "" },
    if @cents is some(cents) { "{cents / 100}.00" } else { "" },
  ]
}

// The rows of the list of deals, by owner.
pub fn listed(
  whole_file: [Row],
  stages: [Text],
  periods: (Days, Days),
  age: Int,
  as_of: Int,
  ignored: [Text] = [],
) -> List<List<Text>> {
  Sifted { kept: file, never_opened, .. } = sift(whole_file, ignored)
  today = seen_deals(file, stages, _ => as_of)
  var rows = List<List<Text>>()
  for day in 0..=5 {
    var period = ""
    if day <= as_of and periods.0.first <= day <= periods.0.last { period = "earlier" }
    if day <= as_of and periods.1.first <= day <= periods.1.last { period = "later" }
    for at, seen in seen_deals(file, stages, opened => opened + age) {
      if seen.opened != day { continue }
      var result: List<Text> = ["outside", "", ""]
      if period != "" {
        result = if day + age > as_of { ["too young", "", ""] } else { seen.result(stages) }
      }

      start: List<Text> = ["{seen.deal}", date_text(day), period]
      owner = if stages.find(result[1]) is some(stage) { seen.owner_at(stage) } else { none }
      rows.push(start + result + today[at].position(stages) + [owner else ""])
    }
  }

  for deal in never_opened { rows.push(["{deal}", "", "", "outside", "", "", "", "", ""]) }
  rows
}
