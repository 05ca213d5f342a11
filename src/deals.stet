// A deal's history, as the log gives it.
import time

pub type Day = time.DayNumber
pub type Age = Int where it >= 0  // In days since a deal's first row.
pub type Cents = Int where it >= 0
pub type Money = Decimal(2)  // An amount as it's written.

// Where a row of the log puts a deal. Stages are numbered from 0, in the funnel's order.
pub type Place = stage(Size) | won | lost

// A value in the column that --by names. It's a position in a Grouping's names.
pub type GroupId = Size
pub const no_group: GroupId = 0  // For a deal that has had no value yet.

pub data Change { day: Day, place: Place, amount: Cents? = none, group: GroupId? = none }

pub spec fn is_oldest_first(changes: [Change]) -> Bool {
  every later in 0..changes.size {
    every earlier in 0..later { changes[earlier].day <= changes[later].day }
  }
}

pub type Deal { pub readonly id: Text, pub readonly changes: List<Change> } where changes.size > 0
  claim is_oldest_first(@changes)

pub fn Deal.new(take id: Text, take changes: List<Change>) -> Deal {
  require changes.size > 0
  proved require is_oldest_first(changes)

  Deal { id, changes }
}

pub fn Deal.opened(self) -> Day {
  claim any change in @changes { change.day == result }
  claim every change in @changes { result <= change.day }

  @changes[0].day
}

// What the log says of the deal up to the end of this day.
pub spec fn Deal.known_on(self, day: Int) -> [Change] {
  @changes.filter(change => change.day <= day)
}

// The history that the deal had at the end of the day on which it was `age` days old.
pub fn Deal.at_age(self, age: Int) -> List<Change> {
  claim result == @known_on(@changes[0].day + age)
  claim every change in result { change.day <= @changes[0].day + age }
  claim every change in @changes {
    if change.day <= @changes[0].day + age { result.has(change) }
  }

  // It's the start of the whole history, so nothing is reordered, repeated or made up.
  claim result.is_prefix_of(@changes)
  claim is_oldest_first(result)

  @changes.filter(change => change.day - @opened() <= age)
}

pub fn Deal.until(self, day: Day) -> List<Change> {
  claim result == @known_on(day)
  claim is_oldest_first(result)

  @at_age(day - @opened())
}

// A deal whose first row is after the last day.
pub data Unopened { id: Text, opened: Day }

// What's kept of the rows that --ignore passes over.
pub data PassedOver {
  days: List<Day> = [],           // One for each row.
  never_opened: List<Text> = [],  // The ids of the deals that have no other rows.
}

// The column that --by names, as it was typed, and the values in it.
pub data Grouping { column: Text, names: List<Text> }

pub data Pipeline {
  stages: List<Text>,
  deals: List<Deal>,
  is_order_guessed: Bool = false,     // No stages were named, so a snapshot has to arrange them.
  opened_later: List<Unopened> = [],  // The deals that a snapshot left out.
  grouping: Grouping? = none,
  passed_over: PassedOver = PassedOver {},
}

pub fn date_of(day: Day) -> time.Date { time.Date.from_day_number(day) }
