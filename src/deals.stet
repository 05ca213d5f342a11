// A deal's history, as the log gives it.
import time

pub type Day = time.DayNumber
pub type Age = Int where it >= 0  // In days since a deal's first row.
pub type Cents = Int where it >= 0

// Where a row of the log puts a deal. Stages are numbered from 0, in the funnel's order.
pub type Place = stage(Size) | won | lost

pub data Change { day: Day, place: Place, amount: Cents? = none }

// The changes are oldest first.
pub data Deal { changes: List<Change> } where changes.size > 0

pub fn Deal.opened(self) -> Day { @changes[0].day }

// The history that the deal had at the end of the day on which it was `age` days old.
pub fn Deal.at_age(self, age: Int) -> List<Change> {
  claim every change in result { change.day <= @changes[0].day + age }
  claim every change in @changes {
    if change.day <= @changes[0].day + age { result.has(change) }
  }

  @changes.filter(change => change.day - @opened() <= age)
}

pub fn Deal.until(self, day: Day) -> List<Change> { @at_age(day - @opened()) }

pub data Pipeline { stages: List<Text>, deals: List<Deal>, is_order_guessed: Bool = false }

pub fn date_of(day: Day) -> time.Date { time.Date.from_day_number(day) }
