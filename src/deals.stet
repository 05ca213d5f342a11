// A deal's history, as the log gives it.
import time

pub type Day = time.DayNumber
pub type Cents = Int where it >= 0

// Where a row of the log puts a deal. Stages are numbered from 0, in the funnel's order.
pub type Place = stage(Size) | won | lost

pub data Change { day: Day, place: Place, amount: Cents? = none }

// The changes are oldest first.
pub data Deal { changes: List<Change> } where changes.size > 0

pub data Pipeline { stages: List<Text>, deals: List<Deal> }
