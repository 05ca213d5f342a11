// Reads a date or an amount as a log writes it.
import time
import ./deals { Cents, Money }

// Takes a date, with or without a time. A time that has no offset is in UTC.
pub fn parse_moment(text: Str) -> Moment? {
  if time.Date.parse(text) is some(date) { return date.start_of_day() }
  stamp = text.replace(" ", "T")
  time.parse(stamp) else time.parse("{stamp}Z") else time.parse("{stamp}:00Z")
}

pub fn parse_cents(text: Str) -> Cents? {
  // 1.500 means 1500 in much of the world, so it mustn't be read as 1.50.
  if text.cut('.') is (_, some(places)) and places.size == 3 { return none }
  Cents.of((try Money.read(text)).units)
}
