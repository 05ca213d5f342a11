// A run of days in which deals were opened.
import time
import ./deals { Day, date_of }

// Both ends are included.
pub data Period { first: Day, last: Day } where first <= last

pub fn Period.has(self, day: Day) -> Bool { @first <= day <= @last }

pub Period is Shown {
  fn text(self) -> Text { "{date_of(@first)}..{date_of(@last)}" }
}

pub Period is FromText {
  misfit = "must be like 2026, 2026-Q1, 2026-03 or 2026-01-15..2026-02-14"

  fn read(text: Str) -> Period? {
    (start, end) = text.cut_text("..")
    first = (try read_unit(start)).first
    last = (try read_unit(end else start)).last
    if first <= last { Period { first, last } } else { none }
  }
}

// Reads one year, quarter, month or day.
fn read_unit(text: Str) -> Period? {
  if time.Date.parse(text) is some(date) {
    return Period { first: date.day_number(), last: date.day_number() }
  }

  if time.YearMonth.parse(text) is some(month) { return months(month.year, month.month, 1) }

  (digits, suffix) = text.cut('-')
  year = (try time.YearMonth.parse("{digits}-01")).year
  quarter = suffix else return months(year, 1, 12)
  quarters: List<Text> = ["Q1", "Q2", "Q3", "Q4"]
  months(year, 1 + 3 * (try quarters.find(quarter.upper_ascii())), 3)
}

fn months(year: time.Year, first: time.Month, count: Int) -> Period {
  Period {
    first: time.YearMonth { year, month: first }.first_day().day_number(),
    last: time.YearMonth { year, month: first + count - 1 }.last_day().day_number(),
  }
}

// The shortest name that a person would give it.
pub fn Period.label(self) -> Text {
  start = date_of(@first)
  year = start.year
  if self == months(year, 1, 12) { return "{year}" }
  if self == months(year, start.month, 1) { return "{month_name(start)} {year}" }
  if start.month % 3 == 1 and self == months(year, start.month, 3) {
    return "Q{start.month / 3 + 1} {year}"
  }

  if @first == @last { day_label(@first) } else { "{day_label(@first)} – {day_label(@last)}" }
}

pub fn day_label(day: Day) -> Text {
  date = date_of(day)
  "{date.day} {month_name(date)} {date.year}"
}

fn month_name(date: time.Date) -> Text { time.month_names[date.month - 1].first_bytes(3) }

fn label_of(text: Str) -> Text? { Period.read(text).map(period => period.label()) }

test "periods are read and named" {
  expect label_of("2026") == "2026"
  expect label_of(each("2026-Q4", "2026-q4", "2026-10..2026-12-31")) == "Q4 2026"
  expect label_of(each("2024-02", "2024-02-01..2024-02-29")) == "Feb 2024"
  expect label_of("2025-Q4..2026-Q1") == "1 Oct 2025 – 31 Mar 2026"
  expect label_of("9999-12-31") == "31 Dec 9999"
  expect label_of(each("", "26", "2026-Q5", "2026-13", "2026..", "2026-02..2026-01")) is none
}

test "a period reads back as it prints" (period: Period) {
  expect Period.read("{period}") == period
}
