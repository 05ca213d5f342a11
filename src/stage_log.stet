// Reads a stage-change log: a CSV file with a row for each time that a deal moved.
import csv
import time
import unicode
import ./deals { Cents, Change, Deal, Pipeline }
import ./stage_order
import ./vocabulary { Vocabulary }

pub data BadLog { line: Int?, problem: Text }

BadLog is Shown {
  fn text(self) -> Text {
    if @line is some(line) { "line {line}: {@problem}" } else { @problem }
  }
}

type Money = Decimal(2)
data Row { moment: Moment, change: Change }

pub fn read(text: Str, take vocabulary: Vocabulary) -> Pipeline {
  var histories = read_histories(text, edit vocabulary) catch csv.ParseError(e) {
    fail BadLog { line: e.line, problem: "{e.kind.message()}" }
  }

  if histories.is_empty() { fail BadLog { line: none, problem: "the log has no rows" } }

  // Rows with the same time keep the file's order, so its direction matters.
  is_reversed = is_newest_first(histories)
  for edit rows in histories {
    if is_reversed { rows.reverse() }
    rows.sort_by(row => row.moment)
  }

  deals = histories.map(rows => Deal { changes: rows.map(row => row.change) })
  pipeline = Pipeline { stages: vocabulary.stages, deals }
  if vocabulary.is_learning { stage_order.arrange(pipeline) } else { pipeline }
}

// Returns each deal's rows, in the file's order.
fn read_histories(text: Str, edit vocabulary: Vocabulary) -> List<List<Row>> {
  var reader = csv.named_reader(text, csv.guess_separator(text))
  reader.rename_columns(name => unicode.name_key(name))
  for column in ["deal", "date", "stage", "amount"] {
    if not reader.names.has(column) {
      fail BadLog { line: none, problem: "the header has no column named {column}" }
    }
  }

  var by_deal = Map<Text, List<Row>>()
  while reader.next() {
    if reader.row.all(value => value.is_blank()) { continue }
    for column in ["deal", "date", "stage"] {
      if cell(reader, column).is_empty() {
        fail BadLog { line: reader.line, problem: "the {column} is blank" }
      }
    }

    by_deal.get_or_insert(cell(reader, "deal"), []).push(read_row(reader, edit vocabulary))
  }

  by_deal.values()
}

fn cell(reader: csv.Reader, column: Str) -> Str {
  unicode.trim(reader.get(column) else panic("the header was checked"))
}

fn read_row(reader: csv.Reader, edit vocabulary: Vocabulary) -> Row {
  moment = parse_moment(cell(reader, "date"))
    else fail bad_cell(reader, "date", "like 2026-03-31 or 2026-03-31 14:05")
  place = vocabulary.find_or_learn(cell(reader, "stage"))
    else fail bad_cell(reader, "stage", "named by --stages, --won or --lost")

  var amount: Cents? = none
  if not cell(reader, "amount").is_empty() {
    amount = parse_cents(cell(reader, "amount"))
      else fail bad_cell(reader, "amount", "a plain number like 1200 or 1200.50")
  }

  Row { moment, change: Change { day: time.date(moment).day_number(), place, amount } }
}

fn bad_cell(reader: csv.Reader, column: Str, expected: Str) -> BadLog {
  shown = unicode.truncate(cell(reader, column), 60)
  BadLog { line: reader.line, problem: "the {column} \"{shown}\" isn't {expected}" }
}

// Takes a date, with or without a time. A time that has no offset is in UTC.
fn parse_moment(text: Str) -> Moment? {
  if time.Date.parse(text) is some(date) { return date.start_of_day() }
  stamp = text.replace(" ", "T")
  time.parse(stamp) else time.parse("{stamp}Z") else time.parse("{stamp}:00Z")
}

fn parse_cents(text: Str) -> Cents? {
  // 1.500 means 1500 in much of the world, so it mustn't be read as 1.50.
  if text.cut('.') is (_, some(places)) and places.size == 3 { return none }
  Cents.of((try Money.read(text)).units)
}

fn is_newest_first(histories: [List<Row>]) -> Bool {
  histories.any(rows => rows[0].moment > rows[rows.size - 1].moment)
    and histories.all(rows => rows.reversed().map(row => row.moment).is_sorted())
}
