// Reads one row below a log's header, or says what's wrong with it.
import csv
import time
import unicode
import ./bad_log { BadLog }
import ./deals { Cents, Change, Day, GroupId, Place }
import ./group_names { GroupNames }
import ./log_cells { parse_cents, parse_moment }
import ./log_header { Column, Header }
import ./vocabulary { Vocabulary, is_known }

pub data Row { moment: Moment, place: Place, amount: Cents?, group: GroupId? }

pub fn Row.change(self) -> Change {
  // The claims about the log are written with this function, so it needs one of its own.
  claim result.place == @place and result.amount == @amount and result.group == @group
  claim result.day == time.epoch_day(time.date(@moment))

  Change { day: day_of(@moment), place: @place, amount: @amount, group: @group }
}

fn day_of(moment: Moment) -> Day { time.date(moment).day_number() }

pub data Kept { deal: Text, row: Row }
pub data Ignored { deal: Text, day: Day }

// What's read from a row of the log.
pub type Reading = kept(Kept) | ignored(Ignored)

pub fn read_row(
  reader: csv.Reader,
  header: Header,
  edit vocabulary: Vocabulary,
  today: Day?,
  edit groups: GroupNames,
) -> Reading {
  // A row is passed over just when its stage is ignored, and it then teaches nothing.
  claim if succeeds {
    (result is :ignored(_))
      == (old vocabulary).ignored.has(unicode.name_key(cell(reader, header.stage)))
  }

  claim if succeeds and result is :ignored(_) {
    identical(vocabulary, old vocabulary) and identical(groups, old groups)
  }

  claim if succeeds and result is :ignored(row) and today is some(day) { row.day <= day + 1 }
  claim if succeeds and result is :kept(kept) and today is some(day) {
    time.epoch_day(time.date(kept.row.moment)) <= day + 1
  }

  claim if succeeds and result is :kept(kept) { is_known(kept.row.place, vocabulary.stages) }
  claim vocabulary.stages.size >= (old vocabulary).stages.size

  if reader.row.size != header.width {
    fail csv.ParseError { line: reader.line, kind: :wrong_cell_count }
  }

  refuse_if_blank(reader, header.deal)
  refuse_if_blank(reader, header.date)
  refuse_if_blank(reader, header.stage)

  moment = parse_moment(cell(reader, header.date))
    else fail bad_cell(reader, header.date, "like 2026-03-31 or 2026-03-31 14:05")
  var meaning: Place? = none
  if not vocabulary.ignores(cell(reader, header.stage)) {
    meaning = vocabulary.find_or_learn(cell(reader, header.stage))
      else fail bad_cell(reader, header.stage, "named by --stages, --won or --lost")
  }

  var amount: Cents? = none
  if not cell(reader, header.amount).is_empty() {
    amount = parse_cents(cell(reader, header.amount))
      else fail bad_cell(reader, header.amount, "a plain number like 1200 or 1200.50")
  }

  if today is some(day) and day_of(moment) > day + 1 { fail future_date(reader, header.date) }

  // An ignored row has been checked like any other, but mustn't give a group its spelling.
  deal = cell(reader, header.deal)
  place = meaning else return :ignored(Ignored { deal, day: day_of(moment) })
  group = if header.group is some(column) {
    groups.find_or_learn(cell(reader, column))
  } else {
    none
  }

  :kept(Kept { deal, row: Row { moment, place, amount, group } })
}

fn cell(reader: csv.Reader, column: Column) -> Str {
  from reader

  unicode.trim(reader.row[column.position])
}

fn refuse_if_blank(reader: csv.Reader, column: Column) {
  if cell(reader, column).is_empty() {
    fail BadLog { line: reader.line, problem: "the {column.name} is blank" }
  }
}

fn bad_cell(reader: csv.Reader, column: Column, expected: Str) -> BadLog {
  shown = unicode.truncate(cell(reader, column), 60)
  BadLog { line: reader.line, problem: "the {column.name} \"{shown}\" isn't {expected}" }
}

fn future_date(reader: csv.Reader, column: Column) -> BadLog {
  advice = "Correct it, or give the log's last day with --as-of"
  problem = "the date \"{cell(reader, column)}\" is later than tomorrow, in UTC. {advice}"
  BadLog { line: reader.line, problem }
}
