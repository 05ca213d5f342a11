// Reads a stage-change log: a CSV file with a row for each time that a deal moved.
import csv
import time
import unicode
import ./bad_log { BadLog }
import ./deals { Day, Grouping, Pipeline }
import ./group_names { GroupNames }
import ./log_deals { Histories, is_made_of, is_rest_of, passed_over, pipeline_of }
import ./log_header { Header, separator_of }
import ./log_row { Ignored, Kept, Row, read_row }
import ./stray_quotes { refuse_swallowed_rows }
import ./vocabulary { Vocabulary, is_known }

// If `today` is given, a row that's later than tomorrow is taken for a mistake. `by` names the
// column that has the deals' groups.
pub fn read(
  take text: Text,
  take vocabulary: Vocabulary,
  today: Day? = none,
  by: Text? = none,
) -> Pipeline {
  // Each row below the header that has something in it is a change, or is counted as passed over.
  claim if succeeds {
    result.deals.sum(deal => deal.changes.size) + result.passed_over.days.size
      == rows_below_header(log_header.clear_above(old text))
  }

  // Each id has a deal, which is made of the rows that have that id.
  claim if succeeds {
    last read_histories returned (histories, _)
      and last pipeline_of(_, learned) returned _
      and result.stages == learned.stages
      and are_known(histories, result.stages)
      and is_made_of(result.deals, histories)
  }

  // The rest of the ids, and the days of the ignored rows, are kept beside the deals.
  claim if succeeds {
    last read_histories returned (histories, ignored)
      and is_rest_of(result.passed_over, ignored, histories)
  }

  claim if succeeds and today is some(day) {
    every deal in result.deals {
      every change in deal.changes { change.day <= day + 1 }
    }
  }

  claim if succeeds and today is some(day) {
    every ignored in result.passed_over.days { ignored <= day + 1 }
  }

  claim if succeeds {
    every stage in result.stages { not (old vocabulary).ignored.has(unicode.name_key(stage)) }
  }

  var groups = GroupNames()
  (histories, ignored) = read_histories(
    log_header.clear_above(text),
    edit vocabulary,
    today,
    by,
    edit groups,
  ) catch csv.ParseError(e) {
    fail BadLog { line: e.line, problem: "{e.kind.message()}" }
  }

  if histories.is_empty() and ignored.is_empty() {
    fail BadLog { line: none, problem: "the log has no rows" }
  }

  var pipeline = pipeline_of(histories, vocabulary)
  if by is some(column) { pipeline.grouping = Grouping { column, names: groups.names } }
  pipeline.passed_over = passed_over(ignored, histories)
  pipeline
}

spec fn are_known(histories: Histories, stages: [Text]) -> Bool {
  every _, rows in histories {
    every row in rows { is_known(row.place, stages) }
  }
}

spec fn end_by(histories: Histories, day: Int) -> Bool {
  every _, rows in histories {
    every row in rows { time.epoch_day(time.date(row.moment)) <= day }
  }
}

spec fn is_filled(cells: [List<u8>]) -> Bool {
  any value in cells {
    any char in utf8_chars(value) { not is_blank_char(char) }
  }
}

spec fn filled_rows(text: [u8], separator: u8) -> Int {
  csv.table_of(text, separator).count(cells => is_filled(cells))
}

spec fn rows_below_header(text: Str) -> Int {
  filled_rows(csv.without_bom(text, true), separator_of(text)) - 1
}

spec fn kept_read() -> [Kept] {
  read_row.calls.filter_map(call => if call.result is some(:kept(kept)) { kept } else { none })
}

spec fn ignored_read() -> [Ignored] {
  read_row.calls.filter_map(call => if call.result is some(:ignored(row)) { row } else { none })
}

spec fn rows_of(deal: Text, all_kept: [Kept]) -> [Row] {
  all_kept.filter(kept => kept.deal == deal).map(kept => kept.row)
}

// The empty rows above the text's header have been cleared.
fn read_histories(
  text: Str,
  edit vocabulary: Vocabulary,
  today: Day?,
  by: Text?,
  edit groups: GroupNames,
) -> (Histories, List<Ignored>) {
  // Each deal has the rows that were read with its id, in the file's order.
  claim if succeeds {
    every deal: Text { (result.0.get(deal) else []) == rows_of(deal, kept_read()) }
  }

  claim if succeeds {
    result.0.values().sum(rows => rows.size) + result.1.size == rows_below_header(text)
  }

  claim if succeeds { result.1 == ignored_read() }
  claim if succeeds and today is some(day) {
    every row in result.1 { row.day <= day + 1 }
  }

  claim identical(vocabulary.ignored, (old vocabulary).ignored)
  claim if succeeds { are_known(result.0, vocabulary.stages) }
  claim if succeeds and today is some(day) { end_by(result.0, day + 1) }

  separator = separator_of(text)
  var reader = csv.reader(text, separator)
  if not next_filled_row(edit reader) { fail log_header.no_header() }
  header = Header.of(reader, by)
  refuse_swallowed_rows(reader, header, separator)

  var by_deal = Histories(), ignored = List<Ignored>()
  while next_filled_row(edit reader) {
    invariant by_deal.values().sum(rows => rows.size)
        + ignored.size
        + filled_rows(reader.remaining(), separator_of(text))
      == rows_below_header(text)

    refuse_swallowed_rows(reader, header, separator)
    match read_row(reader, header, edit vocabulary, today, edit groups) {
      :kept(kept) => by_deal.get_or_insert(kept.deal, []).push(kept.row)
      :ignored(row) => ignored.push(row)
    }
  }

  (by_deal, ignored)
}

// Returns false at the end of the text.
fn next_filled_row(edit reader: csv.Reader) -> Bool {
  claim reader.separator_byte() == (old reader).separator_byte()
    and reader.is_exact() == (old reader).is_exact()
  claim if succeeds and not reader.is_exact() {
    filled_rows((old reader).remaining(), reader.separator_byte())
      == if result { 1 + filled_rows(reader.remaining(), reader.separator_byte()) } else { 0 }
  }

  while reader.next() {
    invariant if not reader.is_exact() {
      filled_rows(reader.remaining(), reader.separator_byte())
        == filled_rows((old reader).remaining(), reader.separator_byte())
    }

    if not reader.row.all(value => value.is_blank()) { return true }
  }

  false
}
