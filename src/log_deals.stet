// Makes deals of a log's rows, once they have all been read, and puts each one's in order of time.
import ./deals { Deal, PassedOver, Pipeline }
import ./log_row { Ignored, Row }
import ./vocabulary { Vocabulary }

// Each id's rows, in the file's order.
pub type Histories = Map<Text, List<Row>>

pub spec fn is_made_of(deals: [Deal], histories: Histories) -> Bool {
  deals.size == histories.size and every at, rows in histories.values() {
    deals[at].id == histories.keys()[at]
      and is_permutation(deals[at].changes, rows.map(row => row.change()))
  }
}

pub fn pipeline_of(histories: Histories, vocabulary: Vocabulary) -> Pipeline {
  claim result.stages == vocabulary.stages and is_made_of(result.deals, histories)

  // Rows with the same time keep the file's order, so its direction matters.
  is_reversed = is_newest_first(histories)
  var deals = List<Deal>()
  deals.reserve(histories.size)
  for id, rows in histories { deals.push(deal_of(id, rows, is_reversed)) }
  Pipeline { stages: vocabulary.stages, deals, is_order_guessed: vocabulary.is_learning }
}

fn deal_of(id: Str, take rows: List<Row>, is_reversed: Bool) -> Deal {
  claim result.id == id
  claim is_permutation(result.changes, (old rows).map(row => row.change()))

  if is_reversed { rows.reverse() }
  rows.sort_by(row => row.moment)
  Deal(id, rows.map(row => row.change()))
}

// Goes by most of the deals that show a direction, so that a stray row can't turn the log around.
fn is_newest_first(histories: Histories) -> Bool {
  showing = histories.count((_, rows) => rows.any(row => row.moment != rows[0].moment))
  2 * histories.count((_, rows) => runs_backward(rows)) > showing
}

fn runs_backward(rows: [Row]) -> Bool {
  rows[0].moment > rows[rows.size - 1].moment and rows.reversed().map(row => row.moment).is_sorted()
}

// It has each ignored row's day, and once each, the ids that are on no other row.
pub spec fn is_rest_of(rest: PassedOver, ignored: [Ignored], histories: Histories) -> Bool {
  rest.days == ignored.map(row => row.day) and every id: Text {
    rest.never_opened.count(other => other == id)
      == Int(ignored.any(row => row.deal == id) and not histories.has(id))
  }
}

pub fn passed_over(ignored: [Ignored], histories: Histories) -> PassedOver {
  claim is_rest_of(result, ignored, histories)

  var never_opened = Set<Text>()
  for at, row in ignored {
    invariant every id: Text {
      never_opened.has(id) == (ignored[..at].any(done => done.deal == id) and not histories.has(id))
    }

    if not histories.has(row.deal) { _ = never_opened.add(row.deal) }
  }

  PassedOver { days: ignored.map(row => row.day), never_opened: never_opened.keys() }
}
