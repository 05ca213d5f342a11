import ./stage_log
import ./vocabulary { Vocabulary }

test "every deal keeps its id, even one that opened after the last day" {
  text = "deal,date,stage,amount\nb,1970-01-03,Demo,\na,1970-01-02,Lead,\nc,1970-01-01,Lead,"
  named: List<Text> = each([], ["Lead", "Demo"])
  snapshot = on_day(stage_log.read(text, Vocabulary(named, [], [])), 1)
  expect snapshot.deals.map(deal => deal.id) == ["a", "c"]
  expect snapshot.opened_later == [Unopened { id: "b", opened: 2 }]
}

test "ignored rows are kept up to the last day" {
  text = "deal,date,stage,amount\na,1970-01-01,Lead,\na,1970-01-02,Idle,\nb,1970-01-03,Idle,"
  named: List<Text> = each([], ["Lead"])
  snapshot = on_day(stage_log.read(text, Vocabulary(named, [], [], ["Idle"])), 1)
  expect snapshot.passed_over.days == [1]
  expect snapshot.passed_over.never_opened == ["b"]
}
