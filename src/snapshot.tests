import ./stage_log
import ./vocabulary { Vocabulary }

test "every deal keeps its id, even one that opened after the last day" {
  text = "deal,date,stage,amount\nb,1970-01-03,Demo,\na,1970-01-02,Lead,\nc,1970-01-01,Lead,"
  named: List<Text> = each([], ["Lead", "Demo"])
  snapshot = on_day(stage_log.read(text, Vocabulary(named, [], [])), 1)
  expect snapshot.deals.map(deal => deal.id) == ["a", "c"]
  expect snapshot.opened_later == [Unopened { id: "b", opened: 2 }]
}
