// Follows each row through the sorting of its deal, and the renumbering of the stages.
part of stage_log

proof fn sorting_keeps_rows(deal: Deal, rows: [Row], stages: [Text]) {
  require is_permutation(deal.changes, rows.map(row => row.change()))
  require every row in rows { is_known(row.place, stages) }
  claim holds_rows(deal, stages, rows, stages)
}

proof fn arranging_keeps_rows(
  deal: Deal,
  rows: [Row],
  stages: [Text],
  arranged: Deal,
  order: [Text],
) {
  require holds_rows(deal, stages, rows, stages)
  require stage_order.tell_the_same(deal, stages, arranged, order)
  claim holds_rows(arranged, order, rows, stages)
}

proof fn sorting_keeps_histories(pipeline: Pipeline, histories: Histories) {
  require are_known(histories, pipeline.stages), pipeline.deals.size == histories.size
  require every at, rows in histories.values() {
    is_permutation(pipeline.deals[at].changes, rows.map(row => row.change()))
  }

  claim is_made_of(pipeline, histories, pipeline.stages)

  prove every at, rows in histories.values() {
    holds_rows(pipeline.deals[at], pipeline.stages, rows, pipeline.stages)
  } by {
    sorting_keeps_rows(pipeline.deals[at], rows, pipeline.stages)
  }
}

proof fn arranging_keeps_histories(before: Pipeline, histories: Histories, after: Pipeline) {
  require is_made_of(before, histories, before.stages), after.deals.size == before.deals.size
  require every at, deal in before.deals {
    stage_order.tell_the_same(deal, before.stages, after.deals[at], after.stages)
  }

  claim is_made_of(after, histories, before.stages)

  prove every at, rows in histories.values() {
    holds_rows(after.deals[at], after.stages, rows, before.stages)
  } by {
    arranging_keeps_rows(before.deals[at], rows, before.stages, after.deals[at], after.stages)
  }
}
