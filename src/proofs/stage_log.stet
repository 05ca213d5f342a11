// Follows each row through the sorting of its deal, and the renumbering of the stages.
part of stage_log

proof fn sorting_keeps_histories(pipeline: Pipeline, histories: Histories) {
  require are_known(histories, pipeline.stages), pipeline.deals.size == histories.size
  require every at, rows in histories.values() {
    is_permutation(pipeline.deals[at].changes, rows.map(row => row.change()))
  }

  claim is_made_of(pipeline, histories, pipeline.stages)
}

proof fn arranging_keeps_histories(before: Pipeline, histories: Histories, after: Pipeline) {
  require is_made_of(before, histories, before.stages), after.deals.size == before.deals.size
  require every at, deal in before.deals {
    stage_order.tell_the_same(deal, before.stages, after.deals[at], after.stages)
  }

  claim is_made_of(after, histories, before.stages)
}
