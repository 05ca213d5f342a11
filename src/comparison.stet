// Two periods of one pipeline, side by side at the same deal age.
import ./cohort { Cohort }
import ./deals { Day, Pipeline }
import ./funnel { Funnel }
import ./groups { Breakdown }
import ./history
import ./progress
import ./revenue { Chance }
import ./terms { Terms }

pub data Comparison {
  stages: List<Text>,
  is_order_guessed: Bool,
  terms: Terms,
  earlier: Cohort,
  later: Cohort,
  outside: Size,       // Deals that weren't opened in either period, by the last day.
  never_opened: Size,  // Deals whose rows are all ignored.
  ignored_rows: Size,
  chances: List<Chance?>,
  breakdown: Breakdown?,
}

pub fn compare(pipeline: Pipeline, terms: Terms) -> Comparison {
  // Both periods show their deals at the same age, which is the one that the chart states.
  claim result.terms == terms and result.stages == pipeline.stages
  claim result.earlier.shows(pipeline, terms.earlier, terms.age, terms.as_of)
  claim result.later.shows(pipeline, terms.later, terms.age, terms.as_of)

  // The groups are made from the same histories as the bars.
  claim (result.breakdown is none) == (pipeline.grouping is none)
  claim if result.breakdown is some(breakdown) { breakdown.shows(pipeline, terms) }

  // Every deal is in one period's funnel, or is counted as left out.
  claim pipeline.deals.size + pipeline.opened_later.size + pipeline.passed_over.never_opened.size
    == result.outside
      + result.never_opened
      + result.earlier.funnel.deal_count
      + result.earlier.too_young
      + result.later.funnel.deal_count
      + result.later.too_young

  claim result.never_opened == pipeline.passed_over.never_opened.size
  claim result.ignored_rows == pipeline.passed_over.days.size

  // Each of a funnel's deals ends in just one place that a reader can see.
  claim result.earlier.funnel.ended() == result.earlier.funnel.deal_count
  claim result.later.funnel.ended() == result.later.funnel.deal_count

  outside = pipeline.opened_later.size + pipeline.deals.count(deal => {
    not cohort.is_opened_in(deal, terms.earlier, terms.as_of)
      and not cohort.is_opened_in(deal, terms.later, terms.as_of)
  })

  Comparison {
    stages: pipeline.stages,
    is_order_guessed: pipeline.is_order_guessed,
    terms,
    earlier: cohort.gather(pipeline, terms.earlier, terms.age, terms.as_of),
    later: cohort.gather(pipeline, terms.later, terms.age, terms.as_of),
    outside,
    never_opened: pipeline.passed_over.never_opened.size,
    ignored_rows: pipeline.passed_over.days.size,
    chances: revenue.win_chances(whole_funnel(pipeline, terms.as_of)),
    breakdown: groups.divide(pipeline, terms),
  }
}

// Every deal, as it stood on one day. Both periods are valued by the chances that this gives, so
// that a period that wins less doesn't seem to have less to lose.
fn whole_funnel(pipeline: Pipeline, as_of: Day) -> Funnel {
  stage_count = pipeline.stages.size
  deals = pipeline.deals.map(deal => progress.replay(deal.until(as_of), stage_count))
  Funnel.of(deals, stage_count)
}

pub fn Comparison.expected_losses(self, cohort: Cohort) -> List<i128?> {
  revenue.expected_losses(cohort.funnel, @chances)
}

// The stage at which the later period lost the most expected revenue. There's none if a stage
// whose chance is unknown may have lost more.
pub fn Comparison.worst_stage(self) -> Size? {
  claim revenue.is_worst(result, @later.funnel.bars.map(bar => bar.lost_cents), @chances)

  losses = @expected_losses(@later)
  worst = try revenue.first_largest(losses)
  most = losses[worst] else panic("the worst stage has a loss")
  for stage, bar in @later.funnel.bars {
    if @chances[stage] is none and bar.lost_cents > most { return none }
  }

  worst
}

// The arrow goes by the amounts of the later period's deals that stood as lost at the age compared.
pub proof fn arrow_follows_the_log(pipeline: Pipeline, terms: Terms) {
  spec later = cohort.histories_at(pipeline.deals, terms.later, terms.age, terms.as_of)
  spec lost = range_list(0, pipeline.stages.size).map(stage => history.cents_lost_at(stage, later))
  claim if compare(pipeline, terms) returns compared and compared.worst_stage() returns arrow {
    revenue.is_worst(arrow, lost, compared.chances)
  }

  // Nobody is sent to one step when another may have cost more.
  claim if compare(pipeline, terms) returns compared
      and compared.worst_stage() returns some(stage) {
    revenue.is_beyond_doubt(stage, lost, compared.chances)
  }

  // Nobody is sent to look at a step where the later period lost no deal.
  claim if compare(pipeline, terms) returns compared
      and compared.worst_stage() returns some(stage) {
    any changes in later {
      history.is_lost(changes) and history.is_furthest(changes, stage)
    }
  }
}

// With --by, no deal or amount drops out of a bar, and none is counted for two groups.
pub proof fn groups_add_up(pipeline: Pipeline, terms: Terms, stage: Size) {
  require stage < pipeline.stages.size, pipeline.grouping is not none
  claim if compare(pipeline, terms) returns compared {
    compared.breakdown is some(breakdown)
      and groups.add_up_to(compared.earlier.funnel.bars[stage], breakdown.stages[stage], :earlier)
      and groups.add_up_to(compared.later.funnel.bars[stage], breakdown.stages[stage], :later)
  }

  // In each period, the bar and its groups count the same histories.
  if compare(pipeline, terms) returns compared and compared.breakdown is some(breakdown) {
    spec earlier = cohort.histories_at(pipeline.deals, terms.earlier, terms.age, terms.as_of)
    spec later = cohort.histories_at(pipeline.deals, terms.later, terms.age, terms.as_of)
    spec divided = breakdown.stages[stage]
    groups.make_up_the_bar(compared.earlier.funnel.bars[stage], divided, :earlier, stage, earlier)
    groups.make_up_the_bar(compared.later.funnel.bars[stage], divided, :later, stage, later)
  }
}

// Takes the number after the last stage too, for the wins.
pub fn Comparison.stage_name(self, stage: Size) -> Str {
  if stage == @stages.size { "Won" } else { @stages[stage] }
}
