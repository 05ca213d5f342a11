// The sentences and figures that the chart and the table share.
import ./cohort { Cohort }
import ./comparison { Comparison }
import ./period { day_label }
import ./revenue { Chance, certain }

pub fn counted(count: Int, noun: Str) -> Text {
  if count == 1 { "1 {noun}" } else { "{count.with_commas()} {noun}s" }
}

pub fn percent(share: Int?) -> Text {
  if share is some(number) { "{number}%" } else { "–" }
}

pub fn chance(chance: Chance?) -> Text {
  known = chance else return "–"
  tenth = certain / 1000
  tenths = (known + tenth / 2) / tenth
  "{tenths / 10}.{tenths % 10}%"
}

// Rounds to whole dollars, or whatever the currency's unit is.
pub fn money(cents: i128?, currency: Str) -> Text {
  known = cents else return "–"
  "{currency}{((known + 50) / 100).text().with_commas()}"
}

pub fn step_name(comparison: Comparison, stage: Size) -> Text {
  "{comparison.stage_name(stage)} → {comparison.stage_name(stage + 1)}"
}

pub fn step_by(comparison: Comparison, stage: Size, column: Str) -> Text {
  "{step_name(comparison, stage)}, by {column}"
}

pub fn finding(comparison: Comparison) -> Text {
  later = comparison.later
  if comparison.worst_stage() is some(stage) {
    "Most expected revenue was lost at {step_name(comparison, stage)}"
  } else if later.funnel.deal_count == 0 {
    "{later.period.label()} has no deals to compare"
  } else if later.funnel.bars.all(bar => bar.lost == 0) {
    "No stage lost a deal in {later.period.label()}"
  } else {
    "Too few wins or amounts to put a value on the losses"
  }
}

// The figures behind the finding.
pub fn evidence(comparison: Comparison, currency: Str) -> Text {
  stage = comparison.worst_stage() else return "There's no step to point to."
  bar = comparison.later.funnel.bars[stage]
  lost = "{counted(bar.lost, "deal")} worth {money(bar.lost_cents, currency)}"
  odds = chance(comparison.chances[stage])
  later = money(comparison.expected_losses(comparison.later)[stage], currency)
  earlier = money(comparison.expected_losses(comparison.earlier)[stage], currency)
  "The later period lost {lost} there. With the chance of winning at {odds}, that's {later}, against {earlier} in the earlier period."
}

pub fn basis(comparison: Comparison) -> Text {
  age = counted(comparison.terms.age, "day")
  as_of = day_label(comparison.terms.as_of)
  "Each deal is shown as it stood {age} after it was opened. The log runs to {as_of}."
}

pub fn cohort_summary(cohort: Cohort) -> Text {
  var parts: List<Text> = [counted(cohort.funnel.deal_count, "deal")]
  add_count(edit parts, cohort.funnel.slipped_back, "slipped back")
  add_count(edit parts, cohort.funnel.reopened, "reopened")
  add_count(edit parts, cohort.funnel.lost_without_stage, "lost with no stage")
  add_count(edit parts, cohort.funnel.lost_without_amount, "lost with no amount")
  parts.join(", ")
}

pub fn too_young(comparison: Comparison, cohort: Cohort) -> Text? {
  if cohort.too_young == 0 { return none }
  count = cohort.too_young.with_commas()
  day = day_label(comparison.terms.last_opening())
  "Too young to compare: {count} more opened after {day}, {cohort.young_and_open.with_commas()} still open"
}

fn add_count(edit parts: List<Text>, count: Int, what: Str) {
  if count > 0 { parts.push("{count.with_commas()} {what}") }
}

pub fn table_footnotes(comparison: Comparison) -> List<Text> {
  general_notes(comparison) + ignored_rows_note(comparison)
}

pub fn picture_footnotes(comparison: Comparison) -> List<Text> {
  general_notes(comparison) + no_panel_note(comparison) + ignored_rows_note(comparison)
}

fn general_notes(comparison: Comparison) -> List<Text> {
  var notes: List<Text> = [
    "Conversion is advanced ÷ (advanced + lost), so deals that are waiting don't count against it.",
    "A deal counts once at each stage it has been in. One that slips back waits, or is lost, at the furthest stage it reached.",
    "Expected revenue lost is the lost deals' amounts × the chance of winning from that stage, which comes from the whole log.",
  ]
  if comparison.outside > 0 {
    notes.push("Not shown: {counted(comparison.outside, "deal")} opened at other times.")
  }

  if comparison.never_opened > 0 {
    notes.push("Not shown: {counted(comparison.never_opened, "deal")} with only ignored rows.")
  }

  if comparison.is_order_guessed {
    notes.push(
      "The stages and their order were worked out from the log. To set them, use --stages."
    )
  }

  notes
}

// The picture only shows the groups at the arrow's step.
fn no_panel_note(comparison: Comparison) -> List<Text> {
  breakdown = comparison.breakdown else return []
  if comparison.worst_stage() is not none { return [] }
  column = breakdown.grouping.column
  ["There's no step to divide by {column}. To see the groups at every stage, use --table."]
}

fn ignored_rows_note(comparison: Comparison) -> List<Text> {
  if comparison.ignored_rows == 0 { return [] }
  ["Passed over by --ignore: {counted(comparison.ignored_rows, "row")}."]
}
