// The chart's figures as plain text.
import printf
import unicode
import ./cohort { Cohort }
import ./comparison { Comparison }
import ./groups { Breakdown, Group }
import ./revenue
import ./wording

const headings: List<Text> = [
  "Stage", "In", "Late", "Jumped", "Fell back", "Advanced", "Lost", "Waiting", "Skipped",
  "Conversion",
]

const group_headings: List<Text> = [
  "Group", "In", "Advanced", "Lost", "Waiting", "Conversion", "Expected loss",
]

pub fn write(comparison: Comparison, currency: Str) -> Text {
  var sections: List<Text> = [
    "{printf.replace_control_chars(wording.finding(comparison))}.\n{wording.basis(comparison)}\n",
    cohort_section(comparison, comparison.earlier),
    cohort_section(comparison, comparison.later),
    revenue_section(comparison, currency),
  ]
  if comparison.breakdown is some(breakdown) {
    for stage, groups in breakdown.stages {
      if not groups.is_empty() {
        sections.push(group_section(comparison, breakdown, stage, currency))
      }
    }
  }

  sections.push(wording.table_footnotes(comparison).map(note => "{note}\n").join(""))
  sections.join("\n")
}

fn cohort_section(comparison: Comparison, cohort: Cohort) -> Text {
  var heading = "{cohort.period.label()}: {wording.cohort_summary(cohort)}"
  if wording.too_young(comparison, cohort) is some(line) { heading += "\n{line}" }

  var rows: List<List<Text>> = [headings]
  for stage in 0..=comparison.stages.size {
    arrivals = cohort.funnel.arrivals(stage)
    late = cohort.funnel.entered_late(stage)
    var row: List<Text> = [comparison.stage_name(stage)]
    row += [arrivals.total(), late, arrivals.jumped, arrivals.slipped].map(count => "{count}")
    if cohort.funnel.bars.get(stage) is some(bar) {
      row += [bar.advanced, bar.lost, bar.waiting, bar.skipped].map(count => "{count}")
      row.push(wording.percent(bar.conversion()))
    }

    rows.push(row)
  }

  "{heading}\n{aligned(rows)}"
}

fn revenue_section(comparison: Comparison, currency: Str) -> Text {
  earlier = comparison.expected_losses(comparison.earlier)
  later = comparison.expected_losses(comparison.later)
  var rows: List<List<Text>> = [
    ["Step", "Chance of winning", comparison.terms.earlier.label(), comparison.terms.later.label()],
  ]
  for stage, chance in comparison.chances {
    rows.push([
      wording.step_name(comparison, stage),
      wording.chance(chance),
      wording.money(earlier[stage], currency),
      wording.money(later[stage], currency),
    ])
  }

  "Expected revenue lost\n{aligned(rows)}"
}

fn group_section(comparison: Comparison, breakdown: Breakdown, stage: Size, currency: Str) -> Text {
  var rows: List<List<Text>> = [group_headings]
  for group in breakdown.stages[stage] {
    Group { earlier, later, .. } = group
    losses = [earlier, later].map(tally => {
      wording.money(revenue.expected_loss(tally.lost_cents, comparison.chances[stage]), currency)
    })

    rows.push([
      breakdown.name_of(group),
      "{earlier.total()} / {later.total()}",
      "{earlier.advanced} / {later.advanced}",
      "{earlier.lost} / {later.lost}",
      "{earlier.waiting} / {later.waiting}",
      "{wording.percent(earlier.conversion())} / {wording.percent(later.conversion())}",
      losses.join(" / "),
    ])
  }

  step = printf.replace_control_chars(wording.step_by(comparison, stage, breakdown.grouping.column))
  periods = "{comparison.terms.earlier.label()} / {comparison.terms.later.label()}"
  "{step} ({periods})\n{aligned(rows)}"
}

// The first column is for names, and the rest are for numbers.
fn aligned(rows: [List<Text>]) -> Text {
  alignments = List.filled_by(rows[0].size, column => {
    if column == 0 { unicode.Align.left } else { unicode.Align.right }
  })

  unicode.format_table(rows, alignments)
}
