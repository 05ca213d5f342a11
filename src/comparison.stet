// Two periods of one pipeline, side by side at the same deal age.
import ./cohort { Cohort }
import ./deals { Age, Day, Pipeline }
import ./period { Period }

pub data Terms { earlier: Period, later: Period, age: Age, as_of: Day }
  where earlier.last < later.first

pub data Comparison {
  stages: List<Text>,
  terms: Terms,
  earlier: Cohort,
  later: Cohort,
  outside: Size,  // Deals that weren't opened in either period, by the last day.
}

pub fn compare(pipeline: Pipeline, terms: Terms) -> Comparison {
  outside = pipeline.deals.count(deal => {
    day = deal.opened()
    day > terms.as_of or not (terms.earlier.has(day) or terms.later.has(day))
  })

  Comparison {
    stages: pipeline.stages,
    terms,
    earlier: cohort.gather(pipeline, terms.earlier, terms.age, terms.as_of),
    later: cohort.gather(pipeline, terms.later, terms.age, terms.as_of),
    outside,
  }
}

// Takes the number after the last stage too, for the wins.
pub fn Comparison.stage_name(self, stage: Size) -> Str {
  if stage == @stages.size { "Won" } else { @stages[stage] }
}
