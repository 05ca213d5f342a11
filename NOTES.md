# Notes

## Open questions
The spec is a short brief. These are the readings that the program takes.

- **What is "the most expected revenue lost"?** Here it's the amounts of the later period's deals that were lost at a stage, times the chance of winning from that stage. It could also mean the shortfall against the earlier period, so the chart shows both periods' figures at every stage.
- **Where does a deal that slipped backward wait, or get lost?** At the furthest stage that it reached, since that's the step it hasn't cleared. It counts as advanced at the stages before that, even the one where it now sits.
- **What happens to a deal that's younger than the age compared?** It's left out of the bars and counted in a line beside them. Drawing it would make the ages unequal.

## Rules that must always hold
1. At every stage, the deals coming in equal those advanced, lost and waiting.
2. A deal counts once at each stage that it has been in, however often it returns, and never at a stage that it skipped.
3. A deal is lost only if the log says so and it hasn't been reopened since. A deal that's still open never counts against a conversion rate.
4. Both periods show their deals at the same age. Nothing that happened to a deal after that age changes a bar.
5. The chart points to a step only if no other step lost more expected revenue.
6. No deal goes missing. Each is in the bars or in a count of those left out, and a row that can't be read stops the run.
