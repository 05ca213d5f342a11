# Sales funnel with side doors

`funnel` turns a sales team's stage-change log into an SVG chart of two periods, with every deal seen at the same age. Each stage has a bar, divided into advanced, lost and still waiting. Wedges on the right bring in the deals that entered late, and ribbons on the left carry those that jumped a stage. An arrow points to the step where the later period lost the most expected revenue.

## Running it

    stet build && cp tmp/main tmp/funnel
    python3 examples/sample_log.py > tmp/deals.csv
    tmp/funnel tmp/deals.csv -o tmp/funnel.svg
    tmp/funnel tmp/deals.csv --earlier 2026-Q1 --later 2026-Q2 --age 60 --table

The log is a CSV file, or `-` for standard input, with a row for each time that a deal moved. Other columns are ignored.

    deal,date,stage,amount
    acme,2026-01-05,Lead,12000
    acme,2026-01-19 14:30,Proposal,
    acme,2026-02-02,Won,11500.50

| Option | What it does | Without it |
|-|-|-|
| `-o FILE` | Saves the output | Prints it |
| `--table` | Writes the figures as text | Writes SVG |
| `--stages Lead,Demo,…` | Names the stages in order, and refuses any other | Takes the order that most deals follow |
| `--won NAME`, `--lost NAME` | Adds a word for a closed deal, such as `Disqualified`. Can be repeated | Knows Won, Lost, Closed Won and Closed Lost |
| `--earlier P --later P` | Compares the deals opened in two periods, such as `2026`, `2026-Q1`, `2026-03` or `2026-01-15..2026-02-14` | Halves the deals that are old enough |
| `--age DAYS` | Shows each deal as it stood at this age. Younger deals are counted beside the bars | About one sales cycle |
| `--as-of DATE` | Gives the last day that the log covers, and ignores later rows | The latest date in the log |
| `--currency SIGN` | Goes before each amount | `$` |

It exits with 1 for a mistake in the log, 2 for a wrong option or a file that can't be read, and 3 if the output can't be written. A million deals take about 2.5 seconds and 550 MB.

## Reading the chart
- **Conversion** is advanced ÷ (advanced + lost). Deals that are waiting don't count against it.
- **Expected revenue lost** is the amounts of the deals lost at a stage, times the chance of winning from there. The chances come from the whole log, and are the same for both periods. The figures are totals, so a busier period has more to lose.
- **Fell back in** marks deals that first came to a stage by slipping backward into it.
- **Skipped** counts the deals that, by the age compared, had jumped over a stage and had never been in it.
- **Came back** is the pink share of a ribbon: deals that jumped over the stage and later fell back into it. They're in its bar, among those that fell back in.
- A deal's age counts from its first row, so export whole histories. One that's cut off looks like a late entry.

NOTES.md has the finer rules.

## What's proved
Each of these is proved of the function that does the job, for every input.
- In every bar, the deals coming in equal those advanced, lost and waiting.
- A deal is recorded at the stages that its history names and no others, and a bar counts it once.
- A stage's Skipped counts just the deals that began before it, have got past it or been won, and have never been in it. So no deal is both in a bar and counted as having skipped it.
- A deal stands as lost only if its latest change says so. A bar's lost count and amount take in only such deals, and open ones are counted as waiting.
- A conversion rate is the nearest percent to advanced ÷ (advanced + lost).
- Cutting a history at an age keeps all of its changes up to that age, and none after it.
- A period's funnel has as many deals as were opened in it and have reached that age. The two funnels and the counts of those left out add up to all the deals.
- Each stage's expected loss is its lost amount times its chance, and the stage that's picked as worst has the largest.

## What's only tested
- That those functions are put together correctly, and the counts of late entries, jumps and deals that fell back or came back, and the chances of winning. Generated logs are compared with a slow model.
- Reading the log, guessing the order of the stages, and choosing the periods and the age.
- The drawing and the table, including that they give the same counts, that widths match counts and that the arrow is at the right bar.
