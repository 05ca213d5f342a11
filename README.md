# Sales funnel with side doors

`funnel` turns a sales team's stage-change log into an SVG chart of two periods, with every deal seen at the same age. Each stage has a bar, divided into advanced, lost and still waiting. Wedges on the right bring in the deals that entered late, and ribbons on the left carry those that jumped a stage. An arrow points to the step where the later period lost the most expected revenue.

## Running it

    stet build && cp tmp/main tmp/funnel
    python3 examples/sample_log.py > tmp/deals.csv
    tmp/funnel tmp/deals.csv -o tmp/funnel.svg
    tmp/funnel tmp/deals.csv --earlier 2026-Q1 --later 2026-Q2 --age 60 --table

The log is a CSV file, or `-` for standard input, with a row for each time that a deal moved. Other columns are ignored.

    deal,date,stage,amount
    acme,2026-01-05,Lead,12000
    acme,2026-01-19 14:30,Proposal,
    acme,2026-02-02,Won,11500.50

| Option | What it does | Without it |
|-|-|-|
| `-o FILE` | Saves the output | Prints it |
| `--table` | Writes the figures as text | Writes SVG |
| `--stages Lead,Demo,…` | Names the stages in order, and refuses any other | Takes the order that most deals follow |
| `--won NAME`, `--lost NAME` | Adds a word for a closed deal, such as `Disqualified`. Can be repeated | Knows Won, Lost, Closed Won and Closed Lost by their letters alone, so `7. Closed/Won` is a win |
| `--earlier P --later P` | Compares the deals opened in two periods, such as `2026`, `2026-Q1`, `2026-03` or `2026-01-15..2026-02-14` | Halves the deals that are old enough |
| `--age DAYS` | Shows each deal as it stood at this age. Younger deals are counted beside the bars | About one sales cycle |
| `--as-of DATE` | Gives the last day that the log covers, and ignores later rows | The latest date in the log |
| `--currency SIGN` | Goes before each amount | `$` |

It exits with 1 for a mistake in the log, 2 for a wrong option or a file that can't be read, and 3 if the output can't be written. A million deals take about 3 seconds and 470 MB.

## Reading the chart
- **Conversion** is advanced ÷ (advanced + lost). Deals that are waiting don't count against it.
- **Expected revenue lost** is the amounts of the deals lost at a stage, times the chance of winning from there. The chances come from the whole log, and are the same for both periods. The figures are totals, so a busier period has more to lose.
- **Fell back in** marks deals that first came to a stage by slipping backward into it.
- **Skipped** counts the deals that, by the age compared, had jumped over a stage and had never been in it.
- **Came back** is the pink share of a ribbon: deals that jumped over the stage and later fell back into it. They're in its bar, among those that fell back in.
- A deal's age counts from its first row, so export whole histories. One that's cut off looks like a late entry.

NOTES.md has the finer rules.

## What's proved
These hold for every input, in any run that gets as far as an answer.

**From the log to the histories**
- The deals have as many changes as the CSV text has rows below its header, apart from empty ones. If a row can't be read, nothing is written.
- Each id has one deal, made of the rows that were read with that id, oldest day first.
- The comparison is made from just the rows up to the last day. Guessing the order of the stages changes no row's day, amount or stage name.

**The periods and the age**
- The periods, age and last day that you ask for are the ones used. If you give them all, they're only turned down for lack of deals when no deal fits them.
- The default last day is the latest in the log, and the default periods hold every deal opened by the last day.
- The default age is one that most of the deals in each of your periods have reached, or most of the log's if you give no periods.

**The bars**
- Both periods are counted from the histories of just those deals that were opened in them and have reached the age, each cut at that one age. A cut keeps the start of a history as it is, and changes after it can't alter a bar's advanced, lost, waiting, Skipped or lost amount.
- In every bar, the deals coming in equal those advanced, lost and waiting.
- A bar counts a deal once if its history names the stage, and otherwise not at all.
- A bar's lost deals are those whose latest change is a loss and that got no further. Those still open there are counted as waiting.
- A lost deal is valued at its latest amount by that age, apart from a zero on a Lost row.
- A stage's Skipped counts just the deals that began before it, have got past it or been won, and have never been in it. So no deal is both in a bar and counted as having skipped it.
- The counts of deals that are won, too young, too young and still open, lost with no stage and lost with no amount are those of the histories.
- The deals that are lost, waiting, won, lost with no stage, too young or opened at other times add up to all the deals.
- A conversion rate is the nearest percent to advanced ÷ (advanced + lost).

**The arrow**
- Each stage's expected loss is its lost amount times its chance, rounded down to a cent.
- The stage that's picked is the first with the later period's largest expected loss, and that period did lose a deal there. A stage whose chance is unknown counts as having lost nothing. None is picked only if no stage's loss comes to a cent. The chart can ask for an arrow at that stage alone.

The chart and the table are handed that comparison, and each of the chart's panels is handed the funnel of the period in its heading. The proofs stop there.

## What's only tested
- Finding the columns and the separator, which ids and stage names count as the same, and reading a cell as a date or an amount.
- The order of a deal's rows within a day, and which order of stages is guessed. The first draws on the whole log and the second on every row up to the last day, so in those two ways a row from after the age compared can still change a bar.
- The chances of winning. They're kept to 18 places and rounded up, so the arrow goes by a very close value and not by the exact fraction.
- The counts of late entries, jumps and deals that fell back, came back or were reopened.
- That the default age is about a sales cycle, and where the default periods are split.
- That `--stages`, `--won`, `--lost` and `--currency` are used, and that the output never replaces the log.
- The drawing, the table and saving them. That includes that the two give the same figures, that widths match counts, and that the arrow is drawn, at the right bar.

Generated logs are compared with a slow model, in src/model.tests, on all of the figures and on the default periods and age. Their rows come in any order, with the stages named or guessed. The model takes a guessed order as it's given, so the guess is tested by examples, and on generated deals that all move one way. Other generated logs have to give the same answer when they're turned upside down, when a deal's last row is repeated, and when the rows after the last day are deleted.

## What's checked at run time
The program isn't proved never to crash. An index or a sum that's out of range stops it with exit code 101, and doesn't give a wrong figure. Tests try damaged logs, and the largest amounts and dates.
