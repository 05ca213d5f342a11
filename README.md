# Sales funnel with side doors

`funnel` turns a sales team's stage-change log into an SVG chart of two periods, with every deal seen at the same age. Each stage has a bar, divided into advanced, lost and still waiting. Wedges on the right bring in the deals that entered late, and ribbons on the left carry those that jumped a stage. An arrow points to the step where the later period lost the most expected revenue.

## Running it

    stet build && cp tmp/main tmp/funnel
    python3 examples/sample_log.py > tmp/deals.csv
    tmp/funnel tmp/deals.csv -o tmp/funnel.svg
    tmp/funnel tmp/deals.csv --earlier 2026-Q1 --later 2026-Q2 --age 60 --table

The log is a CSV file, or `-` for standard input, with a row for each time that a deal moved. Other columns aren't used, unless `--by` names one.

    deal,date,stage,amount
    acme,2026-01-05,Lead,12000
    acme,2026-01-19 14:30,Proposal,
    acme,2026-02-02,Won,11500.50

| Option | What it does | Without it |
|-|-|-|
| `-o FILE` | Saves the output | Prints it |
| `--table` | Writes the figures as text | Writes SVG |
| `--by COLUMN` | Divides each bar by a column, such as owner or source | Shows whole bars |
| `--deals` | Lists every deal as CSV | Writes SVG |
| `--stages Lead,Demo,…` | Names the stages in order, and refuses any other | Guesses the order from the deals, as below, for up to 100 stages |
| `--won NAME`, `--lost NAME` | Adds a word for a closed deal, such as `Disqualified`. Can be repeated | Knows Won, Lost, Closed Won and Closed Lost by their letters alone, so `7. Closed/Won` is a win |
| `--ignore NAME` | Passes over the rows with a stage that's no step toward a sale, such as `On Hold`. Can be repeated | Gives that stage a bar, or refuses it if `--stages` doesn't list it |
| `--earlier P --later P` | Compares the deals opened in two periods, such as `2026`, `2026-Q1`, `2026-03` or `2026-01-15..2026-02-14` | Halves the deals that are old enough |
| `--age DAYS` | Shows each deal as it stood at this age. Younger deals are counted beside the bars | About one sales cycle |
| `--as-of DATE` | Gives the last day that the log covers, and ignores later rows | The latest date in the log, which can't be later than tomorrow |
| `--currency SIGN` | Goes before each amount | `$` |

It exits with 1 for a mistake in the log, 2 for a wrong option or a file that can't be read, and 3 if the output can't be written. A million deals take about 3 seconds and 600 MB, or 6 seconds and 700 MB if `--by` gives each its own group.

A refused run prints no chart, table or list, and leaves the output file as it was. Besides a row that can't be read, these are refused:

| What's refused | Exit code | What to do |
|-|-|-|
| A row dated later than tomorrow, in UTC, without `--as-of` | 1 | Correct the line that's named, or give the last day with `--as-of` |
| A quoted cell that holds what looks like a row, as below | 1 | Check the quotes in the row that begins on the line that's named |
| More than 100 open stages in the rows up to the last day, without `--stages` | 1 | Check that the stage column is the right one, or name the stages with `--stages` |
| A `--stages` with an open stage anywhere after a word for a win, as in `Lead,Won,Onboarding` | 2 | Add `--won Onboarding` if a deal there is won, or else list it before the win |
| An `--ignore` name that's blank, is in `--stages`, or is a word for a win or a loss | 2 | Take it out of one of the options |
| A `--by` column that's missing, or in the header twice | 1 | Check the name against the header, or rename one of the two |
| An `-o` file that's the log, or begins as one does, with a UTF-8 header that names deal, date, stage and amount. An earlier picture, table or list is replaced | 2 | Save to another file |
| `--deals` with `--table` | 2 | Run it once for each |

## Stray quotes
Two stray quotes, such as ditto marks in a column of notes, make one cell of all the rows between them. So a log is refused if a quoted cell holds what looks like a row: a line of the cell's own text, after its first, that splits at the log's separator into as many cells as the header, with a readable date in the date column. Other notes of several lines are read as notes.

That's the limit of what's noticed. Ditto marks on two neighboring rows, in any column but the last, leave no such line, and the two rows are read as one.

## When the order of the stages is guessed
Without `--stages`, for any two stages, the deals that have been in both decide. The stage that more of them reached first comes first, whenever some order satisfies every such majority. Where that leaves a choice, or can't be done, the order is still a guess. A stage that shares no deal with another may land anywhere, so one stray Renewal row can put Renewal in the headline. To mend that, give the order with `--stages`, or leave the stage out with `--ignore`.

## Parked deals
If reps park deals in stages that aren't steps toward a sale, name each of them, and leave them out of `--stages`:

    tmp/funnel log.csv --ignore "On Hold" --ignore Nurture

A parked deal then stays where it was until its next move, in the picture, the table and the list. So one that was won or lost stays closed. An ignored row's amount and `--by` value aren't used, and a deal opens on its first row that isn't ignored. The row still has to be readable, and its date can be the log's last day. The last footnote counts these rows, up to the last day. A deal that has no other rows never opens, so it's counted in a footnote of its own, and listed last.

## Whose deals, and which
Don't filter the log by owner, since that cuts apart the history of any deal that changed hands. Give the whole log, and name the column. The sample has owners:

    tmp/funnel tmp/deals.csv --by owner -o tmp/owners.svg
    tmp/funnel tmp/deals.csv --earlier 2026-Q1 --later 2026-Q2 --age 60 --by owner --table

The picture gains a panel for the arrow's step, with the first eight groups and a row for the rest. If there's no arrow, a footnote points to `--table`. The table gains a block for each stage, with all of its groups:

    Proposal → Negotiation, by owner (Q1 2026 / Q2 2026)
    Group       In  Advanced    Lost  Waiting  Conversion       Expected loss
    Dana   23 / 34   16 / 10  3 / 19    4 / 5   84% / 34%  $26,449 / $150,615
    Lee    37 / 33   22 / 17   1 / 9   14 / 7   96% / 65%   $2,956 / $126,384
    Omar   31 / 25    17 / 7  7 / 15    7 / 3   71% / 32%  $54,323 / $115,984
    Priya  16 / 32    5 / 20   6 / 7    5 / 5   45% / 74%   $61,819 / $65,726

At each stage, a deal counts for the owner on its last row in that stage, by the age compared. So it can be Ann's at Lead and Dana's at Proposal, and it doesn't matter who is on its Lost row. A blank cell keeps the deal's previous owner, and until it has one it's in `(none)`. The periods, age, stages and chances stay the whole log's. The group that lost the largest amount in the later period comes first.

`--deals` lists the deals behind the same figures, by opening day and then by id:

    tmp/funnel tmp/deals.csv --earlier 2026-Q1 --later 2026-Q2 --age 60 --by owner --deals

    deal,opened,period,outcome,stage,amount,now,since,group
    D349,2026-01-01,earlier,lost,Demo,38900.00,Lost,2026-01-22,Omar
    D791,2026-01-01,earlier,lost,Lead,14900.00,Lost,2026-01-04,Bob
    D592,2026-01-02,earlier,lost,Lead,8900.00,Lost,2026-01-04,Ann
    D650,2026-01-02,earlier,waiting,Demo,6500.00,Negotiation,2026-03-07,Priya
    …

| Column | What it holds |
|-|-|
| `opened` | The day of its first row that isn't ignored, or nothing if they all are |
| `period` | `earlier` or `later`, or nothing for a deal opened at other times or never |
| `outcome` | `lost`, `waiting` or `won` at the age compared, or else `too young` or `outside` |
| `stage`, `amount` | The furthest open stage that it had reached by that age, and its amount then. They're empty if it had none, or is too young or outside |
| `now`, `since` | Where it sits on the last day, and the day that it last moved there, which tells a live deal from a forgotten one. They're empty if it hadn't opened by the last day |
| `group` | With `--by`, its group at `stage` |

So Dana's 19 losses above are the rows with `later`, `lost`, `Proposal` and `Dana`. Ids and names are written as the log has them. If you don't trust the log, import those columns into a spreadsheet as text, since one that begins with `=` would be run as a formula.

## When a day's rows can be read in the wrong order
A deal's rows are put in order of time. Those with the same time keep the file's order, or its reverse if most deals' rows run newest first. That's a guess, and the chart doesn't mention it. One day's rows can come out in the wrong order if:
- A spreadsheet sorted the days newest first, but left each day's rows oldest first.
- The log is newest first, and no deal has two different times to show it.
- A row has a date alone, while that day's other rows have times. It's taken as midnight, so it goes first.

A deal that closed on the day of its last move can then show as reopened and waiting, and not as won or lost. To avoid that, give every row a date and a time, with no two of a deal's the same. If you only have dates, export the log oldest first, within each day too, and don't sort it again or add times to just some rows.

## Reading the chart
- **Conversion** is advanced ÷ (advanced + lost). Deals that are waiting don't count against it.
- **Expected revenue lost** is the amounts of the deals lost at a stage, times the chance of winning from there. The chances come from the whole log, and are the same for both periods. The figures are totals, so a busier period has more to lose.
- **There's no arrow** if the later period's lost amounts at any one stage with an unknown chance, shown as "–", come to more than its largest expected loss. The headline then says "Too few wins or amounts to put a value on the losses".
- **Fell back in**, a grey wedge, marks deals that first came to a stage by slipping backward into it.
- **Skipped** counts the deals that, by the age compared, had jumped over a stage and had never been in it.
- **Came back** is the bright blue share of a ribbon: deals that jumped over the stage and later fell back into it. They're in its bar, among those that fell back in.
- A deal's age counts from its first row that isn't ignored, so export whole histories. One that's cut off looks like a late entry.

NOTES.md has the finer rules.

## What's proved
These hold for every input, in any run that gets as far as an answer. They share three gaps:
- They start from the rows as they were read. Finding the header, what each cell means, and whether it's readable, are only tested. Rows that stray quotes have joined count as one.
- They take the order of a deal's rows within a day, the chances of winning and, apart from the rule on majorities, the order of the stages as given. If an order is guessed wrong, the bars and the arrow can be wrong though every rule below holds.
- They end at the figures. Writing those out as a headline, a picture, a table or CSV is only tested.

**From the log to the histories**
- No row goes missing. The rows in the deals' histories and the ignored rows add up to all the rows below the header, apart from empty ones.
- Each id has one history, made of its rows that aren't ignored, oldest day first. An id whose rows are all ignored counts once, as a deal that never opened.
- A name that's given to `--ignore` is never a stage, so it has no bar and no deal skips it. Its rows are in no history, and add no group.
- The comparison and the list are made from just the rows up to the last day. Guessing the order of the stages changes no deal's id, and no row's day, amount, group or stage name.
- The order that's picked for guessed stages goes against no majority, if some order satisfies them all. That the bars are then put in that order is only tested.
- At most 100 guessed stages are compared. A log has too many only if its stages are guessed and its rows up to the last day name more than 100.
- Once its command line has been parsed, a run that's refused writes no file, and nothing to standard output.

**The periods and the age**
- The periods, age and last day that you ask for are the ones used. If you give them all, they're only turned down for lack of deals when no deal fits them.
- The default last day is the latest in the log, ignored rows included, and the default periods hold every deal opened by the last day.
- The default last day is never later than tomorrow, in UTC. With `--as-of`, the clock isn't asked for the date.
- The default age is one that most of the deals in each of your periods have reached, or most of the log's if you give no periods.

**The bars**
- Each period counts just the deals that were opened in it and have reached the age. Both show their deals as they stood at that one age.
- What happened to a deal after that age can't change a bar's advanced, lost, waiting, Skipped or lost amount, except by changing the guessed stages or the order of a day's rows.
- In every bar, the deals coming in equal those advanced, lost and waiting.
- A bar counts a deal once if its history names the stage, and otherwise not at all.
- A deal is lost or waiting only at the furthest stage that it reached. It's lost if its latest row by that age is a loss, and waiting if it's still open.
- A lost deal is valued at its latest amount by that age, apart from a zero on a Lost row.
- A stage's Skipped counts just the deals that began before it, have got past it or been won, and have never been in it. So no deal is both in a bar and counted as having skipped it.
- The counts of deals that are won, too young, too young and still open, lost with no stage and lost with no amount agree with the histories.
- The deals that are lost, waiting, won, lost with no stage, too young, opened at other times or never opened add up to all the deals.
- "Passed over" counts just the ignored rows up to the last day.
- A conversion rate is the nearest percent to advanced ÷ (advanced + lost).

**The arrow**
- Each stage's expected loss is its lost amount times its chance, rounded down to a cent.
- The stage that's picked for the arrow is the first with the later period's largest expected loss, and that period did lose a deal there.
- No other stage's expected loss could be larger, whatever its unknown chance turns out to be. A deal with no amount counts as worth nothing.
- A stage is always picked, unless no expected loss comes to a cent, or a stage with an unknown chance lost amounts that come to more than the largest expected loss.

**The groups**
- At each stage, a deal counts for the group on its last row in that stage, by the age compared. A row with no value keeps the one before it.
- At every stage, each period's groups add up to its bar, in advanced, lost, waiting and lost amount.
- All that's proved of the bars and the arrow holds with `--by` too.

**The list**
- It has an entry for each deal, once, including those opened after the last day, or never.
- For each period and stage, it has as many lost and waiting deals as the bar, and the lost ones' amounts add up to the bar's lost amount.

## What's only tested
- That a quoted cell that holds a row is refused.
- Finding the header, its columns and the separator, which ids, stage names and values of `--by` count as the same, which names close a deal, and reading a cell as a date or an amount.
- That parking a deal changes no bar, that `--ignore` passes over no other names than its own, and that an ignored row's cells are checked.
- That a stage after a win and a name that can't be ignored are refused, that a row dated tomorrow is accepted, and the refusals' messages, exit codes and speed.
- The order of a deal's rows within a day, and which order of stages is guessed where the majorities don't settle it. Ignored rows aside, the first draws on the whole log and the second on every row up to the last day, so in those two ways a row from after the age compared can still change a bar.
- The chances of winning. They're kept to 18 places and rounded up, so the arrow goes by a very close value and not by the exact fraction.
- The counts of late entries, jumps and deals that fell back, came back or were reopened.
- That the default age is about a sales cycle, and where the default periods are split.
- Which groups a stage shows, their order, spelling, conversion and expected loss, and the row for the others. That a run's figures and arrow are the same with `--by` as without it.
- The list's order, its quoting, its `now`, `since` and `group`, and its rows for deals that are won, too young, outside or lost with no stage.
- That `--by`, `--stages`, `--won`, `--lost` and `--currency` are used, and that the output never replaces a log.
- The headline, the drawing, the table and saving them. That includes that the two give the same figures, that widths match counts, and that the arrow is drawn, at the right bar. Where names land on the page is measured in Chromium, if it's installed. A viewer with neither Helvetica nor Arial may draw them wider.

Generated logs are compared with a slow model, in src/model.tests, on all of the figures, the groups, the list and the default periods and age. Their rows come in any order, with the stages named or guessed, and with some ignored. The model takes a guessed order as it's given, so the guess is tested by examples, and on generated deals against every possible order. Other generated logs have to give the same answer when they're turned upside down, when a deal's last row is repeated, when deals are parked in an ignored stage, when empty rows are added, and when the rows after the last day are deleted. Generated punctuation, spaces and digits in the closing words have to leave the table as it was.

## What's checked at run time
The program isn't proved never to crash. An index or a sum that's out of range stops it with exit code 101, and doesn't give a wrong figure. Tests try damaged logs, and the largest amounts and dates.
