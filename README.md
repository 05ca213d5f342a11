# Sales funnel with side doors

Real deals skip stages, slip backward and reopen, so an ordinary funnel chart misleads. `funnel` reads a sales team's stage-change log and draws an SVG chart that shows all of that. It compares the deals opened in two periods, with every deal seen at the same age, and points to the step where the later period lost the most expected revenue.

## Running it
The log is a CSV file, or `-` for standard input, with a row for each time that a deal moved. It needs the four columns of examples/deals.csv, which begins:

    deal,date,stage,amount
    acme,2026-01-05,Lead,1000
    acme,2026-01-10,Demo,
    acme,2026-01-15,Won,

These commands build the program, save the chart, and print the same figures as text:

    stet build && cp tmp/main tmp/funnel
    tmp/funnel examples/deals.csv -o tmp/funnel.svg
    tmp/funnel examples/deals.csv --table

    Most expected revenue was lost at Demo → Won.
    Each deal is shown as it stood 20 days after it was opened. The log runs to 10 Mar 2026.

    5 Jan 2026 – 1 Feb 2026: 2 deals
    Stage  In  Late  Jumped  Fell back  Advanced  Lost  Waiting  Skipped  Conversion
    Lead    2     0       0          0         1     1        0        0         50%
    Demo    1     0       0          0         1     0        0        0        100%
    Won     1     0       0          0

    2 Feb 2026 – 1 Mar 2026: 2 deals
    Too young to compare: 1 more opened after 18 Feb 2026, 1 still open
    Stage  In  Late  Jumped  Fell back  Advanced  Lost  Waiting  Skipped  Conversion
    Lead    2     0       0          0         2     0        0        0        100%
    Demo    2     0       0          0         1     1        0        0         50%
    Won     1     0       0          0

    Expected revenue lost
    Step         Chance of winning  5 Jan 2026 – 1 Feb 2026  2 Feb 2026 – 1 Mar 2026
    Lead → Demo              53.3%                   $1,067                       $0
    Demo → Won               66.7%                       $0                   $2,667

    Conversion is advanced ÷ (advanced + lost), so deals that are waiting don't count against it.
    A deal counts once at each stage it has been in. One that slips back waits, or is lost, at the furthest stage it reached.
    Expected revenue lost is the lost deals' amounts × the chance of winning from that stage, which comes from the whole log.
    The stages and their order were worked out from the log. To set them, use --stages.

## Reading the chart
Each stage has a bar, divided into the deals that advanced, were lost and are still waiting. Wedges on the right bring in deals that entered late or **fell back in**, which first came to the stage by slipping backward. Ribbons on the left carry deals that jumped over it. Those that **skipped** it had never been in it by the age compared, and those that **came back** later fell back into it, so they're in its bar too.

The losses are totals, so a busier period has more to lose. Both periods use the same chances of winning. There's no arrow if the later period's lost amounts at any one stage with an unknown chance, shown as "–", come to more than its largest expected loss.

## Options
| Option | What it does | Without it |
|-|-|-|
| `-o FILE` | Saves the output | Prints it |
| `--table` or `--deals` | Writes the figures as text, or lists every deal as CSV | Writes SVG |
| `--stages Lead,Demo,…` | Names the stages in order, and refuses any other | Guesses up to 100 stages, and their order |
| `--won NAME`, `--lost NAME` | Adds a word for a closed deal | Knows Won, Lost, Closed Won and Closed Lost by their letters alone, so `7. Closed/Won` is a win |
| `--ignore NAME` | Passes over the rows with a stage such as `On Hold`, so a parked deal stays where it was | Treats the name as a stage |
| `--by COLUMN` | Divides each bar by a column, such as owner | Shows whole bars |
| `--earlier P --later P` | Compares two periods, such as `2026`, `2026-Q1`, `2026-03` or `2026-01-15..2026-02-14` | Halves the deals that are old enough |
| `--age DAYS` | Shows each deal as it stood at this age, and counts younger ones beside the bars | Uses about one sales cycle |
| `--as-of DATE` | Gives the log's last day, and leaves out later rows | Uses the log's latest date |
| `--currency SIGN` | Goes before each amount | Uses `$` |

`--won`, `--lost` and `--ignore` each take one name, even if it has commas, so repeat the option for more. This parks the last deal in On Hold, and lists the deals with that row passed over:

    printf 'echo,2026-03-10,On Hold,\n' | cat examples/deals.csv - | tmp/funnel - --ignore "On Hold" --deals

    deal,opened,period,outcome,stage,amount,now,since
    acme,2026-01-05,earlier,won,Demo,1000.00,Won,2026-01-15
    bolt,2026-01-12,earlier,lost,Lead,2000.00,Lost,2026-01-20
    core,2026-02-02,later,won,Demo,3000.00,Won,2026-02-22
    dune,2026-02-09,later,lost,Demo,4000.00,Lost,2026-02-19
    echo,2026-03-01,later,too young,,,Demo,2026-03-10

A deal's `outcome`, furthest `stage` and `amount` are those at the age compared. `now` is where it sits on the last day, and `since` is the day that it moved there.

With `--by`, the picture gains a panel for the arrow's step, and the table a block for each stage. At each stage, a deal counts for the owner on its last row there, by the age compared. This draws a larger log that has owners:

    python3 examples/sample_log.py | tmp/funnel - --by owner -o tmp/owners.svg

## Limits
- **Give it whole histories.** One that's cut off looks like a late entry. Filtering the log by owner cuts apart the deals that changed hands, so use `--by`.
- **"Closed Lost - No budget" is an open stage** until `--lost` names it.
- **A stage after Won reopens the deal** if you don't give `--stages`. Name such a stage with `--won`.
- **The order of the stages is a guess** without `--stages`. Of two stages, the one that more of their shared deals reached first comes first, if some order satisfies every such majority. A stage that shares no deal with another may land anywhere, so one stray Renewal row can put Renewal in the headline.
- **The arrow can rest on little.** Lost deals with no amount count for nothing, which can move it, and a chance can rest on one deal.
- **Days are in UTC,** for the periods too. A deal opened at `2026-03-31T17:00:00-08:00` counts in April.
- **One day's rows can be read in the wrong order,** with no warning, so that a closed deal shows as reopened. Rows with the same time keep the file's order, or its reverse if most deals' rows run newest first. That can go wrong if exports were joined, if only the days were sorted newest first, or if no deal has two different times to show the direction. A date alone means midnight, so it goes before that day's other rows. To be safe, give each of a deal's rows its own time, or use one export of dates that's oldest first throughout.
- **Two stray quotes make one cell of the rows between them.** That's refused if the cell holds a whole row. Ditto marks on two neighboring rows, in any column but the last, aren't noticed, and the rows are read as one.
- **The list has ids and names as the log does.** A spreadsheet would run one that begins with `=` as a formula, so import them as text if you don't trust the log.
- **A viewer with neither Helvetica nor Arial** may draw names wider than their room.

A million deals take about 3 seconds and 500 MB, or 6 seconds and 700 MB if `--by` gives each its own group.

## When a run is refused
A refused run says why, prints no chart, table or list, and leaves the output file as it was.

- It exits with 1 for a mistake in the log. That includes a row that can't be read, a date after tomorrow without `--as-of`, over 100 open stages without `--stages`, and a `--by` column that's missing or there twice.
- It exits with 2 for a wrong option or a file that can't be read. That includes an open stage after a win in `--stages`, an `--ignore` name that's blank, closes a deal or is in `--stages`, and `--deals` with `--table`. `-o` won't replace the log or a file that begins with a log's header, though it only knows one in UTF-8.

If the output can't be written, the exit code is 3. NOTES.md has the finer rules.

## What's proved
These hold for every input, in any run that gets as far as an answer or a refusal. They start from the rows as they were read, and end at the figures. They take the order of a day's rows, the chances of winning and the order of the stages as given, so a wrong guess can make the chart wrong though they all hold.

- **No row goes missing.** Each one below the header is empty, is ignored, or is in the one history of its deal, which runs oldest day first. An ignored name is never a stage, and its rows add no group. "Passed over" counts just those up to the last day.
- **No deal goes missing.** Those that are lost, waiting, won, lost with no stage, too young, opened at other times or never opened add up to all the deals. The counts of those won, too young, young and still open, and lost with no stage or no amount agree with the histories.
- **The periods, age and last day that you ask for are used.** If you give them all, they're only turned down for lack of deals when none fits. The default last day is the log's latest, and is never after tomorrow. With `--as-of`, the clock isn't read. The default periods hold every deal opened by the last day, and most deals of each period that you give, or else of the log, have reached the default age.
- **Both periods show their deals at one age,** from just the rows up to the last day. Nothing after that age changes a bar's advanced, lost, waiting, Skipped or lost amount, except through the guessed stages or the order of a day's rows.
- **In every bar, the deals coming in equal those advanced, lost and waiting.** A bar counts a deal once if its history names the stage, and otherwise not at all. Skipped counts just the deals that began before the stage and got past it, or were won, without being in it. Conversion is the nearest percent.
- **A deal is lost or waiting only at its furthest stage.** It's lost if its latest row by that age is a loss, and is valued at its latest amount, apart from a zero on a Lost row.
- **The arrow's stage is the first with the later period's largest expected loss,** which is the lost amount times the chance, rounded down to a cent. That period did lose a deal there, and no stage with an unknown chance could have lost more. A stage is always picked, unless no expected loss comes to a cent, or a stage with an unknown chance lost amounts that come to more than the largest.
- **A guess at the stages changes no deal's history,** and gives at most 100 stages. A log is only refused for too many if it names more by the last day. The order that's picked goes against no majority, if some order satisfies them all.
- **Each period's groups add up to its bar,** in advanced, lost, waiting and lost amount. A deal counts for the group on its last row in the stage, and a blank keeps the one before.
- **The list has each deal once.** Its lost and waiting deals, and the amounts lost, add up to each bar's.
- **A refused run writes nothing,** to a file or to standard output, once its command line has been parsed.

The program isn't proved never to crash. An index or a sum that's out of range stops it with exit code 101, and doesn't give a wrong figure.

## What's only tested
- Reading the log is only tested: finding the header and the separator, what a cell means, which names match or close a deal, stray quotes, and the order of a day's rows.
- So are the chances of winning, which are kept to 18 places and rounded up, and the counts of late entries, jumps and deals that fell back, came back or were reopened.
- So are the guesses: the order of the stages where the majorities don't settle it, that the bars follow the order that's picked, that the default age is about a sales cycle, and where the default periods are split.
- So is the rest of what the options do. That includes that parking a deal changes no bar, that `--by` changes no figure, the groups' order, spelling, conversion and expected loss, and the list's order, quoting and other rows and columns.
- So are the refusals, their messages and exit codes, and that the output never replaces a log.
- So is all the writing and drawing: the headline, that the picture and the table agree, that widths match counts, and that the arrow is at the right bar.

`stet prove` checks the proofs, and `stet test --scripts` runs the tests. Those in src/command/ run the whole command, with a file for each subject. Generated logs are compared with a slow model in src/model.tests, which takes a guessed order as given. The scripts in test/ try large logs, and measure where names land in Chromium, if it's installed.
