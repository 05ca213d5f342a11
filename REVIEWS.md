# Reviews

## 2027-01-09, at bcb5a4e
Two bugs, both in guesses that aren't proved.

### What I tried
- 6,000 random logs against a model written from NOTES.md, with `--stages`, `--ignore`, `--by` and all the dates given. The bars, side doors, expected losses, arrow, groups, `now` and `since` all agreed.
- Odd amounts, dates and names, and 6,000 logs with mixed separators, quoting and empty rows. Guessed stages with a rare stage among them. Logs that are doubled, joined or cut short.
- `-o` at the log by links and pipes, a full disk, and the list piped back in. I looked at two pictures.
- A million deals, with 100 stages or a group each, a million rows in one deal, and 2,000 named stages. None took over 7 seconds or 1.5 GB.

### Bug 1: one deal that falls back puts a little-used stage last, and the headline names a step that doesn't exist
Run `--table`, without `--stages`, on what this prints:

    print("deal,date,stage,amount")
    def deal(id, path):
        for day, stage in enumerate(path.split(), 1):
            print(f"{id},2026-{1 + id % 2:02}-{day:02},{stage},1000")
    for id in range(0, 200): deal(id, "Lead Proposal Contract Won")
    for id in range(200, 250): deal(id, "Lead Proposal Contract Lost")
    for id in range(250, 262): deal(id, "Lead Pilot Proposal Contract Won")
    deal(262, "Lead Proposal Contract Pilot")

**Right answer:** Lead, Pilot, Proposal, Contract, with the headline at "Contract → Won" and one deal that slipped back. README.md says that it "takes the order that most deals follow". Of the 263 deals, 262 follow that order, and of the 13 that were in Pilot, 12 were there before Proposal. Without deal 262, the program finds that order too.

**What it did:** it took Lead, Proposal, Contract, Pilot, and said "Most expected revenue was lost at Contract → Pilot". The 12 deals that only moved forward "slipped back", 200 wins "jumped" from Contract, and the chances changed. It exits with 0, with just the usual footnote that the order was worked out.

It happens on the sample too. I gave 15 of its deals a Pilot between Demo and Proposal, and had one other fall back to it from Negotiation. Pilot came last for each of 20 random choices of deals.

### Bug 2: an empty row near the top can have a good log refused
Run `--deals` on this log, whose second line is one space:

    printf 'deal,date,stage,amount,products\n \na,2026-01-01,Lead,10,A;B;C;D;E;F\nb,2026-01-02,Lead,10,A;B\nc,2026-01-03,Lead,10,A;C\n'

**Right answer:** the three deals, as it gives without that line. NOTES.md says that "rows with nothing in them are skipped, however many cells they have".

**What it did:** it exited with 1 and "the header has no column named deal", though the header has one. These two do the same, and are read once their first line is removed:

    printf '|\ndeal|date|stage|amount|owner\na|2026-01-01|Lead|10|Smith, J\nb|2026-01-02|Lead|10|Smith, J\n'
    printf '\xef\xbb\xbf \ndeal|date|stage|amount|owner\na|2026-01-01|Lead|10|Smith, J\n'

### For the owner to decide
These follow the written rules, or may be deliberate, but could hurt a user. Each exits with 0. Figures from the sample are for `--earlier 2026-Q1 --later 2026-Q2 --age 60`.

1. **A loss with a reason is an open stage.** With the sample's Lost spelled "Closed Lost - No budget", the headline is "No stage lost a deal in Q2 2026", and 191 lost deals are waiting. `--lost` mends it, but nothing suggests that. Should such a name get a warning?
2. **Without `--stages`, a stage after Won takes the win away.** With an Onboarding row after each of the sample's wins, all 73 become reopened and waiting, and the arrow goes. Should that be refused, as it is with `--stages`?
3. **Lost deals with no amount can move the arrow.** With no amounts on the sample's deals that got no further than Proposal, it goes from Proposal to "Lead → Qualified". The only sign is "50 lost with no amount" under the heading. Should they hold back the arrow, as an unknown chance does?
4. **Joining exports can misorder a day's rows,** in two ways that README.md doesn't list. Add February's export below January's, each newest first, and the log can be read as oldest first: a deal with Demo and Won on one day went from won to waiting. And if exports overlap, a repeated day of Demo, Won counts as reopened. Should the chart say when the order within a day was guessed?
5. **The arrow can rest on a chance from one deal.** With one deal won straight from Lead, one lost there and 50 waiting at a Demo that nobody has left, Lead's chance is 98.1%, and it gets the arrow. Should so thin a chance count as unknown?
6. **A filtered log can be saved over its source.** `grep -v ,Ann log.csv | funnel - -o log.csv` replaces log.csv with the picture, since the bytes differ. Should `-o` refuse any file that has a log's header?
7. **A mistyped `--as-of` ages every deal.** The sample alone with `--as-of 2062-08-31` is compared at 13,149 days, so no deal is too young. The chart does state that age and day.
8. **A log that's cut off inside its last cell is read.** A last row of `a,2026-01-02,Lost,12`, cut from 12000, values the deal at $12.
9. **The list passes formulas through.** An id of `=1+1` is written as it is. README.md warns of that.

## 2027-01-09, at 4f7a3a2
One new bug, a small one, in the picture. The code hasn't changed since the review above, so its two bugs stand.

### What I tried
- 5,000 random logs with the default age, default or given dates, and times in five zones. The last day, the age and the split between the periods agreed with a model written from NOTES.md.
- The pictures of those logs, read back as XML. Each bar, wedge and ribbon had the table's count and a width to match, the ribbons joined up, and the arrow was at the headline's stage.
- Eleven pictures in Chromium, measured for text that overlaps or leaves the page, with up to 300,000 deals, huge amounts, and long, Japanese, Hebrew and Arabic names. Only a group's name made of Ws and Ms overlapped anything.
- No open stages, the years 0 and 9999, the largest age and amount, stray quotes, invisible marks, 16,000 columns and a stage's name of over a megabyte. Nothing panicked or was slow.
- Six runs saving to one file at once, outputs that can't be written, and README.md's examples.

### Bug 3: with Hebrew or Arabic stage names, the picture's headline shows the step backward
The stages here are ליד (Lead) and then הצעה (Proposal). Save the picture of this log, and open it in a browser:

    deal,date,stage,amount
    a,2026-01-01,ליד,100
    a,2026-01-02,הצעה,
    a,2026-01-03,Won,
    b,2026-02-01,ליד,100
    b,2026-02-03,Lost,

**Right answer:** a headline whose arrow runs from Lead to Proposal, since the only lost deal was lost at Lead.

**What it did:** Chromium shows Proposal on the left, then "→", and Lead on the right, so the arrow runs from Proposal to Lead. The title of the `--by` panel does the same, and so do Arabic names. The figures and the highlighted bar are right. It can't be seen by searching the SVG, whose text has Lead first.

### For the owner to decide
These follow the written rules, but could hurt a user. Each exits with 0. Figures from the sample are for `--earlier 2026-Q1 --later 2026-Q2 --age 60`, unless they say otherwise.

10. **One stray row can put an empty stage in the headline.** Add `X1,2026-08-30,Renewal,500,Ann` to the sample, without `--stages`. That deal is in neither period, and no deal moves into or out of Renewal. The headline becomes "Proposal → Renewal", Renewal's bar is empty in both periods, and all 65 of Q2's deals at Negotiation have "jumped in", up from 16. That's the harm that the ticket describes. I don't count it as a bug, since nothing in the log says where Renewal belongs. Should a stage that no move places be refused, or named in a footnote?
11. **Two stray quotes swallow the rows between them.** I made the sample tab-separated, with a last column of notes, and put a ditto mark (`"`) in the notes on lines 900 and 1500. That's one well-formed quoted cell, so 600 rows and 71 deals are gone, with no count of them. Q2 has 225 deals in place of 297. Should a cell that holds what look like whole rows be refused?
12. **Deals that are logged only as Won can take the default age to 0.** With 1,500 of those added to the sample, as self-serve sales might be, and no options, the age goes from 97 days to 0. The headline moves to "Lead → Qualified", on two lost deals. The chart does state the age. Should a win that was never in a stage count toward the sales cycle?
13. **A list in `--ignore` or `--lost` does nothing.** `--stages` takes commas, but `--ignore Hold,Nurture` is one name, so without `--stages` both get bars. With `--lost Dead,Gone`, a Dead deal is waiting. Should a name that matches no row get a warning?
14. **A local time can put a deal in the next quarter.** A deal opened at `2026-03-31T17:00:00-08:00` counts in Q2, and is listed as opened on 1 April. NOTES.md says that days are in UTC, but README.md doesn't say so of the periods. Should a row's day be the one that's written?
