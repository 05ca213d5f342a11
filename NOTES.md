# Notes

## Rules that must always hold
1. At every stage, the deals coming in equal those advanced, lost and waiting.
2. A deal counts once at each stage that it has been in, however often it returns, and never at a stage that it skipped.
3. A deal is lost only if the log says so and it hasn't been reopened since. A deal that's still open never counts against a conversion rate.
4. Both periods show their deals at the same age. Nothing that happened to a deal after that age changes a bar, except that later rows may shape two guesses: the log's direction, and the stages and their order when `--stages` isn't given.
5. The chart never points to a step if another step could have lost more expected revenue, whatever its unknown chance turns out to be.
6. No deal goes missing. Each is in the bars or in a count of those left out, and a row that can't be read stops the run.
7. At any stage, a deal is in the bar or counted as having skipped it, never both.
8. The picture and the table give the same counts.
9. The output never replaces a log.
10. Punctuation, spaces and digits in the usual closing words change no figure.
11. Without `--as-of`, no deal is aged past tomorrow, in UTC. With it, today's date plays no part.
12. A refused run prints no chart, table or list, and leaves any output file as it was.
13. At every stage, each period's groups add up to its bar, in advanced, lost, waiting and lost amount.
14. `--by` changes no existing figure, and never moves the arrow.
15. The list of deals has every deal once, and its lost and waiting rows at a stage are exactly that bar's.
16. An ignored name never gets a bar, and no deal counts as having skipped it.
17. Parking an open deal in an ignored stage, between two of its rows, changes no bar.
18. A guessed order goes against no majority, if some order satisfies them all. Of the deals that have been in two stages, the majority's is the one that more of them reached first.
19. Adding or removing empty rows changes no answer, apart from line numbers in messages.

## Other rules
- `--out` is refused if it's the log's file or has the same bytes, and if it begins with a header that names the four columns, in any way that a log may write it. What's below that header plays no part. A file that's there but can't be read is refused too, since it may be a log.
- Stage and column names match whatever their case and padding. Deal ids have to match in case too.
- A name closes a deal if its letters alone, in any case, spell won, lost, closedwon or closedlost. Letters of every alphabet count, so "Lost contact" and "Lost клиент" are stages. Such a name can't be given the opposite meaning by `--won` or `--lost`. In any other name, including one that those options add, punctuation and digits count.
- Cells may be separated by commas, semicolons, tabs or bars, and the header alone shows which. Rows with nothing in them are skipped, however many cells they have. Above the header, that's any row of just blanks, quotes and those separators. Any other row has to have as many as the header.
- A quoted cell that holds what looks like a row is refused in any column of any row, even the header, an ignored row or one after the last day. That comes before any other mistake in its row's cells. Its lines are split at every separator, whatever quotes they have.
- A header that names one of the four columns twice is refused, and so is one that names the column of `--by` twice. Other columns may share a name.
- A name for `--ignore` is one whole name, even with a comma in it, and may be given twice.
- A deal opens on its first row that isn't ignored. An ignored row gives no amount, no value of `--by` and no spelling of one, is no move in the list, and has no say in the log's direction.
- A deal whose rows are all ignored never opens. A footnote counts it, and it comes at the end of the list, as `outside` with no opening day.
- An ignored row has to be readable, and no later than tomorrow, like any other. Its day can be the log's last. A log with only ignored rows is refused because no deal fits.
- The footnote for `--ignore` comes after all the others. It counts every ignored row up to the last day, whatever its deal's period or age, and is left out if there are none.
- Days are in UTC, and so is a time that has no offset. A date alone means midnight. A time with an offset has to have its seconds.
- A deal's rows are put in order of time. Ties keep the file's order, or its reverse if most deals' rows run newest first. A deal whose rows all have one time has no say. That draws on all the rows that aren't ignored, whatever `--age` and `--as-of` say.
- An amount is a plain number that isn't negative, in whole cents. One with three digits after the point is refused, since 1.500 may mean 1500. An exponent, as in 1e+05, is read, unless it makes three characters after the point.
- A deal's amount is the latest one given by the age compared, but a zero on a Lost row is ignored. A lost deal with no amount adds nothing to the loss, and is counted under the period's heading.
- A deal that's lost without ever being in a stage is in no bar, and is counted under the period's heading.
- Reopening takes back a win as well as a loss. Going straight from Lost to Won, or from Won to Lost, isn't counted as reopening. A deal that goes from Lost or Won to an ignored stage stays closed. Winning before the last stage is a jump, which is taken back with the win, along with its skips.
- A deal that falls back into a stage it had skipped counts there as advanced, and no longer as having skipped it. That clears the skip at that stage alone, and the deal still counts as Jumped where it landed and as Fell back where it returned.
- A late entry hasn't skipped the stages before the one where it began, even if it falls back past them.
- A jump's ribbon runs unbroken from where it left to where it landed. Only the part beside a bar is divided into deals that skipped that stage and deals that came back to it. Every label and tooltip that says "skipped" gives the table's figure.
- A deal that slips back waits, or is lost, at the furthest stage that it reached. It counts as advanced at the earlier stages that it has been in, even the one where it now sits.
- A deal that's younger than the age compared stays out of the bars, and is counted in a line beside them.
- The chance of winning from a stage is the share of its decided deals that moved on, times their average chance where they landed. Deals that fell back into the stage are left out of that share. If there's nothing to go by, the chance is unknown and the stage can't be pointed to.
- The arrow goes by the later period's own losses, and not by the shortfall against the earlier period. The chart shows both periods' figures at every stage.
- Expected losses are compared in whole cents, rounded down. If two steps lost the same, the arrow points to the earlier one. If none lost any, there's no arrow.
- A stage with an unknown chance is weighed at the full amounts that the later period lost there, each stage by itself. The arrow stays if they equal the largest expected loss. The known chances are taken as they stand.
- The default age is the time within which nine in ten wins came. A repeated Won row doesn't move a win, and one that was taken back doesn't count. It's shortened so that most of each period's deals have reached it, or most of the log's if no periods are given, and lengthened to the age of the youngest of those deals.
- The default periods hold every deal opened by the last day. They're split between two days, so that the earlier has as near to half of the deals that are old enough as it can without having more. If that would leave it empty, it gets the first day's deals, unless those are all of them.
- The periods can't overlap. One with no deals is drawn empty, and the run is refused if both have none to compare.
- Guessed stages and their order draw on every row up to the last day that isn't ignored, whatever `--age` says. The chart says when they were guessed. Each is spelled as it first is in the file.
- Where the majorities leave a choice, or go in a circle, the next guessed stage is the one with the smallest share of its deals coming straight from stages still to be placed. A tie goes to the one where more deals began, and then by name.
- The words for a win that no open stage may follow in `--stages` include those of `--won`. Without `--stages` there's no such refusal, and a deal that goes from Won to an open stage is reopened.
- A row is later than tomorrow if its day in UTC is. The message quotes the date as the log has it.
- Closing words and ignored names don't count toward the 100 guessed stages, and names that match count once. A log with too many is refused for that, even if no deal fits the dates and the age.
- Rows after the last day have to be readable too, and deals that begin after it are counted as opened at other times.
- `--by` can name any column, even one of the four. Its name and its values match whatever their case and padding. A value is spelled as on the first row in the file that has it and isn't ignored, even if that row is after the last day.
- At each stage, a deal counts for its value on its last row in that stage, by the age compared. A blank cell keeps the value before it in time, even one from a Won or Lost row.
- Until a deal has a value, it's in `(none)`. A cell that says `(none)`, in any case, puts it back in that group, which keeps that spelling.
- A stage's groups are those with a deal in its bar in either period. They go by the later period's lost amount, largest first, and then by the code points of their names in lower case.
- A group's expected loss is its lost amounts times the whole log's chance at that stage. Each is rounded by itself, so they needn't add up to the stage's.
- The picture's panel has the first eight groups at the arrow's step, and one row for the rest, even if that's "1 other". That row's conversion and expected loss come from its own totals.
- `--deals` is refused whenever the chart would be, so it needs a deal that fits the dates and the age.
- In the list, a deal that opened after the last day is `outside` and has no period, even if its day is in one.
- In the list, a row is a move if it puts the deal in another place than the row before. So going from one word for a loss, or for a win, to another isn't one.
- The list's lines end in LF. Ids and names are written as the log has them, without their padding, even if a spreadsheet would take one for a formula.
- In the picture, the earlier stage is at the left of "→" in any alphabet. Invisible left-to-right marks keep it there, in just the texts and tooltips that have a right-to-left name. The table and the list have none.
- In the picture, a word of a stage's name that's too long for a line is broken, after a slash or a hyphen if it has one there. A stage's name is cut short after 37 columns, and a group's after 45. Capitals and other wide letters are broken or cut sooner, and so is a headline. That goes by the widths of Helvetica and Arial, and is a rougher guess for alphabets other than Latin, Greek, Cyrillic and Hebrew.
