# Notes

## Rules that must always hold
1. At every stage, the deals coming in equal those advanced, lost and waiting.
2. A deal counts once at each stage that it has been in, however often it returns, and never at a stage that it skipped.
3. A deal is lost only if the log says so and it hasn't been reopened since. A deal that's still open never counts against a conversion rate.
4. Both periods show their deals at the same age. Nothing that happened to a deal after that age changes a bar, except that later rows may shape two guesses: the log's direction, and the stages and their order when `--stages` isn't given.
5. The chart never points to a step if another step could have lost more expected revenue, whatever its unknown chance turns out to be.
6. No deal goes missing. Each is in the bars or in a count of those left out, and a row that can't be read stops the run.
7. At any stage, a deal is in the bar or counted as having skipped it, never both.
8. The picture and the table give the same counts.
9. The output never replaces a log.
10. Punctuation, spaces and digits in the usual closing words change no figure.
11. Without `--as-of`, no deal is aged past tomorrow, in UTC. With it, today's date plays no part.
12. A refused run prints no chart, table or list, and leaves any output file as it was.
13. At every stage, each period's groups add up to its bar, in advanced, lost, waiting and lost amount.
14. `--by` changes no existing figure, and never moves the arrow.
15. The list of deals has every deal once, and its lost and waiting rows at a stage are exactly that bar's.
16. An ignored name never gets a bar, and no deal counts as having skipped it.
17. Parking an open deal in an ignored stage, between two of its rows, changes no bar.
18. A guessed order goes against no majority, if some order satisfies them all. Of the deals that have been in two stages, the majority's is the one that more of them reached first.
19. Adding or removing empty rows changes no answer, apart from line numbers in messages.

## Other rules
These are the rules that neither SPEC.md nor README.md gives.

### Reading the log
- **Rows.** Cells may be separated by commas, semicolons, tabs or bars, and the header alone shows which. Rows with nothing in them are skipped, however many cells they have. Above the header, that's any row of just blanks, quotes and those separators. Any other row has to have as many cells as the header, and has to be readable even if it's ignored or after the last day. Only the columns that are used need names of their own.
- **Names.** Stages, columns and the values of `--by` match whatever their case and padding, but deal ids have to match in case too. A guessed stage or a value is spelled as on the first row that has it and isn't ignored, even one after the last day.
- **Closing words.** Letters of every alphabet count in the usual ones, so "Lost клиент" is a stage. `--won` and `--lost` can't give one of those the opposite meaning. In any other name, including one that they add, punctuation and digits count. A name from `--won` is a win in `--stages` too, so no open stage may follow it there.
- **Stray quotes.** A quoted cell holds a row if one of its lines, after the first, splits into as many cells as the header, with a readable date in the date column. It's split at every separator, whatever quotes it has. Such a cell is refused in any column of any row, even the header, and before any other mistake in that row's cells.
- **Dates.** A time with no offset is in UTC, and one with an offset has to have its seconds. The message for a row after tomorrow quotes its date as the log has it. The log's direction draws on all the rows that aren't ignored, whatever `--age` and `--as-of` say, and a deal whose rows all have one time has no say in it.
- **Amounts.** An amount is a plain number that isn't negative, in whole cents. One with three digits after the point is refused, since 1.500 may mean 1500. An exponent, as in 1e+05, is read, unless it makes three characters after the point.
- **Ignored rows.** They give no amount or value of `--by`, are no move, and don't reopen a closed deal, but one can be the log's last day. They're counted in the last footnote, whatever their deal's period or age, unless there are none. A deal opens on its first row that isn't ignored. One with no such row has a footnote of its own, and a log with only such deals is refused because no deal fits. A name may be given to `--ignore` twice.

### The figures
- **Reopening** takes back a win as well as a loss. Going straight from Lost to Won, or from Won to Lost, isn't reopening. Winning before the last stage is a jump, which is taken back with the win, along with its skips.
- **Falling back.** A deal counts as advanced at each stage that it has been in before its furthest, even the one where it now sits. Falling back into a skipped stage clears the skip there alone, and the deal still counts as Jumped where it landed. A late entry hasn't skipped the stages before the one where it began, even if it falls back past them.
- **Counts beside the bars.** Deals that were lost with no amount, or without ever being in a stage, are counted under the period's heading. Deals that begin after the last day are counted as opened at other times, even if that day is in a period.
- **The chance of winning** from a stage is the share of its decided deals that moved on, times their average chance where they landed. Deals that fell back into the stage are left out of that share. If there's nothing to go by, the chance is unknown and the stage can't be pointed to.
- **The default age** is the time within which nine in ten wins came. A repeated Won row doesn't move a win, and one that was taken back doesn't count. It's shortened so that most of each period's deals have reached it, or most of the log's if no periods are given, and lengthened to the age of the youngest of those deals.
- **The periods** can't overlap. One with no deals is drawn empty, and the run is refused if both have none to compare, even with `--deals`. The default ones are split between two days, so that the earlier has as near to half of the deals that are old enough as it can without having more. If that would leave it empty, it gets the first day's deals, unless those are all of them.
- **Guessed stages** draw on every row up to the last day that isn't ignored, whatever `--age` says. Where the majorities leave a choice, or go in a circle, the next stage is the one with the smallest share of its deals coming straight from stages still to be placed. A tie goes to the one where more deals began, and then by name. Closing words don't count toward the 100, and a log with more is refused for that, even if no deal fits the dates and the age.
- **Groups.** `--by` can name any column, even one of the four. A blank cell keeps the value before it in time, even one from a Won or Lost row. A deal is in `(none)` until it has a value, and a cell that says `(none)`, in any case, puts it back there under that spelling. A stage's groups are those with a deal in its bar in either period. They go by the later period's lost amount, largest first, and then by the code points of their names in lower case. Each one's expected loss uses the whole log's chance and is rounded by itself, so they needn't add up to the stage's.

### The output
- **Saving.** `-o` also refuses a file that has the log's bytes, and one that's there but can't be read, since it may be a log. A header is known in any way that a log may write it, whatever is below it. Any other file is replaced.
- **The list** goes by opening day and then by id, and its lines end in LF. A deal's `outcome` may also be `too young` or `outside`, with no `stage` or `amount`. One that's `outside` has no `period`. If it opened after the last day, it has no `now` or `since` either, and if it never opened, it comes last with no opening day. A row is a move only if it puts the deal in another place, so going from one word for a loss or a win to another isn't one. Ids and names lose their padding. `--by` adds the deal's `group` at its `stage`.
- **Ribbons** run unbroken from where a jump left to where it landed. Only the part beside a bar is divided into the deals that skipped that stage and those that came back to it. Every label and tooltip that says "skipped" gives the table's figure.
- **The panel of `--by`** has the first eight groups, and one row for the rest, even if that's "1 other". That row's conversion and expected loss come from its own totals. If there's no arrow, a footnote points to `--table` in its place.
- **Right-to-left names.** In the picture, the earlier stage is at the left of "→" in any alphabet. Invisible left-to-right marks keep it there, in just the texts and tooltips that have such a name. The table and the list have none.
- **Long names.** In the picture, a word of a stage's name that's too long for a line is broken, after a slash or a hyphen if it has one there. A stage's name is cut short after 37 columns, and a group's after 45. Capitals and other wide letters are broken or cut sooner, and so is a headline. The widths are a rougher guess for alphabets other than Latin, Greek, Cyrillic and Hebrew.
