// Which names close a deal, and what may follow a win in --stages.
import shlex
import unicode
import server/scenarios { run_command }
import ../main { after_win_refusal, expect_table, guess_note, twenty_days, with_tool, worked_log }
import ../model

// Puts each of the extras that isn't a letter somewhere in the word, and quotes it as a cell.
fn decorated(word: Str, extras: [(u8, Char)]) -> Text {
  var chars = word.char_list()
  for (position, extra) in extras {
    // An accent would join the letter before it, and a command line can't hold a zero byte.
    if unicode.category(extra).label[0] is 'L' | 'M' or extra == '\0' { continue }
    chars.insert(Int(position) % (chars.size + 1), extra)
  }

  "\"{chars.map(char => "{char}").join("").replace(`"`, `""`)}\""
}

test "a closing word is known by its letters, and other names aren't" with scenarios {
  log = """
    deal,date,stage,amount
    acme,2026-01-05,Demo 1,1000
    acme,2026-01-07,Demo 2,
    acme,2026-01-09,7. Closed/Won,
    bolt,2026-02-02,Demo 1,3000
    bolt,2026-02-04,Demo 2,
    bolt,2026-02-08,Closed - Lost,0
    core,2026-02-03,Demo 1,600
    core,2026-02-05,CLOSED (lost),
    dune,2026-02-03,Demo 1,800
    dune,2026-02-05,Demo 2,
    dune,2026-02-06,Lost contact,
    """
  figures = """
    Most expected revenue was lost at Demo 2 → Lost contact.
    Each deal is shown as it stood 20 days after it was opened. The log runs to 31 Mar 2026.

    Jan 2026: 1 deal
    Stage         In  Late  Jumped  Fell back  Advanced  Lost  Waiting  Skipped  Conversion
    Demo 1         1     0       0          0         1     0        0        0        100%
    Demo 2         1     0       0          0         1     0        0        0        100%
    Lost contact   0     0       0          0         0     0        0        1           –
    Won            1     0       1          0

    Feb 2026: 3 deals
    Stage         In  Late  Jumped  Fell back  Advanced  Lost  Waiting  Skipped  Conversion
    Demo 1         3     0       0          0         2     1        0        0         67%
    Demo 2         2     0       0          0         1     1        0        0         50%
    Lost contact   1     0       0          0         0     0        1        0           –
    Won            0     0       0          0

    Expected revenue lost
    Step                   Chance of winning  Jan 2026  Feb 2026
    Demo 1 → Demo 2                    50.0%        $0      $300
    Demo 2 → Lost contact              66.7%        $0    $2,000
    Lost contact → Won                     –         –         –
    """
  expect_table(twenty_days, log, figures, [guess_note])
}

test "punctuation, spaces and digits in a closing word change no figure" (
  extras: List<(u8, Char)>,
  is_long: Bool,
  is_named: Bool,
) with scenarios {
  won = decorated(if is_long { "CLOSEDwon" } else { "Won" }, extras)
  lost = decorated(if is_long { "closedLOST" } else { "Lost" }, extras)
  theirs = worked_log.replace(",Won,", ",{won},").replace(",Lost,", ",{lost},")
  stages = if is_named { "Lead,Demo,Proposal,{won},{lost}" } else { "" }
  plain = if is_named { "--stages Lead,Demo,Proposal" } else { "" }
  with_tool(() => {
    usual = run_command("log.csv {plain} --as-of 2026-03-20 --table")
    expect usual.exit_code == 0
    expect run_command(
      "- {shlex.join(["--stages", stages])} --as-of 2026-03-20 --table",
      input: theirs,
    ) == usual
  })
}

test "a stage after Won is refused, unless it's a win too" with scenarios {
  log = """
    deal,date,stage,amount
    acme,2026-02-01,Lead,100
    acme,2026-02-03,Won,
    acme,2026-02-05,Onboarding,
    """
  with_tool(() => {
    expect run_command("- --stages Lead,Won,Onboarding {twenty_days} --table", input: log)
      == after_win_refusal("Onboarding")
  })

  figures = """
    No stage lost a deal in Feb 2026.
    Each deal is shown as it stood 20 days after it was opened. The log runs to 31 Mar 2026.

    Jan 2026: 0 deals
    Stage  In  Late  Jumped  Fell back  Advanced  Lost  Waiting  Skipped  Conversion
    Lead    0     0       0          0         0     0        0        0           –
    Won     0     0       0          0

    Feb 2026: 1 deal
    Stage  In  Late  Jumped  Fell back  Advanced  Lost  Waiting  Skipped  Conversion
    Lead    1     0       0          0         1     0        0        0        100%
    Won     1     0       0          0

    Expected revenue lost
    Step        Chance of winning  Jan 2026  Feb 2026
    Lead → Won             100.0%        $0        $0
    """
  expect_table("--stages Lead,Won,Onboarding,Lost --won Onboarding {twenty_days}", log, figures)
}

test "a deal that follows the listed stages keeps its win" (picks: List<model.Small>)
    with scenarios {
  // The first three are open stages, and the next two are wins.
  words: List<Text> = ["Lead", "Demo", "Onboarding", "Closed - Won", "Signed", "Lost"]
  listed = Set.of(picks).keys()
  path = listed.filter(pick => pick < 5)
  rows = path.map(pick => "a,2026-01-05,{words[pick]},\n").join("")
  win = path.find_where(pick => pick >= 3)
  stages = listed.map(pick => words[pick]).join(",")
  with_tool(() => {
    result = run_command(
      "- --stages '{stages}' --won Signed --table",
      input: "deal,date,stage,amount\n{rows}b,2026-01-05,Lost,\n",
    )

    if win is some(at) and path[at..].first_where(pick => pick < 3) is some(stray) {
      expect result == after_win_refusal(words[stray])
    } else {
      wins = result.stdout.lines().last_where(line => line.starts_with("Won ")) else ""
      expect wins.words().get(1) == if win is none { "0" } else { "1" }
    }
  })
}
