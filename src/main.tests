// Runs the real main on a simulated machine. The tests of each subject are in command/, and share
// what's public here.
import server/scenarios { CommandResult, read_file, run_command, write_file }

pub const worked_log = """
  deal,date,stage,amount
  steady,2026-01-05,Lead,1000
  steady,2026-01-12,Demo,
  steady,2026-01-20,Proposal,
  steady,2026-01-30,Won,
  slow,2026-01-06,Lead,4000
  slow,2026-01-16,Demo,
  slow,2026-03-20,Lost,
  cold,2026-01-20,Lead,500
  cold,2026-01-25,Lost,
  referral,2026-02-02,Demo,9000
  referral,2026-02-09,Proposal,
  referral,2026-02-12,Demo,
  referral,2026-02-20,Lost,0
  eager,2026-02-03,Lead,2000
  eager,2026-02-05,Proposal,
  eager,2026-02-15,Won,
  revived,2026-02-10,Lead,3000
  revived,2026-02-11,Lost,
  revived,2026-02-25,Lead,
  recent,2026-02-27,Lead,700
  march,2026-03-02,Lead,
  """

pub const worked_terms =
  "--stages Lead,Demo,Proposal --earlier 2026-01 --later 2026-02 --age 30 --as-of 2026-03-20"

pub const two_months = "--earlier 2026-01 --later 2026-02 --age 20"
pub const twenty_days = "{two_months} --as-of 2026-03-31"
pub const ten_days = "--earlier 2026-01 --later 2026-02 --age 10 --as-of 2026-03-31"

const usual_footnotes = """
  Conversion is advanced ÷ (advanced + lost), so deals that are waiting don't count against it.
  A deal counts once at each stage it has been in. One that slips back waits, or is lost, at the furthest stage it reached.
  Expected revenue lost is the lost deals' amounts × the chance of winning from that stage, which comes from the whole log.
  """

pub const guess_note =
  "The stages and their order were worked out from the log. To set them, use --stages."

// The machine has the worked log in log.csv.
pub fn with_tool(scene: fn()) {
  scenarios.run(main, autostart: false, files: [("log.csv", worked_log)], () => {
    set_clock(time.Date { year: 2026, month: 12, day: 30 }.start_of_day())
    scene()
  })
}

pub fn set_clock(now: Moment) {
  scenarios.move_clock(now - Moment.from_ms(scenarios.checkpoint().at))
}

// `figures` is all that's above the footnotes, and `notes` come after the usual ones.
fn table_of(figures: Str, notes: [Str] = []) -> Text {
  "{figures}\n\n{usual_footnotes}\n{notes.map(note => "{note}\n").join("")}"
}

pub fn expect_table(options: Str, log: Str, figures: Str, notes: [Str] = []) {
  with_tool(() => {
    expect run_command("- {options} --table", input: log)
      == CommandResult { stdout: table_of(figures, notes) }
  })
}

pub fn refusal(exit_code: Int, message: Str) -> CommandResult {
  CommandResult { exit_code, stderr: "funnel: {message}\n" }
}

pub fn after_win_refusal(name: Str) -> CommandResult {
  refusal(2, "--stages lists \"{name}\" after a win. If a deal there is won, name it with --won")
}

pub fn future_refusal(line: Int, date: Str) -> CommandResult {
  advice = "Correct it, or give the log's last day with --as-of"
  refusal(1, "line {line}: the date \"{date}\" is later than tomorrow, in UTC. {advice}")
}

pub fn too_many_refusal(count: Int) -> CommandResult {
  advice = "Check its stage column, or name them with --stages"
  refusal(1, "the log has {count} open stages, and at most 100 can be guessed. {advice}")
}

// A log with one deal in each of this many stages.
pub fn log_with_stages(count: Int) -> Text {
  rows = List.filled_by(count, at => "d{at + 1},2026-02-02,S{at + 1},\n")
  "deal,date,stage,amount\n{rows.join("")}"
}

const example_log: Str = embed "../examples/deals.csv"

test "README.md's example, which gives no periods, age or stages" with scenarios {
  figures = """
    Most expected revenue was lost at Demo → Won.
    Each deal is shown as it stood 20 days after it was opened. The log runs to 10 Mar 2026.

    5 Jan 2026 – 1 Feb 2026: 2 deals
    Stage  In  Late  Jumped  Fell back  Advanced  Lost  Waiting  Skipped  Conversion
    Lead    2     0       0          0         1     1        0        0         50%
    Demo    1     0       0          0         1     0        0        0        100%
    Won     1     0       0          0

    2 Feb 2026 – 1 Mar 2026: 2 deals
    Too young to compare: 1 more opened after 18 Feb 2026, 1 still open
    Stage  In  Late  Jumped  Fell back  Advanced  Lost  Waiting  Skipped  Conversion
    Lead    2     0       0          0         2     0        0        0        100%
    Demo    2     0       0          0         1     1        0        0         50%
    Won     1     0       0          0

    Expected revenue lost
    Step         Chance of winning  5 Jan 2026 – 1 Feb 2026  2 Feb 2026 – 1 Mar 2026
    Lead → Demo              53.3%                   $1,067                       $0
    Demo → Won               66.7%                       $0                   $2,667
    """
  expect_table("", example_log, figures, [guess_note])
}

test "a log that was worked through by hand" with scenarios {
  figures = """
    Most expected revenue was lost at Proposal → Won.
    Each deal is shown as it stood 30 days after it was opened. The log runs to 20 Mar 2026.

    Jan 2026: 3 deals
    Stage     In  Late  Jumped  Fell back  Advanced  Lost  Waiting  Skipped  Conversion
    Lead       3     0       0          0         2     1        0        0         67%
    Demo       2     0       0          0         1     0        1        0        100%
    Proposal   1     0       0          0         1     0        0        0        100%
    Won        1     0       0          0

    Feb 2026: 3 deals, 1 slipped back, 1 reopened
    Too young to compare: 1 more opened after 18 Feb 2026, 1 still open
    Stage     In  Late  Jumped  Fell back  Advanced  Lost  Waiting  Skipped  Conversion
    Lead       2     0       0          0         1     0        1        0        100%
    Demo       1     1       0          0         1     0        0        1        100%
    Proposal   2     0       1          0         1     1        0        0         50%
    Won        1     0       0          0

    Expected revenue lost
    Step             Chance of winning  Jan 2026  Feb 2026
    Lead → Demo                  38.9%      $194        $0
    Demo → Proposal              44.4%        $0        $0
    Proposal → Won               66.7%        $0    $6,000
    """
  expected = table_of(figures, ["Not shown: 1 deal opened at other times."])
  with_tool(() => {
    expect run_command("log.csv {worked_terms} --table") == CommandResult { stdout: expected }
    expect run_command("- {worked_terms} --table -o out", input: worked_log) == CommandResult {}
    expect read_file("out") == expected
  })
}

test "a team's own words and currency give the same figures" with scenarios {
  theirs = worked_log
    .replace(",Won,", ",Signed,")
    .replace("20,Lost,", "20,No-fit,")
    .replace(",Lost,", ",Gone,")
  words = "--won Signed --lost No-fit --lost Gone --currency €"
  form = each("", "--table")
  with_tool(() => {
    usual = run_command("log.csv {worked_terms} {form}").stdout
    expect usual.contains("$6,000")
    expect run_command("- {worked_terms} {words} {form}", input: theirs)
      == CommandResult { stdout: usual.replace("$", "€") }
  })
}

test "each kind of trouble has its exit code, and leaves the files alone" with scenarios {
  with_tool(() => {
    write_file("out", "old")
    expect run_command("- {worked_terms} -o out", input: "{worked_log}\n,2026-01-01,Lead,")
      == refusal(1, "line 23: the deal is blank")
    expect run_command("- -o out", input: "{worked_log}\na,2062-01-01,Lead,")
      == future_refusal(23, "2062-01-01")
    expect run_command("- -o out", input: log_with_stages(101)) == too_many_refusal(101)
    expect run_command("log.csv --stages Lead,Won,Demo -o out") == after_win_refusal("Demo")
    expect run_command("- {worked_terms}", input: [0xff]) == refusal(1, "the log isn't UTF-8")
    expect run_command("x {worked_terms}") == refusal(2, `"x": no such file or folder`)
    expect run_command("log.csv {worked_terms} --won lost")
      == refusal(2, `"lost" is given two places in the funnel`)
    expect run_command("log.csv --stages Lead,,Demo") == refusal(2, "a stage's name is blank")
    expect run_command("log.csv {worked_terms} -o ./log.csv")
      == refusal(2, "--out would overwrite the log")
    expect run_command("log.csv {worked_terms} --later 2026-Q1").stderr
      .contains("has to end before")
    expect run_command("log.csv --stages Lead --later 2026").stderr.contains("go together")
    expect run_command("log.csv {worked_terms} --as-of 2025-12-31")
      == refusal(2, "no deal in the log fits those dates and that age")
    expect run_command("log.csv {worked_terms} -o nowhere/out").exit_code == 3
    expect read_file("out") == "old" and read_file("log.csv") == worked_log
  })
}

test "an amount that may be 1500, or a missing folder, prints nothing but the reason"
    with scenarios {
  with_tool(() => {
    expect run_command("- --table", input: example_log.replace("2000", "1.500"))
      == refusal(1, `line 5: the amount "1.500" isn't a plain number like 1200 or 1200.50`)
    expect run_command("- -o missing/funnel.svg", input: example_log)
      == refusal(3, `"missing/funnel.svg": no such file or folder`)
  })
}
