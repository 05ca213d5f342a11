// The stages and their order, when --stages isn't given.
import server/scenarios { run_command }
import ../main {
  expect_table, guess_note, log_with_stages, ten_days, too_many_refusal, twenty_days, with_tool,
  worked_log, worked_terms,
}

// The rows of a deal that's opened on the first of January or February, and moves once a day.
fn rows_along(id: Int, path: Str) -> Text {
  var rows = ""
  for at, stage in path.words().list() {
    rows += "d{id},2026-0{1 + id % 2}-0{at + 1},{stage},{if at == 0 { "1000" } else { "" }}\n"
  }

  rows
}

test "the stages needn't be named" with scenarios {
  with_tool(() => {
    unnamed = worked_terms.replace("--stages Lead,Demo,Proposal", "")
    expect run_command("log.csv {unnamed} --table").stdout
      == run_command("log.csv {worked_terms} --table").stdout + "{guess_note}\n"
    expect run_command("log.csv {unnamed}").stdout.contains(guess_note)
  })
}

test "one deal that falls back doesn't overturn the order of the stages" with scenarios {
  var log = "deal,date,stage,amount\n"
  for id in 1..=6 { log += rows_along(id, "Lead Proposal Contract Won") }
  for id in 7..=10 { log += rows_along(id, "Lead Proposal Contract Lost") }
  for id in 11..=13 { log += rows_along(id, "Lead Pilot Proposal Contract Won") }

  log += rows_along(14, "Lead Proposal Contract Pilot")
  figures = """
    Most expected revenue was lost at Contract → Won.
    Each deal is shown as it stood 10 days after it was opened. The log runs to 31 Mar 2026.

    Jan 2026: 7 deals, 1 slipped back
    Stage     In  Late  Jumped  Fell back  Advanced  Lost  Waiting  Skipped  Conversion
    Lead       7     0       0          0         7     0        0        0        100%
    Pilot      2     0       0          1         2     0        0        5        100%
    Proposal   7     0       6          0         7     0        0        0        100%
    Contract   7     0       0          0         4     2        1        0         67%
    Won        4     0       0          0

    Feb 2026: 7 deals
    Stage     In  Late  Jumped  Fell back  Advanced  Lost  Waiting  Skipped  Conversion
    Lead       7     0       0          0         7     0        0        0        100%
    Pilot      2     0       0          0         2     0        0        5        100%
    Proposal   7     0       5          0         7     0        0        0        100%
    Contract   7     0       0          0         5     2        0        0         71%
    Won        5     0       0          0

    Expected revenue lost
    Step                 Chance of winning  Jan 2026  Feb 2026
    Lead → Pilot                     69.2%        $0        $0
    Pilot → Proposal                 69.2%        $0        $0
    Proposal → Contract              69.2%        $0        $0
    Contract → Won                   69.2%    $1,385    $1,385
    """
  expect_table(ten_days, log, figures, [guess_note])
}

test "if the majorities go in a circle, the deals' straight moves break it" with scenarios {
  log = """
    deal,date,stage,amount
    d1,2026-01-01,Audit,1000
    d1,2026-01-02,Lead,
    d2,2026-01-01,Quote,1000
    d2,2026-01-02,Audit,
    d2,2026-01-03,Won,
    d3,2026-02-01,Quote,1000
    d3,2026-02-02,Audit,
    d3,2026-02-03,Lost,
    d4,2026-01-01,Lead,1000
    d4,2026-01-02,Demo,
    d4,2026-01-03,Quote,
    d5,2026-02-01,Lead,1000
    d5,2026-02-02,Demo,
    d5,2026-02-03,Quote,
    d6,2026-02-01,Lead,1000
    d6,2026-02-02,Demo,
    d6,2026-02-03,Quote,
    """
  figures = """
    Most expected revenue was lost at Audit → Won.
    Each deal is shown as it stood 10 days after it was opened. The log runs to 31 Mar 2026.

    Jan 2026: 3 deals, 1 slipped back
    Stage  In  Late  Jumped  Fell back  Advanced  Lost  Waiting  Skipped  Conversion
    Lead    2     0       0          1         2     0        0        0        100%
    Demo    1     0       0          0         1     0        0        0        100%
    Quote   2     1       0          0         1     0        1        0        100%
    Audit   2     1       0          0         1     0        1        0        100%
    Won     1     0       0          0

    Feb 2026: 3 deals
    Stage  In  Late  Jumped  Fell back  Advanced  Lost  Waiting  Skipped  Conversion
    Lead    2     0       0          0         2     0        0        0        100%
    Demo    2     0       0          0         2     0        0        0        100%
    Quote   3     1       0          0         1     0        2        0        100%
    Audit   1     0       0          0         0     1        0        0          0%
    Won     0     0       0          0

    Expected revenue lost
    Step           Chance of winning  Jan 2026  Feb 2026
    Lead → Demo                50.0%        $0        $0
    Demo → Quote               50.0%        $0        $0
    Quote → Audit              50.0%        $0        $0
    Audit → Won                50.0%        $0      $500
    """
  expect_table(ten_days, log, figures, [guess_note])
}

test "a stage that came into use after the last day isn't guessed" with scenarios {
  newer = "{worked_log}\nnew,2026-06-01,Proposal,\nnew,2026-06-02,Legal,"
  with_tool(() => {
    before = run_command("- --as-of 2026-03-20 --table", input: worked_log).stdout
    after = run_command("- --as-of 2026-03-20 --table", input: newer).stdout
    expect after.starts_with("Most expected revenue was lost at Proposal → Won.")
    expect after.replace("Not shown: 1 deal opened at other times.\n", "") == before
  })
}

test "more than 100 stages aren't guessed, but can be named" with scenarios {
  log = log_with_stages(101)
  names = List.filled_by(101, at => "S{at + 1}").join(",")
  with_tool(() => {
    expect run_command("- {twenty_days} --table", input: log) == too_many_refusal(101)
    expect run_command("- --age 9999", input: log) == too_many_refusal(101)
    expect run_command("- --stages {names} --table", input: log).stdout.contains("S101 → Won")
  })
}

test "closing words, other spellings and later rows don't count toward the 100" with scenarios {
  log = log_with_stages(100) + """
    d1,2026-02-03,Closed - Won,
    d2,2026-02-03,Gone,
    d3,2026-02-03, s1 ,
    d4,2026-02-04,Legal,
    e1,2026-02-05,Trial,
    """
  with_tool(() => {
    command = "- --lost Gone --table"
    accepted = run_command("{command} --as-of 2026-02-03", input: log)
    expect accepted.exit_code == 0
    expect accepted.stdout.lines().count(line => line.starts_with("S") and line.contains("→"))
      == 100
    expect run_command("{command} --as-of 2026-02-04", input: log) == too_many_refusal(101)
    expect run_command(command, input: log) == too_many_refusal(102)
  })
}
