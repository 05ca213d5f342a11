// Rows after the last day, and rows after tomorrow.
import server/scenarios { run_command }
import ../main { expect_table, future_refusal, set_clock, twenty_days, two_months, with_tool }
import ../model

// Deals that were opened later are counted in a footnote, so that none goes missing.
fn without_footnote(output: Str) -> Text {
  output.lines().filter(line => not line.starts_with("Not shown: ")).join("\n")
}

test "rows after the last day might as well not be there" (
  given: List<model.Row>,
  last_day: model.Small,
  is_named: Bool,
) with scenarios {
  rows = given.sorted_by(row => row.hour())
  known = rows.filter(row => row.day <= last_day)
  command =
    "- --table --as-of 1970-01-0{last_day + 1} {if is_named { "--stages A,B,C,D" } else { "" }}"
  with_tool(() => {
    whole = run_command(command, input: model.log_of(rows)).stdout
    expect whole.is_empty() == known.is_empty()
    expect without_footnote(whole)
      == run_command(command, input: model.log_of(known)).stdout.trim_end()
  })
}

test "a mistyped year is refused, unless the last day is given" with scenarios {
  log = """
    deal,date,stage,amount
    acme,2026-01-05,Lead,1000
    acme,2026-01-09,Won,
    bolt,2026-02-02,Lead,2000
    bolt,2062-02-04,Lost,
    core,2026-02-03,Lead,600
    core,2026-02-05,Lost,
    """
  with_tool(() => {
    expect run_command("- --stages Lead {two_months} --table", input: log)
      == future_refusal(5, "2062-02-04")
  })

  figures = """
    Most expected revenue was lost at Lead → Won.
    Each deal is shown as it stood 20 days after it was opened. The log runs to 31 Mar 2026.

    Jan 2026: 1 deal
    Stage  In  Late  Jumped  Fell back  Advanced  Lost  Waiting  Skipped  Conversion
    Lead    1     0       0          0         1     0        0        0        100%
    Won     1     0       0          0

    Feb 2026: 2 deals
    Stage  In  Late  Jumped  Fell back  Advanced  Lost  Waiting  Skipped  Conversion
    Lead    2     0       0          0         0     1        1        0          0%
    Won     0     0       0          0

    Expected revenue lost
    Step        Chance of winning  Jan 2026  Feb 2026
    Lead → Won              50.0%        $0      $300
    """
  expect_table("--stages Lead {twenty_days}", log, figures)
}

test "today's date only refuses the first row after tomorrow, and not with --as-of" (
  rows: List<model.Row>,
  today: model.Small,
  is_evening: Bool,
) with scenarios {
  log = model.log_of(rows)
  with_tool(() => {
    long_after = run_command("- --table", input: log)
    dated = run_command("- --table --as-of 1970-01-06", input: log)

    set_clock(Moment.from_seconds(86_400 * today + if is_evening { 86_390 } else { 1 }))
    expect run_command("- --table --as-of 1970-01-06", input: log) == dated
    expected = if rows.find_where(row => row.day > today + 1) is some(at) {
      future_refusal(at + 2, log.lines()[at + 1].split(',').list()[1])
    } else {
      long_after
    }

    expect run_command("- --table", input: log) == expected
  })
}
