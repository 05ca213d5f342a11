// Passing over rows with --ignore.
import server/scenarios { CommandResult, run_command }
import ../main {
  expect_table, future_refusal, guess_note, log_with_stages, refusal, ten_days, too_many_refusal,
  twenty_days, two_months, with_tool,
}
import ../model

const parked_log = """
  deal,date,stage,amount
  acme,2026-01-05,Lead,1000
  acme,2026-01-07,On Hold,
  acme,2026-01-10,Demo,
  acme,2026-01-15,Won,
  bolt,2026-01-06,Lead,2000
  bolt,2026-01-09,Demo,
  bolt,2026-01-12,On Hold,
  core,2026-02-02,Lead,3000
  core,2026-02-04,Demo,
  core,2026-02-06,On Hold,50
  core,2026-02-12,Lost,
  dune,2026-02-03,Lead,400
  dune,2026-02-05,Lost,
  """

const on_hold = "--stages Lead,Demo --ignore 'On Hold'"

// Leaves out the count of ignored rows, and the line that has the height of a picture.
fn without_count(output: Str) -> List<Text> {
  output.lines()
    .filter(line => not line.starts_with("<svg") and not line.contains("Passed over by --ignore"))
    .map(line => "{line}")
}

// A park is for the deal of one of the log's rows, at any time, and anywhere in the file.
data Park { row: model.Row, deal_of: u8, position: u8 }

test "a parked deal stays where it was, and keeps its amount" with scenarios {
  figures = """
    Most expected revenue was lost at Demo → Won.
    Each deal is shown as it stood 20 days after it was opened. The log runs to 31 Mar 2026.

    Jan 2026: 2 deals
    Stage  In  Late  Jumped  Fell back  Advanced  Lost  Waiting  Skipped  Conversion
    Lead    2     0       0          0         2     0        0        0        100%
    Demo    2     0       0          0         1     0        1        0        100%
    Won     1     0       0          0

    Feb 2026: 2 deals
    Stage  In  Late  Jumped  Fell back  Advanced  Lost  Waiting  Skipped  Conversion
    Lead    2     0       0          0         1     1        0        0         50%
    Demo    1     0       0          0         0     1        0        0          0%
    Won     0     0       0          0

    Expected revenue lost
    Step         Chance of winning  Jan 2026  Feb 2026
    Lead → Demo              37.5%        $0      $150
    Demo → Won               50.0%        $0    $1,500
    """
  note = "Passed over by --ignore: 3 rows."
  expect_table("{on_hold} {twenty_days}", parked_log, figures, [note])
}

test "an ignored name isn't guessed and opens no deal, but can end the log" with scenarios {
  log = """
    deal,date,stage,amount
    acme,2026-01-05,Lead,1000
    acme,2026-01-07,ON HOLD,
    acme,2026-01-10,Demo,
    acme,2026-01-15,Won,
    bolt,2026-01-20,Nurture,
    bolt,2026-02-02,Lead,2000
    bolt,2026-02-09,Demo,
    bolt,2026-02-22,Lost,
    core,2026-02-03,Lead,3000
    core,2026-02-05, nurture ,
    core,2026-03-20,On Hold,
    """
  figures = """
    Most expected revenue was lost at Demo → Won.
    Each deal is shown as it stood 20 days after it was opened. The log runs to 20 Mar 2026.

    Jan 2026: 1 deal
    Stage  In  Late  Jumped  Fell back  Advanced  Lost  Waiting  Skipped  Conversion
    Lead    1     0       0          0         1     0        0        0        100%
    Demo    1     0       0          0         1     0        0        0        100%
    Won     1     0       0          0

    Feb 2026: 2 deals
    Stage  In  Late  Jumped  Fell back  Advanced  Lost  Waiting  Skipped  Conversion
    Lead    2     0       0          0         1     0        1        0        100%
    Demo    1     0       0          0         0     1        0        0          0%
    Won     0     0       0          0

    Expected revenue lost
    Step         Chance of winning  Jan 2026  Feb 2026
    Lead → Demo              50.0%        $0        $0
    Demo → Won               50.0%        $0    $1,000
    """
  options = "--ignore ' on hold ' --ignore Nurture {two_months}"
  expect_table(options, log, figures, [guess_note, "Passed over by --ignore: 4 rows."])
}

test "in the list, an ignored row is no move, and gives no amount or group" with scenarios {
  log = """
    deal,date,stage,amount,owner
    acme,2026-01-05,Lead,1000,Sam
    acme,2026-01-07,On Hold,9000,Pool
    acme,2026-01-10,Demo,,
    acme,2026-01-15,Won,,
    bolt,2026-01-06,Lead,2000,Sam
    bolt,2026-01-09,Demo,,Ann
    bolt,2026-01-12,On Hold,,Pool
    bolt,2026-01-18,Demo,,
    core,2026-01-28,On Hold,700,Pool
    core,2026-02-04,Lead,,
    core,2026-02-12,Lost,,
    dune,2026-02-03,Lead,400,Bob
    dune,2026-02-05,On Hold,0,Pool
    """
  list = """
    deal,opened,period,outcome,stage,amount,now,since,group
    acme,2026-01-05,earlier,won,Demo,1000.00,Won,2026-01-15,Sam
    bolt,2026-01-06,earlier,waiting,Demo,2000.00,Demo,2026-01-09,Ann
    dune,2026-02-03,later,waiting,Lead,400.00,Lead,2026-02-03,Bob
    core,2026-02-04,later,lost,Lead,,Lost,2026-02-12,(none)
    """
  command = "- {on_hold} {twenty_days} --deals --by owner"
  with_tool(() => {
    expect run_command(command, input: log) == CommandResult { stdout: "{list}\n" }
  })
}

test "ignored rows are counted up to the last day, if there are any" with scenarios {
  log = """
    deal,date,stage,amount
    acme,2026-01-05,Lead,1000
    acme,2026-01-10,Demo,
    acme,2026-01-15,Won,
    bolt,2026-02-02,Lead,2000
    bolt,2026-02-04,Lost,
    core,2026-02-03,Lead,3000
    core,2026-03-31,On Hold,
    core,2026-04-01,On Hold,
    """
  figures = """
    Most expected revenue was lost at Lead → Demo.
    Each deal is shown as it stood 20 days after it was opened. The log runs to 31 Mar 2026.

    Jan 2026: 1 deal
    Stage  In  Late  Jumped  Fell back  Advanced  Lost  Waiting  Skipped  Conversion
    Lead    1     0       0          0         1     0        0        0        100%
    Demo    1     0       0          0         1     0        0        0        100%
    Won     1     0       0          0

    Feb 2026: 2 deals
    Stage  In  Late  Jumped  Fell back  Advanced  Lost  Waiting  Skipped  Conversion
    Lead    2     0       0          0         0     1        1        0          0%
    Demo    0     0       0          0         0     0        0        0           –
    Won     0     0       0          0

    Expected revenue lost
    Step         Chance of winning  Jan 2026  Feb 2026
    Lead → Demo              50.0%        $0    $1,000
    Demo → Won              100.0%        $0        $0
    """
  if each(true, false) {
    note = "Passed over by --ignore: 1 row."
    expect_table("{on_hold} --ignore Nurture {twenty_days}", log, figures, [note])
  } else {
    options = "{on_hold} {two_months} --as-of 2026-03-30"
    expect_table(options, log, figures.replace("31 Mar", "30 Mar"))
  }
}

test "a name that can't be ignored is refused by name" with scenarios {
  (options, name, reason) = each(
    ("--stages 'Lead,On Hold,Demo'", "On Hold", "is in --stages"),
    (on_hold, "Closed Lost", "means a win or a loss"),
    ("--won Signed", "signed", "means a win or a loss"),
    ("--lost Gone", "Gone", "means a win or a loss"),
    ("", "", "is blank"),
    ("", " ", "is blank"),
  )
  command = "- {options} {twenty_days} --table --ignore '{name}'"
  with_tool(() => {
    expect run_command(command, input: parked_log)
      == refusal(2, "--ignore can't take \"{name}\", which {reason}")
  })
}

test "an ignored row that can't be read stops the run" with scenarios {
  command = "- {on_hold} {twenty_days} --table"
  with_tool(() => {
    expect run_command(command, input: parked_log.replace("2026-01-12", "2026-02-30"))
      == refusal(1, `line 8: the date "2026-02-30" isn't like 2026-03-31 or 2026-03-31 14:05`)
    expect run_command("- {on_hold}", input: parked_log.replace("2026-01-12", "2062-01-12"))
      == future_refusal(8, "2062-01-12")
  })
}

test "a deal with only ignored rows has its own footnote, and is listed last" with scenarios {
  log = """
    deal,date,stage,amount,owner
    idle,2026-01-02,Nurture,700,Ann
    old,2025-12-20,Lead,100,Ann
    acme,2026-01-05,Lead,1000,Ann
    acme,2026-01-07,Nurture,,Ann
    bolt,2026-02-02,Lead,2000,Bob
    bolt,2026-02-04,Lost,,Bob
    core,2026-02-03,Lost,50,Bob
    """
  figures = """
    Too few wins or amounts to put a value on the losses.
    Each deal is shown as it stood 10 days after it was opened. The log runs to 31 Mar 2026.

    Jan 2026: 1 deal
    Stage  In  Late  Jumped  Fell back  Advanced  Lost  Waiting  Skipped  Conversion
    Lead    1     0       0          0         0     0        1        0           –
    Won     0     0       0          0

    Feb 2026: 2 deals, 1 lost with no stage
    Stage  In  Late  Jumped  Fell back  Advanced  Lost  Waiting  Skipped  Conversion
    Lead    1     0       0          0         0     1        0        0          0%
    Won     0     0       0          0

    Expected revenue lost
    Step        Chance of winning  Jan 2026  Feb 2026
    Lead → Won               0.0%        $0        $0
    """
  expect_table("{ten_days} --ignore Nurture", log, figures, [
    "Not shown: 1 deal opened at other times.",
    "Not shown: 1 deal with only ignored rows.",
    guess_note,
    "Passed over by --ignore: 2 rows.",
  ])

  list = """
    deal,opened,period,outcome,stage,amount,now,since,group
    old,2025-12-20,,outside,,,Lead,2025-12-20,
    acme,2026-01-05,earlier,waiting,Lead,1000.00,Lead,2026-01-05,Ann
    bolt,2026-02-02,later,lost,Lead,2000.00,Lost,2026-02-04,Bob
    core,2026-02-03,later,lost,,50.00,Lost,2026-02-03,
    idle,,,outside,,,,,
    """
  with_tool(() => {
    expect run_command("- {ten_days} --ignore Nurture --deals --by owner", input: log)
      == CommandResult { stdout: "{list}\n" }
  })
}

test "a log with only ignored rows has no deal that fits" with scenarios {
  log = "deal,date,stage,amount\na,2026-01-05,\"Later, maybe\","
  command = "- --ignore 'Later, maybe' {each("", "--as-of 2026-03-31")} {each("", "--deals")}"
  with_tool(() => {
    expect run_command(command, input: log)
      == refusal(2, "no deal in the log fits those dates and that age")
  })
}

test "an ignored name doesn't count toward the 100" with scenarios {
  with_tool(() => {
    expect run_command("- --ignore S7 --table", input: log_with_stages(101)).exit_code == 0
    expect run_command("- --ignore S7", input: log_with_stages(102)) == too_many_refusal(101)
  })
}

test "parking deals changes only the last footnote" (
  given: List<model.Row>,
  parks: List<Park>,
  is_named: Bool,
) with scenarios {
  // This row fixes the last day, which a park could otherwise move.
  rows = given + [model.Row { deal: 0, day: 5, is_evening: false, place: 0, dollars: 1, owner: 0 }]
  log = model.log_of(rows)
  var lines: List<Text> = log.lines().map(line => "{line}")
  for park in parks {
    parked = model.Row { ..park.row, deal: rows[Int(park.deal_of) % rows.size].deal, place: 0 }
    line = model.log_of([parked]).lines()[1].replace(",A,", ",On Hold,")
    lines.insert(1 + Int(park.position) % lines.size, line)
  }

  stages = if is_named { "--stages A,B,C,D" } else { "" }
  command = "- --by owner {stages} {each("", "--table", "--deals")}"
  with_tool(() => {
    plain = run_command(command, input: log)
    ignoring = run_command("{command} --ignore 'on hold'", input: lines.join("\n"))
    expect (plain.exit_code, ignoring.exit_code) == (0, 0)
    expect without_count(ignoring.stdout) == without_count(plain.stdout)
  })
}
