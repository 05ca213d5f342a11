// These tests run the real main on a simulated machine.
import tasks
import server/scenarios { CommandResult, read_file, read_file_bytes, run_command, write_file }
import ./helpers { Letter, Letters, Style, note_of }
import ./model

pub const worked_log = """
  deal,date,stage,amount
  steady,2026-01-05,Lead,1000
  steady,2026-01-12,Demo,
  steady,2026-01-20,Proposal,
  steady,2026-01-30,Won,
  slow,2026-01-06,Lead,4000
  slow,2026-01-16,Demo,
  slow,2026-03-20,Lost,
  cold,2026-01-20,Lead,500
  cold,2026-01-25,Lost,
  referral,2026-02-02,Demo,9000
  referral,2026-02-09,Proposal,
  referral,2026-02-12,Demo,
  referral,2026-02-20,Lost,0
  eager,2026-02-03,Lead,2000
  eager,2026-02-05,Proposal,
  eager,2026-02-15,Won,
  revived,2026-02-10,Lead,3000
  revived,2026-02-11,Lost,
  revived,2026-02-25,Lead,
  recent,2026-02-27,Lead,700
  march,2026-03-02,Lead,
  """

pub const worked_terms =
  "--stages Lead,Demo,Proposal --earlier 2026-01 --later 2026-02 --age 30 --as-of 2026-03-20"

pub const two_months = "--earlier 2026-01 --later 2026-02 --age 20"
pub const twenty_days = "{two_months} --as-of 2026-03-31"
pub const ten_days = "--earlier 2026-01 --later 2026-02 --age 10 --as-of 2026-03-31"

const usual_footnotes = """
  Conversion is advanced ÷ (advanced + lost), so deals that are waiting don't count against it.
  A deal counts once at each stage it has been in. One that slips back waits, or is lost, at the furthest stage it reached.
  Expected revenue lost is the lost deals' amounts × the chance of winning from that stage, which comes from the whole log.
  """

pub const guess_note =
  "The stages and their order were worked out from the log. To set them, use --stages."

// The machine has the worked log in log.csv.
pub fn with_tool(scene: fn()) {
  scenarios.run(main, autostart: false, files: [("log.csv", worked_log)], () => {
    set_clock(time.Date { year: 2026, month: 12, day: 30 }.start_of_day())
    scene()
  })
}

pub fn set_clock(now: Moment) {
  scenarios.move_clock(now - Moment.from_ms(scenarios.checkpoint().at))
}

// `figures` is all that's above the footnotes, and `notes` come after the usual ones.
fn table_of(figures: Str, notes: [Str] = []) -> Text {
  "{figures}\n\n{usual_footnotes}\n{notes.map(note => "{note}\n").join("")}"
}

pub fn expect_table(options: Str, log: Str, figures: Str, notes: [Str] = []) {
  with_tool(() => {
    expect run_command("- {options} --table", input: log)
      == CommandResult { stdout: table_of(figures, notes) }
  })
}

pub fn refusal(exit_code: Int, message: Str) -> CommandResult {
  CommandResult { exit_code, stderr: "funnel: {message}\n" }
}

pub fn after_win_refusal(name: Str) -> CommandResult {
  refusal(2, "--stages lists \"{name}\" after a win. If a deal there is won, name it with --won")
}

pub fn future_refusal(line: Int, date: Str) -> CommandResult {
  advice = "Correct it, or give the log's last day with --as-of"
  refusal(1, "line {line}: the date \"{date}\" is later than tomorrow, in UTC. {advice}")
}

pub fn too_many_refusal(count: Int) -> CommandResult {
  advice = "Check its stage column, or name them with --stages"
  refusal(1, "the log has {count} open stages, and at most 100 can be guessed. {advice}")
}

// A log with one deal in each of this many stages.
pub fn log_with_stages(count: Int) -> Text {
  rows = List.filled_by(count, at => "d{at + 1},2026-02-02,S{at + 1},\n")
  "deal,date,stage,amount\n{rows.join("")}"
}

test "a log that was worked through by hand" with scenarios {
  figures = """
    Most expected revenue was lost at Proposal → Won.
    Each deal is shown as it stood 30 days after it was opened. The log runs to 20 Mar 2026.

    Jan 2026: 3 deals
    Stage     In  Late  Jumped  Fell back  Advanced  Lost  Waiting  Skipped  Conversion
    Lead       3     0       0          0         2     1        0        0         67%
    Demo       2     0       0          0         1     0        1        0        100%
    Proposal   1     0       0          0         1     0        0        0        100%
    Won        1     0       0          0

    Feb 2026: 3 deals, 1 slipped back, 1 reopened
    Too young to compare: 1 more opened after 18 Feb 2026, 1 still open
    Stage     In  Late  Jumped  Fell back  Advanced  Lost  Waiting  Skipped  Conversion
    Lead       2     0       0          0         1     0        1        0        100%
    Demo       1     1       0          0         1     0        0        1        100%
    Proposal   2     0       1          0         1     1        0        0         50%
    Won        1     0       0          0

    Expected revenue lost
    Step             Chance of winning  Jan 2026  Feb 2026
    Lead → Demo                  38.9%      $194        $0
    Demo → Proposal              44.4%        $0        $0
    Proposal → Won               66.7%        $0    $6,000
    """
  expected = table_of(figures, ["Not shown: 1 deal opened at other times."])
  with_tool(() => {
    expect run_command("log.csv {worked_terms} --table") == CommandResult { stdout: expected }
    expect run_command("- {worked_terms} --table -o out", input: worked_log) == CommandResult {}
    expect read_file("out") == expected
  })
}

test "a team's own words and currency give the same figures" with scenarios {
  theirs = worked_log
    .replace(",Won,", ",Signed,")
    .replace("20,Lost,", "20,No-fit,")
    .replace(",Lost,", ",Gone,")
  words = "--won Signed --lost No-fit --lost Gone --currency €"
  form = each("", "--table")
  with_tool(() => {
    usual = run_command("log.csv {worked_terms} {form}").stdout
    expect usual.contains("$6,000")
    expect run_command("- {worked_terms} {words} {form}", input: theirs)
      == CommandResult { stdout: usual.replace("$", "€") }
  })
}

test "each kind of trouble has its exit code, and leaves the files alone" with scenarios {
  with_tool(() => {
    write_file("out", "old")
    expect run_command("- {worked_terms} -o out", input: "{worked_log}\n,2026-01-01,Lead,")
      == refusal(1, "line 23: the deal is blank")
    expect run_command("- -o out", input: "{worked_log}\na,2062-01-01,Lead,")
      == future_refusal(23, "2062-01-01")
    expect run_command("- -o out", input: log_with_stages(101)) == too_many_refusal(101)
    expect run_command("log.csv --stages Lead,Won,Demo -o out") == after_win_refusal("Demo")
    expect run_command("- {worked_terms}", input: [0xff]) == refusal(1, "the log isn't UTF-8")
    expect run_command("x {worked_terms}") == refusal(2, `"x": no such file or folder`)
    expect run_command("log.csv {worked_terms} --won lost")
      == refusal(2, `"lost" is given two places in the funnel`)
    expect run_command("log.csv --stages Lead,,Demo") == refusal(2, "a stage's name is blank")
    expect run_command("log.csv {worked_terms} -o ./log.csv")
      == refusal(2, "--out would overwrite the log")
    expect run_command("log.csv {worked_terms} --later 2026-Q1").stderr
      .contains("has to end before")
    expect run_command("log.csv --stages Lead --later 2026").stderr.contains("go together")
    expect run_command("log.csv {worked_terms} --as-of 2025-12-31")
      == refusal(2, "no deal in the log fits those dates and that age")
    expect run_command("log.csv {worked_terms} -o nowhere/out").exit_code == 3
    expect read_file("out") == "old" and read_file("log.csv") == worked_log
  })
}

test "a log that comes by standard input isn't overwritten" with scenarios {
  with_tool(() => {
    result = run_command("- -o log.csv", input: worked_log)
    expect read_file("log.csv") == worked_log
    expect result == refusal(2, "--out would overwrite the log")
  })
}

const parked_log = """
  deal,date,stage,amount
  acme,2026-01-05,Lead,1000
  acme,2026-01-07,On Hold,
  acme,2026-01-10,Demo,
  acme,2026-01-15,Won,
  bolt,2026-01-06,Lead,2000
  bolt,2026-01-09,Demo,
  bolt,2026-01-12,On Hold,
  core,2026-02-02,Lead,3000
  core,2026-02-04,Demo,
  core,2026-02-06,On Hold,50
  core,2026-02-12,Lost,
  dune,2026-02-03,Lead,400
  dune,2026-02-05,Lost,
  """

const on_hold = "--stages Lead,Demo --ignore 'On Hold'"

test "a parked deal stays where it was, and keeps its amount" with scenarios {
  figures = """
    Most expected revenue was lost at Demo → Won.
    Each deal is shown as it stood 20 days after it was opened. The log runs to 31 Mar 2026.

    Jan 2026: 2 deals
    Stage  In  Late  Jumped  Fell back  Advanced  Lost  Waiting  Skipped  Conversion
    Lead    2     0       0          0         2     0        0        0        100%
    Demo    2     0       0          0         1     0        1        0        100%
    Won     1     0       0          0

    Feb 2026: 2 deals
    Stage  In  Late  Jumped  Fell back  Advanced  Lost  Waiting  Skipped  Conversion
    Lead    2     0       0          0         1     1        0        0         50%
    Demo    1     0       0          0         0     1        0        0          0%
    Won     0     0       0          0

    Expected revenue lost
    Step         Chance of winning  Jan 2026  Feb 2026
    Lead → Demo              37.5%        $0      $150
    Demo → Won               50.0%        $0    $1,500
    """
  note = "Passed over by --ignore: 3 rows."
  expect_table("{on_hold} {twenty_days}", parked_log, figures, [note])
}

test "an ignored name isn't guessed and opens no deal, but can end the log" with scenarios {
  log = """
    deal,date,stage,amount
    acme,2026-01-05,Lead,1000
    acme,2026-01-07,ON HOLD,
    acme,2026-01-10,Demo,
    acme,2026-01-15,Won,
    bolt,2026-01-20,Nurture,
    bolt,2026-02-02,Lead,2000
    bolt,2026-02-09,Demo,
    bolt,2026-02-22,Lost,
    core,2026-02-03,Lead,3000
    core,2026-02-05, nurture ,
    core,2026-03-20,On Hold,
    """
  figures = """
    Most expected revenue was lost at Demo → Won.
    Each deal is shown as it stood 20 days after it was opened. The log runs to 20 Mar 2026.

    Jan 2026: 1 deal
    Stage  In  Late  Jumped  Fell back  Advanced  Lost  Waiting  Skipped  Conversion
    Lead    1     0       0          0         1     0        0        0        100%
    Demo    1     0       0          0         1     0        0        0        100%
    Won     1     0       0          0

    Feb 2026: 2 deals
    Stage  In  Late  Jumped  Fell back  Advanced  Lost  Waiting  Skipped  Conversion
    Lead    2     0       0          0         1     0        1        0        100%
    Demo    1     0       0          0         0     1        0        0          0%
    Won     0     0       0          0

    Expected revenue lost
    Step         Chance of winning  Jan 2026  Feb 2026
    Lead → Demo              50.0%        $0        $0
    Demo → Won               50.0%        $0    $1,000
    """
  options = "--ignore ' on hold ' --ignore Nurture {two_months}"
  expect_table(options, log, figures, [guess_note, "Passed over by --ignore: 4 rows."])
}

test "in the list, an ignored row is no move, and gives no amount or group" with scenarios {
  log = """
    deal,date,stage,amount,owner
    acme,2026-01-05,Lead,1000,Sam
    acme,2026-01-07,On Hold,9000,Pool
    acme,2026-01-10,Demo,,
    acme,2026-01-15,Won,,
    bolt,2026-01-06,Lead,2000,Sam
    bolt,2026-01-09,Demo,,Ann
    bolt,2026-01-12,On Hold,,Pool
    bolt,2026-01-18,Demo,,
    core,2026-01-28,On Hold,700,Pool
    core,2026-02-04,Lead,,
    core,2026-02-12,Lost,,
    dune,2026-02-03,Lead,400,Bob
    dune,2026-02-05,On Hold,0,Pool
    """
  list = """
    deal,opened,period,outcome,stage,amount,now,since,group
    acme,2026-01-05,earlier,won,Demo,1000.00,Won,2026-01-15,Sam
    bolt,2026-01-06,earlier,waiting,Demo,2000.00,Demo,2026-01-09,Ann
    dune,2026-02-03,later,waiting,Lead,400.00,Lead,2026-02-03,Bob
    core,2026-02-04,later,lost,Lead,,Lost,2026-02-12,(none)
    """
  command = "- {on_hold} {twenty_days} --deals --by owner"
  with_tool(() => {
    expect run_command(command, input: log) == CommandResult { stdout: "{list}\n" }
  })
}

test "ignored rows are counted up to the last day, if there are any" with scenarios {
  log = """
    deal,date,stage,amount
    acme,2026-01-05,Lead,1000
    acme,2026-01-10,Demo,
    acme,2026-01-15,Won,
    bolt,2026-02-02,Lead,2000
    bolt,2026-02-04,Lost,
    core,2026-02-03,Lead,3000
    core,2026-03-31,On Hold,
    core,2026-04-01,On Hold,
    """
  figures = """
    Most expected revenue was lost at Lead → Demo.
    Each deal is shown as it stood 20 days after it was opened. The log runs to 31 Mar 2026.

    Jan 2026: 1 deal
    Stage  In  Late  Jumped  Fell back  Advanced  Lost  Waiting  Skipped  Conversion
    Lead    1     0       0          0         1     0        0        0        100%
    Demo    1     0       0          0         1     0        0        0        100%
    Won     1     0       0          0

    Feb 2026: 2 deals
    Stage  In  Late  Jumped  Fell back  Advanced  Lost  Waiting  Skipped  Conversion
    Lead    2     0       0          0         0     1        1        0          0%
    Demo    0     0       0          0         0     0        0        0           –
    Won     0     0       0          0

    Expected revenue lost
    Step         Chance of winning  Jan 2026  Feb 2026
    Lead → Demo              50.0%        $0    $1,000
    Demo → Won              100.0%        $0        $0
    """
  if each(true, false) {
    note = "Passed over by --ignore: 1 row."
    expect_table("{on_hold} --ignore Nurture {twenty_days}", log, figures, [note])
  } else {
    options = "{on_hold} {two_months} --as-of 2026-03-30"
    expect_table(options, log, figures.replace("31 Mar", "30 Mar"))
  }
}

test "a name that can't be ignored is refused by name" with scenarios {
  (options, name, reason) = each(
    ("--stages 'Lead,On Hold,Demo'", "On Hold", "is in --stages"),
    (on_hold, "Closed Lost", "means a win or a loss"),
    ("--won Signed", "signed", "means a win or a loss"),
    ("--lost Gone", "Gone", "means a win or a loss"),
    ("", "", "is blank"),
    ("", " ", "is blank"),
  )
  command = "- {options} {twenty_days} --table --ignore '{name}'"
  with_tool(() => {
    expect run_command(command, input: parked_log)
      == refusal(2, "--ignore can't take \"{name}\", which {reason}")
  })
}

test "an ignored row that can't be read stops the run" with scenarios {
  command = "- {on_hold} {twenty_days} --table"
  with_tool(() => {
    expect run_command(command, input: parked_log.replace("2026-01-12", "2026-02-30"))
      == refusal(1, `line 8: the date "2026-02-30" isn't like 2026-03-31 or 2026-03-31 14:05`)
    expect run_command("- {on_hold}", input: parked_log.replace("2026-01-12", "2062-01-12"))
      == future_refusal(8, "2062-01-12")
  })
}

test "a log with only ignored rows has no deal that fits" with scenarios {
  log = "deal,date,stage,amount\na,2026-01-05,\"Later, maybe\","
  command = "- --ignore 'Later, maybe' {each("", "--as-of 2026-03-31")} {each("", "--deals")}"
  with_tool(() => {
    expect run_command(command, input: log)
      == refusal(2, "no deal in the log fits those dates and that age")
  })
}

test "an ignored name doesn't count toward the 100" with scenarios {
  with_tool(() => {
    expect run_command("- --ignore S7 --table", input: log_with_stages(101)).exit_code == 0
    expect run_command("- --ignore S7", input: log_with_stages(102)) == too_many_refusal(101)
  })
}

// Leaves out the count of ignored rows, and the line that has the height of a picture.
fn without_count(output: Str) -> List<Text> {
  output.lines()
    .filter(line => not line.starts_with("<svg") and not line.contains("Passed over by --ignore"))
    .map(line => "{line}")
}

// A park is for the deal of one of the log's rows, at any time, and anywhere in the file.
data Park { row: model.Row, deal_of: u8, position: u8 }

test "parking deals changes only the last footnote" (
  given: List<model.Row>,
  parks: List<Park>,
  is_named: Bool,
) with scenarios {
  // This row fixes the last day, which a park could otherwise move.
  rows = given + [model.Row { deal: 0, day: 5, is_evening: false, place: 0, dollars: 1, owner: 0 }]
  log = model.log_of(rows)
  var lines: List<Text> = log.lines().map(line => "{line}")
  for park in parks {
    parked = model.Row { ..park.row, deal: rows[Int(park.deal_of) % rows.size].deal, place: 0 }
    line = model.log_of([parked]).lines()[1].replace(",A,", ",On Hold,")
    lines.insert(1 + Int(park.position) % lines.size, line)
  }

  stages = if is_named { "--stages A,B,C,D" } else { "" }
  command = "- --by owner {stages} {each("", "--table", "--deals")}"
  with_tool(() => {
    plain = run_command(command, input: log)
    ignoring = run_command("{command} --ignore 'on hold'", input: lines.join("\n"))
    expect (plain.exit_code, ignoring.exit_code) == (0, 0)
    expect without_count(ignoring.stdout) == without_count(plain.stdout)
  })
}

// Returns the length of what the command would write, or none if it would refuse the log.
fn output_size(text: Str, by: Text?) -> Int? {
  pipeline = stage_log.read(text, Vocabulary([], [], []), by: by) catch _ { return none }
  terms = choose(pipeline, Wishes {}) catch _ { return none }
  known = snapshot.on_day(pipeline, terms.as_of)
  compared = comparison.compare(known, terms)
  chart.draw(compared, "$").size
    + text_report.write(compared, "$").size
    + deal_list.write(known, terms).size
}

// Changes one byte of the log, or cuts it off there.
test "a damaged log is drawn or refused, with no crash or hang" (
  position: u16,
  new_byte: u8?,
  is_divided: Bool,
) {
  var damaged = copy worked_log.bytes
  at = Int(position) % damaged.size
  if new_byte is some(byte) { damaged[at] = byte } else { damaged.truncate(at) }
  limits = tasks.Limits { cpu: :total(5s), memory: 1 << 28 }
  by: Text? = if is_divided { "amount" } else { none }
  _ = tasks.isolated(limits: limits, () => output_size(damaged.utf8_lossy(), by))
}

test "the largest amounts and the furthest dates" with scenarios {
  extremes = """
    deal,date,stage,amount
    a,0000-01-01,Lead,
    a,9999-12-31,Won,
    b,9999-12-31,Lead,92233720368547758.07
    b,9999-12-31,Lost,
    c,9999-12-31,Lead,92233720368547758.07
    c,9999-12-31,Lost,
    d,9999-12-31,Lead,
    d,9999-12-31,Won,
    """
  with_tool(() => {
    expect run_command("- --as-of 9999-12-31", input: extremes).stdout
      .contains("that&#39;s $92,233,720,368,547,758,")
    expect run_command("-", input: "deal,date,stage,amount\na,0000-01-01,Lead,")
      == refusal(2, "no deal in the log fits those dates and that age")
  })
}

test "an empty row near the top doesn't have a good log refused" with scenarios {
  products = """
    deal,date,stage,amount,products
    \u{20}
    a,2026-01-01,Lead,10,A;B;C;D;E;F
    b,2026-01-02,Lead,10,A;B
    c,2026-02-03,Lead,10,A;C
    """
  three_deals = """
    deal,opened,period,outcome,stage,amount,now,since
    a,2026-01-01,earlier,waiting,Lead,10.00,Lead,2026-01-01
    b,2026-01-02,earlier,waiting,Lead,10.00,Lead,2026-01-02
    c,2026-02-03,later,waiting,Lead,10.00,Lead,2026-02-03
    """
  owners = """
    deal|date|stage|amount|owner
    a|2026-01-01|Lead|10|Smith, J
    b|2026-02-02|Lead|10|Smith, J
    """
  two_deals = """
    deal,opened,period,outcome,stage,amount,now,since
    a,2026-01-01,earlier,waiting,Lead,10.00,Lead,2026-01-01
    b,2026-02-02,later,waiting,Lead,10.00,Lead,2026-02-02
    """
  (log, list) = each(
    (products[..], three_deals[..]),
    ("|\n{owners}", two_deals),
    ("\u{feff} \n{owners}", two_deals),
  )
  with_tool(() => {
    expect run_command("- {ten_days} --deals", input: log) == CommandResult { stdout: "{list}\n" }
  })
}

fn without_line_number(result: CommandResult) -> CommandResult {
  rest = result.stderr.strip_prefix("funnel: line ") else return result
  CommandResult { ..result, stderr: "funnel:{rest.cut(':').1 else ""}" }
}

type Flaw = no_amounts | other_names | stray_quote | bad_date | no_rows | nothing

test "empty rows change no answer, apart from line numbers" (
  style: Style,
  heading: List<Letter>,
  notes: List<List<Letter>>,
  empty_rows: List<(u8, Letters)>,
  flaw: Flaw?,
) with scenarios {
  var rows: List<Text> = [
    style.header(["deal", "date", "stage", "amount", note_of(heading)]),
    style.row(["first", "2026-02-01", "Lead", "1", ""]),
  ]
  for at, note in notes {
    rows.push(style.row(["d{at}", "2026-01-05", "Lead", "10", note_of(note)]))
  }

  match flaw {
    some(:no_amounts) => rows[0] = style.header(["deal", "date", "stage", "", note_of(heading)])
    some(:other_names) => rows[0] = style.header(["id", "day", "step", "value", note_of(heading)])
    some(:stray_quote) => rows[0] = "5\"{rows[0]}"
    some(:bad_date) => rows[1] = rows[1].replace("02-01", "02-30")
    some(:no_rows) => rows.truncate(1)
    some(:nothing) => rows.clear()
    none => {}
  }

  plain = rows.join("")
  for (position, cells) in empty_rows {
    rows.insert(Int(position) % (rows.size + 1), style.empty_row(cells))
  }

  with_tool(() => {
    usual = run_command("- {ten_days} --deals", input: plain)
    padded = run_command("- {ten_days} --deals", input: rows.join(""))
    expect without_line_number(padded) == without_line_number(usual)
    expect usual.stdout.lines().size == if flaw is none { 2 + notes.size } else { 0 }
  })
}

const owned_log = """
  deal,date,stage,amount,owner
  acme,2026-01-05,Lead,1000,Ann
  acme,2026-01-08,Won,,Ann
  acme,2026-01-12,Nurture,,Ann
  bolt,2026-02-02,Lead,2000,Bob
  bolt,2026-02-04,Lost,,Bob
  bolt,2026-02-06,Nurture,,Bob
  core,2026-01-20,Lead,500,Bob
  """

test "a log isn't overwritten by the output for a part of it" with scenarios {
  filtered = owned_log.lines().filter(line => not line.contains(",Ann")).join("\n")
  with_tool(() => {
    write_file("log.csv", owned_log)
    expect run_command("- {ten_days} --ignore Nurture -o log.csv", input: filtered)
      == refusal(2, "--out would overwrite the log")
    expect read_file("log.csv") == owned_log
  })
}

// What's below the header plays no part, even if it couldn't be read.
test "no file that begins as a log does is overwritten" (
  style: Style,
  heading: List<Letter>,
  above: List<Letters>,
  is_far_down: Bool,
  below: List<u8>,
) with scenarios {
  empty_rows = above.map(cells => style.empty_row(cells)).join("")
  gap = if is_far_down { " \n".repeat(5000) } else { "" }
  header = style.header(["deal", "date", "stage", "amount", note_of(heading)])
  other_log = concat([empty_rows, gap, header, below])
  with_tool(() => {
    write_file("other", other_log)
    expect run_command("{each("log.csv", "-")} -o other", input: worked_log)
      == refusal(2, "--out would overwrite the log")
    expect read_file_bytes("other") == other_log
  })
}

test "an earlier picture, table or list is replaced, and so is a file with another header"
    with scenarios {
  // A deal that's parked after it was won or lost stays closed.
  list = """
    deal,opened,period,outcome,stage,amount,now,since
    acme,2026-01-05,earlier,won,Lead,1000.00,Won,2026-01-08
    core,2026-01-20,earlier,waiting,Lead,500.00,Lead,2026-01-20
    bolt,2026-02-02,later,lost,Lead,2000.00,Lost,2026-02-04

    """
  command = "- {ten_days} --ignore Nurture --deals"
  with_tool(() => {
    expect run_command(command, input: owned_log) == CommandResult { stdout: list }

    var others: List<Text> = [
      "", "deal,date,stage\n", "deal,date,stage,amounts", "\"deal,date,stage,amount\"\n",
    ]
    for form in ["", "--table", "--deals", "--deals --by date"] {
      others.push(run_command("log.csv {worked_terms} {form}").stdout)
    }

    for other in others {
      write_file("out", other)
      expect run_command("{command} -o out", input: owned_log) == CommandResult {}
      expect read_file("out") == list
    }
  })
}

test "a header is known wherever a read of the file ends" with scenarios {
  // In the last two, the read ends at what would be a log's header, but the row goes on.
  (header, size_read, exit_code) = each(
    ("deal,date,stage,amount\n", 20, 2),
    ("\u{a0}\ndeal,date,stage,amount,Date", 1, 2),
    ("deal,date,stage,amounts\n", 22, 0),
    ("deal,date,stage,amount;x\n", 22, 0),
  )
  with_tool(() => {
    write_file("out", "\n".repeat(4096 - size_read) + header)
    expect run_command("log.csv -o out").exit_code == exit_code
  })
}

fn quotes_refusal(line: Int) -> CommandResult {
  refusal(1, "line {line}: a quoted cell holds what looks like a row. Check its quotes")
}

test "two ditto marks don't make the deals between them vanish" with scenarios {
  log = """
    deal,date,stage,amount,notes
    acme,2026-01-05,Lead,1000,call back
    bolt,2026-01-06,Lead,2000,"
    core,2026-02-02,Lead,3000,
    core,2026-02-04,Lost,,no budget
    dune,2026-02-05,Lead,400,"
    echo,2026-02-06,Lead,500,
    """
  with_tool(() => {
    expect run_command("- {ten_days} --deals", input: log.replace(",", "\t")) == quotes_refusal(3)
  })
}

test "other notes of several lines are read" with scenarios {
  log = """
    notes,deal,date,stage,amount
    "Met Ann, Bob, Cy, Di, and Ed
    Asked for seats, training, support, a discount, and terms
    Call back",acme,2026-01-05,Lead,1000
    "Two dates:
    Demo,2026-02-09",bolt,2026-02-02,Lead,2000
    ,bolt,2026-02-04,Lost,
    """
  list = """
    deal,opened,period,outcome,stage,amount,now,since
    acme,2026-01-05,earlier,waiting,Lead,1000.00,Lead,2026-01-05
    bolt,2026-02-02,later,lost,Lead,2000.00,Lost,2026-02-04

    """
  with_tool(() => {
    expect run_command("- {ten_days} --deals", input: log) == CommandResult { stdout: list }
  })
}

test "stray quotes never swallow a whole row unnoticed" (
  given: Style,
  above: model.Small,
  between: model.Small,
  columns: (model.Small, model.Small),
  is_parked: Bool,
) with scenarios {
  style = Style { ..given, quotes_all: false, has_mark: false }
  stage: Text = if is_parked { "Parked" } else { "Lead" }
  var rows: List<List<Text>> = [["deal", "date", "stage", "amount", "notes", "next step"]]
  for at in 0..above + between + 3 {
    rows.push(["d{at}", "2026-01-05 09:30", stage, "10", "", ""])
  }

  // The first may be in the header, where it leaves the four columns alone if it comes after them.
  (first, second) = if above == 0 { (5, 5) } else { columns }
  rows[above][first] = `"`
  rows[above + between + 2][second] = `"`
  order = if above == 0 { Style { ..style, first_column: 0 } } else { style }
  log = rows.map(cells => order.joined(cells) + style.line_end()).join("")
  with_tool(() => {
    expect run_command("- {ten_days} --ignore Parked", input: log) == quotes_refusal(above + 1)
  })
}

// A line of a note, which is like a row unless it has a flaw.
type NoteFlaw = too_short | too_long | no_such_day | misplaced_date | other_separator

test "a note is refused just if a line after its first looks like a row" (
  style: Style,
  lines: List<NoteFlaw?>,
) with scenarios {
  note = lines.map(flaw => {
    row = style.joined(["", " 2062-01-31 ", "?", "?", "5\" screen"])
    match flaw {
      none => row
      some(:too_short) => row.cut_text(style.separator()).1 else ""
      some(:too_long) => "{row}{style.separator()}"
      some(:no_such_day) => row.replace("01-31", "02-31")
      some(:misplaced_date) => style.joined(["2026-01-31", "?", "?", "?", "?"])
      some(:other_separator) => row.replace(style.separator(), if row.has(',') { ";" } else { "," })
    }
  })

  log = style.header(["deal", "date", "stage", "amount", "notes"])
    + style.row(["a", "2026-01-05", "Lead", "10", "two\nlines"])
    + style.row(["b", "2026-02-05", "Lead", "10", note.join(style.line_end())])
  with_tool(() => {
    result = run_command("- {ten_days} --deals", input: log)
    if lines.find_last_where(flaw => flaw is none) is some(at) and at > 0 {
      expect result == quotes_refusal(4)
    } else {
      expect result.stdout.lines().map(line => line.cut(',').0) == ["deal", "a", "b"]
    }
  })
}
