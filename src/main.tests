// These tests run the real main on a simulated machine.
import tasks
import server/scenarios { CommandResult, read_file, read_file_bytes, run_command, write_file }
import ./helpers { Letter, Letters, Style, note_of }
import ./model

pub const worked_log = """
  deal,date,stage,amount
  steady,2026-01-05,Lead,1000
  steady,2026-01-12,Demo,
  steady,2026-01-20,Proposal,
  steady,2026-01-30,Won,
  slow,2026-01-06,Lead,4000
  slow,2026-01-16,Demo,
  slow,2026-03-20,Lost,
  cold,2026-01-20,Lead,500
  cold,2026-01-25,Lost,
  referral,2026-02-02,Demo,9000
  referral,2026-02-09,Proposal,
  referral,2026-02-12,Demo,
  referral,2026-02-20,Lost,0
  eager,2026-02-03,Lead,2000
  eager,2026-02-05,Proposal,
  eager,2026-02-15,Won,
  revived,2026-02-10,Lead,3000
  revived,2026-02-11,Lost,
  revived,2026-02-25,Lead,
  recent,2026-02-27,Lead,700
  march,2026-03-02,Lead,
  """

pub const worked_terms =
  "--stages Lead,Demo,Proposal --earlier 2026-01 --later 2026-02 --age 30 --as-of 2026-03-20"

pub const two_months = "--earlier 2026-01 --later 2026-02 --age 20"
pub const twenty_days = "{two_months} --as-of 2026-03-31"
pub const ten_days = "--earlier 2026-01 --later 2026-02 --age 10 --as-of 2026-03-31"

const usual_footnotes = """
  Conversion is advanced ÷ (advanced + lost), so deals that are waiting don't count against it.
  A deal counts once at each stage it has been in. One that slips back waits, or is lost, at the furthest stage it reached.
  Expected revenue lost is the lost deals' amounts × the chance of winning from that stage, which comes from the whole log.
  """

pub const guess_note =
  "The stages and their order were worked out from the log. To set them, use --stages."

// The machine has the worked log in log.csv.
pub fn with_tool(scene: fn()) {
  scenarios.run(main, autostart: false, files: [("log.csv", worked_log)], () => {
    set_clock(time.Date { year: 2026, month: 12, day: 30 }.start_of_day())
    scene()
  })
}

pub fn set_clock(now: Moment) {
  scenarios.move_clock(now - Moment.from_ms(scenarios.checkpoint().at))
}

// `figures` is all that's above the footnotes, and `notes` come after the usual ones.
fn table_of(figures: Str, notes: [Str] = []) -> Text {
  "{figures}\n\n{usual_footnotes}\n{notes.map(note => "{note}\n").join("")}"
}

pub fn expect_table(options: Str, log: Str, figures: Str, notes: [Str] = []) {
  with_tool(() => {
    expect run_command("- {options} --table", input: log)
      == CommandResult { stdout: table_of(figures, notes) }
  })
}

pub fn refusal(exit_code: Int, message: Str) -> CommandResult {
  CommandResult { exit_code, stderr: "funnel: {message}\n" }
}

pub fn after_win_refusal(name: Str) -> CommandResult {
  refusal(2, "--stages lists \"{name}\" after a win. If a deal there is won, name it with --won")
}

pub fn future_refusal(line: Int, date: Str) -> CommandResult {
  advice = "Correct it, or give the log's last day with --as-of"
  refusal(1, "line {line}: the date \"{date}\" is later than tomorrow, in UTC. {advice}")
}

pub fn too_many_refusal(count: Int) -> CommandResult {
  advice = "Check its stage column, or name them with --stages"
  refusal(1, "the log has {count} open stages, and at most 100 can be guessed. {advice}")
}

// A log with one deal in each of this many stages.
pub fn log_with_stages(count: Int) -> Text {
  rows = List.filled_by(count, at => "d{at + 1},2026-02-02,S{at + 1},\n")
  "deal,date,stage,amount\n{rows.join("")}"
}

test "a log that was worked through by hand" with scenarios {
  figures = """
    Most expected revenue was lost at Proposal → Won.
    Each deal is shown as it stood 30 days after it was opened. The log runs to 20 Mar 2026.

    Jan 2026: 3 deals
    Stage     In  Late  Jumped  Fell back  Advanced  Lost  Waiting  Skipped  Conversion
    Lead       3     0       0          0         2     1        0        0         67%
    Demo       2     0       0          0         1     0        1        0        100%
    Proposal   1     0       0          0         1     0        0        0        100%
    Won        1     0       0          0

    Feb 2026: 3 deals, 1 slipped back, 1 reopened
    Too young to compare: 1 more opened after 18 Feb 2026, 1 still open
    Stage     In  Late  Jumped  Fell back  Advanced  Lost  Waiting  Skipped  Conversion
    Lead       2     0       0          0         1     0        1        0        100%
    Demo       1     1       0          0         1     0        0        1        100%
    Proposal   2     0       1          0         1     1        0        0         50%
    Won        1     0       0          0

    Expected revenue lost
    Step             Chance of winning  Jan 2026  Feb 2026
    Lead → Demo                  38.9%      $194        $0
    Demo → Proposal              44.4%        $0        $0
    Proposal → Won               66.7%        $0    $6,000
    """
  expected = table_of(figures, ["Not shown: 1 deal opened at other times."])
  with_tool(() => {
    expect run_command("log.csv {worked_terms} --table") == CommandResult { stdout: expected }
    expect run_command("- {worked_terms} --table -o out", input: worked_log) == CommandResult {}
    expect read_file("out") == expected
  })
}

test "a team's own words and currency give the same figures" with scenarios {
  theirs = worked_log
    .replace(",Won,", ",Signed,")
    .replace("20,Lost,", "20,No-fit,")
    .replace(",Lost,", ",Gone,")
  words = "--won Signed --lost No-fit --lost Gone --currency €"
  form = each("", "--table")
  with_tool(() => {
    usual = run_command("log.csv {worked_terms} {form}").stdout
    expect usual.contains("$6,000")
    expect run_command("- {worked_terms} {words} {form}", input: theirs)
      == CommandResult { stdout: usual.replace("$", "€") }
  })
}

test "each kind of trouble has its exit code, and leaves the files alone" with scenarios {
  with_tool(() => {
    write_file("out", "old")
    expect run_command("- {worked_terms} -o out", input: "{worked_log}\n,2026-01-01,Lead,")
      == refusal(1, "line 23: the deal is blank")
    expect run_command("- -o out", input: "{worked_log}\na,2062-01-01,Lead,")
      == future_refusal(23, "2062-01-01")
    expect run_command("- -o out", input: log_with_stages(101)) == too_many_refusal(101)
    expect run_command("log.csv --stages Lead,Won,Demo -o out") == after_win_refusal("Demo")
    expect run_command("- {worked_terms}", input: [0xff]) == refusal(1, "the log isn't UTF-8")
    expect run_command("x {worked_terms}") == refusal(2, `"x": no such file or folder`)
    expect run_command("log.csv {worked_terms} --won lost")
      == refusal(2, `"lost" is given two places in the funnel`)
    expect run_command("log.csv --stages Lead,,Demo") == refusal(2, "a stage's name is blank")
    expect run_command("log.csv {worked_terms} -o ./log.csv")
      == refusal(2, "--out would overwrite the log")
    expect run_command("log.csv {worked_terms} --later 2026-Q1").stderr
      .contains("has to end before")
    expect run_command("log.csv --stages Lead --later 2026").stderr.contains("go together")
    expect run_command("log.csv {worked_terms} --as-of 2025-12-31")
      == refusal(2, "no deal in the log fits those dates and that age")
    expect run_command("log.csv {worked_terms} -o nowhere/out").exit_code == 3
    expect read_file("out") == "old" and read_file("log.csv") == worked_log
  })
}

// Returns the length of what the command would write, or none if it would refuse the log.
fn output_size(text: Str, by: Text?) -> Int? {
  pipeline = stage_log.read(text, Vocabulary([], [], []), by: by) catch _ { return none }
  terms = choose(pipeline, Wishes {}) catch _ { return none }
  known = snapshot.on_day(pipeline, terms.as_of)
  compared = comparison.compare(known, terms)
  chart.draw(compared, "$").size
    + text_report.write(compared, "$").size
    + deal_list.write(known, terms).size
}

// Changes one byte of the log, or cuts it off there.
test "a damaged log is drawn or refused, with no crash or hang" (
  position: u16,
  new_byte: u8?,
  is_divided: Bool,
) {
  var damaged = copy worked_log.bytes
  at = Int(position) % damaged.size
  if new_byte is some(byte) { damaged[at] = byte } else { damaged.truncate(at) }
  limits = tasks.Limits { cpu: :total(5s), memory: 1 << 28 }
  by: Text? = if is_divided { "amount" } else { none }
  _ = tasks.isolated(limits: limits, () => output_size(damaged.utf8_lossy(), by))
}

test "the largest amounts and the furthest dates" with scenarios {
  extremes = """
    deal,date,stage,amount
    a,0000-01-01,Lead,
    a,9999-12-31,Won,
    b,9999-12-31,Lead,92233720368547758.07
    b,9999-12-31,Lost,
    c,9999-12-31,Lead,92233720368547758.07
    c,9999-12-31,Lost,
    d,9999-12-31,Lead,
    d,9999-12-31,Won,
    """
  with_tool(() => {
    expect run_command("- --as-of 9999-12-31", input: extremes).stdout
      .contains("that&#39;s $92,233,720,368,547,758,")
    expect run_command("-", input: "deal,date,stage,amount\na,0000-01-01,Lead,")
      == refusal(2, "no deal in the log fits those dates and that age")
  })
}

test "an empty row near the top doesn't have a good log refused" with scenarios {
  products = """
    deal,date,stage,amount,products
    \u{20}
    a,2026-01-01,Lead,10,A;B;C;D;E;F
    b,2026-01-02,Lead,10,A;B
    c,2026-02-03,Lead,10,A;C
    """
  three_deals = """
    deal,opened,period,outcome,stage,amount,now,since
    a,2026-01-01,earlier,waiting,Lead,10.00,Lead,2026-01-01
    b,2026-01-02,earlier,waiting,Lead,10.00,Lead,2026-01-02
    c,2026-02-03,later,waiting,Lead,10.00,Lead,2026-02-03
    """
  owners = """
    deal|date|stage|amount|owner
    a|2026-01-01|Lead|10|Smith, J
    b|2026-02-02|Lead|10|Smith, J
    """
  two_deals = """
    deal,opened,period,outcome,stage,amount,now,since
    a,2026-01-01,earlier,waiting,Lead,10.00,Lead,2026-01-01
    b,2026-02-02,later,waiting,Lead,10.00,Lead,2026-02-02
    """
  (log, list) = each(
    (products[..], three_deals[..]),
    ("|\n{owners}", two_deals),
    ("\u{feff} \n{owners}", two_deals),
  )
  with_tool(() => {
    expect run_command("- {ten_days} --deals", input: log) == CommandResult { stdout: "{list}\n" }
  })
}

fn without_line_number(result: CommandResult) -> CommandResult {
  rest = result.stderr.strip_prefix("funnel: line ") else return result
  CommandResult { ..result, stderr: "funnel:{rest.cut(':').1 else ""}" }
}

type Flaw = no_amounts | other_names | stray_quote | bad_date | no_rows | nothing

test "empty rows change no answer, apart from line numbers" (
  style: Style,
  heading: List<Letter>,
  notes: List<List<Letter>>,
  empty_rows: List<(u8, Letters)>,
  flaw: Flaw?,
) with scenarios {
  var rows: List<Text> = [
    style.header(["deal", "date", "stage", "amount", note_of(heading)]),
    style.row(["first", "2026-02-01", "Lead", "1", ""]),
  ]
  for at, note in notes {
    rows.push(style.row(["d{at}", "2026-01-05", "Lead", "10", note_of(note)]))
  }

  match flaw {
    some(:no_amounts) => rows[0] = style.header(["deal", "date", "stage", "", note_of(heading)])
    some(:other_names) => rows[0] = style.header(["id", "day", "step", "value", note_of(heading)])
    some(:stray_quote) => rows[0] = "5\"{rows[0]}"
    some(:bad_date) => rows[1] = rows[1].replace("02-01", "02-30")
    some(:no_rows) => rows.truncate(1)
    some(:nothing) => rows.clear()
    none => {}
  }

  plain = rows.join("")
  for (position, cells) in empty_rows {
    rows.insert(Int(position) % (rows.size + 1), style.empty_row(cells))
  }

  with_tool(() => {
    usual = run_command("- {ten_days} --deals", input: plain)
    padded = run_command("- {ten_days} --deals", input: rows.join(""))
    expect without_line_number(padded) == without_line_number(usual)
    expect usual.stdout.lines().size == if flaw is none { 2 + notes.size } else { 0 }
  })
}

fn quotes_refusal(line: Int) -> CommandResult {
  refusal(1, "line {line}: a quoted cell holds what looks like a row. Check its quotes")
}

test "two ditto marks don't make the deals between them vanish" with scenarios {
  log = """
    deal,date,stage,amount,notes
    acme,2026-01-05,Lead,1000,call back
    bolt,2026-01-06,Lead,2000,"
    core,2026-02-02,Lead,3000,
    core,2026-02-04,Lost,,no budget
    dune,2026-02-05,Lead,400,"
    echo,2026-02-06,Lead,500,
    """
  with_tool(() => {
    expect run_command("- {ten_days} --deals", input: log.replace(",", "\t")) == quotes_refusal(3)
  })
}

test "other notes of several lines are read" with scenarios {
  log = """
    notes,deal,date,stage,amount
    "Met Ann, Bob, Cy, Di, and Ed
    Asked for seats, training, support, a discount, and terms
    Call back",acme,2026-01-05,Lead,1000
    "Two dates:
    Demo,2026-02-09",bolt,2026-02-02,Lead,2000
    ,bolt,2026-02-04,Lost,
    """
  list = """
    deal,opened,period,outcome,stage,amount,now,since
    acme,2026-01-05,earlier,waiting,Lead,1000.00,Lead,2026-01-05
    bolt,2026-02-02,later,lost,Lead,2000.00,Lost,2026-02-04

    """
  with_tool(() => {
    expect run_command("- {ten_days} --deals", input: log) == CommandResult { stdout: list }
  })
}

test "stray quotes never swallow a whole row unnoticed" (
  given: Style,
  above: model.Small,
  between: model.Small,
  columns: (model.Small, model.Small),
  is_parked: Bool,
) with scenarios {
  style = Style { ..given, quotes_all: false, has_mark: false }
  stage: Text = if is_parked { "Parked" } else { "Lead" }
  var rows: List<List<Text>> = [["deal", "date", "stage", "amount", "notes", "next step"]]
  for at in 0..above + between + 3 {
    rows.push(["d{at}", "2026-01-05 09:30", stage, "10", "", ""])
  }

  // The first may be in the header, where it leaves the four columns alone if it comes after them.
  (first, second) = if above == 0 { (5, 5) } else { columns }
  rows[above][first] = `"`
  rows[above + between + 2][second] = `"`
  order = if above == 0 { Style { ..style, first_column: 0 } } else { style }
  log = rows.map(cells => order.joined(cells) + style.line_end()).join("")
  with_tool(() => {
    expect run_command("- {ten_days} --ignore Parked", input: log) == quotes_refusal(above + 1)
  })
}

// A line of a note, which is like a row unless it has a flaw.
type NoteFlaw = too_short | too_long | no_such_day | misplaced_date | other_separator

test "a note is refused just if a line after its first looks like a row" (
  style: Style,
  lines: List<NoteFlaw?>,
) with scenarios {
  note = lines.map(flaw => {
    row = style.joined(["", " 2062-01-31 ", "?", "?", "5\" screen"])
    match flaw {
      none => row
      some(:too_short) => row.cut_text(style.separator()).1 else ""
      some(:too_long) => "{row}{style.separator()}"
      some(:no_such_day) => row.replace("01-31", "02-31")
      some(:misplaced_date) => style.joined(["2026-01-31", "?", "?", "?", "?"])
      some(:other_separator) => row.replace(style.separator(), if row.has(',') { ";" } else { "," })
    }
  })

  log = style.header(["deal", "date", "stage", "amount", "notes"])
    + style.row(["a", "2026-01-05", "Lead", "10", "two\nlines"])
    + style.row(["b", "2026-02-05", "Lead", "10", note.join(style.line_end())])
  with_tool(() => {
    result = run_command("- {ten_days} --deals", input: log)
    if lines.find_last_where(flaw => flaw is none) is some(at) and at > 0 {
      expect result == quotes_refusal(4)
    } else {
      expect result.stdout.lines().map(line => line.cut(',').0) == ["deal", "a", "b"]
    }
  })
}
