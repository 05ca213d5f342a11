import ./deals { Change, Deal, PassedOver, Place }
import ./model

fn read_text(text: Str) -> Pipeline { read(text, Vocabulary(["Lead", "Demo"], [], [])) }
fn read_rows(rows: Str) -> Pipeline { read_text("deal,date,stage,amount\n{rows}") }

fn places(pipeline: Pipeline) -> List<List<Place>> {
  pipeline.deals.map(deal => deal.changes.map(change => change.place))
}

fn problem_with(rows: Str) -> Text {
  _ = read_rows(rows) catch e { return "{e}" }
  "no problem"
}

test "columns are found by name, in a spreadsheet's export" {
  pipeline =
    read_text("\u{feff}Amount;Owner; Stage ;Date;Deal\r\n12.50;Ann;lead;1970-01-03;a\r\n;;;;\r\n")
  expect pipeline.deals == [Deal("a", [Change { day: 2, place: :stage(0), amount: 1250 }])]
}

test "each deal's rows are put in order of time" {
  pipeline = read_rows("""
    a,2026-01-02 10:00,Won,
    b,2026-01-01,Lead,
    a,2026-01-02T10:30:00+02:00,Lead,
    a,2026-01-02 09:15:00,Demo,
    b,2026-01-01,Lost,
    """)
  expect places(pipeline) == [[:stage(0), :stage(1), :won], [:stage(0), :lost]]
}

test "in a log that runs newest first, so do the rows of one day" {
  pipeline = read_rows("a,2026-01-09,Won,\na,2026-01-09,Demo,\na,2026-01-01,Lead,")
  expect places(pipeline) == [[:stage(0), :stage(1), :won]]
}

test "a row that can't be read is named" {
  expect problem_with("a,2026-01-01,Lead,\n,2026-01-01,Lead,") == "line 3: the deal is blank"
  expect problem_with("a,2026-02-30,Lead,")
    == `line 2: the date "2026-02-30" isn't like 2026-03-31 or 2026-03-31 14:05`
  expect problem_with("a,2026-01-01,Trial,")
    == `line 2: the stage "Trial" isn't named by --stages, --won or --lost`
  expect problem_with("a,2026-01-01").starts_with("line 2: ")
  expect problem_with("") == "the log has no rows"
  expect read_text("deal,date,stage\n") fails BadLog {
    line: none,
    problem: "the header has no column named amount",
  }
}

test "an amount is never guessed at" {
  amount = each("-5", "$5", "1.500", "0.0001", "1e30", "n/a")
  expect problem_with("a,2026-01-01,Lead,{amount}")
    == "line 2: the amount \"{amount}\" isn't a plain number like 1200 or 1200.50"
}

test "a row with nothing in it is skipped, however many cells it has" {
  blank = each("", "  ", ",,", ",,,", " , ,,,,")
  text = "{blank}\ndeal,date,stage,amount\n{blank}\na,2026-01-01,Lead,\n{blank}\n"
  expect places(read_text(text.replace(",", each(",", ";", "\t", "|")))) == [[:stage(0)]]
}

test "the header alone shows the separator, and a bad one is refused for what's wrong with it" {
  separator = each(",", ";", "\t", "|")
  noisy = "deal#date#stage#amount#\"a,b,c,d,e,f;;;;;;||||||\"\na#2026-01-01#Lead##"
  expect places(read_text(noisy.replace("#", separator))) == [[:stage(0)]]

  (header, line, problem): (Str, Int?, Str) = each(
    ("deal#date#stage", none, "the header has no column named amount"),
    (`"id"#"day"`, none, "the header has no column named deal"),
    (`"deal"#"date`, 1, "a quote isn't closed"),
  )
  expect read_text("{header}\n".replace("#", separator)) fails BadLog { line, problem }
}

test "a header is found under empty rows of any kind, and lines keep their numbers" {
  above = each("|\n\n", ",,\r\n;\r\n", "\"\n\"|\n")
  text = "{above}{each("", "\u{feff}")}\"deal\"|date|stage|amount\na|2026-01-01||"
  expect read_text(text) fails BadLog { line: 4, problem: "the stage is blank" }
}

test "a bad header is refused for the same reason under an empty row" {
  text = "{each("", ";\n")}5\"\"x\n\";deal;date;stage;amount\n"
  expect read_text(text) fails BadLog { problem: "an unquoted cell contains a quote", .. }
}

test "a row with too few or too many cells is refused" {
  expect problem_with(each("a,2026-01-01,Lead", "a,2026-01-01,Lead,1,200"))
    == "line 2: a row has a different number of cells than the header"
}

test "only the columns that are used need names of their own" {
  expect places(read_text("Note,deal,date,stage,amount,note\n,a,2026-01-01,Lead,,"))
    == [[:stage(0)]]
  expect read_text("deal,date,stage,amount,Date\n") fails BadLog {
    line: 1,
    problem: "two columns have the same name",
  }
}

test "ids that differ in case are different deals, but padding is ignored" {
  pipeline = read_rows("a,2026-01-01,Lead,\nA,2026-01-02,Demo,\n a ,2026-01-03,Won,")
  expect places(pipeline) == [[:stage(0), :won], [:stage(1)]]
  expect pipeline.deals.map(deal => deal.id) == ["a", "A"]
}

test "a row's day is its day in UTC" {
  pipeline = read_rows("a,1970-01-02T23:30:00-01:00,Lead,\nb,1970-01-02T00:30:00+01:00,Lead,")
  expect pipeline.deals.map(deal => deal.opened()) == [2, 0]
}

test "tomorrow ends at midnight in UTC, and the file's first row after it is named" {
  words = Vocabulary([], [], [])
  text =
    "deal,date,stage,amount\n\na,1970-01-02 23:59:59,Lead,\nb,1970-01-03T00:30:00+01:00,Lead,\n"
  expect read(text, words, today: 0).deals.size == 2

  date = each("1970-01-03", "1970-01-02T23:30:00-01:00")
  problem = "the date \"{date}\" is later than tomorrow, in UTC. Correct it, or give the log's last day with --as-of"
  expect read("{text}b,{date},Won,\na,2062-01-01,Won,", words, today: 0) fails BadLog {
    line: 5,
    problem,
  }
}

test "a row that's out of place doesn't turn other deals' days around" {
  pipeline = read_rows("""
    c,2026-03-04,Lead,
    b,2026-02-03,Won,
    b,2026-02-03,Demo,
    b,2026-02-01,Lead,
    a,2026-01-03,Lost,
    a,2026-01-03,Demo,
    a,2026-01-01,Lead,
    c,2026-03-05,Demo,
    """)
  expect places(pipeline)
    == [[:stage(0), :stage(1)], [:stage(0), :stage(1), :won], [:stage(0), :stage(1), :lost]]
}

fn deals_in(lines: [Text]) -> List<Deal> {
  read(
    "deal,date,stage,amount,owner\n{lines.join("\n")}",
    Vocabulary(model.stage_names, [], []),
  ).deals
}

fn lines_of(rows: [model.Row]) -> List<Text> {
  model.log_of(rows).lines()[1..].map(line => "{line}")
}

test "a log reads the same either way up, whatever one deal's rows do" (
  rows: List<model.Row>,
  strays: List<model.Row>,
) {
  // Two deals that take a day show which way the log runs.
  var export: List<Text> = [
    "x,1969-01-01,A,,", "y,1969-01-01,A,,", "x,1969-01-02,B,,", "y,1969-01-02,B,,",
  ]
  export += lines_of(rows.sorted_by(row => row.hour()))
  expected = deals_in(export)

  if each(false, true) { export.reverse() }
  export += lines_of(strays).map(line => "stray,{line.cut(',').1 else ""}")
  others = deals_in(export).first_items(expected.size)
  for deal in expected {
    expect others.count(it => it == deal) == expected.count(it => it == deal)
  }
}

fn read_parked(rows: Str, today: Day? = none) -> Pipeline {
  named: List<Text> = each([], ["Lead", "Demo"])
  words = Vocabulary(named, [], [], ["On Hold"])
  read("deal,date,stage,amount,owner\n{rows}", words, today, "owner")
}

test "an ignored row leaves only its day, and the id of a deal that has no other rows" {
  pipeline = read_parked("""
    a,1970-01-01,On Hold,5,ANN
    b,1970-01-02, on hold,6,Pool
    a,1970-01-03,Lead,,Ann
    a,1970-01-04,Demo,,
    b,1970-01-05,ON HOLD,,
    """)
  expect pipeline.stages == ["Lead", "Demo"]
  expect pipeline.deals == [
    Deal("a", [Change { day: 2, place: :stage(0), group: 1 }, Change { day: 3, place: :stage(1) }]),
  ]
  expect pipeline.grouping == Grouping { column: "owner", names: ["(none)", "Ann"] }
  expect pipeline.passed_over == PassedOver { days: [0, 1, 4], never_opened: ["b"] }
}

test "an ignored row is checked like any other" {
  row = each(
    ",1970-01-01,Lead,,",
    "a,,Lead,,",
    "a,1970-02-30,Lead,,",
    "a,1970-01-03,Lead,,",
    "a,1970-01-01,Lead,-5,",
    "a,1970-01-01,Lead,",
  )
  problems = [row, row.replace("Lead", "On Hold")].map(text => {
    _ = read_parked(text, today: 0) catch e { return "{e}" }
    "no problem"
  })

  expect problems[0].starts_with("line 2: ") and problems[1] == problems[0]
}

test "ignored rows have no say in the log's direction" {
  pipeline = read_parked("a,1970-01-09,On Hold,,\na,1970-01-01,Lead,,\na,1970-01-01,Won,,")
  expect places(pipeline) == [[:stage(0), :won]]
}
