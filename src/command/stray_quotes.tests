// Quoted cells that hold whole rows, and notes that only look as if they might.
import server/scenarios { CommandResult, run_command }
import ../helpers { Style }
import ../main { refusal, ten_days, with_tool }
import ../model

fn quotes_refusal(line: Int) -> CommandResult {
  refusal(1, "line {line}: a quoted cell holds what looks like a row. Check its quotes")
}

// A line of a note, which is like a row unless it has a flaw.
type NoteFlaw = too_short | too_long | no_such_day | misplaced_date | other_separator

test "two ditto marks don't make the deals between them vanish" with scenarios {
  log = """
    deal,date,stage,amount,notes
    acme,2026-01-05,Lead,1000,call back
    bolt,2026-01-06,Lead,2000,"
    core,2026-02-02,Lead,3000,
    core,2026-02-04,Lost,,no budget
    dune,2026-02-05,Lead,400,"
    echo,2026-02-06,Lead,500,
    """
  with_tool(() => {
    expect run_command("- {ten_days} --deals", input: log.replace(",", "\t")) == quotes_refusal(3)
  })
}

test "other notes of several lines are read" with scenarios {
  log = """
    notes,deal,date,stage,amount
    "Met Ann, Bob, Cy, Di, and Ed
    Asked for seats, training, support, a discount, and terms
    Call back",acme,2026-01-05,Lead,1000
    "Two dates:
    Demo,2026-02-09",bolt,2026-02-02,Lead,2000
    ,bolt,2026-02-04,Lost,
    """
  list = """
    deal,opened,period,outcome,stage,amount,now,since
    acme,2026-01-05,earlier,waiting,Lead,1000.00,Lead,2026-01-05
    bolt,2026-02-02,later,lost,Lead,2000.00,Lost,2026-02-04

    """
  with_tool(() => {
    expect run_command("- {ten_days} --deals", input: log) == CommandResult { stdout: list }
  })
}

test "stray quotes never swallow a whole row unnoticed" (
  given: Style,
  above: model.Small,
  between: model.Small,
  columns: (model.Small, model.Small),
  is_parked: Bool,
) with scenarios {
  style = Style { ..given, quotes_all: false, has_mark: false }
  stage: Text = if is_parked { "Parked" } else { "Lead" }
  var rows: List<List<Text>> = [["deal", "date", "stage", "amount", "notes", "next step"]]
  for at in 0..above + between + 3 {
    rows.push(["d{at}", "2026-01-05 09:30", stage, "10", "", ""])
  }

  // The first may be in the header, where it leaves the four columns alone if it comes after them.
  (first, second) = if above == 0 { (5, 5) } else { columns }
  rows[above][first] = `"`
  rows[above + between + 2][second] = `"`
  order = if above == 0 { Style { ..style, first_column: 0 } } else { style }
  log = rows.map(cells => order.joined(cells) + style.line_end()).join("")
  with_tool(() => {
    expect run_command("- {ten_days} --ignore Parked", input: log) == quotes_refusal(above + 1)
  })
}

test "a note is refused just if a line after its first looks like a row" (
  style: Style,
  lines: List<NoteFlaw?>,
) with scenarios {
  note = lines.map(flaw => {
    row = style.joined(["", " 2062-01-31 ", "?", "?", "5\" screen"])
    match flaw {
      none => row
      some(:too_short) => row.cut_text(style.separator()).1 else ""
      some(:too_long) => "{row}{style.separator()}"
      some(:no_such_day) => row.replace("01-31", "02-31")
      some(:misplaced_date) => style.joined(["2026-01-31", "?", "?", "?", "?"])
      some(:other_separator) => row.replace(style.separator(), if row.has(',') { ";" } else { "," })
    }
  })

  log = style.header(["deal", "date", "stage", "amount", "notes"])
    + style.row(["a", "2026-01-05", "Lead", "10", "two\nlines"])
    + style.row(["b", "2026-02-05", "Lead", "10", note.join(style.line_end())])
  with_tool(() => {
    result = run_command("- {ten_days} --deals", input: log)
    if lines.find_last_where(flaw => flaw is none) is some(at) and at > 0 {
      expect result == quotes_refusal(4)
    } else {
      expect result.stdout.lines().map(line => line.cut(',').0) == ["deal", "a", "b"]
    }
  })
}
