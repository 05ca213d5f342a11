// Rows with nothing in them, above or below the header.
import server/scenarios { CommandResult, run_command }
import ../helpers { Letter, Letters, Style, note_of }
import ../main { ten_days, with_tool }

fn without_line_number(result: CommandResult) -> CommandResult {
  rest = result.stderr.strip_prefix("funnel: line ") else return result
  CommandResult { ..result, stderr: "funnel:{rest.cut(':').1 else ""}" }
}

type Flaw = no_amounts | other_names | stray_quote | bad_date | no_rows | nothing

test "an empty row near the top doesn't have a good log refused" with scenarios {
  products = """
    deal,date,stage,amount,products
    \u{20}
    a,2026-01-01,Lead,10,A;B;C;D;E;F
    b,2026-01-02,Lead,10,A;B
    c,2026-02-03,Lead,10,A;C
    """
  three_deals = """
    deal,opened,period,outcome,stage,amount,now,since
    a,2026-01-01,earlier,waiting,Lead,10.00,Lead,2026-01-01
    b,2026-01-02,earlier,waiting,Lead,10.00,Lead,2026-01-02
    c,2026-02-03,later,waiting,Lead,10.00,Lead,2026-02-03
    """
  owners = """
    deal|date|stage|amount|owner
    a|2026-01-01|Lead|10|Smith, J
    b|2026-02-02|Lead|10|Smith, J
    """
  two_deals = """
    deal,opened,period,outcome,stage,amount,now,since
    a,2026-01-01,earlier,waiting,Lead,10.00,Lead,2026-01-01
    b,2026-02-02,later,waiting,Lead,10.00,Lead,2026-02-02
    """
  (log, list) = each(
    (products[..], three_deals[..]),
    ("|\n{owners}", two_deals),
    ("\u{feff} \n{owners}", two_deals),
  )
  with_tool(() => {
    expect run_command("- {ten_days} --deals", input: log) == CommandResult { stdout: "{list}\n" }
  })
}

test "empty rows change no answer, apart from line numbers" (
  style: Style,
  heading: List<Letter>,
  notes: List<List<Letter>>,
  empty_rows: List<(u8, Letters)>,
  flaw: Flaw?,
) with scenarios {
  var rows: List<Text> = [
    style.header(["deal", "date", "stage", "amount", note_of(heading)]),
    style.row(["first", "2026-02-01", "Lead", "1", ""]),
  ]
  for at, note in notes {
    rows.push(style.row(["d{at}", "2026-01-05", "Lead", "10", note_of(note)]))
  }

  match flaw {
    some(:no_amounts) => rows[0] = style.header(["deal", "date", "stage", "", note_of(heading)])
    some(:other_names) => rows[0] = style.header(["id", "day", "step", "value", note_of(heading)])
    some(:stray_quote) => rows[0] = "5\"{rows[0]}"
    some(:bad_date) => rows[1] = rows[1].replace("02-01", "02-30")
    some(:no_rows) => rows.truncate(1)
    some(:nothing) => rows.clear()
    none => {}
  }

  plain = rows.join("")
  for (position, cells) in empty_rows {
    rows.insert(Int(position) % (rows.size + 1), style.empty_row(cells))
  }

  with_tool(() => {
    usual = run_command("- {ten_days} --deals", input: plain)
    padded = run_command("- {ten_days} --deals", input: rows.join(""))
    expect without_line_number(padded) == without_line_number(usual)
    expect usual.stdout.lines().size == if flaw is none { 2 + notes.size } else { 0 }
  })
}
