// What -o replaces, and that it never replaces a log.
import server/scenarios { CommandResult, read_file, read_file_bytes, run_command, write_file }
import ../helpers { Letter, Letters, Style, note_of }
import ../main { refusal, ten_days, with_tool, worked_log, worked_terms }

const owned_log = """
  deal,date,stage,amount,owner
  acme,2026-01-05,Lead,1000,Ann
  acme,2026-01-08,Won,,Ann
  acme,2026-01-12,Nurture,,Ann
  bolt,2026-02-02,Lead,2000,Bob
  bolt,2026-02-04,Lost,,Bob
  bolt,2026-02-06,Nurture,,Bob
  core,2026-01-20,Lead,500,Bob
  """

test "a log that comes by standard input isn't overwritten" with scenarios {
  with_tool(() => {
    result = run_command("- -o log.csv", input: worked_log)
    expect read_file("log.csv") == worked_log
    expect result == refusal(2, "--out would overwrite the log")
  })
}

test "a log isn't overwritten by the output for a part of it" with scenarios {
  filtered = owned_log.lines().filter(line => not line.contains(",Ann")).join("\n")
  with_tool(() => {
    write_file("log.csv", owned_log)
    expect run_command("- {ten_days} --ignore Nurture -o log.csv", input: filtered)
      == refusal(2, "--out would overwrite the log")
    expect read_file("log.csv") == owned_log
  })
}

// What's below the header plays no part, even if it couldn't be read.
test "no file that begins as a log does is overwritten" (
  style: Style,
  heading: List<Letter>,
  above: List<Letters>,
  is_far_down: Bool,
  below: List<u8>,
) with scenarios {
  empty_rows = above.map(cells => style.empty_row(cells)).join("")
  gap = if is_far_down { " \n".repeat(5000) } else { "" }
  header = style.header(["deal", "date", "stage", "amount", note_of(heading)])
  other_log = concat([empty_rows, gap, header, below])
  with_tool(() => {
    write_file("other", other_log)
    expect run_command("{each("log.csv", "-")} -o other", input: worked_log)
      == refusal(2, "--out would overwrite the log")
    expect read_file_bytes("other") == other_log
  })
}

test "an earlier picture, table or list is replaced, and so is a file with another header"
    with scenarios {
  // A deal that's parked after it was won or lost stays closed.
  list = """
    deal,opened,period,outcome,stage,amount,now,since
    acme,2026-01-05,earlier,won,Lead,1000.00,Won,2026-01-08
    core,2026-01-20,earlier,waiting,Lead,500.00,Lead,2026-01-20
    bolt,2026-02-02,later,lost,Lead,2000.00,Lost,2026-02-04

    """
  command = "- {ten_days} --ignore Nurture --deals"
  with_tool(() => {
    expect run_command(command, input: owned_log) == CommandResult { stdout: list }

    var others: List<Text> = [
      "", "deal,date,stage\n", "deal,date,stage,amounts", "\"deal,date,stage,amount\"\n",
    ]
    for form in ["", "--table", "--deals", "--deals --by date"] {
      others.push(run_command("log.csv {worked_terms} {form}").stdout)
    }

    for other in others {
      write_file("out", other)
      expect run_command("{command} -o out", input: owned_log) == CommandResult {}
      expect read_file("out") == list
    }
  })
}

test "a header is known wherever a read of the file ends" with scenarios {
  // In the last two, the read ends at what would be a log's header, but the row goes on.
  (header, size_read, exit_code) = each(
    ("deal,date,stage,amount\n", 20, 2),
    ("\u{a0}\ndeal,date,stage,amount,Date", 1, 2),
    ("deal,date,stage,amounts\n", 22, 0),
    ("deal,date,stage,amount;x\n", 22, 0),
  )
  with_tool(() => {
    write_file("out", "\n".repeat(4096 - size_read) + header)
    expect run_command("log.csv -o out").exit_code == exit_code
  })
}
