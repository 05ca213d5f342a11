// Damaged logs, and the largest values that a log can have.
import tasks
import server/scenarios { run_command }
import ../chart
import ../comparison
import ../deal_list
import ../main { refusal, with_tool, worked_log }
import ../snapshot
import ../stage_log
import ../terms { Wishes, choose }
import ../text_report
import ../vocabulary { Vocabulary }

// Returns the length of what the command would write, or none if it would refuse the log.
fn output_size(text: Str, by: Text?) -> Int? {
  pipeline = stage_log.read(text, Vocabulary([], [], []), by: by) catch _ { return none }
  terms = choose(pipeline, Wishes {}) catch _ { return none }
  known = snapshot.on_day(pipeline, terms.as_of)
  compared = comparison.compare(known, terms)
  chart.draw(compared, "$").size
    + text_report.write(compared, "$").size
    + deal_list.write(known, terms).size
}

// Changes one byte of the log, or cuts it off there.
test "a damaged log is drawn or refused, with no crash or hang" (
  position: u16,
  new_byte: u8?,
  is_divided: Bool,
) {
  var damaged = copy worked_log.bytes
  at = Int(position) % damaged.size
  if new_byte is some(byte) { damaged[at] = byte } else { damaged.truncate(at) }
  limits = tasks.Limits { cpu: :total(5s), memory: 1 << 28 }
  by: Text? = if is_divided { "amount" } else { none }
  _ = tasks.isolated(limits: limits, () => output_size(damaged.utf8_lossy(), by))
}

test "the largest amounts and the furthest dates" with scenarios {
  extremes = """
    deal,date,stage,amount
    a,0000-01-01,Lead,
    a,9999-12-31,Won,
    b,9999-12-31,Lead,92233720368547758.07
    b,9999-12-31,Lost,
    c,9999-12-31,Lead,92233720368547758.07
    c,9999-12-31,Lost,
    d,9999-12-31,Lead,
    d,9999-12-31,Won,
    """
  with_tool(() => {
    expect run_command("- --as-of 9999-12-31", input: extremes).stdout
      .contains("that&#39;s $92,233,720,368,547,758,")
    expect run_command("-", input: "deal,date,stage,amount\na,0000-01-01,Lead,")
      == refusal(2, "no deal in the log fits those dates and that age")
  })
}
