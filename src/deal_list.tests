import csv
import ./comparison
import ./model { Days }
import ./model_runs { Request, Rows }

test "the list matches the model's" (rows: Rows, request: Request, is_by_owner: Bool) {
  pipeline = request.snapshot_of(model.log_of(rows), if is_by_owner { "owner" } else { none })
  periods = (Days { first: 0, last: 1 }, Days { first: 3, last: 5 })
  expect csv.rows(write(pipeline, request.terms()), ',')[1..]
    == model.listed(rows, pipeline.stages, periods, request.age, request.as_of)
      .map(cells => if is_by_owner { cells } else { copy cells[..8] })
}

test "with --ignore, the list matches the model's" (rows: Rows, request: Request) {
  ignored: List<Text> = each(["B"], ["A", "D"])
  pipeline = request.snapshot_of(model.log_of(rows), "owner", ignored)
  periods = (Days { first: 0, last: 1 }, Days { first: 3, last: 5 })
  expect csv.rows(write(pipeline, request.terms()), ',')[1..]
    == model.listed(rows, pipeline.stages, periods, request.age, request.as_of, ignored)
}

test "each deal is listed once, and the lost and waiting are the bars'" (
  rows: Rows,
  request: Request,
) {
  pipeline = request.snapshot_of(model.log_of(rows))
  compared = comparison.compare(pipeline, request.terms())
  listed = csv.rows(write(pipeline, request.terms()), ',')
  expect listed[1..].map(cells => cells[0]).sorted()
    == Set.of(rows.map(row => "{row.deal}")).keys().sorted()
  expect listed.count(cells => cells[3] == "outside") == compared.outside

  for (period, drawn) in [("earlier"[..], compared.earlier), ("later", compared.later)] {
    expect listed.count(cells => cells[2] == period and cells[3] == "too young") == drawn.too_young
    for stage, bar in drawn.funnel.bars {
      here = listed.filter(cells => cells[2] == period and cells[4] == pipeline.stages[stage])
      lost = here.filter(cells => cells[3] == "lost")
      expect (lost.size, here.count(cells => cells[3] == "waiting")) == (bar.lost, bar.waiting)
      expect lost.sum(cells => cells[5].replace(".", "").to_int() else 0) == bar.lost_cents
    }
  }
}

// The list of a log with these rows, without its header.
fn list_of(rows: Str) -> Text {
  request = Request { is_named: false, age: 1, as_of: 5 }
  text = write(request.snapshot_of("deal,date,stage,amount\n{rows}"), request.terms())
  text.cut('\n').1 else panic("the header ends")
}

test "a day's ids go by code point" {
  ids: List<Text> = ["10", "9", "Zed", "acme", "é", "\u{ff5e}", "😀"]
  list = list_of(ids.reversed().map(id => "{id},1970-01-01,A,\n").join(""))
  expect list.lines().map(line => "{line.cut(',').0}") == ids
}

test "only a cell with a comma, a quote or a line break is quoted" {
  cell = each(`"a,b"`, `"a""b"`, "\"a\nb\"", "\"a\rb\"", "a;b\tc d", "=1+1", "\u{feff}a")
  expect list_of("{cell},1970-01-01,{cell},0.05")
    == "{cell},1970-01-01,earlier,waiting,{cell},0.05,{cell},1970-01-01\n"
}

test "the largest amount is written in full" {
  expect list_of("a,1970-01-01,Lost,92233720368547758.07")
    == "a,1970-01-01,earlier,lost,,92233720368547758.07,Lost,1970-01-01\n"
}

test "a deal with only ignored rows comes last, with no opening day" {
  text = """
    deal,date,stage,amount,owner
    b,1970-01-01,Idle,5,Ann
    a,1970-01-09,Idle,,
    c,1970-01-01,Idle,,
    c,1970-01-09,A,,
    b,1970-01-02,Idle,,
    d,1970-01-01,A,,
    """
  request = Request { is_named: each(false, true), age: 1, as_of: 5 }
  expect write(request.snapshot_of(text, "owner", ["Idle"]), request.terms()) == """
    deal,opened,period,outcome,stage,amount,now,since,group
    d,1970-01-01,earlier,waiting,A,,A,1970-01-01,(none)
    c,1970-01-09,,outside,,,,,
    a,,,outside,,,,,
    b,,,outside,,,,,

    """
}
