import ./comparison
import ./deals { Change, Deal, Grouping, Pipeline }
import ./helpers { Letters, deal_of, paths_of, pipeline_of }
import ./model
import ./period { Period }
import ./terms { Terms }
import ./text_report

// The deals of the earlier period open on day 0, and those of the later on day 1. Each is for
// $1,000.
fn deals_of(earlier: Str, later: Str) -> List<Deal> {
  earlier.words().map(path => deal_of(0, path, 100_000))
    + later.words().map(path => deal_of(1, path, 100_000))
}

fn comparison_of(pipeline: Pipeline) -> Comparison {
  earlier = Period { first: 0, last: 0 }
  later = Period { first: 1, last: 1 }
  comparison.compare(pipeline, Terms { earlier, later, age: 30, as_of: 40 })
}

fn picture_of(pipeline: Pipeline) -> Text { draw(comparison_of(pipeline), "$") }

fn picture(earlier: Str, later: Str) -> Text { picture_of(pipeline_of(deals_of(earlier, later))) }

// The one shape that has this tooltip or text. Each shape has a line of the file to itself.
fn shape(image: Str, words: Str) -> Text {
  [line] = image.lines()
      .filter(line => line.contains(">{words}<") and not line.starts_with("<desc"))
    else panic("not exactly one shape says {words}")
  line
}

fn attribute(line: Str, name: Str) -> F64 {
  (_, some(rest)) = line.cut_text(" {name}=\"") else panic("there's no {name}")
  rest.cut('"').0.to_float() else panic("{name} isn't a number")
}

test "segments abut, and one scale serves both periods" {
  image = picture("01 01 01 01 0 0 0 0L", "01 0L 0L")
  advanced = shape(image, "Lead: 4 advanced")
  waiting = shape(image, "Lead: 3 waiting")
  lost = shape(image, "Lead: 1 lost")
  expect [advanced, waiting, lost].map(line => attribute(line, "width")) == [140.0, 105.0, 35.0]
  expect attribute(waiting, "x") == attribute(advanced, "x") + 140.0
  expect attribute(lost, "x") == attribute(waiting, "x") + 105.0
  expect attribute(shape(image, "Lead: 2 lost"), "width") == 70.0
}

test "the rates are shown, with their change" {
  image = picture("01 01 01 01 0 0 0 0L", "01 0L 0L")
  expect attribute(shape(image, "80%"), "x") == layout.earlier_left
  expect attribute(shape(image, "33%"), "x") == layout.later_left
  expect shape(image, "▼ 47 pts").contains(Color.lost.hex)
  expect shape(picture("01 0L 0L", "01 0L"), "▲ 17 pts").contains(Color.advanced.hex)
}

// The color of the swatch that's drawn just before this label.
fn swatch(image: Str, label: Str) -> Text {
  lines = image.lines()
  fill_of(lines[(lines.find(shape(image, label)) else panic("it's a line of the image")) - 1])
}

fn fill_of(line: Str) -> Text { (line.cut_text(` fill="`).1 else "").cut('"').0 }

test "the legend has the colors of the shapes" {
  (label, tooltip) = each(
    ("Advanced", "Lead: 3 advanced"),
    ("Still waiting", "Lead: 1 waiting"),
    ("Lost", "Lead: 1 lost"),
    ("Entered late", "1 deal entered late"),
    ("Fell back in", "1 deal fell back in"),
    ("Skipped the stage", "2 deals skipped this stage"),
    (
      "Jumped over it, came back later",
      "1 deal jumped over this stage, and later fell back into it",
    ),
    ("Jumped in from above", "3 deals jumped in"),
  )
  image = picture("", "0 0L 3 02 02 021")
  expect swatch(image, label) == fill_of(shape(image, tooltip))
}

// A color's red, green and blue.
fn channels(color: Color) -> List<Int> {
  hex = "{color.hex}"
  [1, 3, 5].map(at => Int(hex[at..at + 2].parse_digits(16) else panic("{hex} isn't a color")))
}

test "deals that came back don't look like any others in the legend" {
  for (color, _) in legend {
    if color is :came_back { continue }
    distance = [0, 1, 2].sum(at => (channels(color)[at] - channels(:came_back)[at]).abs())
    expect distance > if color is :lost { 300 } else { 100 }
  }
}

test "the bars of lost revenue have one scale, and their periods' colors" {
  image = picture("0123W 0123L", "0123L 0123L 0123L")
  earlier = shape(image, "1 Jan 1970: $200")
  later = shape(image, "2 Jan 1970: $600")
  expect (attribute(later, "width") - 3.0 * attribute(earlier, "width")).abs() < 0.03
  expect (fill_of(earlier), fill_of(later)) == (Color.faint.hex, Color.lost.hex)
  expect [swatch(image, "1 Jan 1970"), swatch(image, "2 Jan 1970")]
    == [fill_of(earlier), fill_of(later)]
}

// The x of each point in a path, control points included.
fn xs(line: Str) -> List<F64> {
  (_, some(rest)) = line.cut_text(` d="`) else panic("it isn't a path")
  rest.cut('"').0.words().filter_map(point => point.trim_chars(path_letters).cut(',').0.to_float())
}

const path_letters = ascii_set("MCLQZ")

test "late entries and jumps land on the ends of their bar, at the bars' scale" {
  image = picture("", "02 02 2 2 2 012 012")
  bar = shape(image, "Demo: 7 waiting")
  left = attribute(bar, "x")
  expect attribute(bar, "width") == 280.0
  expect attribute(shape(image, "2 deals skipped this stage"), "width") == 80.0

  wedge = xs(shape(image, "3 deals entered late"))
  expect (wedge[0], wedge[4]) == (left + 160.0, left + 280.0)
  band = xs(shape(image, "2 deals jumped in"))
  expect (band[3], band[4]) == (left, left + 80.0)
  expect image.contains(">+3 entered late<") and image.contains(">+2 jumped in<")
}

test "nothing says that a deal skipped a stage that it fell back into" {
  expect not picture("", each("021", "0312")).contains("skipped")
}

test "a ribbon runs unbroken past a stage that some of its deals fell back into" {
  image = picture("", "02 02 02 021")
  skipped = shape(image, "3 deals skipped this stage")
  came_back = shape(image, "1 deal jumped over this stage, and later fell back into it")
  left = attribute(skipped, "x")
  expect attribute(shape(image, "Lead: 4 advanced"), "width") == 124.44
  expect [skipped, came_back].map(line => attribute(line, "width")) == [93.33, 31.11]
  expect (attribute(came_back, "x") - left - 93.33).abs() < 0.02

  // The two shares join the whole width of the band above to that of the band below.
  above = xs(shape(image, "4 deals jumped ahead"))
  below = xs(shape(image, "4 deals jumped in"))
  expect (above[3], above[4]) == (below[0], below[7])
  expect above[3] == left and (above[4] - left - 124.44).abs() < 0.02
  for line in [skipped, came_back] {
    expect (attribute(line, "y"), attribute(line, "height")) == (bar_top(1), bar_height)
  }

  expect skipped.contains(Color.skipped.hex) and came_back.contains(Color.came_back.hex)
  expect image.contains(">1 came back<") and image.contains(">Jumped over it, came back later<")
}

test "a late entry that falls back has no share in a ribbon" {
  image = picture("", "02 21")
  expect image.contains(">1 deal skipped this stage<") and image.contains(">+1 fell back in<")
  expect not image.contains("later fell back") and not image.contains("came back<")
}

// A shape's text or tooltip.
fn words_of(line: Str) -> Str { line.cut_text("</").0.cut_last('>').1 else "" }

// The labels of one stage in one panel, run together.
fn labels_at(image: Str, left: F64, stage: Size) -> Text {
  labels = image.lines().filter(line => {
    line.starts_with("<text")
      and left <= attribute(line, "x") < left + layout.panel_width
      and -50.0 < attribute(line, "y") - bar_top(stage) < 60.0
  })

  labels.map(line => words_of(line)).join(" ")
}

// The number that comes before these words. A count of 0 may have no label.
fn count_before(labels: Str, words: Str) -> Text {
  (before, some(_)) = labels.cut_text(" {words}") else return "0"
  (before.words().last() else "").trim_prefix("+")
}

// What the picture calls the table's columns, from In to Skipped.
const column_labels: [Str; 8] = [
  "deal", "entered late", "jumped in", "fell back in", "advanced", "lost", "waiting", "skipped",
]

test "the picture gives the table's counts" (earlier: List<Letters>, later: List<Letters>) {
  compared = comparison_of(pipeline_of(deals_of(paths_of(earlier), paths_of(later))))
  image = draw(compared, "$")
  report = text_report.write(compared, "$")
  sections = report.split_text("\n\n").list()

  var skips = List<Text>()
  for period, left in [layout.earlier_left, layout.later_left] {
    for stage, row in sections[period + 1].lines()[2..6] {
      cells = row.words().list()
      labels = labels_at(image, left, stage)
      for column, words in column_labels { expect count_before(labels, words) == cells[column + 1] }

      skipped = cells[8].to_int() else panic("Skipped isn't a number")
      if skipped > 0 {
        skips.push("{wording.counted(skipped, "deal")} skipped this stage")
      }

      expect labels.words().has(cells[9])
    }

    wins = sections[period + 1].lines()[6].words().list()
    for column, words in ["won"[..], "entered late", "jumped in", "fell back in"] {
      expect count_before(labels_at(image, left, 4), words) == wins[column + 1]
    }
  }

  // No other tooltip speaks of skipping.
  tooltips = image.lines().filter(line => line.contains("<title>")).map(line => words_of(line))
  expect tooltips.filter(words => words.contains("skipped")).join("\n") == skips.join("\n")
}

// The texts that begin at this x, from the top down.
fn texts_from(image: Str, left: F64) -> List<Text> {
  lines = image.lines().filter(line => line.starts_with("<text") and attribute(line, "x") == left)
  lines.sorted_by(line => attribute(line, "y")).map(line => "{words_of(line)}")
}

test "each period's heading has all of its counts, in the picture and in the table" {
  // No two counts are the same, so that one can't stand in for another.
  paths = "010 {"0L0 ".repeat(2)}{"L ".repeat(3)}"
  unpriced = List.filled(4, deal_of(1, "0L"))
  young = List.filled(5, deal_of(20, "0")) + [deal_of(20, "0L")]
  outside = List.filled(7, deal_of(30, "0"))
  pipeline = pipeline_of(deals_of("0", paths) + unpriced + young + outside)
  earlier = Period { first: 0, last: 0 }
  later = Period { first: 1, last: 20 }
  compared = comparison.compare(pipeline, Terms { earlier, later, age: 30, as_of: 40 })

  label = "2 Jan 1970 – 21 Jan 1970"
  counts = "10 deals, 1 slipped back, 2 reopened, 3 lost with no stage, 4 lost with no amount"
  too_young = "Too young to compare: 6 more opened after 11 Jan 1970, 5 still open"
  image = draw(compared, "$")
  expect texts_from(image, layout.earlier_left)[..2] == ["Opened 1 Jan 1970", "1 deal"]
  expect texts_from(image, layout.later_left)[..3] == ["Opened {label}", counts, too_young]

  report = text_report.write(compared, "$")
  expect report.contains("\n{label}: {counts}\n{too_young}\n")
  expect each(image, report).contains("Not shown: 7 deals opened at other times.")
}

test "the picture gives the table's losses" (earlier: List<Letters>, later: List<Letters>) {
  compared = comparison_of(pipeline_of(deals_of(paths_of(earlier), paths_of(later))))
  image = draw(compared, "$")
  report = text_report.write(compared, "$")
  for stage, row in report.split_text("\n\n").list()[3].lines()[2..] {
    [_, _, _, chance, before, after] = row.words().list() else panic("a step has six words")
    odds = if chance == "–" {
      "Chance of winning not yet known"
    } else {
      "{chance} chance of winning from here"
    }

    labels = image.lines().filter(line => {
      line.starts_with("<text")
        and attribute(line, "x") >= layout.loss_left
        and 0.0 < attribute(line, "y") - bar_top(stage) < 60.0
    })

    expect labels.map(line => words_of(line)) == [before, after, odds]
  }

  // There's one arrow if the table names a step, and it's level with that step's bar.
  arrows = image.lines().filter(line => line.contains(">Most expected revenue lost<"))
  named = ["Lead", "Qualified", "Demo", "Proposal"].find_where(name => {
    report.starts_with("Most expected revenue was lost at {name} ")
  })

  expect arrows.size == if named is none { 0 } else { 1 }
  highlights = image.lines().filter(line => line.contains(Color.highlight.hex))
  expect highlights.size == arrows.size
  if named is some(stage) {
    expect arrows[0].contains(",{bar_middle(stage)} ")
    expect 0.0
      < bar_middle(stage) - attribute(highlights[0], "y")
      < attribute(highlights[0], "height")
  }
}

test "counts in the thousands are the same in the picture and the table" {
  compared = comparison_of(pipeline_of(List.filled(10_001, deal_of(1, "0"))))
  expect labels_at(draw(compared, "$"), layout.later_left, 0)
    == "10,001 – 0 advanced 10,001 waiting 0 lost"
  rows = text_report.write(compared, "$").lines().map(line => line.words().list().join(" "))
  expect rows.has("Lead 10001 0 0 0 0 0 10001 0 –")
}

test "a deal that starts at the first stage isn't late" {
  expect not picture("0123W", "0L").contains("entered late")
}

test "the pointer touches the later period's costliest loss, and not its most common one" {
  image = picture("0123W 01L 01L 01L 01L 01L", "0123W 0L 0L 0123L")
  expect image.contains(">Most expected revenue was lost at Proposal → Won<")
  expect image.contains("lost 1 deal worth $1,000 there")
  expect image.contains("at 66.7%, that&#39;s $667, against $0 in the earlier period")

  lost = shape(image, "Proposal: 1 lost")
  tip = attribute(lost, "x") + attribute(lost, "width") + 6.0
  middle = attribute(lost, "y") + attribute(lost, "height") / 2.0
  expect shape(image, "Most expected revenue lost")
    .contains("M{tip.to_fixed(2).without_trailing_zeros()},{middle} ")
}

test "nothing is pointed to when no expected revenue was lost" {
  (later, finding) = each(
    ("0 01 012", "No stage lost a deal in 2 Jan 1970"),
    ("", "2 Jan 1970 has no deals to compare"),
    ("0L", "Too few wins or amounts to put a value on the losses"),
  )
  image = picture("01L", later)
  expect shape(image, finding).starts_with("<text")
  expect not image.contains("Most ")
}

test "the arrow goes once a loss with no known chance is a cent more than the largest" {
  // Proposal's expected loss is $500, and Lead's chance is unknown.
  (cents, is_pointed_to) = each((50_000, true), (50_001, false))
  unvalued = [deal_of(1, "0L", 30_000), deal_of(1, "0L", cents - 30_000), deal_of(1, "01")]
  image = picture_of(pipeline_of(deals_of("", "3W 3L") + unvalued))
  expect image.contains(">Biggest loss<") == is_pointed_to
  expect image.contains(Color.highlight.hex) == is_pointed_to
  expect image.contains(">Too few wins or amounts to put a value on the losses<") != is_pointed_to
  expect image.contains(">2 Jan 1970: $500<")
}

// The lines of the first stage's name.
fn name_lines(name: Str) -> List<Text> {
  image = picture_of(Pipeline { stages: [name], deals: deals_of("0", "0") })
  lines = image.lines().filter(line => {
    line.starts_with("<text")
      and attribute(line, "x") == margin
      and (attribute(line, "y") - bar_middle(0)).abs() < 60.0
  })

  lines.map(line => "{words_of(line)}")
}

test "a long word in a stage's name is broken, and not cut short" {
  expect name_lines("Negotiation/Review") == ["Negotiation/", "Review"]
  expect name_lines("Proposal/Price Quote") == ["Proposal/Price", "Quote"]
  expect name_lines("Pre-sales-qualification") == ["Pre-sales-", "qualification"]
  expect name_lines("Vertragsverhandlung") == ["Vertragsverhan", "dlung"]
  expect name_lines("契約条件の最終確認中") == ["契約条件の最終", "確認中"]
}

test "a name in wide letters is cut or broken sooner, and others are as long as ever" {
  expect Font.name.fit("NORTH AMERICA COMMERCIAL AND GOVERNMENT WEST", 400.0)
    == "NORTH AMERICA COMMERCIAL AND GOVERNME…"
  name = "North America Commercial and Government, West"
  expect Font.name.fit(name, 400.0) == name
  expect name_lines("COMMERCIALIZATION") == ["COMMERCIALIZ", "ATION"]
  expect name_lines(each("Переговоры", "QUALIFICATION")).size == 1
}

test "a stage's name can't add markup" {
  image = picture_of(Pipeline { stages: ["<b>R&D\u{1}"], deals: deals_of("0", "0L") })
  expect image.contains("&lt;b&gt;R&amp;D\u{fffd}") and not image.contains("<b>")
}

test "right-to-left names are marked off in the picture, and not in the table" {
  (lead, proposal) = ("\u{5dc}\u{5d9}\u{5d3}", "\u{5d4}\u{5e6}\u{5e2}\u{5d4}")
  compared = comparison_of(Pipeline { stages: [lead, proposal], deals: deals_of("01W", "0L") })
  image = draw(compared, "$")
  expect shape(image, "Most expected revenue was lost at {lead}\u{200e} → \u{200e}{proposal}")
    .starts_with("<text")
  expect shape(image, "{lead}\u{200e}: 1 lost").starts_with("<rect")
  expect not text_report.write(compared, "$").contains("\u{200e}")
}

test "in a tooltip, the mark follows just the right-to-left name" {
  dana = "\u{5d3}\u{5e0}\u{5d4}"
  var pipeline = owned(deals_of("0W", "0L"), 1)
  pipeline.grouping = Grouping { column: "owner", names: ["(none)", dana] }
  expect shape(picture_of(pipeline), "{dana}\u{200e}, 2 Jan 1970: $500").starts_with("<rect")
}

test "a name's own direction marks can't turn a step around" {
  mark = each("\u{200f}", "\u{61c}", "\u{202e}", "\u{2067}")
  expect not picture_of(Pipeline { stages: ["a{mark}", "{mark}b"], deals: deals_of("01W", "0L") })
    .contains(mark)
}

test "a period with no deals is drawn empty" {
  image = each(picture("", "01W"), picture("01W", ""))
  expect not image.contains("NaN") and not image.contains("inf")
}

// The deals take turns among this many owners, who are named o1, o2 and so on.
fn owned(deals: [Deal], owner_count: Size) -> Pipeline {
  var pipeline = pipeline_of([])
  for at, deal in deals {
    changes = deal.changes.map(change => Change { ..change, group: 1 + at % owner_count })
    pipeline.deals.push(Deal(deal.id, changes))
  }

  names = List.filled_by(owner_count + 1, id => if id == 0 { "(none)" } else { "o{id}" })
  pipeline.grouping = Grouping { column: "owner", names }
  pipeline
}

// The lines of text below the funnels, from the top down, with the texts of each run together.
fn lines_below(image: Str) -> List<Text> {
  texts = image.lines()
    .filter(line => line.starts_with("<text") and attribute(line, "y") > layout.bar_bottom(4))
  heights = texts.map(line => attribute(line, "y")).sorted()
  heights.chunks_by(y => y).map(same => {
    texts.filter(line => attribute(line, "y") == same[0]).map(line => words_of(line)).join(" ")
  })
}

test "the panel gives the table's groups at the arrow's step, and the rest of the picture stays" (
  earlier: List<Letters>,
  later: List<Letters>,
  owners: model.Small,
) {
  deals = deals_of("0123W {paths_of(earlier)}", "0L {paths_of(later)}")
  compared = comparison_of(owned(deals, owners + 1))
  image = draw(compared, "$")
  plain = picture_of(pipeline_of(deals))
  funnels_end =
    plain.lines().find_where(line => line.contains(">Conversion is")) else panic("it has footnotes")
  expect image.lines()[1..funnels_end] == plain.lines()[1..funnels_end]

  stage = compared.worst_stage() else panic("a deal was lost at Lead, and every chance is known")
  heading = "{wording.step_name(compared, stage)}, by owner"
  block = text_report.write(compared, "$")
      .split_text("\n\n")
      .first_where(part => part.starts_with(heading))
    else panic("the table has no such block")

  var expected: List<Text> = [heading, "Opened In Advanced Lost Waiting Conversion Expected loss"]
  for row in block.lines()[2..] {
    words = row.words().list()
    expected.push("1 Jan 1970 {words[1..].chunks(3).map(cell => cell[0]).join(" ")}")
    expected.push(words[0])
    expected.push("2 Jan 1970 {words[1..].chunks(3).map(cell => cell[2]).join(" ")}")
  }

  expect lines_below(image) == expected + lines_below(plain)
}

test "groups after the eighth are counted together" {
  // The chance of winning is a third, so the others' loss would be $666 if theirs were added up.
  deals = deals_of("0123W 0123W 0123W 0123W 0123W 0 0 0 0 0 0", "0L ".repeat(10))
  lines = lines_below(picture_of(owned(deals, 11)))
  expect lines[2..29].chunks(3).map(row => row[1]).join(" ") == "o1 o10 o2 o3 o4 o5 o6 o7 3 others"
  expect lines[26..29] == ["1 Jan 1970 3 0 0 3 – $0", "3 others", "2 Jan 1970 2 0 2 0 0% $667"]
  expect lines[29].starts_with("Conversion is")

  expect not picture_of(owned(deals, 8)).contains(" other")
  expect lines_below(picture_of(owned(deals, 9)))[27] == "1 other"
}

test "the panel's bars have one scale and their periods' colors, and it all fits the page" {
  image = picture_of(owned(deals_of("0123W 0L 0123W 0L 0123W 0L", "0L 0L 0L"), 2))
  bars = ["o2, 1 Jan 1970: $1,000"[..], "o1, 2 Jan 1970: $667", "o2, 2 Jan 1970: $333"].map(
    words => shape(image, words)
  )
  expect bars.map(bar => fill_of(bar)) == [Color.faint.hex, Color.lost.hex, Color.lost.hex]
  for at, bar in bars {
    expect (attribute(bar, "width") / attribute(bars[0], "width") - F64(3 - at) / 3.0).abs() < 0.001
  }

  for line in image.lines().filter(line => line.contains(" y=")) {
    expect attribute(line, "x") < layout.page_width - margin
    expect attribute(line, "y") < attribute(image.lines()[0], "height")
  }
}

test "with no arrow, a footnote points to the table" {
  deals = deals_of("01L", "0L")
  note = "There&#39;s no step to divide by owner. To see the groups at every stage, use --table."
  expect lines_below(picture_of(owned(deals, 2)))
    == lines_below(picture_of(pipeline_of(deals))) + [note]
}

test "the picture and the table count the deals that have only ignored rows" {
  var pipeline = pipeline_of(deals_of("0W", "0L"))
  plain = comparison_of(pipeline)
  pipeline.passed_over.never_opened = ["a", "b"]
  note = "Not shown: 2 deals with only ignored rows."
  expect lines_below(picture_of(pipeline)) == lines_below(draw(plain, "$")) + [note]
  expect text_report.write(comparison_of(pipeline), "$")
    == "{text_report.write(plain, "$")}{note}\n"
}

test "the count of ignored rows is the last footnote, and fits the page" {
  var pipeline = owned(deals_of(each("0W", "01L"), "0L"), 2)
  plain = picture_of(pipeline)
  pipeline.passed_over.days = List.filled(1200, 0)
  image = picture_of(pipeline)
  note = "Passed over by --ignore: 1,200 rows."
  expect lines_below(image) == lines_below(plain) + [note]
  expect attribute(shape(image, note), "y") < attribute(image.lines()[0], "height")
}

test "a group's name can't add markup" {
  var pipeline = owned(deals_of("0W", "0L"), 1)
  pipeline.grouping = Grouping { column: "<i>", names: ["(none)", "<b>R&D\u{1}"] }
  image = picture_of(pipeline)
  expect image.contains(">&lt;b&gt;R&amp;D\u{fffd}<") and image.contains(", by &lt;i&gt;<")
  expect not image.contains("<b>") and not image.contains("<i>")
}
