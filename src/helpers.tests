import ./deals { Cents, Change, Day, Deal, Pipeline, Place }
import ./funnel { Funnel }
import ./progress

// Turns "02L" into the first stage, the third stage and lost, on days 0, 1 and 2. W is won.
pub fn changes_of(path: Str) -> List<Change> {
  var changes = List<Change>()
  for day, letter in path.bytes {
    place: Place = match letter {
      'W' => :won
      'L' => :lost
      else => :stage(Int(letter - '0'))
    }

    changes.push(Change { day, place })
  }

  changes
}

pub type Letter = Int where 0 <= it <= 5
pub type Letters = List<Letter> where it.size > 0

// Spells generated deals as paths, separated by spaces.
pub fn paths_of(deals: [Letters]) -> Text {
  deals.map(letters => letters.map(at => "0123WL"[at..at + 1]).join("")).join(" ")
}

// A funnel of four stages, with a deal for each of the paths, which are separated by spaces.
pub fn funnel_of(paths: Str) -> Funnel {
  Funnel.of(paths.words().map(path => progress.replay(changes_of(path), 4)), 4)
}

// A deal that's opened on this day, and takes a day for each step of its path.
pub fn deal_of(opened: Day, path: Str, cents: Cents? = none) -> Deal {
  changes = changes_of(path).map(change => {
    Change { day: opened + change.day, place: change.place, amount: cents }
  })

  Deal("deal", changes)
}

pub fn pipeline_of(deals: [Deal]) -> Pipeline {
  Pipeline { stages: ["Lead", "Qualified", "Demo", "Proposal"], deals }
}

type SeparatorPick = Int where 0 <= it <= 3

// One of the ways that a log may be written.
pub data Style {
  separator_pick: SeparatorPick,
  first_column: u8,
  has_mark: Bool,
  has_crlf: Bool,
  quotes_all: Bool,
  shouts: Bool,
}

pub fn Style.separator(self) -> Text { ",;\t|"[@separator_pick..@separator_pick + 1] }

pub fn Style.line_end(self) -> Text {
  if @has_crlf { "\r\n" } else { "\n" }
}

pub fn Style.cell(self, value: Str) -> Text {
  needs_quotes = value.contains(@separator()) or value.has('\n') or value.has('"')
  if @quotes_all or needs_quotes { "\"{value.replace(`"`, `""`)}\"" } else { value }
}

// Puts cells that are already written in the order of the log's columns.
pub fn Style.joined(self, cells: [Text]) -> Text {
  first = Int(@first_column) % cells.size
  (cells[first..] + cells[..first]).join(@separator())
}

pub fn Style.row(self, values: [Text]) -> Text {
  @joined(values.map(value => @cell(value))) + @line_end()
}

pub fn Style.header(self, names: [Text]) -> Text {
  line = @row(names.map(name => if @shouts { " {name.upper_ascii()} " } else { name }))
  if @has_mark { "\u{feff}{line}" } else { line }
}

const blanks: List<Text> = ["", " ", "\t", "\u{a0}", "\u{feff} ", "\n"]

pub fn Style.empty_row(self, cells: Letters) -> Text { @row(cells.map(at => blanks[at])) }

// Text that's full of what could be taken for separators.
pub fn note_of(letters: [Letter]) -> Text {
  letters.map(at => "x{",;\t|\n\""[at..at + 1]}").join("")
}
