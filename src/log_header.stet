// Finds a log's header, and tells from that row alone the separator and where the columns are.
import csv
import unicode
import ./bad_log { BadLog }

const separators: [csv.Separator; 4] = [',', ';', '\t', '|']

// The columns that every log has, by the names that its header gives them.
type Required = deal | date | stage | amount

// The start and the end of the first row that has more than blanks, quotes and separators. If
// there's none, both are the end of the text.
fn bounds_in(text: Str) -> (Size, Size) {
  var start = 0, is_quoted = false, is_filled = false
  for (at, char) in unicode.char_indices(text) {
    end = at + char.utf8_size()
    match char {
      '\n' if not is_quoted => if is_filled { return (start, end) } else { start = end }
      '"' => is_quoted = not is_quoted
      else => is_filled = is_filled or not (is_separator(char) or text[at..end].is_blank())
    }
  }

  (if is_filled { start } else { text.size }, text.size)
}

fn is_separator(char: Char) -> Bool { separators.any(separator => Char(separator) == char) }

// It's the one by which the header names the most of the four columns. If that doesn't settle it,
// it's the commonest in the header's first line, so that a bad header is refused for what's wrong.
pub fn separator_of(text: Str) -> csv.Separator {
  (start, end) = bounds_in(text)
  header = text[start..end]
  first_line = header.cut('\n').0
  separators.max_by(separator => {
    (columns_named(header, separator), first_line.bytes.count(byte => byte == separator))
  }) else panic("there are separators")
}

// Whether the start of a file goes on past its header.
pub fn ends_within(text: Str) -> Bool { bounds_in(text).1 < text.size }

pub fn names_all_columns(text: Str) -> Bool {
  (start, end) = bounds_in(text)
  separators.any(separator => columns_named(text[start..end], separator) == Required.all.size)
}

fn columns_named(header: Str, separator: csv.Separator) -> Int {
  var reader = csv.reader(header, separator)
  _ = reader.next() catch _ { return 0 }  // Its quotes don't fit this separator.
  names = reader.row.map(heading => unicode.name_key(heading))
  Required.all.count(column => names.has(column.name))
}

// Leaves only the line breaks of the empty rows above the header, so that lines keep their numbers.
pub fn clear_above(take text: Text) -> Text {
  (start, _) = bounds_in(text)
  if start == 0 { return text }

  // The reader only passes over a byte order mark at the very start.
  "\n".repeat(text[..start].count("\n")) + text[start..].trim_prefix("\u{feff}")
}

pub data Column { name: Text, position: Size }

pub data Header {
  width: Size,
  deal: Column,
  date: Column,
  stage: Column,
  amount: Column,
  group: Column?,
}

// The reader is at the header. `by` names the column that has the deals' groups.
pub fn Header.of(reader: csv.Reader, by: Text?) -> Header {
  Header {
    width: reader.row.size,
    group: by.map(name => find_group_column(reader, name)),
    deal: find_column(reader, Required.deal.name),
    date: find_column(reader, Required.date.name),
    stage: find_column(reader, Required.stage.name),
    amount: find_column(reader, Required.amount.name),
  }
}

fn find_column(reader: csv.Reader, name: Str) -> Column {
  key = unicode.name_key(name)
  names = reader.row.map(heading => unicode.name_key(heading))
  if names.count(other => other == key) > 1 {
    fail csv.ParseError { line: reader.line, kind: :duplicate_column }
  }

  position = names.find(key) else fail no_column(name)
  Column { name, position }
}

fn find_group_column(reader: csv.Reader, name: Str) -> Column {
  find_column(reader, name) catch csv.ParseError(e) {
    fail BadLog { line: e.line, problem: "the header has more than one column named {name}" }
  }
}

// A log with nothing in it is refused for the first column that it lacks.
pub fn no_header() -> BadLog { no_column(Required.deal.name) }

fn no_column(name: Str) -> BadLog {
  BadLog { line: none, problem: "the header has no column named {name}" }
}
