// Finds a log's header, before its separator is known, and tells the separator from that row alone.
import csv
import unicode

const separators: [csv.Separator; 4] = [',', ';', '\t', '|']
const column_names: List<Text> = ["deal", "date", "stage", "amount"]

// The start and the end of the first row that has more than blanks, quotes and separators. If
// there's none, both are the end of the text.
fn bounds_in(text: Str) -> (Size, Size) {
  var start = 0, is_quoted = false, is_filled = false
  for (at, char) in unicode.char_indices(text) {
    end = at + char.utf8_size()
    match char {
      '\n' if not is_quoted => if is_filled { return (start, end) } else { start = end }
      '"' => is_quoted = not is_quoted
      ',' | ';' | '|' => {}
      else => is_filled = is_filled or not text[at..end].is_blank()
    }
  }

  (if is_filled { start } else { text.size }, text.size)
}

// It's the one by which the header names the most of the four columns. If that doesn't settle it,
// it's the commonest in the header's first line, so that a bad header is refused for what's wrong.
pub fn separator_of(text: Str) -> csv.Separator {
  (start, end) = bounds_in(text)
  header = text[start..end]
  first_line = header.cut('\n').0
  separators.max_by(separator => {
    (columns_named(header, separator), first_line.bytes.count(byte => byte == separator))
  }) else panic("there are separators")
}

// Whether the start of a file goes on past its header.
pub fn ends_within(text: Str) -> Bool { bounds_in(text).1 < text.size }

pub fn names_all_columns(text: Str) -> Bool {
  (start, end) = bounds_in(text)
  separators.any(separator => columns_named(text[start..end], separator) == column_names.size)
}

fn columns_named(header: Str, separator: csv.Separator) -> Int {
  var reader = csv.reader(header, separator)
  _ = reader.next() catch _ { return 0 }  // Its quotes don't fit this separator.
  names = reader.row.map(heading => unicode.name_key(heading))
  column_names.count(name => names.has(name))
}

// Leaves only the line breaks of the empty rows above the header, so that lines keep their numbers.
pub fn clear_above(take text: Text) -> Text {
  (start, _) = bounds_in(text)
  if start == 0 { return text }

  // The reader only passes over a byte order mark at the very start.
  "\n".repeat(text[..start].count("\n")) + text[start..].trim_prefix("\u{feff}")
}
