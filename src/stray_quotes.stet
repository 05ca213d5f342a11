// Two stray quotes, such as ditto marks, make one well-formed cell of all that's between them. This
// notices the rows that such a cell has swallowed.
import csv
import unicode
import ./bad_log { BadLog }
import ./log_cells { parse_moment }
import ./log_header { Header }

pub fn refuse_swallowed_rows(reader: csv.Reader, header: Header, separator: csv.Separator) {
  for value in reader.row {
    (_, some(later_lines)) = value.cut('\n') else continue
    if later_lines.split('\n').any(line => looks_like_row(line, header, separator)) {
      problem = "a quoted cell holds what looks like a row. Check its quotes"
      fail BadLog { line: reader.line, problem }
    }
  }
}

fn looks_like_row(line: Str, header: Header, separator: csv.Separator) -> Bool {
  cells = line.split(separator).list()
  cells.size == header.width and parse_moment(unicode.trim(cells[header.date.position])) is not none
}
