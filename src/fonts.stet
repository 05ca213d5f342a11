// The picture's sizes of type, and how words are measured, cut and wrapped in them.
import printf
import unicode
import unicode/wrapping
import ./letter_widths

pub table Font | size: F64 | weight: Int {
  title        | 26.0      | 700
  figure       | 22.0      | 700
  heading      | 18.0      | 700
  name         | 15.0      | 700
  body         | 15.0      | 400
  small        | 12.5      | 400
  small_bold   | 12.5      | 700
}

// Takes each letter to be of an average width, which suits the chart's own labels and figures.
// Capitals can be wider, so a name from the log goes by `room_for`.
pub fn Font.usual_width(self, words: Str) -> F64 {
  F64(unicode.display_width(words)) * @column_width()
}

// A name from the log may be all capitals, or other letters that are wider than most.
fn Font.room_for(self, words: Str) -> F64 {
  max(@usual_width(words), @size * letter_widths.total(words))
}

// Shortens the words, if they'd be wider than this.
pub fn Font.fit(self, words: Str, width: F64) -> Text {
  @cut(printf.replace_control_chars(words), width, "…")
}

fn Font.cut(self, words: Str, width: F64, ellipsis: Str) -> Text {
  var columns = @columns_in(width)
  loop {
    kept = unicode.truncate(words, columns, ellipsis)
    if columns == 1 or @room_for(kept) <= width { return kept }
    columns -= 1
  }
}

// Breaks the words into lines at their spaces, and inside any word that's wider than a line.
pub fn Font.wrap(self, words: Str, width: F64) -> List<Text> {
  lines = wrapping.at_spaces(words, width, word => @room_for(word))
  lines.flat_map(line => @pieces_of(line, width))
}

fn Font.pieces_of(self, word: Str, width: F64) -> List<Text> {
  head = @cut(word, width, ellipsis: "")
  if head.size == word.size or head.is_empty() { return [word] }
  end = head.bytes.find_last_where(byte => byte is '/' | '-').map(at => at + 1) else head.size
  first: List<Text> = [word[..end]]
  first + @pieces_of(word[end..], width)
}

fn Font.columns_in(self, width: F64) -> Int {
  (width / @column_width()).to_int_clamped(1, Int.max_value())
}

fn Font.column_width(self) -> F64 {
  @size * if @weight > 400 { 0.58 } else { 0.52 }
}
