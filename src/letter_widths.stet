// How wide letters are in the picture's bold type, Helvetica or Arial, as shares of its size.
import unicode

// Each width is rounded up.
const widths: List<(F64, Text)> = [
  (0.28, " ',./I\\ijl|¦·ıłſΙιІіј‘’"),
  (0.39, "!()*-:;[]`frt\{}¡¨ª²³´¸¹ºŧľ"),
  (0.56, "\"#$0123456789J_aceksvxyz¢£¤¥§«¯°±¶»÷ĳĸŀγεζθκλνξςτЈагезкстухэєѕť“”–"),
  (0.62, "+<=>?FLTZ^bdghnopqu~¬µ¿×ßðøþđħĿŁŋŦΓΖΣΤαβδημορυχГКТбвинопрцчьяђћџ"),
  (0.73, "&ABCDEHKNPRSUVXYÐÞĐĦŉŊΑΒΔΕΗΚΛΝΞΠΡΥΧσφЄЅЏАБВДЕЗИЛНПРСУХЧЬЭЯджлъď"),
  (0.85, "GMOQw©®¼½¾ØĲΘΜΟΦΨΩπψωМОЦмшщ"),
  (1.00, "%@WmÆæŒœЂЋЖФЪЫфыюљњ—…"),

  // Hebrew's narrow and wide letters, and Arabic's wide ones.
  (0.28, "\u{5d5}\u{5d9}\u{5df}"),
  (0.67, "\u{5d4}\u{5d7}\u{5d8}\u{5dd}\u{5e1}\u{5e2}\u{5e3}\u{5e4}\u{5e6}\u{5ea}"),
  (0.73, "\u{5d0}\u{5de}\u{5e7}\u{5e9}"),
  (1.00, "\u{633}\u{634}\u{635}\u{636}\u{637}\u{638}"),
]

pub fn total(words: Str) -> F64 {
  var sum = 0.0
  for letter in unicode.graphemes(words) { sum += width_of(letter) }
  sum
}

// An accent adds nothing. What isn't listed is taken to be wide, unless its alphabet has no
// capitals.
fn width_of(letter: Str) -> F64 {
  columns = unicode.display_width(letter)
  if columns == 0 { return 0.0 }
  first = letter.char_list()[0]
  base = unicode.nfd("{first}").char_list()[0]
  if (listed(first) else listed(base)) is some(width) { return width }
  match unicode.category(base) {
    :other_letter | :modifier_letter | :decimal_number => 0.58 * F64(columns)
    :lowercase_letter => 0.75
    else => 1.25
  }
}

fn listed(char: Char) -> F64? {
  widths.first_where(((_, letters)) => letters.chars.any(other => other == char)).map(row => row.0)
}
