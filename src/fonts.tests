import ./helpers { Letters }

test "wrapping loses nothing but spaces, and every line fits" (picks: List<Letters>) {
  parts: List<Text> = [each("Review", "WOMMOW"), "/", "-", "é", "確認", "e\u{301}"]
  name = picks.map(word => word.map(at => parts[at]).join("")).join(" ")
  lines = Font.name.wrap(name, 130.0)
  expect lines.join("").replace(" ", "") == name.replace(" ", "")
  for line in lines {
    expect Font.name.usual_width(line) <= 130.0
    expect Font.name.size * letter_widths.total(line) <= 130.0
  }
}
