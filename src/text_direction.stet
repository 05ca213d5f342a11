// Keeps a right-to-left name from changing places with the words beside it in the picture.
import printf

// Makes the words safe to show, and keeps what's before an arrow at its tail.
pub fn shown(words: Str) -> Text {
  mark = mark_for(words)
  printf.replace_control_chars(words).replace(" → ", "{mark} → {mark}")
}

// A viewer lays out the arrows, digits and punctuation beside right-to-left text as part of that
// text, unless an invisible left-to-right mark comes between them.
pub fn mark_for(words: Str) -> Text {
  if words.chars.any(char => is_right_to_left(char)) { "\u{200e}" } else { "" }
}

// These are the blocks that Unicode sets aside for such alphabets, and their digits.
fn is_right_to_left(char: Char) -> Bool {
  Int(char) is 0x590..=0x8ff | 0xfb1d..=0xfdff | 0xfe70..=0xfefc | 0x10800..=0x10fff
    | 0x1e800..=0x1efff
}
