// The one-line text that people type, such as names, titles and reasons.
import unicode

// A control character, a line break, or one that sets the direction of all that follows it.
pub fn is_control(char: Char) -> Bool {
  char is '\u{0}'..='\u{1f}' | '\u{7f}'..='\u{9f}' | '\u{2028}'..='\u{202e}'
    | '\u{2066}'..='\u{2069}'
}

pub fn is_visible(char: Char) -> Bool {
  unicode.is_printable(char) and not char.is_space() and not unicode.is_default_ignorable(char)
}

// Drops the controls that earlier releases saved, and puts a space for each tab or line break.
pub fn without_controls(text: Str) -> Text {
  var plain = ""
  for char in text.chars {
    if not is_control(char) { plain.push_char(char) } else if char.is_space() { plain.push(' ') }
  }

  plain
}

// Makes typed text safe to put among other words. Right-to-left letters would draw in the figures
// and the punctuation beside them, so text that has any goes between isolating marks. In markup,
// use layout.Typed, which adds no marks for someone to copy by accident.
pub fn isolated(text: Str) -> Text {
  plain = without_controls(text)
  if plain.char_list().any(may_run_leftward) { "\u{2068}{plain}\u{2069}" } else { plain }
}

// The right-to-left mark, and the blocks that Unicode keeps for such scripts.
fn may_run_leftward(char: Char) -> Bool {
  char is '\u{590}'..='\u{8ff}' | '\u{200f}' | '\u{fb1d}'..='\u{fdff}' | '\u{fe70}'..='\u{fefc}'
    | '\u{10800}'..='\u{10fff}' | '\u{1e800}'..='\u{1efff}'
}
