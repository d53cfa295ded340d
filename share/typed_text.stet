// The one-line text that people type, such as names, titles and reasons.

// A control character, a line break, or one that sets the direction of all that follows it.
pub fn is_control(char: Char) -> Bool {
  char is '\u{0}'..='\u{1f}' | '\u{7f}'..='\u{9f}' | '\u{2028}'..='\u{202e}'
    | '\u{2066}'..='\u{2069}'
}

// Drops the controls that earlier releases saved, and puts a space for each tab or line break.
pub fn without_controls(text: Str) -> Text {
  var plain = ""
  for char in text.chars {
    if not is_control(char) { plain.push_char(char) } else if char.is_space() { plain.push(' ') }
  }

  plain
}
