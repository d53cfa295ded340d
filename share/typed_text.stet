// The one-line text that people type, such as names, titles and reasons.

// A control character, a line break, or one that sets the direction of all that follows it.
pub fn is_control(char: Char) -> Bool {
  char is '\u{0}'..='\u{1f}'
    | '\u{7f}'..='\u{9f}'
    | '\u{2028}'..='\u{202e}'
    | '\u{2066}'..='\u{2069}'
}
