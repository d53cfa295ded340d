// Refuses text that has a hidden character. The saved types can't, since earlier releases saved
// such text, which stays until someone changes it.
import calls
import ./fixed_share { FixedShare }
import ./namesakes

// Unicode calls these symbols, but fonts draw nothing for them.
fn is_blank_symbol(char: Char) -> Bool { char is '\u{2800}' | '\u{fffc}' | '\u{1d159}' }

fn has_hidden(name: Str) -> Bool {
  chars = name.char_list()
  chars.any(is_blank_symbol) or not chars.any(namesakes.is_visible)
}

// Returns a name that has a hidden character and wasn't there before. Another copy counts as new.
pub fn first_new(was: [Text], now: [Text]) -> Text? {
  now.first_where(name => {
    has_hidden(name) and now.count(it => it == name) > was.count(it => it == name)
  })
}

pub fn check(was: [Text], now: [Text]) {
  claim succeeds == (first_new(was, now) is none)

  name = first_new(was, now) else return
  fail calls.invalid("The name “{name}” has a hidden character. Please retype it.")
}

pub fn of_name(name: Text?) -> List<Text> {
  if name is some(text) { [text] } else { [] }
}

pub fn of_shares(shares: [FixedShare]) -> List<Text> {
  shares.filter_map(share => if share.holder is :outsider(it) { some(copy it.name) } else { none })
}
