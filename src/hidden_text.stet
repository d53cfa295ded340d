// Refuses text that has a hidden character. The saved types can't, since earlier releases saved
// such text, which stays until someone changes it.
import calls
import unicode
import ../share/typed_text { is_control, is_visible, isolated }
import ./credits { Credit }
import ./fixed_share { FixedShare }
import ./song { Details }

pub type Kind = name | title | artist | reason | society | publisher

// One field's text.
pub data Entry { kind: Kind, text: Text }

// Unicode calls these symbols, but fonts draw nothing for them.
fn is_blank_symbol(char: Char) -> Bool { char is '\u{2800}' | '\u{fffc}' | '\u{1d159}' }

fn Entry.has_hidden(self) -> Bool {
  chars = @text.char_list()
  chars.any(is_control)
    or (@kind is :name and (chars.any(is_blank_symbol) or not chars.any(is_visible)))
}

// Returns an entry that has a hidden character and wasn't there before. Another copy counts as new.
pub fn first_new(was: [Entry], now: [Entry]) -> Entry? {
  now.first_where(entry => {
    entry.has_hidden() and now.count(it => it == entry) > was.count(it => it == entry)
  })
}

pub fn check(was: [Entry], now: [Entry]) {
  claim succeeds == (first_new(was, now) is none)

  entry = first_new(was, now) else return
  fail calls.invalid(
    "The {entry.kind.name} “{isolated(entry.text)}” has a hidden character. Please retype it."
  )
}

// Like `unicode.trim`, but leaves a tab or a line break for `check` to refuse.
pub fn trim(text: Str) -> Str {
  unicode.trim_where(text, char => (char.is_space() or char == '\u{feff}') and not is_control(char))
}

pub fn of_name(name: Text?) -> List<Entry> {
  if name is some(text) { [Entry { kind: :name, text }] } else { [] }
}

pub fn of_credit(credit: Credit) -> List<Entry> {
  Credit { society, ipi: _, publisher } = credit
  [Entry { kind: :society, text: society }, Entry { kind: :publisher, text: publisher }]
}

pub fn of_song(details: Details, fixed_shares: [FixedShare]) -> List<Entry> {
  Details { title, artist } = details
  [Entry { kind: :title, text: title }, Entry { kind: :artist, text: artist }]
    + of_fixed_shares(fixed_shares)
}

fn of_fixed_shares(fixed_shares: [FixedShare]) -> List<Entry> {
  fixed_shares.flat_map(share => {
    reason: List<Entry> = [Entry { kind: :reason, text: share.reason }]
    :outsider(outsider) = share.holder else return reason
    of_name(outsider.name) + reason + of_credit(outsider.credit)
  })
}
