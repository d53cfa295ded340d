// Writers know one another only by name, on the rating form and on a sheet.
import unicode
import ./account
import ./state { State }

// Whether someone else in the lineup has a name that reads the same as this writer's.
pub fn has_namesake(db: State, writer: Str, lineup: [Text]) -> Bool {
  claim result == (any other in lineup {
    other != writer and as_read(db.names.row(other) else "") == as_read(db.names.row(writer) else "")
  })

  own = as_read(account.name_of(db, writer))
  lineup.any(other => other != writer and as_read(account.name_of(db, other)) == own)
}

// Leaves out case, spare spaces, invisible characters and the styles that Unicode has for a letter.
fn as_read(name: Str) -> Text {
  var visible = ""
  for char in name.chars {
    if char.is_space() or (unicode.is_printable(char) and not unicode.is_default_ignorable(char)) {
      visible.push_char(char)
    }
  }

  unicode.name_key(unicode.words(unicode.nfkc(visible)).join(" "))
}

expect as_read("Zoë Li") == as_read(each(" ZOË  LI ", "Zoe\u{308}\u{a0}Li", "Zo\u{200b}ë Li\u{0}", "Ｚoë\nLi"))
expect as_read("Zoë Li") != as_read(each("Zoe Li", "Zoëli", "Zoë A. Li"))
expect as_read("李娜") != as_read("李明")
