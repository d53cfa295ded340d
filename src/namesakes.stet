// Writers know one another only by name, on the rating form and on a sheet.
import calls
import unicode
import server/store
import ./account
import ./state { State, UserName }

// Call this before adding writers to a song. `lineup` includes them.
pub fn check_newcomers(db: State, newcomers: [Text], lineup: [Text]) {
  claim succeeds == (every writer in newcomers { not has_namesake(db.names, writer, lineup) })

  for writer in newcomers { check_writer(db, writer, lineup) }
}

// Call this after saving a name. It only compares names that the writer can already see.
pub fn check_new_name(db: State, writer: Str) {
  for song in db.songs.all_with_key(it => it.writer, writer).values() {
    check_writer(db, writer, song.writers)
  }
}

fn check_writer(db: State, writer: Str, lineup: [Text]) {
  if has_namesake(db.names, writer, lineup) {
    fail calls.invalid(
      "Two writers of one song can't both be called {account.name_of(db, writer)}."
    )
  }
}

// Whether someone else in the lineup has a name that reads the same as this writer's.
pub fn has_namesake(names: store.Table<Text, UserName>, writer: Str, lineup: [Text]) -> Bool {
  claim result == (any other in lineup {
    other != writer and as_read(names.row(other) else "") == as_read(names.row(writer) else "")
  })

  own = as_read(names.get(writer) else "")
  lineup.any(other => other != writer and as_read(names.get(other) else "") == own)
}

// Leaves out case, spare spaces, invisible characters and the styles that Unicode has for a letter.
fn as_read(name: Str) -> Text {
  var visible = ""
  for char in name.chars {
    if char.is_space() or (unicode.is_printable(char) and not unicode.is_default_ignorable(char)) {
      visible.push_char(char)
    }
  }

  unicode.name_key(unicode.words(unicode.nfkc(visible)).join(" "))
}

expect as_read("Zoë Li")
  == as_read(each(" ZOË  LI ", "Zoe\u{308}\u{a0}Li", "Zo\u{200b}ë Li\u{0}", "Ｚoë\nLi"))

expect as_read("Zoë Li") != as_read(each("Zoe Li", "Zoëli", "Zoë A. Li"))
expect as_read("李娜") != as_read("李明")
