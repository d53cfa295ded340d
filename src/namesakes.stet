// Writers know one another and a song's outsiders only by name, on the rating form and on a sheet.
import calls
import unicode
import server/store
import ../share/typed_text { is_visible, isolated }
import ./account
import ./fixed_share { FixedShare }
import ./state { State, UserName }

// Call this before adding writers to a song. `lineup` includes them.
pub fn check_newcomers(db: State, newcomers: [Text], lineup: [Text]) {
  claim succeeds == (every writer in newcomers { not has_namesake(db.names, writer, lineup) })

  for writer in newcomers { check_writer(db, writer, lineup) }
}

// Call this after saving a name. It only compares names that the writer can already see.
pub fn check_new_name(db: State, writer: Str) {
  for song in db.songs.all_with_key(it => it.writer, writer).values() {
    check_writer(db, writer, song.writers)
    check_against_outsiders(db, writer, song.fixed_shares)
  }
}

// Call this before giving a song these writers and fixed shares.
pub fn check_outsiders(db: State, lineup: [Text], fixed_shares: [FixedShare]) {
  claim fails == any_outsider_has_namesake(db.names, lineup, fixed_shares)

  for writer in lineup { check_against_outsiders(db, writer, fixed_shares) }
  for share in fixed_shares {
    if is_named_twice(share, fixed_shares) {
      name = isolated(account.name_of_holder(db, share.holder))
      fail calls.invalid("Two outsiders of one song can't both be called {name}.")
    }
  }
}

fn check_against_outsiders(db: State, writer: Str, fixed_shares: [FixedShare]) {
  if has_outside_namesake(db.names, writer, fixed_shares) {
    name = isolated(account.name_of(db, writer))
    fail calls.invalid("A writer and an outsider of one song can't both be called {name}.")
  }
}

fn check_writer(db: State, writer: Str, lineup: [Text]) {
  if has_namesake(db.names, writer, lineup) {
    name = isolated(account.name_of(db, writer))
    fail calls.invalid("Two writers of one song can't both be called {name}.")
  }
}

// Whether someone else in the lineup has a name that reads the same as this writer's.
pub fn has_namesake(names: store.Table<Text, UserName>, writer: Str, lineup: [Text]) -> Bool {
  claim result == (any other in lineup {
    other != writer and as_read(names.row(other) else "") == as_read(names.row(writer) else "")
  })

  own = as_read(names.get(writer) else "")
  lineup.any(other => other != writer and as_read(names.get(other) else "") == own)
}

// Whether an outsider's name reads the same as a writer's or another outsider's.
pub fn any_outsider_has_namesake(
  names: store.Table<Text, UserName>,
  lineup: [Text],
  fixed_shares: [FixedShare],
) -> Bool {
  claim result
    == ((any writer in lineup { has_outside_namesake(names, writer, fixed_shares) })
      or (any share in fixed_shares { is_named_twice(share, fixed_shares) }))

  lineup.any(writer => has_outside_namesake(names, writer, fixed_shares))
    or fixed_shares.any(share => is_named_twice(share, fixed_shares))
}

// Whether an outsider's name reads the same as this writer's.
pub fn has_outside_namesake(
  names: store.Table<Text, UserName>,
  writer: Str,
  fixed_shares: [FixedShare],
) -> Bool {
  claim result == (any share in fixed_shares {
    share.holder is :outsider(outsider)
      and as_read(outsider.name) == as_read(names.row(writer) else "")
  })

  name = names.get(writer) else ""
  fixed_shares.any(share => is_outsider_called(share, name))
}

fn is_named_twice(share: FixedShare, fixed_shares: [FixedShare]) -> Bool {
  claim result
    == (share.holder is :outsider(own)
      and fixed_shares.count(other => {
        other.holder is :outsider(theirs) and as_read(theirs.name) == as_read(own.name)
      }) > 1)

  :outsider(outsider) = share.holder else return false
  fixed_shares.count(other => is_outsider_called(other, outsider.name)) > 1
}

pub fn is_outsider_called(share: FixedShare, name: Str) -> Bool {
  share.holder is :outsider(outsider) and as_read(outsider.name) == as_read(name)
}

// Leaves out case, spare spaces, invisible characters and the styles that Unicode has for a letter.
fn as_read(name: Str) -> Text {
  var visible = ""
  for char in name.chars {
    if char.is_space() or is_visible(char) { visible.push_char(char) }
  }

  unicode.name_key(unicode.words(unicode.nfkc(visible)).join(" "))
}

expect as_read("Zoë Li")
  == as_read(each(" ZOË  LI ", "Zoe\u{308}\u{a0}Li", "Zo\u{200b}ë Li\u{0}", "Ｚoë\nLi"))

expect as_read("Zoë Li") != as_read(each("Zoe Li", "Zoëli", "Zoë A. Li"))
expect as_read("李娜") != as_read("李明")
