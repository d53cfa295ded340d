// What an administrator does to songs.
import calls
import unicode
import server/backend { Staff, Tx }
import ./account
import ./rounds
import ./song { Details, Lineup, Song, Title }
import ./state { State }

// A song as its form has it. `writers` are accounts' ids.
pub data Listing { details: Details, writers: List<Text> }

// Returns the new song's id.
export mutation add(_: Staff, edit db: State, edit tx: Tx, listing: Listing) -> Text {
  writers = lineup_of(listing.writers)
  check_can_take_part(db, tx, writers)
  id = tx.new_id()
  rounds.open_first(edit db, edit tx, id, trimmed(listing.details), writers)
  id
}

fn lineup_of(writers: List<Text>) -> Lineup {
  Lineup.of(writers) else fail calls.invalid("Choose four or more different writers.")
}

// A song would wait forever for a writer who can't sign in.
fn check_can_take_part(db: State, tx: Tx, writers: [Text]) {
  for id in writers {
    member =
      tx.members.get(id) else fail calls.invalid("One of those writers no longer has an account.")
    if member.disabled {
      fail calls.invalid(
        "{account.name_of(db, id)}'s account is disabled, so they can't take part."
      )
    }
  }
}

fn trimmed(details: Details) -> Details {
  title = Title.of(unicode.trim(details.title)) else fail calls.invalid("Enter a title.")
  Details { title, artist: unicode.trim(details.artist) }
}
