// What an administrator does to songs.
import calls { Edit, Seen }
import server/backend { After, Staff, Tx, User }
import ./access
import ./account_mail
import ./amendments
import ./listings { Listing, Terms, listing_of }
import ./reminders { Reminder }
import ./rounds
import ./song { Song, Stage }
import ./state { State }

// Where a song stood when an administrator decided to change it. What a change sets aside depends
// on that, so it's refused if the song has moved on.
pub data Position { song_id: Text, round: Int, stage: Stage }

// Returns the new song's id.
export mutation add(_: Staff, edit db: State, edit tx: Tx, listing: Listing) -> Text {
  Terms { details, writers, fixed_shares } = listings.check(db, tx, listing, none)
  id = tx.new_id()
  rounds.open_first(edit db, edit tx, id, details, writers, fixed_shares)
  id
}

// What the form for an edit begins with, and then sends back to `amend`.
pub data EditForm { position: Position, listing: Listing }

export query edit_form(staff: Staff, db: State, id: Text) -> EditForm {
  claim succeeds == access.may_see(db, User.of_staff(staff), id)
  claim if succeeds and db.songs.row(id) is some(saved) {
    result.position == Position { song_id: id, round: saved.round, stage: saved.stage }
      and result.listing.details == saved.details
      and result.listing.writers == saved.writers
      and result.listing.fixed_shares.map(row => row.share) == saved.fixed_shares
  }

  song = access.song(db, User.of_staff(staff), id)
  EditForm { position: position_of(id, song), listing: listing_of(song) }
}

export mutation amend(
  staff: Staff,
  edit db: State,
  edit tx: Tx,
  seen: Seen<Position>,
  change: Edit<Listing>,
) -> Listing {
  (id, song) = (seen.value.song_id, unmoved_song(db, staff, seen))
  if song.stage is :withdrawn {
    fail calls.invalid("Reinstate this song before you change it.")
  }

  terms = listings.check(db, tx, change.over(listing_of(song)), song)
  listing_of(amendments.save(edit db, edit tx, id, song, terms))
}

export mutation withdraw(staff: Staff, edit db: State, edit tx: Tx, seen: Seen<Position>) {
  song = unmoved_song(db, staff, seen)
  if song.stage is :withdrawn { fail calls.invalid("This song has already been withdrawn.") }
  rounds.withdraw(edit db, edit tx, seen.value.song_id, song)
}

export mutation reinstate(staff: Staff, edit db: State, edit tx: Tx, seen: Seen<Position>) {
  song = unmoved_song(db, staff, seen)
  if song.stage != :withdrawn { fail calls.invalid("This song hasn't been withdrawn.") }
  rounds.open_next(edit db, edit tx, seen.value.song_id, song, :reinstated)
}

// Mails the writers whom the song is waiting for, and returns how many get that mail.
export mutation remind(_: Staff, id: Text) -> After<Reminder, Int> {
  account_mail.check_can_send()
  After(Reminder { id })
}

fn unmoved_song(db: State, staff: Staff, seen: Seen<Position>) -> Song {
  song = access.song_to_manage(db, staff, seen.value.song_id)
  seen.check_unchanged(
    position_of(seen.value.song_id, song),
    message: "This song has moved on since you saw it. Look at it again first.",
  )
  song
}

fn position_of(id: Str, song: Song) -> Position {
  Position { song_id: id, round: song.round, stage: song.stage }
}
