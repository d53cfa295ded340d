// What a writer decides about a sheet.
import calls { Seen }
import unicode
import server/backend { Tx, User }
import ./access
import ./rounds
import ./song { Note, Song }
import ./state { State }
import ./versions { Version }

// Accepting again does nothing, and keeps the first date.
export mutation accept(user: User, edit db: State, edit tx: Tx, seen: Seen<Version>) {
  spec song_id = seen.value.song_id
  spec round = seen.value.round
  claim succeeds == access.is_turn_of(old db, user, song_id, :reviewing, round)

  spec turn = (song_id, round, user.id)
  claim if succeeds {
    db.acceptances.row(turn) == ((old db).acceptances.row(turn) else tx.now)
  }

  // The last acceptance makes the sheet final, and no earlier one does.
  claim if succeeds and (old db).songs.row(song_id) is some(was) {
    if (old db).acceptances.row(turn) is none
        and (every writer in was.writers {
          db.acceptances.row((song_id, round, writer)) is not none
        }) {
      db.has_song_at(song_id, :final, round)
    } else {
      identical(db.songs, old db.songs)
    }
  }

  id = seen.value.song_id
  song = song_under_review(db, user, seen)
  if db.acceptances.has((id, song.round, user.id)) { return }
  db.acceptances.insert((id, song.round, user.id), tx.now)
  rounds.finalize_if_all_accepted(edit db, edit tx, id, song)
}

// A writer may do this even after accepting, until the last of the others has accepted too.
export mutation call_another_round(
  user: User,
  edit db: State,
  edit tx: Tx,
  seen: Seen<Version>,
  note: Note,
) {
  spec song_id = seen.value.song_id
  spec round = seen.value.round
  claim succeeds == access.is_turn_of(old db, user, song_id, :reviewing, round)
  claim if succeeds { db.has_song_at(song_id, :rating, round + 1) }

  song = song_under_review(db, user, seen)
  rounds.open_next(edit db, edit tx, seen.value.song_id, song, :called(unicode.trim(note)))
}

// Returns the song, if the version that the writer was looking at is the one under review.
fn song_under_review(db: State, user: User, seen: Seen<Version>) -> Song {
  claim if succeeds {
    result.stage == :reviewing and result.round == seen.value.round
  }

  Version { song_id, round } = seen.value
  song = access.own_song(db, user, song_id)
  seen.check_unchanged(
    Version { song_id, round: song.round },
    message: "Version {round} is no longer under review, since another round has begun.",
  )

  match song.stage {
    :reviewing => song
    :rating => fail calls.invalid("There's no sheet until everyone has rated.")
    :final => fail calls.invalid("Everyone has accepted this sheet, so it's final.")
    :withdrawn => fail calls.invalid("An administrator has withdrawn this song.")
  }
}
