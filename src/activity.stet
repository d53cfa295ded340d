// When things were done to a song.
import ./song { Song }
import ./state { State }

// Returns when the writer did what the song's stage asks of them. Ratings from before their times
// were kept have none.
pub fn done_at(db: State, id: Str, song: Song, writer: Str) -> Moment? {
  turn = (id, song.round, writer)
  match song.stage {
    :rating => db.rating_times.get(turn)
    :reviewing | :final => db.acceptances.get(turn)
    :withdrawn => none
  }
}

// Whatever was done at an earlier stage came before `since`, so this needn't look back.
pub fn last(db: State, id: Str, song: Song) -> Moment {
  var latest = song.since
  if song.edited_at is some(at) and at > latest { latest = at }
  for writer in song.writers {
    if done_at(db, id, song, writer) is some(at) and at > latest { latest = at }
  }

  latest
}
