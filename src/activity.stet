// When things were done to a song.
import ./song { Song }
import ./state { State }

// Returns when the writer did what the song's stage asks of them. Ratings from before their times
// were kept have none.
pub fn done_at(db: State, id: Str, song: Song, writer: Str) -> Moment? {
  claim result == saved_time(db, id, song, writer)

  turn = (id, song.round, writer)
  match song.stage {
    :rating => db.rating_times.get(turn)
    :reviewing | :final => db.acceptances.get(turn)
    :withdrawn => none
  }
}

// Whatever was done at an earlier stage came before `since`, so this needn't look back.
pub fn last(db: State, id: Str, song: Song) -> Moment {
  claim is_last(db, id, song, result)

  var latest = song.since
  if song.edited_at is some(at) and at > latest { latest = at }
  for writer in song.writers {
    if done_at(db, id, song, writer) is some(at) and at > latest { latest = at }
  }

  latest
}

// ## What a time that's shown has to be

// It's that writer's own, in this round of this song.
pub spec fn saved_time(db: State, id: Str, song: Song, writer: Str) -> Moment? {
  if song.stage is :withdrawn { return none }
  if song.stage is :rating { return db.rating_times.row((id, song.round, writer)) }
  db.acceptances.row((id, song.round, writer))
}

// Whether `at` is one of the song's times, and none of them is later.
pub spec fn is_last(db: State, id: Str, song: Song, at: Moment) -> Bool {
  is_saved = at == song.since
    or at == song.edited_at
    or (any writer in song.writers { saved_time(db, id, song, writer) == at })

  is_saved
    and song.since <= at
    and (song.edited_at else at) <= at
    and (every writer in song.writers { (saved_time(db, id, song, writer) else at) <= at })
}
