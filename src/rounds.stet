// How a song moves from one stage to the next. The caller has already checked who is asking.
import server/saved_state { Tx }
import ./sheet { Sheet }
import ./song { Cause, Details, Lineup, Opening, Song }
import ./state { State }
import ./tally

pub fn open_first(edit db: State, edit tx: Tx, id: Str, details: Details, writers: Lineup) {
  db.songs.insert(id, Song { details, writers, round: 1, stage: :rating, since: tx.now })
  db.openings.insert((id, 1), Opening { cause: :listed, by: tx.user_id, at: tx.now })
}

// Saves the song at the start of its next round. Ratings and acceptances are kept by round, so the
// new one has none.
pub fn open_next(edit db: State, edit tx: Tx, id: Str, song: Song, cause: Cause) {
  round = song.round + 1
  db.songs.put(id, Song { ..song, round, stage: :rating, since: tx.now })
  db.openings.insert((id, round), Opening { cause, by: tx.user_id, at: tx.now })
}

pub fn draw_sheet_if_all_rated(edit db: State, edit tx: Tx, id: Str, song: Song) {
  shares = tally.shares(db, id, song) else return
  db.sheets.insert((id, song.round), Sheet { details: song.details, shares, drawn_at: tx.now })
  db.songs.put(id, Song { ..song, stage: :reviewing, since: tx.now })
}

pub fn finalize_if_all_accepted(edit db: State, edit tx: Tx, id: Str, song: Song) {
  if not song.writers.all(writer => db.acceptances.has((id, song.round, writer))) { return }
  db.songs.put(id, Song { ..song, stage: :final, since: tx.now })
}

pub fn withdraw(edit db: State, edit tx: Tx, id: Str, song: Song) {
  db.songs.put(id, Song { ..song, stage: :withdrawn, since: tx.now })
}

// Whether the song can't move on until this writer has rated or accepted.
pub fn is_waiting_for(db: State, id: Str, song: Song, writer: Str) -> Bool {
  if not song.writers.has(writer) { return false }
  match song.stage {
    :rating => not db.ballots.has((id, song.round, writer))
    :reviewing => not db.acceptances.has((id, song.round, writer))
    :final | :withdrawn => false
  }
}
