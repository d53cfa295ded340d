// How a song moves from one stage to the next. The caller has already checked who is asking.
import server/saved_state { Tx }
import ./sheet { Sheet }
import ./song { Song }
import ./state { State }
import ./tally

pub fn draw_sheet_if_all_rated(edit db: State, edit tx: Tx, id: Str, song: Song) {
  shares = tally.shares(db, id, song) else return
  db.sheets.insert((id, song.round), Sheet { details: song.details, shares, drawn_at: tx.now })
  db.songs.put(id, Song { ..song, stage: :reviewing, since: tx.now })
}

pub fn finalize_if_all_accepted(edit db: State, edit tx: Tx, id: Str, song: Song) {
  if not song.writers.all(writer => db.acceptances.has((id, song.round, writer))) { return }
  db.songs.put(id, Song { ..song, stage: :final, since: tx.now })
}

// Whether the song can't move on until this writer has rated or accepted.
pub fn is_waiting_for(db: State, id: Str, song: Song, writer: Str) -> Bool {
  if not song.writers.has(writer) { return false }
  match song.stage {
    :rating => not db.ballots.has((id, song.round, writer))
    :reviewing => not db.acceptances.has((id, song.round, writer))
    :final | :withdrawn => false
  }
}
