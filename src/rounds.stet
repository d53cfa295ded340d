// How a song moves from one stage to the next. The caller has already checked who is asking.
import server/saved_state { Tx }
import ./fixed_share { FixedShares }
import ./notices
import ./sheet { Sheet }
import ./song { Cause, Details, Lineup, Opening, Song, Stage }
import ./state { State }
import ./tally

pub fn open_first(
  edit db: State,
  edit tx: Tx,
  id: Str,
  details: Details,
  writers: Lineup,
  fixed_shares: FixedShares,
) {
  song = Song { details, writers, round: 1, stage: :rating, since: tx.now, fixed_shares }
  db.songs.insert(id, song)
  add_to_history(edit db, tx, id, 1, :listed)
  notices.queue(edit tx, writers, :time_to_rate, id, song)
}

// Saves the song at the start of its next round. Ratings and acceptances are kept by round, so the
// new one has none.
pub fn open_next(edit db: State, edit tx: Tx, id: Str, song: Song, cause: Cause) {
  round = song.round + 1
  move_to(edit db, edit tx, id, Song { ..song, round }, :rating)
  add_to_history(edit db, tx, id, round, cause)
}

fn add_to_history(edit db: State, tx: Tx, id: Str, round: Int, cause: Cause) {
  name = db.names.get(tx.user_id)
  db.openings.insert((id, round), Opening { cause, by: tx.user_id, at: tx.now, name })
}

pub fn draw_sheet_if_all_rated(edit db: State, edit tx: Tx, id: Str, song: Song) {
  shares = tally.shares(db, id, song) else return
  sheet = Sheet { details: song.details, shares, drawn_at: tx.now, fixed_shares: song.fixed_shares }
  db.sheets.insert((id, song.round), sheet)
  move_to(edit db, edit tx, id, song, :reviewing)
}

pub fn finalize_if_all_accepted(edit db: State, edit tx: Tx, id: Str, song: Song) {
  if not song.writers.all(writer => db.acceptances.has((id, song.round, writer))) { return }
  move_to(edit db, edit tx, id, song, :final)
}

pub fn withdraw(edit db: State, edit tx: Tx, id: Str, song: Song) {
  move_to(edit db, edit tx, id, song, :withdrawn)
}

fn move_to(edit db: State, edit tx: Tx, id: Str, song: Song, stage: Stage) {
  db.songs.put(id, Song { ..song, stage, since: tx.now })
  notices.queue(edit tx, song.writers, notices.news_of(stage), id, song)
}

// Whether the song can't move on until this writer has rated or accepted.
pub fn is_waiting_for(db: State, id: Str, song: Song, writer: Str) -> Bool {
  spec turn = (id, song.round, writer)
  spec has_to_rate = song.stage is :rating and db.ballots.row(turn) is none
  spec has_to_accept = song.stage is :reviewing and db.acceptances.row(turn) is none
  claim result == (song.writers.has(writer) and (has_to_rate or has_to_accept))

  if not song.writers.has(writer) { return false }
  match song.stage {
    :rating => not db.ballots.has((id, song.round, writer))
    :reviewing => not db.acceptances.has((id, song.round, writer))
    :final | :withdrawn => false
  }
}
