// How a song moves from one stage to the next. The caller has already checked who is asking.
import server/saved_state { Tx }
import ./sheet { Sheet }
import ./song { Song }
import ./state { State }
import ./tally

pub fn draw_sheet_if_all_rated(edit db: State, edit tx: Tx, id: Str, song: Song) {
  shares = tally.shares(db, id, song) else return
  db.sheets.insert((id, song.round), Sheet { details: song.details, shares, drawn_at: tx.now })
  db.songs.put(id, Song { ..song, stage: :reviewing, since: tx.now })
}
