// The mail that an administrator can send again to the writers whom a song is waiting for.
import server/backend { Staff, Tx }
import ./access
import ./listings
import ./notices
import ./rounds
import ./state { State }

pub data Reminder { id: Text }

pub Reminder is backend.Change {
  fn save(self, staff: Staff, edit db: State, edit tx: Tx) -> Int {
    song = access.song_to_manage(db, staff, @id)
    awaited = song.writers.filter(writer => rounds.is_waiting_for(db, @id, song, writer))
    reachable = awaited.filter(writer => tx.members.get(writer)?.disabled == false)

    // If everyone who is awaited has been disabled, this says so.
    if reachable.is_empty() { listings.check_can_take_part(db, tx, awaited) }
    notices.queue(edit tx, reachable, notices.news_of(song.stage), @id, song)
    reachable.size
  }
}
