// What an administrator does to songs.
import calls { Edit, Seen }
import server/backend { After, Staff, Tx }
import ./access
import ./account
import ./account_mail
import ./fixed_share { FixedShare, same_promises }
import ./listings { Listing, Terms, listing_of }
import ./notices
import ./rounds
import ./song { Amendment, ShareChange, Song, Stage, not_among }
import ./state { State }

// Where a song stood when an administrator decided to change it. What a change sets aside depends
// on that, so it's refused if the song has moved on.
pub data Position { song_id: Text, round: Int, stage: Stage }

// Returns the new song's id.
export mutation add(_: Staff, edit db: State, edit tx: Tx, listing: Listing) -> Text {
  Terms { details, writers, fixed_shares } = listings.check(db, tx, listing, none)
  id = tx.new_id()
  rounds.open_first(edit db, edit tx, id, details, writers, fixed_shares)
  id
}

export mutation amend(
  staff: Staff,
  edit db: State,
  edit tx: Tx,
  seen: Seen<Position>,
  change: Edit<Listing>,
) -> Listing {
  (id, song) = (seen.value.song_id, unmoved_song(db, staff, seen))
  if song.stage is :withdrawn {
    fail calls.invalid("Reinstate this song before you change it.")
  }

  Terms { details, writers, fixed_shares } =
    listings.check(db, tx, change.over(listing_of(song)), song)
  var amended = Song { ..song, details, writers, fixed_shares }
  if amended == song { return listing_of(song) }

  amended.edited_at = tx.now
  if song.stage is :rating
      and writers == song.writers
      and same_promises(song.fixed_shares, fixed_shares) {
    db.songs.put(id, amended)
  } else {
    start_over(edit db, edit tx, id, song, amended)
  }

  listing_of(amended)
}

fn start_over(edit db: State, edit tx: Tx, id: Str, was: Song, amended: Song) {
  (added, removed) =
    (not_among(amended.writers, was.writers), not_among(was.writers, amended.writers))
  amendment = Amendment {
    added: account.names_of(db, added),
    removed: account.names_of(db, removed),
    share_changes: share_changes(db, was.fixed_shares, amended.fixed_shares),
    is_retitled: amended.details != was.details,
  }

  rounds.open_next(edit db, edit tx, id, amended, :amended(amendment))
  notices.queue(edit tx, removed, :removed, id, was)
}

// One for each holder who is affected, beginning with those who held a share before.
fn share_changes(db: State, was: [FixedShare], now: [FixedShare]) -> List<ShareChange> {
  altered = was.filter(share => not now.has(share))
  added = now.filter(share => fixed_share.share_of(was, share.holder) is none)
  (altered + added).map(share => {
    before = fixed_share.share_of(was, share.holder)
    after = fixed_share.share_of(now, share.holder)
    ShareChange {
      holder: account.name_of_holder(db, share.holder),
      was: before?.percentage,
      now: after?.percentage,
      is_reworded: after is some(kept)
        and before is some(earlier)
        and (kept.reason != earlier.reason or kept.holder != earlier.holder),
    }
  })
}

export mutation withdraw(staff: Staff, edit db: State, edit tx: Tx, seen: Seen<Position>) {
  song = unmoved_song(db, staff, seen)
  if song.stage is :withdrawn { fail calls.invalid("This song has already been withdrawn.") }
  rounds.withdraw(edit db, edit tx, seen.value.song_id, song)
}

export mutation reinstate(staff: Staff, edit db: State, edit tx: Tx, seen: Seen<Position>) {
  song = unmoved_song(db, staff, seen)
  if song.stage != :withdrawn { fail calls.invalid("This song hasn't been withdrawn.") }
  rounds.open_next(edit db, edit tx, seen.value.song_id, song, :reinstated)
}

// Mails the writers whom the song is waiting for, and returns how many get that mail.
export mutation remind(_: Staff, id: Text) -> After<Reminder, Int> {
  account_mail.check_can_send()
  After(Reminder { id })
}

data Reminder { id: Text }

Reminder is backend.Change {
  fn save(self, staff: Staff, edit db: State, edit tx: Tx) -> Int {
    song = access.song_to_manage(db, staff, @id)
    awaited = song.writers.filter(writer => rounds.is_waiting_for(db, @id, song, writer))
    reachable = awaited.filter(writer => tx.members.get(writer)?.disabled == false)

    // If everyone who is awaited has been disabled, this says so.
    if reachable.is_empty() { listings.check_can_take_part(db, tx, awaited) }
    notices.queue(edit tx, reachable, notices.news_of(song.stage), @id, song)
    reachable.size
  }
}

fn unmoved_song(db: State, staff: Staff, seen: Seen<Position>) -> Song {
  song = access.song_to_manage(db, staff, seen.value.song_id)
  seen.check_unchanged(
    Position { ..seen.value, round: song.round, stage: song.stage },
    message: "This song has moved on since you saw it. Look at it again first.",
  )
  song
}
