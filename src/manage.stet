// What an administrator does to songs.
import calls { Edit, Seen }
import server/backend { After, Staff, Tx }
import ../share/typed_text { isolated }
import ./access
import ./account
import ./account_mail
import ./fixed_share { FixedShare, FixedShares, Reason, max_fixed_shares, same_promises }
import ./hidden_text { of_song, trim }
import ./namesakes
import ./notices
import ./rounds
import ./song { Amendment, Details, Lineup, ShareChange, Song, Stage, Title }
import ./state { State, UserName }

// A song as its form has it. `writers` are accounts' ids.
pub data Listing { details: Details, writers: List<Text>, fixed_shares: List<ShareRow> = [] }

// `id` only tells the form's rows apart, and isn't saved. A saved share's row has its holder's id.
pub data ShareRow { key id: Text, share: FixedShare }

// Where a song stood when an administrator decided to change it. What a change sets aside depends
// on that, so it's refused if the song has moved on.
pub data Position { song_id: Text, round: Int, stage: Stage }

// Returns the new song's id.
export mutation add(_: Staff, edit db: State, edit tx: Tx, listing: Listing) -> Text {
  writers = lineup_of(listing.writers)
  check_can_take_part(db, tx, writers)
  namesakes.check_newcomers(db, writers, writers)
  fixed_shares = fixed_shares_of(db, listing.fixed_shares, writers)
  details = trimmed(listing.details)
  hidden_text.check([], of_song(details, fixed_shares))
  namesakes.check_outsiders(db, writers, fixed_shares)
  id = tx.new_id()
  rounds.open_first(edit db, edit tx, id, details, writers, fixed_shares)
  id
}

export mutation amend(
  staff: Staff,
  edit db: State,
  edit tx: Tx,
  seen: Seen<Position>,
  change: Edit<Listing>,
) -> Listing {
  (id, song) = (seen.value.song_id, unmoved_song(db, staff, seen))
  if song.stage is :withdrawn {
    fail calls.invalid("Reinstate this song before you change it.")
  }

  listing = change.over(listing_of(song))
  chosen = lineup_of(listing.writers)
  newcomers = not_among(chosen, song.writers)
  check_can_take_part(db, tx, newcomers)
  namesakes.check_newcomers(db, newcomers, chosen)

  // The same people in another order aren't a change, since that only comes from picking one again.
  writers = if chosen.sorted() == song.writers.sorted() { song.writers } else { chosen }
  entered = fixed_shares_of(db, listing.fixed_shares, writers)

  // Nor are the same fixed shares.
  is_reordered =
    entered.size == song.fixed_shares.size and entered.all(share => song.fixed_shares.has(share))
  fixed_shares = if is_reordered { song.fixed_shares } else { entered }
  details = trimmed(listing.details)
  hidden_text.check(of_song(song.details, song.fixed_shares), of_song(details, fixed_shares))
  namesakes.check_outsiders(db, writers, fixed_shares)

  var amended = Song { ..song, details, writers, fixed_shares }
  if amended == song { return listing_of(song) }

  amended.edited_at = tx.now
  if song.stage is :rating
      and writers == song.writers
      and same_promises(song.fixed_shares, fixed_shares) {
    db.songs.put(id, amended)
  } else {
    start_over(edit db, edit tx, id, song, amended)
  }

  listing_of(amended)
}

fn listing_of(song: Song) -> Listing {
  fixed_shares = song.fixed_shares.map(share => ShareRow { id: share.holder.id(), share })
  Listing { details: song.details, writers: song.writers, fixed_shares }
}

fn start_over(edit db: State, edit tx: Tx, id: Str, was: Song, amended: Song) {
  (added, removed) =
    (not_among(amended.writers, was.writers), not_among(was.writers, amended.writers))
  amendment = Amendment {
    added: account.names_of(db, added),
    removed: account.names_of(db, removed),
    share_changes: share_changes(db, was.fixed_shares, amended.fixed_shares),
    is_retitled: amended.details != was.details,
  }

  rounds.open_next(edit db, edit tx, id, amended, :amended(amendment))
  notices.queue(edit tx, removed, :removed, id, was)
}

// One for each holder who is affected, beginning with those who held a share before.
fn share_changes(db: State, was: [FixedShare], now: [FixedShare]) -> List<ShareChange> {
  altered = was.filter(share => not now.has(share))
  added = now.filter(share => fixed_share.share_of(was, share.holder) is none)
  (altered + added).map(share => {
    before = fixed_share.share_of(was, share.holder)
    after = fixed_share.share_of(now, share.holder)
    ShareChange {
      holder: account.name_of_holder(db, share.holder),
      was: before?.percentage,
      now: after?.percentage,
      is_reworded: after is some(kept)
        and before is some(earlier)
        and (kept.reason != earlier.reason or kept.holder != earlier.holder),
    }
  })
}

export mutation withdraw(staff: Staff, edit db: State, edit tx: Tx, seen: Seen<Position>) {
  song = unmoved_song(db, staff, seen)
  if song.stage is :withdrawn { fail calls.invalid("This song has already been withdrawn.") }
  rounds.withdraw(edit db, edit tx, seen.value.song_id, song)
}

export mutation reinstate(staff: Staff, edit db: State, edit tx: Tx, seen: Seen<Position>) {
  song = unmoved_song(db, staff, seen)
  if song.stage != :withdrawn { fail calls.invalid("This song hasn't been withdrawn.") }
  rounds.open_next(edit db, edit tx, seen.value.song_id, song, :reinstated)
}

// Mails the writers whom the song is waiting for, and returns how many get that mail.
export mutation remind(_: Staff, id: Text) -> After<Reminder, Int> {
  account_mail.check_can_send()
  After(Reminder { id })
}

data Reminder { id: Text }

Reminder is backend.Change {
  fn save(self, staff: Staff, edit db: State, edit tx: Tx) -> Int {
    song = access.song_to_manage(db, staff, @id)
    awaited = song.writers.filter(writer => rounds.is_waiting_for(db, @id, song, writer))
    reachable = awaited.filter(writer => tx.members.get(writer)?.disabled == false)

    // If everyone who is awaited has been disabled, this says so.
    if reachable.is_empty() { check_can_take_part(db, tx, awaited) }
    notices.queue(edit tx, reachable, notices.news_of(song.stage), @id, song)
    reachable.size
  }
}

fn unmoved_song(db: State, staff: Staff, seen: Seen<Position>) -> Song {
  song = access.song_to_manage(db, staff, seen.value.song_id)
  seen.check_unchanged(
    Position { ..seen.value, round: song.round, stage: song.stage },
    message: "This song has moved on since you saw it. Look at it again first.",
  )
  song
}

fn not_among(writers: [Text], lineup: [Text]) -> List<Text> {
  writers.filter(writer => not lineup.has(writer))
}

fn lineup_of(writers: List<Text>) -> Lineup {
  Lineup.of(writers) else fail calls.invalid("Choose four or more different writers.")
}

fn fixed_shares_of(db: State, rows: [ShareRow], writers: [Text]) -> FixedShares {
  claim if succeeds { fixed_share.fit(result, writers) }

  if rows.size > max_fixed_shares {
    fail calls.invalid("A song can have {max_fixed_shares} fixed shares at most.")
  }

  shares = rows.map(row => trimmed_share(row.share))
  for share in shares {
    name = isolated(account.name_of_holder(db, share.holder))
    if share.holder is :writer(id) and not writers.has(id) {
      who = if name.is_empty() { "Someone" } else { name }
      fail calls.invalid(
        "{who} can't hold a writer's fixed share without being one of the song's writers. Remove that share."
      )
    }

    if shares.count(other => other.holder.id() == share.holder.id()) != 1 {
      fail calls.invalid("{name} can only hold one fixed share.")
    }
  }

  FixedShares.of(shares) else fail calls.invalid("Fixed shares have to total less than 100%.")
}

// A song would wait forever for a writer who can't sign in.
fn check_can_take_part(db: State, tx: Tx, writers: [Text]) {
  for id in writers {
    member =
      tx.members.get(id) else fail calls.invalid("One of those writers no longer has an account.")
    if member.disabled {
      fail calls.invalid(
        "{isolated(account.name_of(db, id))}'s account is disabled, so they can't take part."
      )
    }
  }
}

fn trimmed(details: Details) -> Details {
  title = Title.of(trim(details.title)) else fail calls.invalid("Enter a title.")
  Details { title, artist: trim(details.artist) }
}

fn trimmed_share(take share: FixedShare) -> FixedShare {
  share.reason = Reason.of(trim(share.reason)) else fail calls.invalid("Enter a reason.")
  if edit share.holder is :outsider(outsider) {
    outsider.name =
      UserName.of(trim(outsider.name)) else fail calls.invalid("Enter the outsider's name.")
  }

  share
}
