// What an edit does to a song: nothing, a correction within its round, or a new round.
import server/backend { Tx }
import ./account
import ./fixed_share { FixedShare, same_percentages }
import ./listings { Terms }
import ./notices
import ./rounds
import ./song { Amendment, ShareChange, Song, not_among }
import ./state { State }

// Returns the song with its new terms.
pub fn save(edit db: State, edit tx: Tx, id: Str, was: Song, terms: Terms) -> Song {
  Terms { details, writers, fixed_shares } = terms
  var amended = Song { ..was, details, writers, fixed_shares }
  if amended == was { return amended }

  amended.edited_at = tx.now
  if needs_new_round(was, amended) {
    rounds.open_next(edit db, edit tx, id, amended, :amended(history_entry(db, was, amended)))
    notices.queue(edit tx, not_among(was.writers, amended.writers), :removed, id, was)
  } else {
    db.songs.put(id, amended)
  }

  amended
}

// Any change sets a sheet aside. Ratings stand unless what they were given for has changed.
fn needs_new_round(was: Song, now: Song) -> Bool {
  was.stage != :rating
    or now.writers != was.writers
    or not same_percentages(was.fixed_shares, now.fixed_shares)
}

fn history_entry(db: State, was: Song, now: Song) -> Amendment {
  Amendment {
    added: account.names_of(db, not_among(now.writers, was.writers)),
    removed: account.names_of(db, not_among(was.writers, now.writers)),
    share_changes: share_changes(db, was.fixed_shares, now.fixed_shares),
    is_retitled: now.details != was.details,
  }
}

// One for each holder who is affected, beginning with those who held a share before.
fn share_changes(db: State, was: [FixedShare], now: [FixedShare]) -> List<ShareChange> {
  altered = was.filter(share => not now.has(share))
  added = now.filter(share => fixed_share.find(was, share.holder) is none)
  (altered + added).map(share => {
    before = fixed_share.find(was, share.holder)
    after = fixed_share.find(now, share.holder)
    ShareChange {
      holder: account.name_of_holder(db, share.holder),
      was: before?.percentage,
      now: after?.percentage,
      is_reworded: after is some(kept)
        and before is some(earlier)
        and (kept.reason != earlier.reason or kept.holder != earlier.holder),
    }
  })
}
