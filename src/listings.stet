// A song's form, and the checks on it, which are the same for a new song and for an edit.
import calls
import server/backend { Tx }
import ../share/typed_text { isolated }
import ./account
import ./fixed_share { FixedShare, FixedShares, Reason, max_fixed_shares }
import ./hidden_text { Entry, of_song, trim }
import ./namesakes
import ./song { Details, Lineup, Song, Title, not_among }
import ./state { State, UserName }

// A song as its form has it. `writers` are accounts' ids.
pub data Listing { details: Details, writers: List<Text>, fixed_shares: List<FixedShareRow> = [] }

// `id` only tells the form's rows apart, and isn't saved. A saved share's row has its holder's id.
pub data FixedShareRow { key id: Text, share: FixedShare }

pub fn listing_of(song: Song) -> Listing {
  fixed_shares = song.fixed_shares.map(share => FixedShareRow { id: share.holder.id(), share })
  Listing { details: song.details, writers: song.writers, fixed_shares }
}

// What a listing says, once it has been checked and is fit to save.
pub data Terms { details: Details, writers: Lineup, fixed_shares: FixedShares }

// Refuses the listing's first fault. `saved` is the song that's being edited, if any, whose writers
// and text may stay even if they'd be refused as new.
pub fn check(db: State, tx: Tx, listing: Listing, saved: Song?) -> Terms {
  var writers = lineup_of(listing.writers)
  newcomers = if saved is some(song) { not_among(writers, song.writers) } else { writers.list() }
  check_can_take_part(db, tx, newcomers)
  namesakes.check_newcomers(db, newcomers, writers)

  var fixed_shares = fixed_shares_of(db, listing.fixed_shares, writers)
  details = trimmed(listing.details)
  var saved_text = List<Entry>()
  if saved is some(song) {
    // Another order isn't a change, since it only comes from removing one and entering it again.
    if is_reordering(writers, song.writers) { writers = song.writers }
    if is_reordering(fixed_shares, song.fixed_shares) { fixed_shares = song.fixed_shares }
    saved_text = of_song(song.details, song.fixed_shares)
  }

  hidden_text.check(saved_text, of_song(details, fixed_shares))
  namesakes.check_outsiders(db, writers, fixed_shares)
  Terms { details, writers, fixed_shares }
}

// Neither list has an item twice.
fn is_reordering<T: Equal>(entered: [T], saved: [T]) -> Bool {
  entered.size == saved.size and entered.all(item => saved.has(item))
}

fn lineup_of(writers: List<Text>) -> Lineup {
  Lineup.of(writers) else fail calls.invalid("Choose four or more different writers.")
}

fn fixed_shares_of(db: State, rows: [FixedShareRow], writers: [Text]) -> FixedShares {
  claim if succeeds { fixed_share.fit(result, writers) }

  if rows.size > max_fixed_shares {
    fail calls.invalid("A song can have {max_fixed_shares} fixed shares at most.")
  }

  fixed_shares = rows.map(row => trimmed_fixed_share(row.share))
  for share in fixed_shares {
    name = isolated(account.name_of_holder(db, share.holder))
    if share.holder is :writer(id) and not writers.has(id) {
      who = if name.is_empty() { "Someone" } else { name }
      fail calls.invalid(
        "{who} can't hold a writer's fixed share without being one of the song's writers. Remove that share."
      )
    }

    if fixed_shares.count(other => other.holder.id() == share.holder.id()) != 1 {
      fail calls.invalid("{name} can only hold one fixed share.")
    }
  }

  FixedShares.of(fixed_shares) else fail calls.invalid("Fixed shares have to total less than 100%.")
}

// A song would wait forever for a writer who can't sign in.
pub fn check_can_take_part(db: State, tx: Tx, writers: [Text]) {
  for id in writers {
    member =
      tx.members.get(id) else fail calls.invalid("One of those writers no longer has an account.")
    if member.disabled {
      fail calls.invalid(
        "{isolated(account.name_of(db, id))}'s account is disabled, so they can't take part."
      )
    }
  }
}

fn trimmed(details: Details) -> Details {
  title = Title.of(trim(details.title)) else fail calls.invalid("Enter a title.")
  Details { title, artist: trim(details.artist) }
}

fn trimmed_fixed_share(take share: FixedShare) -> FixedShare {
  share.reason = Reason.of(trim(share.reason)) else fail calls.invalid("Enter a reason.")
  if edit share.holder is :outsider(outsider) {
    outsider.name =
      UserName.of(trim(outsider.name)) else fail calls.invalid("Enter the outsider's name.")
  }

  share
}
