// What each of the rules in `State.rules` means. Each function says whether a change, which took
// the saved data from `before` to `after`, keeps its rule.
import server/private_rows
import server/saved_state { Tx }
import ./credits { Credit }
import ./fixed_share { same_percentages }
import ./hidden_text { first_new, of_credit, of_name, of_song }
import ./namesakes { any_outsider_has_namesake, has_namesake, has_outside_namesake }
import ./roles { Role }
import ./rounds
import ./song { Cause, Song, Stage }
import ./state { State, Turn }
import ./tally

// ## Names and other text

// An administrator names an account as they invite it, and drops the name if they withdraw that.
pub fn only_own_name(before: State, after: State, tx: Tx) -> Bool {
  after.names.all_changes(before.names, (id, was, now) => {
    id == tx.user_id or (is_by_admin(tx) and (was is none or now is none))
  })
}

// This looks at each writer who joins a song or gets a new name, so namesakes that were saved
// before the rule was made don't hold up their song.
pub fn cowriters_have_own_names(before: State, after: State) -> Bool {
  on_joining = after.songs.all_changes(before.songs, (_, old_song, new_song) => {
    song = new_song else return true
    song.writers.all(writer => {
      (old_song is some(was) and was.writers.has(writer))
        or not has_namesake(after.names, writer, song.writers)
    })
  })

  on_joining and all_songs_of_renamed(before, after, (writer, song) => {
    not has_namesake(after.names, writer, song.writers)
  })
}

pub fn outsiders_have_own_names(before: State, after: State) -> Bool {
  on_listing = after.songs.all_changes(before.songs, (_, old_song, new_song) => {
    song = new_song else return true
    (old_song is some(was)
        and was.writers == song.writers
        and was.fixed_shares == song.fixed_shares)
      or not any_outsider_has_namesake(after.names, song.writers, song.fixed_shares)
  })

  on_listing and all_songs_of_renamed(before, after, (writer, song) => {
    not has_outside_namesake(after.names, writer, song.fixed_shares)
  })
}

// Whether `holds` is true of each writer who got a new name, with each of their songs.
fn all_songs_of_renamed(before: State, after: State, holds: fn(Str, Song) -> Bool) -> Bool {
  after.names.all_changes(before.names, (writer, was, now) => {
    // An account is on no song when it's made, or when it's removed.
    was is none
      or now is none
      or after.songs.all_with_key(it => it.writer, writer).values().all(song => holds(writer, song))
  })
}

pub fn new_text_hides_nothing(before: State, after: State) -> Bool {
  in_names = after.names.all_changes(before.names, (_, was, now) => {
    first_new(of_name(was), of_name(now)) is none
  })

  in_profiles = after.profiles.all_changes(before.profiles, (_, was, now) => {
    profile = now else return true
    first_new(of_credit(was?.credit else Credit {}), of_credit(profile.credit)) is none
  })

  in_songs = after.songs.all_changes(before.songs, (_, old_song, new_song) => {
    song = new_song else return true
    saved = if old_song is some(was) { of_song(was.details, was.fixed_shares) } else { [] }
    first_new(saved, of_song(song.details, song.fixed_shares)) is none
  })

  in_names and in_profiles and in_songs
}

pub fn only_own_profile(before: State, after: State, tx: Tx) -> Bool {
  after.profiles.all_changes(before.profiles, (id, _, _) => id == tx.user_id)
}

// ## Ratings

pub fn only_own_ballot(before: State, after: State, tx: Tx) -> Bool {
  after.ballots.all_changes(before.ballots, (turn, _, row) => {
    row?.owner == tx.user_id and is_own_turn(before, tx, turn, :rating)
  })
}

pub fn ballots_are_complete(before: State, after: State) -> Bool {
  after.ballots.all_changes(before.ballots, ((id, _, rater), _, row) => {
    row is some(stored)
      and stored.read(private_rows.read_as(rater)) is some(ballot)
      and before.songs.get(id) is some(song)
      and ballot.rates_all_but(rater, song.writers)
      and ballot.gives_points()
  })
}

// ## Sheets

pub fn sheets_are_fixed(before: State, after: State) -> Bool {
  after.sheets.all_old_rows(before.sheets, _ => false)
}

pub fn sheets_follow_ballots(before: State, after: State) -> Bool {
  after.sheets.all_changes(before.sheets, ((id, round), _, row) => {
    sheet = row else return true
    before.songs.get(id) is some(song)
      and song.is_at(:rating, round)
      and sheet.details == song.details
      and sheet.fixed_shares == song.fixed_shares
      and tally.shares(after, id, song) == sheet.shares
  })
}

// Otherwise a writer could read the sheet, and then change the ratings behind it.
pub fn sheets_end_the_rating(before: State, after: State) -> Bool {
  after.sheets.all_changes(before.sheets, ((id, round), was, _) => {
    was is not none or (after.songs.get(id) is some(song) and song.is_at(:reviewing, round))
  })
}

// ## Agreeing

// An acceptance is never edited or removed either.
pub fn only_own_acceptance(before: State, after: State, tx: Tx) -> Bool {
  after.acceptances.all_changes(before.acceptances, (turn, was, _) => {
    was is none and is_own_turn(before, tx, turn, :reviewing)
  })
}

pub fn final_is_unanimous(before: State, after: State) -> Bool {
  after.songs.all_changes(before.songs, (id, _, now) => {
    song = now else return true
    song.stage != :final
      or song.writers.all(writer => after.acceptances.has((id, song.round, writer)))
  })
}

// ## Rounds

// A round's number is never used again, so neither are its ratings or its acceptances.
pub fn rounds_go_forward(before: State, after: State) -> Bool {
  after.songs.all_changes(before.songs, (id, old_song, new_song) => {
    now = new_song else return false
    was = old_song else return now.is_at(:rating, 1)
    if now.round != was.round { return now.round > was.round and now.stage == :rating }
    now.writers == was.writers
      and same_percentages(was.fixed_shares, now.fixed_shares)
      and may_follow(was.stage, now.stage)
      and (now.stage == :rating
        or (now.details == was.details and now.fixed_shares == was.fixed_shares))
      and (now.stage != :reviewing or after.sheets.has((id, now.round)))
  })
}

table may_follow(from: Stage, to: Stage) -> Bool {
  :rating    | :rating or :reviewing or :withdrawn => true
  :reviewing | :final or :withdrawn                => true
  _          | _                                   => false
}

// After each rating or acceptance, its song has moved on or is still waiting for someone.
pub fn songs_never_stall(before: State, after: State) -> Bool {
  after_rating = after.ballots.all_changes(before.ballots, ((id, _, _), _, _) => {
    not is_stalled(after, id, :rating)
  })

  after_accepting = after.acceptances.all_changes(before.acceptances, ((id, _, _), _, _) => {
    not is_stalled(after, id, :reviewing)
  })

  after_rating and after_accepting
}

fn is_stalled(db: State, id: Str, stage: Stage) -> Bool {
  song = db.songs.get(id) else return false
  song.stage == stage
    and not song.writers.any(writer => rounds.is_waiting_for(db, id, song, writer))
}

// A new round sets aside everyone's ratings. This binds an administrator who cowrote the song too.
pub fn ratings_are_kept(before: State, after: State) -> Bool {
  after.songs.all_changes(before.songs, (_, old_song, new_song) => {
    (some(was), some(now)) = (old_song, new_song) else return true
    was.stage != :rating
      or now.round == was.round
      or now.writers != was.writers
      or not same_percentages(was.fixed_shares, now.fixed_shares)
  })
}

// Each round that begins gets an entry, and no other entry is added, edited or removed.
pub fn history_is_true(before: State, after: State, tx: Tx) -> Bool {
  has_entries = after.songs.all_changes(before.songs, (id, was, now) => {
    song = now else return true
    was?.round == song.round
      or (after.openings.has((id, song.round)) and not before.openings.has((id, song.round)))
  })

  has_entries and after.openings.all_changes(before.openings, ((id, round), was, now) => {
    was is none
      and now is some(opening)
      and opening.by == tx.user_id
      and opening.name == before.names.get(tx.user_id)
      and opening.at == tx.now
      and after.songs.get(id)?.round == round
      and before.songs.get(id)?.round != round
  })
}

pub fn causes_are_true(before: State, after: State, tx: Tx) -> Bool {
  after.openings.all_changes(before.openings, ((id, _), _, row) => {
    (some(opening), some(now)) = (row, after.songs.get(id)) else return true
    explains(opening.cause, before.songs.get(id), now, tx)
  })
}

fn explains(cause: Cause, before: Song?, now: Song, tx: Tx) -> Bool {
  was = before else return cause is :listed
  is_amended = is_edit(was, now)
  match cause {
    :listed => false
    :called(_) => was.stage == :reviewing and was.writers.has(tx.user_id) and not is_amended
    :amended(_) => was.stage != :withdrawn and is_amended
    :reinstated => was.stage == :withdrawn and not is_amended
  }
}

// ## Songs

pub fn only_admins_manage(before: State, after: State, tx: Tx) -> Bool {
  is_by_admin(tx)
    or after.songs.all_changes(before.songs, (_, was, now) => is_writers_step(was, now, tx))
}

pub fn final_songs_are_fixed(before: State, after: State) -> Bool {
  after.songs.all_old_rows(before.songs, song => song.stage != :final)
}

// ## Times

// A song's times move when it reaches a stage or is edited, and at no other change.
pub fn songs_are_dated(before: State, after: State, tx: Tx) -> Bool {
  after.songs.all_changes(before.songs, (_, old_song, new_song) => {
    song = new_song else return true
    was = old_song else return song.since == tx.now and (song.edited_at else tx.now) == tx.now
    (if song.is_at(was.stage, was.round) { song.since == was.since } else { song.since == tx.now })
      and (if is_edit(was, song) {
        song.edited_at == tx.now
      } else {
        song.edited_at == was.edited_at
      })
  })
}

// Ratings that are sent again get no time, even if the first had none, since others could count
// the changes by it.
pub fn first_ratings_are_dated(before: State, after: State, tx: Tx) -> Bool {
  are_dated = after.ballots.all_changes(before.ballots, (turn, was, _) => {
    was is not none or after.rating_times.get(turn) == tx.now
  })

  are_dated and after.rating_times.all_changes(before.rating_times, (turn, _, _) => {
    after.ballots.has(turn) and not before.ballots.has(turn)
  })
}

pub fn acceptances_are_dated(before: State, after: State, tx: Tx) -> Bool {
  after.acceptances.all_changes(before.acceptances, (_, _, at) => at == tx.now)
}

// ## All the rows

pub fn stages_are_supported(db: State) -> Bool {
  claim result == db.is_valid()

  for (id, song) in db.songs.all().to_list() {
    if not is_supported(db, id, song) { return false }
  }

  true
}

fn is_supported(db: State, id: Str, song: Song) -> Bool {
  claim result == db.supports(id, song)

  if song.stage is :rating | :withdrawn { return true }
  db.sheets.get((id, song.round)) is some(sheet)
    and sheet.is_for(song)
    and (song.stage is :reviewing
      or song.writers.all(writer => db.acceptances.has((id, song.round, writer))))
}

// ## Helpers

// Whether the turn is the caller's, in a song of theirs that's at this stage of that round.
fn is_own_turn(db: State, tx: Tx, turn: Turn, stage: Stage) -> Bool {
  (id, round, writer) = turn
  song = db.songs.get(id) else return false
  writer == tx.user_id and song.writers.has(writer) and song.stage == stage and song.round == round
}

fn is_edit(was: Song, now: Song) -> Bool {
  now.writers != was.writers or now.details != was.details or now.fixed_shares != was.fixed_shares
}

fn is_by_admin(tx: Tx) -> Bool { tx.role >= Role.admin.rank() }

// Writers only move their own song between its stages and rounds.
fn is_writers_step(before: Song?, after: Song?, tx: Tx) -> Bool {
  (some(was), some(now)) = (before, after) else return false
  was.writers.has(tx.user_id)
    and now.details == was.details
    and now.writers == was.writers
    and now.fixed_shares == was.fixed_shares
    and was.stage != :withdrawn
    and now.stage != :withdrawn
}
