// Who may see and do what. Queries and mutations get their rows from these functions, and don't
// test the user themselves.
import calls
import server/backend { Staff, User }
import server/private_rows { Private }
import ./ballot { Ballot }
import ./roles { Role }
import ./song { Song, Stage }
import ./state { State }

pub fn is_admin(user: User) -> Bool { user.role >= Role.admin.rank() }

pub fn is_writer(user: User, listed: Song) -> Bool { listed.writers.has(user.id) }

pub spec fn may_see(db: State, user: User, id: Str) -> Bool {
  db.songs.row(id) is some(row) and (user.role >= Role.admin.rank() or row.writers.has(user.id))
}

// Whether the user is a writer of a song that's at this stage of that round.
pub spec fn is_turn_of(db: State, user: User, id: Str, stage: Stage, round: Int) -> Bool {
  db.songs.row(id) is some(row) and row.writers.has(user.id) and db.has_song_at(id, stage, round)
}

// Returns the songs that the user may see, each with its id.
pub fn visible_songs(db: State, user: User) -> List<(Text, Song)> {
  claim every entry in result {
    db.songs.row(entry.0) == entry.1 and may_see(db, user, entry.0)
  }

  claim every id: Text {
    if may_see(db, user, id) {
      any entry in result { entry.0 == id }
    }
  }

  if is_admin(user) { return db.songs.all().to_list() }
  db.songs.all_with_key(it => it.writer, user.id).to_list()
}

// A stranger is told the same as if there were no such song.
pub fn song(db: State, user: User, id: Str) -> Song {
  claim succeeds == may_see(db, user, id)
  claim if succeeds { db.songs.row(id) == result }

  if db.songs.get(id) is some(found) and (is_admin(user) or is_writer(user, found)) { return found }

  fail calls.not_found("There's no such song, or you aren't one of its writers.")
}

// Returns a song whose split the user has a say in. Being an administrator doesn't give one.
pub fn own_song(db: State, user: User, id: Str) -> Song {
  found = song(db, user, id)
  if not is_writer(user, found) {
    fail calls.forbidden("Only this song's writers can do that.")
  }

  found
}

// Returns a song that an administrator may still change.
pub fn song_to_manage(db: State, _: Staff, id: Str) -> Song {
  found = db.songs.get(id) else fail calls.not_found("There's no such song.")
  if found.stage is :final {
    fail calls.forbidden("This song's sheet is final, so it can't be changed.")
  }

  found
}

// Returns the ratings that the user sent most recently for a song, up to `last_round`.
pub fn last_own_ballot(db: State, user: User, id: Str, last_round: Int) -> Ballot? {
  claim before private_rows.read_as(owner) { owner == user.id }
  claim result == latest_row(db, id, user.id, last_round)?.read(private_rows.read_as(user.id))

  for round in reverse 1..=last_round {
    invariant identical(latest_row(db, id, user.id, last_round), latest_row(db, id, user.id, round))

    stored = db.ballots.get((id, round, user.id)) else continue
    return stored.read(private_rows.read_as(user.id))
  }

  none
}

pub spec fn latest_row(db: State, id: Str, writer: Str, round: Int) -> Private<Ballot>? {
  if round < 1 or round > Int.max_value() { return none }
  stored = db.ballots.row((id, round, writer)) else return latest_row(db, id, writer, round - 1)
  stored
}

pub proof fn same_latest_row(a: State, b: State, id: Str, writer: Str, round: Int) {
  require every earlier: Int {
    identical(a.ballots.row((id, earlier, writer)), b.ballots.row((id, earlier, writer)))
  }

  claim identical(latest_row(a, id, writer, round), latest_row(b, id, writer, round))

  if round > 0 { same_latest_row(a, b, id, writer, round - 1) }
}
