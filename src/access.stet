// Who may see and do what. Queries and mutations get their rows from these functions, and don't
// test the user themselves.
import calls
import server/backend { User }
import ./roles { Role }
import ./song { Song }
import ./state { State }

pub fn is_admin(user: User) -> Bool { user.role >= Role.admin.rank() }

// Returns the songs that the user may see, each with its id.
pub fn visible_songs(db: State, user: User) -> List<(Text, Song)> {
  if is_admin(user) { return db.songs.all().to_list() }
  db.songs.all_with_key(it => it.writer, user.id).to_list()
}

// A stranger is told the same as if there were no such song.
pub fn song(db: State, user: User, id: Str) -> Song {
  claim succeeds == (db.songs.row(id) is some(row) and (is_admin(user) or row.writers.has(user.id)))

  if db.songs.get(id) is some(found) and (is_admin(user) or found.writers.has(user.id)) {
    return found
  }

  fail calls.not_found("There's no such song, or you aren't one of its writers.")
}
