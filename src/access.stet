// Who may see and do what. Queries and mutations get their rows from these functions, and don't
// test the user themselves.
import server/backend { User }
import ./roles { Role }
import ./song { Song }
import ./state { State }

pub fn is_admin(user: User) -> Bool { user.role >= Role.admin.rank() }

// Returns the songs that the user may see, each with its id.
pub fn visible_songs(db: State, user: User) -> List<(Text, Song)> {
  if is_admin(user) { return db.songs.all().to_list() }
  db.songs.all_with_key(it => it.writer, user.id).to_list()
}
