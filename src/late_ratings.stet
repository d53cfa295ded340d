// Proves that ratings which a writer sent earlier never replace ones that they sent later and that
// were saved. Nothing calls this code.
import calls { Edit }
import server/backend { Tx, User }
import ./ballot { Rating }
import ./ratings
import ./state { State }

// Any call of `ratings.send`, by anyone.
pub data Sending { by: User, id: Text, round: Int, change: Edit<List<Rating>> }

// A writer fills in their form, and its request is held up while any others arrive. Returns whether
// it then replaces ratings that they've saved meanwhile.
pub fn replaces_newer(
  user: User,
  edit db: State,
  edit tx: Tx,
  id: Text,
  round: Int,
  given: List<Rating>,
  meanwhile: [Sending],
) -> Bool {
  claim if succeeds { not result }

  shown = ratings.mine(user, db, id) else return false
  held_up = Sending { by: user, id, round, change: Edit.of(shown, given) }
  var has_saved = false
  for sending in meanwhile {
    is_saved = sending.is_taken(edit db, edit tx)
    if is_saved and sending.by.id == user.id and sending.id == id { has_saved = true }
  }

  has_saved and held_up.is_taken(edit db, edit tx)
}

fn Sending.is_taken(self, edit db: State, edit tx: Tx) -> Bool {
  _ = ratings.send(@by, edit db, edit tx, @id, @round, @change) catch _ { return false }
  true
}
