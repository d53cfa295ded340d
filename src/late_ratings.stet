// Proves that ratings which a writer sent earlier never replace ones that they sent later and that
// were saved, and that cowriters' ratings don't put a form out of date. Nothing calls this code.
import calls { Edit }
import server/backend { Tx, User }
import ./access
import ./ballot { Rating }
import ./ratings
import ./state { State }

// Any call of `ratings.send`, by anyone.
pub data Sending { by: User, id: Text, round: Int, revision: Int, change: Edit<List<Rating>> }

// A writer fills in their form, and its request is held up while any others arrive. Returns whether
// it then replaces ratings that they've saved meanwhile.
pub fn replaces_newer(
  user: User,
  edit db: State,
  edit tx: Tx,
  id: Text,
  round: Int,
  given: List<Rating>,
  meanwhile: [Sending],
) -> Bool {
  proved require round >= 1  // as `rules.rounds_go_forward` makes it
  claim if succeeds { not result }

  shown = ratings.mine(user, db, id) else return false
  held_up = Sending {
    by: user,
    id,
    round,
    revision: shown.revision,
    change: Edit.of(shown.ratings, given),
  }

  var has_saved = false
  for sending in meanwhile {
    invariant db.songs.row(id)?.round == (old db).songs.row(id)?.round
    invariant if db.songs.row(id)?.round == round {
      ratings.revision_of(db, id, user.id) >= shown.revision + (if has_saved { 1 } else { 0 })
    }

    spec before = db
    is_saved = sending.is_taken(edit db, edit tx)
    if is_saved and sending.by.id == user.id and sending.id == id {
      has_saved = true
    } else {
      proof access.same_latest_row(before, db, id, user.id, round)
    }
  }

  has_saved and held_up.is_taken(edit db, edit tx)
}

// Whatever a cowriter sends, a writer's form would begin just as it did, so it isn't out of date.
pub fn leaves_form_alone(
  sending: Sending,
  edit db: State,
  edit tx: Tx,
  user: User,
  id: Text,
) -> Bool {
  proved require sending.by.id != user.id
  claim if succeeds { result }

  shown = ratings.mine(user, db, id)
  _ = sending.is_taken(edit db, edit tx)
  proof access.same_latest_row(old db, db, id, user.id, db.songs.row(id)?.round else 0)
  ratings.mine(user, db, id) == shown
}

fn Sending.is_taken(self, edit db: State, edit tx: Tx) -> Bool {
  _ = ratings.send(@by, edit db, edit tx, @id, @round, @revision, @change) catch _ { return false }
  true
}
