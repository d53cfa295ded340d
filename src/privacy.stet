// Proves that replacing the ratings that someone else gave, in any round of any song, changes no
// reply about a song and no refusal, even for an administrator. A sheet that was drawn from those
// ratings stays as it is. Nothing calls this code. Add a function for each new query.
import server/backend { Staff, User }
import server/private_rows { Private }
import ./access
import ./ballot { Ballot }
import ./catalog
import ./download
import ./manage
import ./progress
import ./ratings
import ./state { State, Turn }
import ./versions

pub data Secret { turn: Turn, ballot: Ballot }

// Who has rated isn't a secret, so this adds no ballot.
fn Secret.hide_from(self, user: User, edit db: State) {
  (_, _, rater) = @turn
  if rater != user.id and db.ballots.has(@turn) { db.ballots.put(@turn, Private(rater, @ballot)) }
}

type Outcome<T, E> = replied(T) | refused(E)

fn outcome<T, E>(ask: fn() -> T fails E) -> Outcome<T, E> {
  :replied(ask() catch refusal { return :refused(refusal) })
}

pub fn catalog_keeps(secret: Secret, edit db: State, user: User) -> ProofOnly<Bool> fails nothing {
  claim result

  before = outcome(() => catalog.list(user, db))
  secret.hide_from(user, edit db)
  after = outcome(() => catalog.list(user, db))
  proof_only(identical(before, after))
}

pub fn progress_keeps(secret: Secret, edit db: State, user: User, id: Text) -> ProofOnly<Bool>
    fails nothing {
  claim result

  before = outcome(() => progress.of_song(user, db, id))
  secret.hide_from(user, edit db)
  after = outcome(() => progress.of_song(user, db, id))
  proof_only(identical(before, after))
}

pub fn edit_form_keeps(secret: Secret, edit db: State, staff: Staff, id: Text) -> ProofOnly<Bool>
    fails nothing {
  claim result

  before = outcome(() => manage.edit_form(staff, db, id))
  secret.hide_from(User.of_staff(staff), edit db)
  after = outcome(() => manage.edit_form(staff, db, id))
  proof_only(identical(before, after))
}

pub fn own_form_keeps(secret: Secret, edit db: State, user: User, id: Text) -> ProofOnly<Bool>
    fails nothing {
  claim result

  before = outcome(() => ratings.mine(user, db, id))
  secret.hide_from(user, edit db)
  proof access.same_latest_row(old db, db, id, user.id, db.songs.row(id)?.round else 0)
  after = outcome(() => ratings.mine(user, db, id))
  proof_only(identical(before, after))
}

pub fn version_keeps(
  secret: Secret,
  edit db: State,
  user: User,
  id: Text,
  round: Int,
) -> ProofOnly<Bool> fails nothing {
  claim result

  before = outcome(() => versions.one(user, db, id, round))
  secret.hide_from(user, edit db)
  after = outcome(() => versions.one(user, db, id, round))
  proof_only(identical(before, after))
}

pub fn download_keeps(secret: Secret, edit db: State, user: User, id: Text) -> ProofOnly<Bool>
    fails nothing {
  claim result

  before = download.final_sheet(db, user, id)
  secret.hide_from(user, edit db)
  after = download.final_sheet(db, user, id)
  proof_only(identical(before, after))
}
