// A writer's own ratings of their cowriters.
import calls { Edit }
import server/backend { Tx, User }
import server/private_rows { Private }
import ./access
import ./ballot { Ballot, Points, Rating }
import ./rounds
import ./song { Song }
import ./state { State }

// Returns none for an administrator who isn't one of the song's writers.
export query mine(user: User, db: State, id: Text) -> List<Rating>? {
  song = access.song(db, user, id)
  if access.is_writer(user, song) { latest_ratings(db, user, id, song) } else { none }
}

// Saves the user's ratings, or replaces them. `round` is the one that their screen shows, so
// ratings that arrive late aren't counted in another.
export mutation send(
  user: User,
  edit db: State,
  edit tx: Tx,
  id: Text,
  round: Int,
  change: Edit<List<Rating>>,
) -> List<Rating> {
  song = access.own_song(db, user, id)
  if not song.is_at(:rating, round) {
    fail calls.invalid("That round has closed, so these ratings weren't saved.")
  }

  ballot = Ballot { ratings: change.over(latest_ratings(db, user, id, song)) }
  if not ballot.rates_all_but(user.id, song.writers) {
    fail calls.invalid("Rate each of your cowriters once, and not yourself.")
  }

  if not ballot.gives_points() {
    fail calls.invalid("Give at least one cowriter more than 0.")
  }

  db.ballots.put((id, round, user.id), Private(user.id, ballot))
  rounds.draw_sheet_if_all_rated(edit db, edit tx, id, song)
  ballot.ratings
}

const starting_points: Points = 50

// What the user last gave each of their present cowriters, in this round or an earlier one.
fn latest_ratings(db: State, user: User, id: Str, song: Song) -> List<Rating> {
  last_sent = access.last_own_ballot(db, user, id, song.round)
  cowriters = song.writers.filter(writer => writer != user.id)
  cowriters.map(writer => Rating {
    writer,
    points: last_sent?.points_for(writer) else starting_points,
  })
}
