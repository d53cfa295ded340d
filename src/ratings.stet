// A writer's own ratings of their cowriters.
import calls { Edit }
import server/backend { Tx, User }
import server/private_rows { Private }
import ./access
import ./ballot { Ballot, Points, Rating }
import ./rounds
import ./song { Song }
import ./state { State }

// What a writer's form begins with. `revision` is their latest ballot's, or 0 if they have none.
pub data OwnRatings { ratings: List<Rating>, revision: Int }

// Returns none for an administrator who isn't one of the song's writers.
export query mine(user: User, db: State, id: Text) -> OwnRatings? {
  claim succeeds == access.may_see(db, user, id)

  claim if succeeds and result is some(shown) { shown.revision == revision_of(db, id, user.id) }

  // So a writer's form has just the lines that `send` asks for.
  claim if db.songs.row(id) is some(saved) and saved.writers.has(user.id) {
    succeeds and result is some(shown) and cover_cowriters(shown.ratings, user.id, saved.writers)
  }

  // Once they've rated in this round, it shows the very points that will be counted.
  claim if succeeds
      and result is some(shown)
      and db.songs.row(id) is some(saved)
      and saved.round >= 1  // as `rules.rounds_go_forward` makes it
      and db.ballots.row((id, saved.round, user.id))?.read(private_rows.read_as(user.id))
        is some(sent) {
    every rating in shown.ratings {
      if sent.points_for(rating.writer) is some(points) { rating.points == points }
    }
  }

  song = access.song(db, user, id)
  if access.is_writer(user, song) { latest_ratings(db, user, id, song) } else { none }
}

// Saves the user's ratings, or replaces them. `round` is the one that their screen shows, so
// ratings that arrive late aren't counted in another. `revision` is the one that their form goes on
// from, so they don't replace newer ones either, even if those left the numbers as they were.
export mutation send(
  user: User,
  edit db: State,
  edit tx: Tx,
  id: Text,
  round: Int,
  revision: Int,
  change: Edit<List<Rating>>,
) -> List<Rating> {
  // From a form that began with what `mine` gives now, ratings are taken just if they're valid.
  claim if access.is_turn_of(old db, user, id, :rating, round)
      and mine(user, old db, id) returns some(shown)
      and revision == shown.revision
      and change.over(shown.ratings) returns given
      and (old db).songs.row(id) is some(was) {
    if cover_cowriters(given, user.id, was.writers)
        and (any rating in given { rating.points > 0 }) {
      succeeds and result == given
    } else {
      fails
    }
  }

  // They're only taken from a form that has the latest revision, and they add one to it.
  claim if succeeds {
    (old db).has_song_at(id, :rating, round)
      and revision == revision_of(old db, id, user.id)
      and db.ballots.row((id, round, user.id))?.read(private_rows.read_as(user.id))?.revision
        == revision + 1
  }

  // A refusal saves nothing, and no ratings change a song's round or its writers.
  claim if fails { identical(db, old db) }
  claim every song_id: Text {
    db.songs.row(song_id)?.round == (old db).songs.row(song_id)?.round
      and db.songs.row(song_id)?.writers == (old db).songs.row(song_id)?.writers
  }

  // They're saved as the user's, and nobody else's change.
  claim if succeeds {
    db.ballots.differs_only_at(old db.ballots, (id, round, user.id))
      and db.ballots.row((id, round, user.id))?.read(private_rows.read_as(user.id))?.ratings
        == result
  }

  // The last of them draw up a sheet and put it under review, and no earlier ones do.
  claim if succeeds and (old db).songs.row(id) is some(was) {
    if every writer in was.writers { db.ballots.row((id, round, writer)) is not none } {
      db.has_song_at(id, :reviewing, round) and db.sheets.row((id, round)) is not none
    } else {
      identical(db.songs, old db.songs) and identical(db.sheets, old db.sheets)
    }
  }

  // Sending them again, while someone is awaited, saves nothing that anyone else could see.
  claim if (old db).ballots.row((id, round, user.id)) is not none
      and (old db).songs.row(id) is some(was)
      and (any writer in was.writers { (old db).ballots.row((id, round, writer)) is none }) {
    identical(db, State { ..old db, ballots: db.ballots })
  }

  song = access.own_song(db, user, id)
  if not song.is_at(:rating, round) {
    fail calls.invalid("That round has closed, so these ratings weren't saved.")
  }

  latest = latest_ratings(db, user, id, song)
  ballot = Ballot { ratings: change.over(latest.ratings), revision: latest.revision + 1 }
  if revision != latest.revision {
    fail calls.invalid(
      "These weren't saved, because you've sent ratings from somewhere else. Please check them and try again."
    ).with_code("changed_elsewhere")
  }

  if not ballot.rates_all_but(user.id, song.writers) {
    fail calls.invalid("Rate each of your cowriters once, and not yourself.")
  }

  if not ballot.gives_points() {
    fail calls.invalid("Give at least one cowriter more than 0.")
  }

  turn = (id, round, user.id)
  if not db.ballots.has(turn) { db.rating_times.put(turn, tx.now) }
  db.ballots.put(turn, Private(user.id, ballot))
  rounds.draw_sheet_if_all_rated(edit db, edit tx, id, song)
  prove db.ballots.row(turn)?.read(private_rows.read_as(user.id))?.ratings == ballot.ratings
  ballot.ratings
}

pub spec fn revision_of(db: State, id: Str, writer: Str) -> Int {
  latest = access.latest_row(db, id, writer, db.songs.row(id)?.round else 0)
  latest?.read(private_rows.read_as(writer))?.revision else 0
}

spec fn cover_cowriters(given: [Rating], rater: Str, writers: [Text]) -> Bool {
  given.map(rating => rating.writer) == writers.filter(writer => writer != rater)
}

const starting_points: Points = 50

// What the user last gave each of their present cowriters, in this round or an earlier one.
fn latest_ratings(db: State, user: User, id: Str, song: Song) -> OwnRatings {
  last_sent = access.last_own_ballot(db, user, id, song.round)
  cowriters = song.writers.filter(writer => writer != user.id)
  ratings = cowriters.map(writer => Rating {
    writer,
    points: last_sent?.points_for(writer) else starting_points,
  })

  OwnRatings { ratings, revision: last_sent?.revision else 0 }
}
