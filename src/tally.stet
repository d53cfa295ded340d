// Turns a round's ballots into shares. This opens everyone's ratings, and gives out nothing but
// the shares, and those only once the last ballot is in.
import server/private_rows
import ../share/method
import ./account
import ./sheet { Share, Shares }
import ./song { Song }
import ./state { State }

// Returns none until every writer has rated in the song's present round.
pub fn shares(db: State, id: Str, song: Song) -> Shares? {
  claim (result is not none)
    == (every writer in song.writers { db.ballots.row((id, song.round, writer))?.owner == writer })

  var rows = List<List<Int>>()
  for rater in song.writers {
    stored = try db.ballots.get((id, song.round, rater))
    ballot = try stored.read(private_rows.read_as(rater))

    // A ballot has no rating of its own writer.
    rows.push(song.writers.map(writer => Int(ballot.points_for(writer) else 0)))
  }

  split = method.split(rows)
  List.filled_by(split.size, i => Share {
    writer: song.writers[i],
    name: account.name_of(db, song.writers[i]),
    hundredths: split[i],
  })
}
