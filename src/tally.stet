// Turns a round's ballots into shares. This opens everyone's ratings, and gives out nothing but
// the shares, and those only once the last ballot is in.
import server/private_rows { Private }
import ../share/method
import ../share/rounding { whole_song }
import ./account
import ./ballot { Ballot }
import ./fixed_share { held_by, held_by_outsiders, pool_after }
import ./sheet { Share }
import ./song { Song }
import ./state { State }

// Returns the writers' whole shares, or none until they've all rated in the song's present round.
pub fn shares(db: State, id: Str, song: Song) -> List<Share>? {
  claim (result is not none)
    == (every writer in song.writers { db.ballots.row((id, song.round, writer)) is not none })

  // Each writer has their own name, and their fixed share on top of what the method gives them.
  spec table = saved_table(db, id, song)
  claim if result is some(drawn) {
    method.is_complete(table)
      and method.is_split_of(rated_parts(drawn, song), table, pool_after(song.fixed_shares))
      and drawn.size == song.writers.size
      and (every place, share in drawn {
        share.writer == song.writers[place] and share.name == (db.names.row(share.writer) else "")
      })
  }

  // Whatever anyone rates, no writer gets less than their fixed share, and the writers get all that
  // the outsiders' fixed shares leave.
  claim if result is some(drawn) {
    drawn.sum(share => share.hundredths) + held_by_outsiders(song.fixed_shares) == whole_song
      and (every fixed in song.fixed_shares {
        if fixed.holder is :writer(holder) {
          song.writers.has(holder)
            and (every share in drawn {
              share.writer != holder or share.hundredths >= fixed.percentage.units
            })
        }
      })
  }

  var rows = List<List<Int>>()
  for done, rater in song.writers {
    invariant rows.size == done and (every i, row in rows { row == table[i] })

    stored = try db.ballots.get((id, song.round, rater))
    ballot =
      stored.read(private_rows.read_as(rater)) else panic("a ballot is saved under its owner")

    // A ballot has no rating of its own writer.
    rows.push(song.writers.map(writer => Int(ballot.points_for(writer) else 0)))
  }

  prove rows == table

  // Fixed shares are whole hundredths, so adding them after the rounding is the same as before it.
  split = method.split(rows, pool: pool_after(song.fixed_shares))
  proof fixed_share.all_are_paid(song.fixed_shares, song.writers)
  List.filled_by(split.size, i => Share {
    writer: song.writers[i],
    name: account.name_of(db, song.writers[i]),
    hundredths: split[i] + held_by(song.fixed_shares, song.writers[i]),
  })
}

// ## What the tally means

// The method's table for the song's present round. A writer's place in the lineup is their row, for
// what they gave, and their column, for what they were given.
pub spec fn saved_table(db: State, id: Str, song: Song) -> List<List<Int>> {
  claim result.size == song.writers.size
  claim every row in result {
    row.size == song.writers.size and (every points in row { 0 <= points <= 100 })
  }

  song.writers.map(rater => {
    song.writers.map(writer => saved_points(db.ballots.row((id, song.round, rater)), writer))
  })
}

spec fn saved_points(row: Private<Ballot>?, writer: Str) -> Int {
  stored = row else return 0
  stored.read(private_rows.read_as(stored.owner))?.points_for(writer) else 0
}

// What's left of each share without its writer's fixed one.
pub spec fn rated_parts(drawn: [Share], song: Song) -> List<Int> {
  drawn.map(share => Int(share.hundredths) - held_by(song.fixed_shares, share.writer))
}

// If two sets of saved ballots differ only in one writer's, that writer's exact share is the same
// fraction in both, and their line on the sheet differs by one hundredth at most.
pub proof fn own_ballot_never_changes_own_share(
  a: State,
  b: State,
  id: Str,
  song: Song,
  place: Size,
) {
  require place < song.writers.size
  require every rater in song.writers {
    rater == song.writers[place]
      or identical(a.ballots.row((id, song.round, rater)), b.ballots.row((id, song.round, rater)))
  }

  claim if shares(a, id, song) is some(first) and shares(b, id, song) is some(second) {
    method.same_exact_share(saved_table(a, id, song), saved_table(b, id, song), place)
      and first[place].writer == song.writers[place]
      and second[place].writer == song.writers[place]
      and second[place].hundredths <= first[place].hundredths + 1
  }

  if shares(a, id, song) is some(first) and shares(b, id, song) is some(second) {
    (one, other) = (saved_table(a, id, song), saved_table(b, id, song))
    method.own_ratings_never_change_own_share(one, other, place)
    method.equal_shares_round_closely(
      one,
      rated_parts(first, song),
      other,
      rated_parts(second, song),
      pool_after(song.fixed_shares),
      place,
    )
  }
}
