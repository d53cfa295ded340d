// Where one song stands, as its writers and the administrators see it.
import json { Json }
import server/backend { User }
import ./access
import ./account
import ./activity
import ./fixed_share { FixedShare }
import ./rounds
import ./song { Cause, Details, Stage }
import ./state { State }
import ./versions { SplitSheet }

// A writer is done once they've done what the song's stage asks of them.
pub data Writer { key id: Text, name: Text, is_me: Bool, is_done: Bool, done_at: Moment? }

// A fixed share, with its holder's id and their present name.
pub data NamedFixedShare { key id: Text, name: Text, share: FixedShare }

pub data Round {
  key number: Int,
  cause: Cause,
  opened_by: Text,
  opened_at: Moment,
  has_sheet: Bool,
}

pub data Progress {
  id: Text,
  details: Details,
  round: Int,
  stage: Stage,
  last_activity: Moment,
  writers: List<Writer>,
  fixed_shares: List<NamedFixedShare>,
  pool: Int,  // the hundredths of a percent that the fixed shares leave to divide
  sheet: SplitSheet?,
  history: List<Round>,
  may_manage: Bool,
}

// Replies keep the name that this field had when it was first released.
pub Progress is Json { fixed_shares as "promises" }

export query of_song(user: User, db: State, id: Text) -> Progress {
  claim succeeds == access.may_see(db, user, id)
  claim if succeeds and db.songs.row(id) is some(saved) {
    result.stage == saved.stage and result.round == saved.round and result.details == saved.details
  }

  // The rating form takes its labels from these, so a wrong name would misdirect someone's points.
  claim if succeeds and db.songs.row(id) is some(saved) {
    result.writers.size == saved.writers.size
      and (every place, writer in result.writers {
        writer.id == saved.writers[place]
          and writer.name == (db.names.row(writer.id) else "")
          and writer.is_me == (writer.id == user.id)
          and writer.is_done != rounds.is_waiting_for(db, id, saved, writer.id)
      })
  }

  claim if succeeds and db.songs.row(id) is some(saved) {
    activity.is_last(db, id, saved, result.last_activity)
      and (every writer in result.writers {
        writer.done_at == activity.saved_time(db, id, saved, writer.id)
      })
  }

  // Writers rate with these in mind.
  claim if succeeds and db.songs.row(id) is some(saved) {
    result.fixed_shares.size == saved.fixed_shares.size
      and result.pool + saved.fixed_shares.sum(share => share.percentage.units) == 10_000
      and (every place, named in result.fixed_shares {
        named.share == saved.fixed_shares[place]
          and named.name == match named.share.holder {
            :writer(holder) => db.names.row(holder) else ""
            :outsider(holder) => holder.name
          }
      })
  }

  claim if succeeds and result.sheet is some(shown) { shown.shows(db, user, id, result.round) }
  claim if succeeds and db.is_valid() and result.stage is :final {
    result.sheet is some(shown) and shown.is_agreed(db)
  }

  song = access.song(db, user, id)
  Progress {
    id,
    details: song.details,
    round: song.round,
    stage: song.stage,
    last_activity: activity.last(db, id, song),
    writers: song.writers.map(writer_id => Writer {
      id: writer_id,
      name: account.name_of(db, writer_id),
      is_me: writer_id == user.id,
      is_done: not rounds.is_waiting_for(db, id, song, writer_id),
      done_at: activity.done_at(db, id, song, writer_id),
    }),
    fixed_shares: song.fixed_shares.map(share => NamedFixedShare {
      id: share.holder.id(),
      name: account.name_of_holder(db, share.holder),
      share,
    }),
    pool: fixed_share.pool_after(song.fixed_shares),
    sheet: versions.find(db, user, id, song, song.round),
    history: history(db, id),
    may_manage: access.is_admin(user) and song.stage != :final,
  }
}

fn history(db: State, id: Str) -> List<Round> {
  db.openings.all().under(id).map(row => {
    ((_, number), opening) = (row.key(), row.value())
    Round {
      number,
      cause: opening.cause,
      opened_by: opening.name else account.name_of(db, opening.by),
      opened_at: opening.at,
      has_sheet: db.sheets.has((id, number)),
    }
  })
}
