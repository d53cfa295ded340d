// The versions of a song's split sheet, as people see them.
import calls
import fields
import server/backend { User }
import ./access
import ./credits { Credit }
import ./sheet { Sheet }
import ./song { Details, Song, Stage }
import ./state { State }

// A version has the number of the round that made it.
pub data Version { song_id: Text, round: Int }

pub type Standing = under_review | final | void

// `change` is from the previous version, and is none if the writer wasn't on one.
pub data Line {
  key writer: Text,
  name: Text,
  credit: Credit,
  is_me: Bool,
  hundredths: Int,
  change: Int?,
  accepted_at: Moment?,
}

pub Line is fields.Fields

pub data SplitSheet {
  version: Version,
  standing: Standing,
  details: Details,
  drawn_at: Moment,
  lines: List<Line>,
}

export query one(user: User, db: State, id: Text, round: Int) -> SplitSheet {
  claim succeeds == (access.may_see(db, user, id) and db.sheets.row((id, round)) is not none)
  claim if succeeds { result.shows(db, user, id, round) }
  claim if succeeds and db.is_valid() and result.standing is :final { result.is_agreed(db) }

  find(db, user, id, access.song(db, user, id), round)
    else fail calls.not_found("This song has no such version of its sheet.")
}

pub fn find(db: State, user: User, id: Str, song: Song, round: Int) -> SplitSheet? {
  proved require db.songs.row(id) == song
  claim (result is none) == (db.sheets.row((id, round)) is none)
  claim if result is some(shown) { shown.shows(db, user, id, round) }
  claim if result is some(shown) and db.is_valid() and shown.standing is :final {
    shown.is_agreed(db)
  }

  sheet = try db.sheets.get((id, round))
  previous = sheet_before(db, id, round)
  SplitSheet {
    version: Version { song_id: id, round },
    standing: standing(round == song.round, song.stage),
    details: sheet.details,
    drawn_at: sheet.drawn_at,
    lines: sheet.shares.map(share => Line {
      writer: share.writer,
      name: share.name,
      credit: credits.credit_of(db, share.writer),
      is_me: share.writer == user.id,
      hundredths: share.hundredths,
      change: (previous?.share_of(share.writer)).map(was => share.hundredths - was),
      accepted_at: db.acceptances.get((id, round, share.writer)),
    }),
  }
}

table standing(is_latest: Bool, stage: Stage) -> Standing {
  true | :reviewing => :under_review
  true | :final     => :final
  _    | _          => :void
}

// A round that was cut short has no sheet, so this may go back more than one.
fn sheet_before(db: State, id: Str, round: Int) -> Sheet? {
  for earlier in reverse 1..round {
    if db.sheets.get((id, earlier)) is some(found) { return found }
  }

  none
}

// ## What a sheet that's shown has to be

// Whether it has that saved version's shares, its acceptances and its standing. Each line has its
// own writer's details for payment, and only the user's is called theirs.
pub spec fn SplitSheet.shows(self, db: State, user: User, id: Str, round: Int) -> Bool {
  (some(song), some(saved)) = (db.songs.row(id), db.sheets.row((id, round))) else return false
  @version.song_id == id
    and @version.round == round
    and (@standing is :final) == (song.round == round and song.stage is :final)
    and (@standing is :under_review) == (song.round == round and song.stage is :reviewing)
    and @details == saved.details
    and @drawn_at == saved.drawn_at
    and @lines.size == saved.shares.size
    and (every place, line in @lines {
      line.writer == saved.shares[place].writer
        and line.name == saved.shares[place].name
        and line.hundredths == saved.shares[place].hundredths
        and line.credit == (db.profiles.row(line.writer)?.credit else Credit {})
        and line.is_me == (line.writer == user.id)
        and line.accepted_at == db.acceptances.row((id, round, line.writer))
    })
}

// Whether it lists just the song's writers, and each of them has accepted this very version.
pub spec fn SplitSheet.is_agreed(self, db: State) -> Bool {
  song = db.songs.row(@version.song_id) else return false
  @lines.size == song.writers.size
    and (every place, writer in song.writers {
      @lines[place].writer == writer
        and db.acceptances.row((@version.song_id, @version.round, writer)) is not none
    })
}
