// The versions of a song's split sheet, as people see them.
import calls
import fields
import server/backend { User }
import ../share/rounding { whole_song }
import ./access
import ./credits { Credit }
import ./fixed_share { FixedShare }
import ./sheet { Sheet }
import ./song { Details, Song, Stage }
import ./state { State }

// A version has the number of the round that made it.
pub data Version { song_id: Text, round: Int }

pub type Standing = under_review | final | void

// The part of a line's share that's fixed.
pub data FixedPart { hundredths: Int, reason: Text }

pub FixedPart is fields.Fields

// `hundredths` is the whole share. `change` is from the previous version, and is none if they
// weren't on one.
pub data Line {
  writer: Text?,  // none for an outsider
  name: Text,
  credit: Credit,
  is_me: Bool,
  hundredths: Int,
  fixed: FixedPart?,
  change: Int?,
  accepted_at: Moment?,
}

pub Line is fields.Fields

pub data SplitSheet {
  version: Version,
  standing: Standing,
  details: Details,
  drawn_at: Moment,
  lines: List<Line>,  // the writers', and then the outsiders'
}

export query one(user: User, db: State, id: Text, round: Int) -> SplitSheet {
  claim succeeds == (access.may_see(db, user, id) and db.sheets.row((id, round)) is not none)
  claim if succeeds { result.shows(db, user, id, round) }
  claim if succeeds and db.is_valid() and result.standing is :final { result.is_agreed(db) }

  find(db, user, id, access.song(db, user, id), round)
    else fail calls.not_found("This song has no such version of its sheet.")
}

pub fn find(db: State, user: User, id: Str, song: Song, round: Int) -> SplitSheet? {
  proved require db.songs.row(id) == song
  claim (result is none) == (db.sheets.row((id, round)) is none)
  claim if result is some(shown) { shown.shows(db, user, id, round) }
  claim if result is some(shown) and db.is_valid() and shown.standing is :final {
    shown.is_agreed(db)
  }

  sheet = try db.sheets.get((id, round))
  previous = sheet_before(db, id, round)
  writers = sheet.shares.map(share => Line {
    writer: share.writer,
    name: share.name,
    credit: credits.credit_of(db, share.writer),
    is_me: share.writer == user.id,
    hundredths: share.hundredths,
    fixed: sheet.fixed_shares.first_where(it => it.is_held_by(share.writer)).map(fixed_part),
    change: (previous?.share_of(share.writer)).map(was => share.hundredths - was),
    accepted_at: db.acceptances.get((id, round, share.writer)),
  })

  outsiders = sheet.fixed_shares
    .filter(share => share.holder is :outsider(_))
    .map(share => outsider_line(share, previous))
  prove writers.sum(line => line.hundredths) == sheet.shares.sum(share => share.hundredths)
  prove outsiders.sum(line => line.hundredths) == fixed_share.held_by_outsiders(sheet.fixed_shares)
  SplitSheet {
    version: Version { song_id: id, round },
    standing: standing(round == song.round, song.stage),
    details: sheet.details,
    drawn_at: sheet.drawn_at,
    lines: writers + outsiders,
  }
}

fn outsider_line(share: FixedShare, previous: Sheet?) -> Line {
  :outsider(outsider) = share.holder else panic("a writer's fixed share is on their own line")
  hundredths = share.percentage.units
  Line {
    writer: none,
    name: outsider.name,
    credit: outsider.credit,
    is_me: false,
    hundredths,
    fixed: fixed_part(share),
    change: (previous?.share_of_outsider(outsider.name)).map(was => hundredths - was),
    accepted_at: none,
  }
}

fn fixed_part(share: FixedShare) -> FixedPart {
  FixedPart { hundredths: share.percentage.units, reason: share.reason }
}

table standing(is_latest: Bool, stage: Stage) -> Standing {
  true | :reviewing => :under_review
  true | :final     => :final
  _    | _          => :void
}

// A round that was cut short has no sheet, so this may go back more than one.
fn sheet_before(db: State, id: Str, round: Int) -> Sheet? {
  for earlier in reverse 1..round {
    if db.sheets.get((id, earlier)) is some(found) { return found }
  }

  none
}

// ## What a sheet that's shown has to be

// Whether it has that saved version's shares, its fixed shares, its acceptances and its standing.
// Each line has its own details for payment, and only the user's is called theirs.
pub spec fn SplitSheet.shows(self, db: State, user: User, id: Str, round: Int) -> Bool {
  (some(song), some(saved)) = (db.songs.row(id), db.sheets.row((id, round))) else return false
  outside = saved.fixed_shares.filter(share => share.holder is :outsider(_))
  @version.song_id == id
    and @version.round == round
    and (@standing is :final) == (song.round == round and song.stage is :final)
    and (@standing is :under_review) == (song.round == round and song.stage is :reviewing)
    and @details == saved.details
    and @drawn_at == saved.drawn_at
    and @lines.size == saved.shares.size + outside.size
    and @lines.sum(line => line.hundredths) == whole_song
    and (every place, share in saved.shares {
      line = @lines[place]
      line.writer == share.writer
        and line.name == share.name
        and line.hundredths == share.hundredths
        and line.gives_fixed_share_of(share.writer, saved.fixed_shares)
        and line.credit == (db.profiles.row(share.writer)?.credit else Credit {})
        and line.is_me == (share.writer == user.id)
        and line.accepted_at == db.acceptances.row((id, round, share.writer))
    })
    and (every place, share in outside { @lines[saved.shares.size + place].is_outsiders(share) })
}

spec fn Line.gives_fixed_share_of(self, writer: Str, fixed_shares: [FixedShare]) -> Bool {
  if @fixed is none {
    return every share in fixed_shares { not share.is_held_by(writer) }
  }

  any share in fixed_shares { share.is_held_by(writer) and @gives(share) }
}

// An outsider gets exactly their fixed share, and has nothing to accept.
spec fn Line.is_outsiders(self, share: FixedShare) -> Bool {
  share.holder is :outsider(outsider)
    and @writer is none
    and @name == outsider.name
    and @credit == outsider.credit
    and @hundredths == share.percentage.units
    and @gives(share)
    and not @is_me
    and @accepted_at is none
}

spec fn Line.gives(self, share: FixedShare) -> Bool {
  @fixed is some(part) and part.hundredths == share.percentage.units and part.reason == share.reason
}

// Whether it lists just the song's writers and outsiders, with just the song's fixed shares, and
// each writer has accepted this very version.
pub spec fn SplitSheet.is_agreed(self, db: State) -> Bool {
  song = db.songs.row(@version.song_id) else return false
  outside = song.fixed_shares.filter(share => share.holder is :outsider(_))
  @lines.size == song.writers.size + outside.size
    and (every place, writer in song.writers {
      @lines[place].writer == writer
        and @lines[place].gives_fixed_share_of(writer, song.fixed_shares)
        and db.acceptances.row((@version.song_id, @version.round, writer)) is not none
    })
    and (every place, share in outside { @lines[song.writers.size + place].is_outsiders(share) })
}
