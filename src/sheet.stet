// One version of a split sheet, as it's saved.
import ../share/rounding { whole_song }
import ./fixed_share { FixedShares }
import ./namesakes
import ./song { Details, Song }

// A writer's whole share, including any fixed share that they hold. `writer` is an account's id,
// and `hundredths` are of a percent.
pub data Share { writer: Text, name: Text, hundredths: Size }

// A sheet keeps the title, the artist, the names and the fixed shares that it was drawn up with,
// since those can change. An outsider's whole share is their fixed one.
pub data Sheet {
  details: Details,
  shares: List<Share>,
  drawn_at: Moment,
  fixed_shares: FixedShares = [],
}
  where shares.sum(share => share.hundredths) + fixed_share.held_by_outsiders(fixed_shares)
    == whole_song

pub fn Sheet.share_of(self, writer: Str) -> Int? {
  claim (result is none) == (every share in @shares { share.writer != writer })
  claim if result is some(hundredths) {
    any share in @shares { share.writer == writer and share.hundredths == hundredths }
  }

  @shares.first_where(share => share.writer == writer)?.hundredths
}

pub fn Sheet.share_of_outsider(self, name: Str) -> Int? {
  @fixed_shares.first_where(share => namesakes.is_outsider_called(share, name))?.percentage.units
}

// Whether it has the song's title, artist, fixed shares and writers.
pub fn Sheet.is_for(self, song: Song) -> Bool {
  claim result
    == (@details == song.details and @fixed_shares == song.fixed_shares and @lists(song.writers))

  if @details != song.details or @fixed_shares != song.fixed_shares { return false }
  if @shares.size != song.writers.size { return false }
  for place, share in @shares {
    if share.writer != song.writers[place] { return false }
  }

  true
}

pub spec fn Sheet.lists(self, writers: [Text]) -> Bool {
  @shares.size == writers.size
    and (every place, share in @shares { share.writer == writers[place] })
}
