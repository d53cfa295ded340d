// One version of a split sheet, as it's saved.
import ../share/rounding { whole_song }
import ./song { Details, Song }

// `writer` is an account's id, and `hundredths` are of a percent.
pub data Share { writer: Text, name: Text, hundredths: Size }

pub type Shares = List<Share> where it.sum(share => share.hundredths) == whole_song

// A sheet keeps the title, the artist and the names that it was drawn up with, since those can
// change.
pub data Sheet { details: Details, shares: Shares, drawn_at: Moment }

pub fn Sheet.share_of(self, writer: Str) -> Int? {
  claim (result is none) == (every share in @shares { share.writer != writer })
  claim if result is some(hundredths) {
    any share in @shares { share.writer == writer and share.hundredths == hundredths }
  }

  @shares.first_where(share => share.writer == writer)?.hundredths
}

// Whether it has the song's title, artist and writers.
pub fn Sheet.is_for(self, song: Song) -> Bool {
  claim result == (@details == song.details and @lists(song.writers))

  if @details != song.details or @shares.size != song.writers.size { return false }
  for place, share in @shares {
    if share.writer != song.writers[place] { return false }
  }

  true
}

pub spec fn Sheet.lists(self, writers: [Text]) -> Bool {
  @shares.size == writers.size
    and (every place, share in @shares { share.writer == writers[place] })
}
