// One version of a split sheet, as it's saved.
import ../share/rounding { whole_song }
import ./song { Details }

// `writer` is an account's id, and `hundredths` are of a percent.
pub data Share { writer: Text, hundredths: Size }

pub type Shares = List<Share> where it.sum(share => share.hundredths) == whole_song

// A sheet keeps the title and the artist that it was drawn up with, since a song's can change.
pub data Sheet { details: Details, shares: Shares, drawn_at: Moment }

pub fn Sheet.share_of(self, writer: Str) -> Int? {
  @shares.first_where(share => share.writer == writer)?.hundredths
}
