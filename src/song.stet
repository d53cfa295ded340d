// A song, as it's saved. A form shows the message that follows each `where`.
import ./fixed_share { FixedShares, Percentage }

pub type Title = Text
  where not it.is_blank() and it.char_count() <= 200, "Enter a title of up to 200 characters."

pub type Artist = Text where it.char_count() <= 200, "Keep the artist's name to 200 characters."

// `artist` is empty if nobody has recorded the song yet.
pub data Details { title: Title, artist: Artist }

// The ids of a song's writers, in the order that its sheets list them.
pub type Lineup = List<Text>
  where it.size >= 4 and Set.of(it).size == it.size, "Choose four or more different writers."

pub fn not_among(writers: [Text], lineup: [Text]) -> List<Text> {
  writers.filter(writer => not lineup.has(writer))
}

pub type Stage = rating | reviewing | final | withdrawn

// Rounds count from 1, and `since` is when the song reached its stage. `edited_at` is when an edit
// last changed something, which older rows don't say.
pub data Song {
  details: Details,
  writers: Lineup,
  round: Int,
  stage: Stage,
  since: Moment,
  fixed_shares: FixedShares = [],
  edited_at: Moment? = none,
} where fixed_share.fit(fixed_shares, writers)

pub fn Song.is_at(self, stage: Stage, round: Int) -> Bool { @stage == stage and @round == round }

pub type Note = Text where it.char_count() <= 1_000, "Keep your note to 1,000 characters."

// `holder` is the name that they had then, and a percentage is none if they held no fixed share.
pub data ShareChange {
  holder: Text,
  was: Percentage?,
  now: Percentage?,
  // Whether the reason or the details for payment changed, which older rows don't say.
  is_reworded: Bool? = none,
}

pub data Amendment {
  added: List<Text>,  // the writers' names
  removed: List<Text>,
  share_changes: List<ShareChange> = [],
  is_retitled: Bool? = none,  // whether the title or the artist changed, which older rows don't say
}

// Why a round began.
pub type Cause = listed | called(Note) | amended(Amendment) | reinstated

// How a round began. `by` is an account's id, and `name` is the name that it had then. Older rows
// have no name.
pub data Opening { cause: Cause, by: Text, at: Moment, name: Text? = none }
