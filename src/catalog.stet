// The list of songs that's on the first screen.
import fields
import server/backend { User }
import ./access
import ./account
import ./song { Stage }
import ./state { State }

pub data ListedSong {
  key id: Text,
  title: Text,
  artist: Text,
  writers: List<Text>,
  stage: Stage,
  round: Int,
  since: Moment,
}

pub ListedSong is fields.Fields

export query list(user: User, db: State) -> List<ListedSong> {
  access.visible_songs(db, user).map(((id, song)) => ListedSong {
    id,
    title: song.details.title,
    artist: song.details.artist,
    writers: account.names_of(db, song.writers),
    stage: song.stage,
    round: song.round,
    since: song.since,
  })
}
