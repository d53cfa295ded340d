// The list of songs that's on the first screen.
import fields
import server/backend { User }
import ./access
import ./account
import ./activity
import ./rounds
import ./song { Song, Stage }
import ./state { State }

pub data ListedSong {
  key id: Text,
  title: Text,
  artist: Text,
  writers: List<Text>,
  stage: Stage,
  round: Int,
  since: Moment,
  last_activity: Moment,
  awaited_count: Int,
  is_my_turn: Bool,
  my_share: Int?,  // on the sheet that's under review or final
}

pub ListedSong is fields.Fields

export query list(user: User, db: State) -> List<ListedSong> {
  claim if succeeds {
    every listed in result {
      access.may_see(db, user, listed.id) and listed.is_current(db, user)
    }
  }

  claim every id: Text {
    if access.may_see(db, user, id) {
      succeeds and (any listed in result { listed.id == id })
    }
  }

  access.visible_songs(db, user).map(((id, song)) => ListedSong {
    id,
    title: song.details.title,
    artist: song.details.artist,
    writers: account.names_of(db, song.writers),
    stage: song.stage,
    round: song.round,
    since: song.since,
    last_activity: activity.last(db, id, song),
    awaited_count: song.writers.count(writer => rounds.is_waiting_for(db, id, song, writer)),
    is_my_turn: rounds.is_waiting_for(db, id, song, user.id),
    my_share: present_share(db, id, song, user.id),
  })
}

fn present_share(db: State, id: Str, song: Song, writer: Str) -> Int? {
  if song.stage is :withdrawn { return none }
  db.sheets.get((id, song.round))?.share_of(writer)
}

// Whether it has the song's saved title, stage and times, says if the user is awaited, and has
// their share of that round's sheet and no other.
spec fn ListedSong.is_current(self, db: State, user: User) -> Bool {
  song = db.songs.row(@id) else return false
  share = db.sheets.row((@id, song.round))?.share_of(user.id)
  @title == song.details.title
    and @is_my_turn == rounds.is_waiting_for(db, @id, song, user.id)
    and @stage == song.stage
    and @round == song.round
    and @since == song.since
    and activity.is_last(db, @id, song, @last_activity)
    and (if song.stage is :withdrawn { @my_share is none } else { @my_share == share })
}
