// One song: what there is to do now, with its writers beside that.
import avatar { Avatar }
import locale
import widgets/relative_time { RelativeTime }
import ../../share/typed_text { isolated }
import ../../src/progress { Progress }
import ../../src/ratings
import ../../src/song { Stage }
import ./admin_tools { AdminTools }
import ./charts { writer_hue }
import ./fixed_share_list { FixedShareList }
import ./history { Cause, History }
import ./layout { Shell, Typed }
import ./rating_form { RatingForm }
import ./review { Review }
import ./stage { StageBadge, Steps }

view SongScreen(id: Text) at "/songs/{id}" in Shell {
  live song = await Server.progress.of_song(id)
  live my_ratings = await Server.ratings.mine(id)

  <title>"{isolated(@song.details.title)} · Fair Measure"</title>
  <header>
    <hgroup>
      <h1><Typed text={@song.details.title}/></h1>
      <p>
        if not @song.details.artist.is_empty() { <Typed text={@song.details.artist}/> " · " }
        "Round {@song.round} "
        <StageBadge stage={@song.stage}/>
      </p>
      <p class="last-activity">
        "Last activity: " <RelativeTime at={@song.last_activity} is_past={true}/>
      </p>
    </hgroup>
    if @song.may_manage { <AdminTools song={@song}/> }
  </header>
  <div class="song-body">
    <div class="stack">
      if @song.stage is :withdrawn {
        <p class="alert warning">
          "An administrator has withdrawn this song, so there's nothing to rate or accept."
        </p>
      } else {
        <Steps stage={@song.stage}/>
      }
      <WaitingNotice song={@song}/>
      if @song.stage is :rating and @song.round > 1 and @song.history.last() is some(round) {
        <div class="why"><Cause round={round}/></div>
      }
      if @song.stage is :rating and not @song.fixed_shares.is_empty() {
        <FixedShareList song={@song}/>
      }
      if @song.stage is :rating and @my_ratings is some(saved) {
        <RatingForm song={@song} saved={saved}/>
      }
      if @song.sheet is some(sheet) and sheet.standing != :void {
        <Review sheet={sheet} key={@song.round}/>
      }
    </div>
    <aside class="stack">
      <Writers song={@song}/>
      <History song_id={id} rounds={@song.history}/>
    </aside>
  </div>
}

// Says whom the song is waiting for, unless the user is one of them.
view WaitingNotice(song: Progress) {
  live awaited = song.writers.filter(writer => not writer.is_done)

  if song.stage is :rating | :reviewing and not @awaited.any(writer => writer.is_me) {
    names = locale.list(@awaited.map(writer => isolated(writer.name)))
    <p class="alert" role="status">
      if song.stage is :rating {
        "Waiting for {names} to rate. The sheet appears once everyone has."
      } else {
        "Waiting for {names} to accept."
      }
    </p>
  }
}

view Writers(song: Progress) {
  <div>
    <h2>"Writers"</h2>
    <ul class="list writers">
      for place, writer in song.writers {
        <li style.--hue="{writer_hue(place)}">
          <Avatar name={writer.name}/>
          <div>
            <Typed text={writer.name}/> if writer.is_me { <span class="muted">" (you)"</span> }
          </div>
          if standing(song.stage, writer.is_done) is some(word) {
            <span class="standing">
              <span class="status" class.success={writer.is_done}>{word}</span>
              if writer.done_at is some(moment) {
                <RelativeTime class="muted" at={moment} is_past={true}/>
              }
            </span>
          }
        </li>
      }
    </ul>
  </div>
}

table standing(stage: Stage, is_done: Bool) -> Str? {
  :withdrawn           | _     => none
  _                    | false => "Waiting"
  :rating              | true  => "Rated"
  :reviewing or :final | true  => "Accepted"
}
