// One song: what there is to do now, with its writers beside that.
import avatar { Avatar }
import ../../src/progress { Progress }
import ./layout { Shell }
import ./stage { StageBadge, Steps }

view SongScreen(id: Text) at "/songs/{id}" in Shell {
  live song = await Server.progress.of_song(id)

  <title>"{@song.details.title} · Fair Measure"</title>
  <header>
    <hgroup>
      <h1>{@song.details.title}</h1>
      <p>
        if not @song.details.artist.is_empty() { "{@song.details.artist} · " }
        "Round {@song.round} "
        <StageBadge stage={@song.stage}/>
      </p>
    </hgroup>
  </header>
  <div class="song-body">
    <div class="stack">
      if @song.stage != :withdrawn { <Steps stage={@song.stage}/> }
    </div>
    <aside class="stack">
      <Writers song={@song}/>
    </aside>
  </div>
}

view Writers(song: Progress) {
  <div>
    <h2>"Writers"</h2>
    <ul class="list writers">
      for writer in song.writers {
        <li>
          <Avatar name={writer.name}/>
          <div>
            {writer.name} if writer.is_me { <span class="muted">" (you)"</span> }
          </div>
        </li>
      }
    </ul>
  </div>
}
