// The first screen, with every song that the user may see.
import icons { Icon }
import extra/data_table { DataTable, column }
import widgets/relative_time { RelativeTime }
import ../../share/rounding { percent }
import ../../share/typed_text { isolated }
import ../../src/account
import ../../src/catalog { ListedSong }
import ./layout { Shell, Typed }
import ./stage { StageBadge }

view HomeScreen() at "/" in Shell {
  live songs = await Server.catalog.list()
  live is_admin = await Server.account.is_admin()
  live to_do = @songs.filter(song => song.is_my_turn).sorted_by(song => song.since)

  <title>"Songs · Fair Measure"</title>
  <header>
    <h1>
      if @is_admin { "All songs" } else { "Your songs" }
    </h1>
    if @is_admin {
      <a class="button primary" href="/songs/new"><Icon name={icons.plus}/>"List a song"</a>
    }
  </header>
  if not @to_do.is_empty() {
    <h2>"Waiting for you"</h2>
    <ul class="to-do">
      for song in @to_do { <ToDoCard song={song}/> }
    </ul>
  }
  if @songs.is_empty() { <NoSongs is_admin={@is_admin}/> } else { <SongTable songs={@songs}/> }
}

view ToDoCard(song: ListedSong) {
  <li>
    <a class="card" href="/songs/{song.id}">
      <span class="song-title"><Typed text={song.title}/></span>
      <small class="muted">"Round {song.round} · {headcount(song)}"</small>
      <strong class="next-step">
        if song.my_share is some(share) {
          "Review your {percent(share)} share"
        } else {
          "Rate your cowriters"
        }
        <Icon name={icons.arrow_right}/>
      </strong>
    </a>
  </li>
}

fn headcount(song: ListedSong) -> Text {
  done = "{song.writers.size - song.awaited_count} of {song.writers.size}"
  match song.stage {
    :rating => "{done} rated"
    :reviewing => "{done} accepted"
    :final | :withdrawn => ""
  }
}

view NoSongs(is_admin: Bool) {
  <div class="empty">
    <Icon name={icons.disc_3}/>
    <h2>"No songs yet"</h2>
    if is_admin {
      <p>
        <a href="/people">"Invite your writers"</a>
        ", and then list a song that they wrote together."
      </p>
    } else {
      <p>"When an administrator lists you as a song's cowriter, it will appear here."</p>
    }
  </div>
}

view SongTable(songs: List<ListedSong>) {
  live columns = [
    column("title", "Song", cell_class: "wrap", also_shows: ["artist"]),
    column("writers", "Writers", sortable: false, cell_class: "wrap"),
    column("stage", "Stage", filter: true, cell_class: "card-top"),
    column("since", "Since", cell_class: "wide-only"),
    column("last_activity", "Last activity", searchable: false),
    column(
      "my_share",
      "Your share",
      hidden: songs.all(song => song.my_share is none),
      searchable: false,
    ),
  ]
  live table = data_table.table(songs, song => song.id, @columns, default_sort: "-last_activity")

  <DataTable table={@table} label="Songs">
    view cell(song, field) {
      match field {
        "title" => {
          <a class="row-link song-title" href="/songs/{song.id}"><Typed text={song.title}/></a>
          <small class="byline"><Typed text={song.artist}/></small>
        }
        "writers" => <span class="muted">
          {song.writers.map(name => isolated(name)).join(", ")}
        </span>
        "stage" => {
          <StageBadge stage={song.stage}/>
          <small class="muted wide-only">{headcount(song)}</small>
        }
        "my_share" => <strong class="share">{song.my_share.map(percent) else "–"}</strong>
        "since" => <RelativeTime at={song.since} is_past={true}/>
        "last_activity" => <RelativeTime at={song.last_activity} is_past={true}/>
        else => "{@table.cell_text(song, field)}"
      }
    }
  </DataTable>
}
