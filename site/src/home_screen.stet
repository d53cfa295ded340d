// The first screen, with every song that the user may see.
import icons { Icon }
import extra/data_table { DataTable, column }
import widgets/relative_time { RelativeTime }
import ../../src/account
import ../../src/catalog { ListedSong }
import ./layout { Shell }
import ./stage { StageBadge }

view HomeScreen() at "/" in Shell {
  live songs = await Server.catalog.list()
  live is_admin = await Server.account.is_admin()

  <title>"Songs · Fair Measure"</title>
  <header>
    <h1>
      if @is_admin { "All songs" } else { "Your songs" }
    </h1>
    if @is_admin {
      <a class="button primary" href="/songs/new"><Icon name={icons.plus}/>"List a song"</a>
    }
  </header>
  if @songs.is_empty() { <NoSongs is_admin={@is_admin}/> } else { <SongTable songs={@songs}/> }
}

view NoSongs(is_admin: Bool) {
  <div class="empty">
    <Icon name={icons.disc_3}/>
    <h2>"No songs yet"</h2>
    if is_admin {
      <p>
        <a href="/people">"Invite your writers"</a>
        ", and then list a song that they wrote together."
      </p>
    } else {
      <p>"When an administrator lists you as a song's cowriter, it will appear here."</p>
    }
  </div>
}

view SongTable(songs: List<ListedSong>) {
  live columns = [
    column("title", "Song", cell_class: "wrap", also_shows: ["artist"]),
    column("writers", "Writers", sortable: false, cell_class: "wrap"),
    column("stage", "Stage", filter: true, cell_class: "card-top"),
    column("round", "Round"),
    column("since", "Since"),
  ]
  live table = data_table.table(songs, song => song.id, @columns, default_sort: "-since")

  <DataTable table={@table} label="Songs">
    view cell(song, field) {
      match field {
        "title" => {
          <a class="row-link song-title" href="/songs/{song.id}">{song.title}</a>
          <small class="byline">{song.artist}</small>
        }
        "writers" => <span class="muted">{song.writers.join(", ")}</span>
        "stage" => <StageBadge stage={song.stage}/>
        "since" => <RelativeTime at={song.since} is_past={true}/>
        else => "{@table.cell_text(song, field)}"
      }
    }
  </DataTable>
}
