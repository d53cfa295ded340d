// The people whom most scenes need, and the steps that they take.
import server/scenarios { TestClient }
import ./account { signed_in }
import ./manage { Listing }
import ./people { invited }
import ./progress { Progress }
import ./song { Details }

pub data Player { client: TestClient, id: Text }

pub data Band { admin: TestClient, ann: Player, bo: Player, cy: Player, di: Player }

pub fn player(name: Str) -> Player {
  (client, id) = invited(name)
  Player { client, id }
}

// `suffix` follows each name, for a scene that has two bands.
pub fn Band.new(suffix: Str = "") -> Band {
  Band {
    ann: player("Ann{suffix}"),
    bo: player("Bo{suffix}"),
    cy: player("Cy{suffix}"),
    di: player("Di{suffix}"),
    admin: signed_in("admin"),
  }
}

pub fn Band.players(self) -> List<Player> { [@ann, @bo, @cy, @di] }
pub fn Band.ids(self) -> List<Text> { @players().map(it => copy it.id) }

pub fn listing(title: Str, writers: List<Text>) -> Listing {
  Listing { details: Details { title, artist: "The Larks" }, writers }
}

// Returns the song's id.
pub fn Band.list_song(self, title: Str = "Tin Roof") -> Text {
  @admin.send(Server.manage.add(listing(title, @ids())))
}

pub fn Band.progress(self, id: Str) -> Progress { @admin.send(Server.progress.of_song(id)) }
