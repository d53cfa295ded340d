// The people whom most scenes need, and the steps that they take.
import calls { Edit, ExportCall, Seen }
import server/scenarios { TestClient }
import ./account { signed_in }
import ./ballot { Points, Rating }
import ./decisions
import ./fixed_share { FixedShare }
import ./manage { Listing, Position, ShareRow }
import ./people { invited }
import ./progress { Progress }
import ./ratings { OwnRatings }
import ./song { Details }
import ./versions { Version }

pub data Player { client: TestClient, id: Text }

pub data Band { admin: TestClient, ann: Player, bo: Player, cy: Player, di: Player }

pub fn player(name: Str) -> Player {
  (client, id) = invited(name)
  Player { client, id }
}

// `suffix` follows each name, for a scene that has two bands.
pub fn Band.new(suffix: Str = "") -> Band {
  Band {
    ann: player("Ann{suffix}"),
    bo: player("Bo{suffix}"),
    cy: player("Cy{suffix}"),
    di: player("Di{suffix}"),
    admin: signed_in("admin"),
  }
}

pub fn Band.players(self) -> List<Player> { [@ann, @bo, @cy, @di] }
pub fn Band.ids(self) -> List<Text> { @players().map(it => copy it.id) }

pub fn listing(title: Str, writers: List<Text>, fixed: [FixedShare] = []) -> Listing {
  fixed_shares = List.filled_by(fixed.size, i => ShareRow { id: "{i}", share: fixed[i] })
  Listing { details: Details { title, artist: "The Larks" }, writers, fixed_shares }
}

// Returns the song's id.
pub fn Band.list_song(self, title: Str = "Tin Roof", fixed: [FixedShare] = []) -> Text {
  @admin.send(Server.manage.add(listing(title, @ids(), fixed: fixed)))
}

pub fn Band.progress(self, id: Str) -> Progress { @admin.send(Server.progress.of_song(id)) }

pub fn Player.form(self, id: Str) -> OwnRatings {
  @client.send(Server.ratings.mine(id)) else panic("they aren't one of its writers")
}

pub fn Player.points(self, id: Str) -> List<Int> { @form(id).ratings.map(it => Int(it.points)) }

// The call that their screen would make now. `points` are for the other writers, in order.
pub fn Player.rating(self, id: Str, points: [Points]) -> ExportCall<List<Rating>> {
  (shown, round) = (@form(id), @client.send(Server.progress.of_song(id)).round)
  var changed = copy shown.ratings
  for i, given in points { changed[i].points = given }
  Server.ratings.send(id, round, shown.revision, Edit.of(shown.ratings, changed))
}

pub fn Player.rate(self, id: Str, points: [Points]) { _ = @client.send(@rating(id, points)) }

// These give Ann 45%, Bo 30%, Cy 15% and Di 10%, as share/method.tests works out.
pub const uneven_ratings: List<List<Points>> = [
  [50, 30, 20],
  [3, 1, 1],
  [100, 100, 0],
  [70, 20, 10],
]

pub fn Band.rate_all(self, id: Str, points: [List<Points>]) {
  for i, member in @players() { member.rate(id, points[i]) }
}

// Returns the id of a song whose first sheet, from `uneven_ratings`, is under review.
pub fn Band.rated_song(self, title: Str = "Tin Roof", fixed: [FixedShare] = []) -> Text {
  id = @list_song(title, fixed: fixed)
  @rate_all(id, uneven_ratings)
  id
}

pub fn Band.shares(self, id: Str, round: Int) -> List<Int> {
  @admin.send(Server.versions.one(id, round)).lines.map(line => line.hundredths)
}

pub fn version(id: Str, round: Int) -> Seen<Version> { Seen.of(Version { song_id: id, round }) }

pub fn accepting(id: Str, round: Int) -> ExportCall<()> {
  Server.decisions.accept(version(id, round))
}

pub fn Player.accept(self, id: Str, round: Int) { @client.send(accepting(id, round)) }

// The names of the writers whom the song isn't waiting for.
pub fn Band.done(self, id: Str) -> List<Text> {
  @progress(id).writers.filter(writer => writer.is_done).map(writer => copy writer.name)
}

pub fn calling(id: Str, round: Int) -> ExportCall<()> {
  Server.decisions.call_another_round(version(id, round), "I wrote the bridge.")
}

pub fn Player.call_another_round(self, id: Str, round: Int) { @client.send(calling(id, round)) }

pub fn Band.position(self, id: Str) -> Seen<Position> {
  song = @progress(id)
  Seen.of(Position { song_id: id, round: song.round, stage: song.stage })
}

pub fn Band.amending(
  self,
  id: Str,
  title: Str,
  writers: List<Text>,
  fixed: [FixedShare] = [],
) -> ExportCall<Listing> {
  song = @progress(id)
  shown = Listing {
    details: song.details,
    writers: song.writers.map(writer => copy writer.id),
    fixed_shares: song.promises.map(it => ShareRow { id: it.id, share: it.share }),
  }

  Server.manage.amend(@position(id), Edit.of(shown, listing(title, writers, fixed: fixed)))
}

pub fn Band.amend(self, id: Str, title: Str, writers: List<Text>) {
  _ = @admin.send(@amending(id, title, writers))
}

// Saves the song with these fixed shares in place of the ones that it has.
pub fn Band.promise(self, id: Str, fixed: [FixedShare]) {
  _ = @admin.send(@amending(id, @progress(id).details.title, @ids(), fixed: fixed))
}

pub fn Band.final_song(self, title: Str = "Tin Roof", fixed: [FixedShare] = []) -> Text {
  id = @rated_song(title, fixed: fixed)
  for member in @players() { member.accept(id, 1) }
  id
}
