// The helpers that scenes share: the people whom they need, and the steps that those take.
//
// `Server.FILE.NAME(…)` makes the call that the page would. A client's `send` sends it and returns
// the result, or fails as it would on the page. `post_call` returns the whole reply. A helper such
// as `accepting` returns the call, and one such as `accept` sends it.
import calls { Edit, ExportCall, Seen }
import test_tabs { BrowserTab, css }
import server/scenarios {
  Checkpoint, TestClient, anonymous, as_user, becomes_true, checkpoint, last_as_reply,
}
import ./account { UserName }
import ./ballot { Points, Rating }
import ./catalog
import ./credits { Credit }
import ./decisions
import ./fixed_share { FixedShare, Outsider, Percentage }
import ./listings { Listing, FixedShareRow }
import ./manage { EditForm, Position }
import ./people { Person }
import ./progress { Progress }
import ./ratings { OwnRatings }
import ./reset
import ./roles { Role }
import ./song { Details }
import ./versions { Version }

// ## People

pub data Player { client: TestClient, id: Text }

// Returns someone whom the admin has invited, and who has chosen a password and signed in.
pub fn player(name: Str, role: Role = :writer) -> Player {
  (admin, since) = (signed_in("admin"), checkpoint())
  id = invite_only(admin, name, role)
  anonymous().send(Server.reset.set_password(mailed_code(name, since), "a-password"))
  Player { client: signed_in(name), id }
}

// Returns the id of someone who has yet to accept.
pub fn invite_only(admin: TestClient, name: Str, role: Role = :writer) -> Text {
  admin.send(Server.people.invite(name, "{name.lower_ascii()}@example.com", role))
  id_of(admin, name)
}

pub fn id_of(staff: TestClient, name: Str) -> Text {
  entry_for(staff, name)?.id else panic("not listed")
}

pub fn entry_for(staff: TestClient, name: Str) -> Person? {
  staff.send(Server.people.list()).first_where(it => it.email == "{name.lower_ascii()}@example.com")
}

// Returns the code at the end of the link that starts the newest mail to them.
pub fn mailed_code(name: Str, since: Checkpoint) -> Text {
  to_them: Text = "MAIL {name.lower_ascii()}@example.com"
  expect becomes_true(20s, () => not since.outgoing_calls(to_them).is_empty())
  line = copy last_as_reply(since.outgoing_calls(to_them)).body.lines()[0]
  Text(line.cut('#').1 else panic("that mail has no link"))
}

// The settings in `play` add an admin, who is `signed_in("admin")`.
pub fn signed_in(name: Str) -> TestClient {
  signing_in = Server.account.sign_in("{name}@example.com", "a-password")
  as_user(name).with_login(anonymous().post_call(signing_in))
}

pub fn sign_in_by_form(tab: BrowserTab, name: Str, password: Str) {
  tab.type("Email", "{name}@example.com")
  tab.type("Password", password)
  tab.click("Sign in")
}

// `was` is the name that their form began with.
pub fn renaming(was: Str, name: Str) -> ExportCall<UserName> {
  Server.account.rename(Edit.of(was, name))
}

pub fn Player.rename(self, was: Str, name: Str) {
  saved = @client.send(renaming(was, name))
  expect saved == name
}

pub data Band { admin: TestClient, ann: Player, bo: Player, cy: Player, di: Player }

// `suffix` follows each name, for a scene that has two bands.
pub fn Band.new(suffix: Str = "") -> Band {
  Band {
    ann: player("Ann{suffix}"),
    bo: player("Bo{suffix}"),
    cy: player("Cy{suffix}"),
    di: player("Di{suffix}"),
    admin: signed_in("admin"),
  }
}

pub fn Band.players(self) -> List<Player> { [@ann, @bo, @cy, @di] }
pub fn Band.ids(self) -> List<Text> { @players().map(it => copy it.id) }

// ## Listing a song

pub fn sample(
  percentage: Percentage,
  name: Str = "Harbor Music",
  ipi: Str = "00123456789",
) -> FixedShare {
  outsider = Outsider { name, credit: Credit { ipi } }
  FixedShare { holder: :outsider(outsider), percentage, reason: "Sample" }
}

pub fn production(writer: Str, percentage: Percentage) -> FixedShare {
  FixedShare { holder: :writer(writer), percentage, reason: "Production" }
}

pub fn listing(title: Str, writers: List<Text>, fixed: [FixedShare] = []) -> Listing {
  Listing {
    details: Details { title, artist: "The Larks" },
    writers,
    fixed_shares: new_rows(fixed),
  }
}

fn new_rows(fixed: [FixedShare]) -> List<FixedShareRow> {
  List.filled_by(fixed.size, i => FixedShareRow { id: "{i}", share: fixed[i] })
}

// Returns the song's id.
pub fn Band.list_song(self, title: Str = "Tin Roof", fixed: [FixedShare] = []) -> Text {
  @admin.send(Server.manage.add(listing(title, @ids(), fixed: fixed)))
}

pub fn Band.progress(self, id: Str) -> Progress { @admin.send(Server.progress.of_song(id)) }

// The names of the writers whom the song isn't waiting for.
pub fn Band.done(self, id: Str) -> List<Text> {
  @progress(id).writers.filter(writer => writer.is_done).map(writer => copy writer.name)
}

// Searches in a song form's Cowriters box, and clicks the only match.
pub fn pick_cowriter(tab: BrowserTab, name: Str) {
  tab.type("Cowriters", "{name}@")
  tab.click(css("[role=option]"))
}

// ## Rating

pub fn Player.form(self, id: Str) -> OwnRatings {
  @client.send(Server.ratings.mine(id)) else panic("they aren't one of its writers")
}

pub fn Player.points(self, id: Str) -> List<Int> { @form(id).ratings.map(it => Int(it.points)) }

// The call that their screen would make now. `points` are for the other writers, in order.
pub fn Player.rating(self, id: Str, points: [Points]) -> ExportCall<List<Rating>> {
  (shown, round) = (@form(id), @client.send(Server.progress.of_song(id)).round)
  var changed = copy shown.ratings
  for i, given in points { changed[i].points = given }
  Server.ratings.send(id, round, shown.revision, Edit.of(shown.ratings, changed))
}

pub fn Player.rate(self, id: Str, points: [Points]) { _ = @client.send(@rating(id, points)) }

// These give Ann 45%, Bo 30%, Cy 15% and Di 10%, as share/method.tests works out.
pub const uneven_ratings: List<List<Points>> = [
  [50, 30, 20],
  [3, 1, 1],
  [100, 100, 0],
  [70, 20, 10],
]

pub fn Band.rate_all(self, id: Str, points: [List<Points>]) {
  for i, member in @players() { member.rate(id, points[i]) }
}

// Returns the id of a song whose first sheet, from `uneven_ratings`, is under review.
pub fn Band.rated_song(self, title: Str = "Tin Roof", fixed: [FixedShare] = []) -> Text {
  id = @list_song(title, fixed: fixed)
  @rate_all(id, uneven_ratings)
  id
}

// ## Sheets

pub fn Band.shares(self, id: Str, round: Int) -> List<Int> {
  @admin.send(Server.versions.one(id, round)).lines.map(line => line.hundredths)
}

pub fn version(id: Str, round: Int) -> Seen<Version> { Seen.of(Version { song_id: id, round }) }

pub fn accepting(id: Str, round: Int) -> ExportCall<()> {
  Server.decisions.accept(version(id, round))
}

pub fn Player.accept(self, id: Str, round: Int) { @client.send(accepting(id, round)) }

pub fn calling(id: Str, round: Int) -> ExportCall<()> {
  Server.decisions.call_another_round(version(id, round), "I wrote the bridge.")
}

pub fn Player.call_another_round(self, id: Str, round: Int) { @client.send(calling(id, round)) }

pub fn Band.final_song(self, title: Str = "Tin Roof", fixed: [FixedShare] = []) -> Text {
  id = @rated_song(title, fixed: fixed)
  for member in @players() { member.accept(id, 1) }
  id
}

// ## Changing a song

pub fn Band.position(self, id: Str) -> Seen<Position> {
  song = @progress(id)
  Seen.of(Position { song_id: id, round: song.round, stage: song.stage })
}

// The call that the song's form would make now. Whatever isn't given stays as it is.
pub fn Band.amending(
  self,
  id: Str,
  title: Str? = none,
  writers: List<Text>? = none,
  fixed: List<FixedShare>? = none,
) -> ExportCall<Listing> {
  EditForm { position, listing: shown } = @admin.send(Server.manage.edit_form(id))
  var changed = copy shown
  if title is some(given) { changed.details.title = given }
  if writers is some(given) { changed.writers = given }
  if fixed is some(given) { changed.fixed_shares = new_rows(given) }
  Server.manage.amend(Seen.of(position), Edit.of(shown, changed))
}

pub fn Band.amend(
  self,
  id: Str,
  title: Str? = none,
  writers: List<Text>? = none,
  fixed: List<FixedShare>? = none,
) {
  _ = @admin.send(@amending(id, title: title, writers: writers, fixed: fixed))
}

// Checks that neither a new song nor an edit can have these, and that nothing is saved.
pub fn Band.expect_refusal(self, id: Str, fixed: List<FixedShare>, reason: Str) {
  (song, songs) = (@progress(id), @admin.send(Server.catalog.list()))
  adding = Server.manage.add(listing("Other", @ids(), fixed: fixed))
  expect @admin.send(adding) fails e and e.message == reason
  expect @amend(id, fixed: fixed) fails e and e.message == reason
  expect @progress(id) == song and @admin.send(Server.catalog.list()) == songs
}
