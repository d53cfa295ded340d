import calls { Edit }
import tasks
import server/scenarios { TestClient, checkpoint, kill, start, wait }
import ./band { Band, player, production, sample, uneven_ratings }
import ./catalog
import ./credits { Credit }
import ./fixed_share { FixedShare }
import ./main { play }
import ./manage
import ./progress

// The week after the one that a scene starts in.
type Day = mon | tue | wed | thu | fri | sat

const monday = 1_804_464_000_000  // 2027-03-08 at 00:00 UTC, in milliseconds

fn wait_until(day: Day, hour: Int) {
  wait(Duration.from_ms(monday - checkpoint().at) + 24h * Int(day) + 1h * hour)
}

// Such as "tue 10:00", since each call takes a few milliseconds.
fn clock(at: Moment) -> Text {
  minutes = (at.ms() - monday) / 60_000
  "{Day.all[minutes / 1_440].name} {(minutes / 60 % 24).zero_pad(2)}:{(minutes % 60).zero_pad(2)}"
}

// A song's last activity, which has to be the same in the list and on its own screen.
fn last_seen_by(client: TestClient, id: Str) -> Text {
  at = client.send(Server.progress.of_song(id)).last_activity
  expect client.send(Server.catalog.list()).first_where(song => song.id == id)?.last_activity == at
  clock(at)
}

fn times_seen_by(client: TestClient, id: Str) -> List<Text> {
  client.send(Server.progress.of_song(id)).writers.map(writer => writer.done_at.map(clock) else "")
}

// `times` has each writer's, or "" if they have none.
fn expect_times(band: Band, id: Str, last: Str, times: List<Text> = ["", "", "", ""]) {
  for client in [band.admin, band.ann.client, band.cy.client] {
    expect last_seen_by(client, id) == last
    expect times_seen_by(client, id) == times
  }
}

fn since(band: Band, id: Str) -> Text? {
  band.admin.send(Server.catalog.list())
    .first_where(song => song.id == id)
    .map(it => clock(it.since))
}

// Returns a song that's listed on Monday at 09:00, and rated by Ann on Tuesday at 10:00 and by Bo
// on Thursday at 15:00.
fn half_rated_song(band: Band, fixed: [FixedShare] = []) -> Text {
  wait_until(:mon, 9)
  id = band.list_song(fixed: fixed)
  expect_times(band, id, "mon 09:00")
  wait_until(:tue, 10)
  band.ann.rate(id, [1, 2, 3])
  wait_until(:thu, 15)
  band.bo.rate(id, [1, 2, 3])
  id
}

const half_rated: List<Text> = ["tue 10:00", "thu 15:00", "", ""]

test "ratings are a song's last activity, and a restart doesn't change their times" with scenarios {
  play(() => {
    band = Band()
    id = half_rated_song(band)
    expect_times(band, id, "thu 15:00", times: half_rated)
    expect since(band, id) == "mon 09:00"

    wait_until(:fri, 9)
    kill()
    start([])
    expect_times(band, id, "thu 15:00", times: half_rated)
    expect since(band, id) == "mon 09:00"
  })
}

test "looking, reminding and refusals aren't activity, and correcting the title is" with scenarios {
  play(() => {
    band = Band()
    id = half_rated_song(band)
    wait_until(:fri, 9)
    expect band.cy.client.post_call(band.cy.rating(id, [0, 0, 0])).status() == 400
    expect band.admin.send(Server.manage.remind(id)) == 2
    band.amend(id)
    _ = band.ann.client.send(Server.credits.update(Edit.of(Credit {}, Credit { ipi: "514782390" })))
    band.ann.rename("Ann", "Anna")
    expect_times(band, id, "thu 15:00", times: half_rated)

    wait_until(:sat, 11)
    band.amend(id, title: "Slate Roof")
    expect_times(band, id, "sat 11:00", times: half_rated)
    expect band.progress(id).round == 1 and since(band, id) == "mon 09:00"
  })
}

test "an edit is only activity if it changes something" with scenarios {
  play(() => {
    (band, ed) = (Band(), player("Ed"))
    fixed = [sample(20), production(band.bo.id, 10)]
    id = half_rated_song(band, fixed: fixed)
    wait_until(:fri, 9)
    band.amend(id, title: " Tin Roof ", writers: band.ids().reversed(), fixed: fixed.reversed())
    expect_times(band, id, "thu 15:00", times: half_rated)

    band.amend(id, fixed: [sample(20, ipi: ""), fixed[1]])
    expect_times(band, id, "fri 09:00", times: half_rated)

    wait_until(:sat, 9)
    band.amend(id, writers: band.ids()[..3] + [ed.id], fixed: fixed)
    expect_times(band, id, "sat 09:00")
  })
}

test "ratings that are sent again move no time, which would show that they had changed"
    with scenarios {
  play(() => {
    band = Band()
    id = half_rated_song(band)
    wait_until(:fri, 9)
    band.ann.rate(id, [3, 2, 1])
    expect band.ann.points(id) == [3, 2, 1]
    expect_times(band, id, "thu 15:00", times: half_rated)
  })
}

test "each stage and each round has its own times" with scenarios {
  play(() => {
    band = Band()
    wait_until(:mon, 9)
    id = band.list_song()
    for i in 0..3 { band.players()[i].rate(id, uneven_ratings[i]) }
    wait_until(:mon, 12)
    band.di.rate(id, uneven_ratings[3])
    expect_times(band, id, "mon 12:00")

    wait_until(:tue, 9)
    band.ann.accept(id, 1)
    expect_times(band, id, "tue 09:00", times: ["tue 09:00", "", "", ""])

    // Neither a second acceptance nor an edit that changes nothing counts.
    wait_until(:tue, 15)
    band.ann.accept(id, 1)
    band.amend(id)
    expect_times(band, id, "tue 09:00", times: ["tue 09:00", "", "", ""])

    wait_until(:wed, 9)
    band.bo.call_another_round(id, 1)
    expect_times(band, id, "wed 09:00")

    wait_until(:thu, 9)
    band.cy.rate(id, [1, 2, 3])
    expect_times(band, id, "thu 09:00", times: ["", "", "thu 09:00", ""])
  })
}

test "a final song's last activity is its last acceptance" with scenarios {
  play(() => {
    band = Band()
    id = band.rated_song()
    for i, member in band.players() {
      wait_until(:tue, 13 + i)
      member.accept(id, 1)
    }

    wait_until(:fri, 9)
    expect band.ann.client.get("/songs/{id}/split-sheet.csv").status() == 200
    expect band.admin.post_call(band.amending(id, title: "Slate Roof")).status() == 403
    expect_times(band, id, "tue 16:00", times: ["tue 13:00", "tue 14:00", "tue 15:00", "tue 16:00"])
  })
}

test "withdrawing and reinstating are each the last activity, of that song alone" with scenarios {
  play(() => {
    band = Band()
    wait_until(:mon, 9)
    (id, other) = (band.list_song(), band.list_song("Neon"))
    band.ann.rate(id, [1, 2, 3])
    wait_until(:wed, 10)
    band.admin.send(Server.manage.withdraw(band.position(id)))
    expect_times(band, id, "wed 10:00")

    wait_until(:fri, 10)
    band.admin.send(Server.manage.reinstate(band.position(id)))
    expect_times(band, id, "fri 10:00")
    expect_times(band, other, "mon 09:00")
  })
}

test "writers who rate during an edit each get their own time" with scenarios {
  play(() => {
    band = Band()
    id = band.list_song()
    wait_until(:tue, 10)
    players = band.players()
    sendings = players[..3].map(member => member.rating(id, [1, 2, 3]))
    retitling = band.amending(id, title: "Slate Roof")
    statuses = tasks.map_index(4, i => {
      wait(1m * (i % 2))
      if i == 3 { return band.admin.post_call(retitling).status() }
      players[i].client.post_call(sendings[i]).status()
    })

    expect statuses == [200, 200, 200, 200]
    expect_times(band, id, "tue 10:01", times: ["tue 10:00", "tue 10:01", "tue 10:00", ""])
  })
}
