import calls { Edit }
import server/access_test { Customer }
import server/request_search
import server/scenarios { TestClient, anonymous, wait }
import server/two_worlds
import ./account
import ./band {
  Band, accepting, calling, id_of, invite_only, listing, player, production, renaming, sample,
  signed_in, uneven_ratings,
}
import ./credits { Credit }
import ./main { play }
import ./people
import ./manage
import ./progress
import ./catalog
import ./ratings
import ./versions

// This fails if a user can see or change what's another's, or use what's only for staff. It finds
// each export by itself. What's meant for everyone is listed as `:shared`.
test "each route keeps users apart" with scenarios {
  set_time_limit(5m)
  access_test.run(play, set_up_users, [
    :shared("/_calls/account/join"),
    :shared("/_calls/reset/*"),
  ])
}

test "no request breaks a rule or gets a 500" (seed: request_search.Seed) with scenarios {
  set_time_limit(5m)
  request_search.run(play, seed, set_up_users)
}

// The first test lets a `:shared` route send anything. This one plays a scene twice, changing only
// a secret, and fails if any route then sends an outsider something different.
test "only an administrator can tell what a writer's email address is" with scenarios {
  set_time_limit(5m)
  two_worlds.run(play, worlds => {
    band = Band()
    (admin, bo) = (band.admin, band.bo.client)
    id = band.list_song()
    _ = worlds.secretly_either(
      owner: admin,
      outsiders: [bo, anonymous()],
      () => admin.post_call(Server.people.invite("Eve", "eve@example.com", :writer)),
      () => admin.post_call(Server.people.invite("Eve", "amy@example.com", :writer)),
    )
    go_on_working(band, id)
  })
}

test "neither a cowriter nor an administrator can tell what Ann's ratings are" with scenarios {
  set_time_limit(5m)
  two_worlds.run(play, worlds => {
    band = Band()
    id = band.list_song()
    _ = worlds.secretly_either(
      owner: band.ann.client,
      outsiders: [band.bo.client, band.admin, anonymous()],
      () => band.ann.client.post_call(band.ann.rating(id, [90, 5, 5])),
      () => band.ann.client.post_call(band.ann.rating(id, [0, 60, 70])),
    )
    go_on_working(band, id)
  })
}

test "nobody can tell apart two ratings that give the same sheet, at any stage" with scenarios {
  set_time_limit(5m)
  two_worlds.run(play, worlds => {
    band = Band()
    id = band.list_song()
    outsiders: List<TestClient> = [band.bo.client, band.admin, anonymous()]
    _ = worlds.secretly_either(
      owner: band.ann.client,
      outsiders: outsiders,
      () => band.ann.client.post_call(band.ann.rating(id, [1, 2, 3])),
      () => band.ann.client.post_call(band.ann.rating(id, [10, 20, 30])),
    )

    for i in 1..4 { band.players()[i].rate(id, uneven_ratings[i]) }
    look_at(id, outsiders)
    band.bo.call_another_round(id, 1)
    look_at(id, outsiders)

    // Each writer sends their form as it starts, so Ann's secret goes into the second sheet too.
    for member in band.players() { member.rate(id, []) }
    look_at(id, outsiders)
    for member in band.players() { member.accept(id, 2) }
    look_at(id, outsiders)
    go_on_working(band, band.list_song("Next"))
  })
}

test "nobody can tell whether Ann changed her ratings in a later round" with scenarios {
  set_time_limit(5m)
  two_worlds.run(play, worlds => {
    (band, ed) = (Band(), player("Ed"))
    id = band.rated_song()
    band.bo.call_another_round(id, 1)
    outsiders: List<TestClient> = [band.bo.client, band.admin, ed.client]
    _ = worlds.secretly_either(
      owner: band.ann.client,
      outsiders: outsiders,
      () => band.ann.client.post_call(band.ann.rating(id, uneven_ratings[0])),
      () => band.ann.client.post_call(band.ann.rating(id, [0, 60, 70])),
    )
    look_at(id, outsiders)

    // Her round is cut short, and a newcomer gets to see the song's history.
    recast = Band { ..band, di: ed }
    recast.amend(id, writers: recast.ids())
    look_at(id, outsiders)
    go_on_working(recast, id)
  })
}

test "nobody can tell how often Ann sent her ratings" with scenarios {
  set_time_limit(5m)
  two_worlds.run(play, worlds => {
    band = Band()
    id = band.list_song()
    outsiders: List<TestClient> = [band.bo.client, band.admin, anonymous()]
    _ = worlds.secretly_either(
      owner: band.ann.client,
      outsiders: outsiders,
      () => band.ann.client.post_call(band.ann.rating(id, [1, 2, 3])),
      () => {
        for _ in 0..2 { band.ann.rate(id, [7, 8, 9]) }
        band.ann.client.post_call(band.ann.rating(id, [1, 2, 3]))
      },
    )

    look_at(id, outsiders)
    for i in 1..4 { band.players()[i].rate(id, uneven_ratings[i]) }
    look_at(id, outsiders)
    band.bo.call_another_round(id, 1)
    go_on_working(band, id)
  })
}

test "no time shows whether Ann came back and changed her ratings" with scenarios {
  set_time_limit(5m)
  two_worlds.run(play, worlds => {
    band = Band()
    id = band.list_song()
    band.ann.rate(id, [1, 2, 3])
    _ = band.list_song("Next")
    wait(5m)
    outsiders: List<TestClient> = [band.bo.client, band.admin]
    _ = worlds.secretly_either(
      owner: band.ann.client,
      outsiders: outsiders,
      () => band.ann.client.post_call(band.ann.rating(id, [7, 8, 9])),
      () => band.ann.client.post_call(Server.ratings.mine(id)),
    )

    look_at(id, outsiders)
    go_on_working(band, id)
  })
}

test "a stranger can't tell that a song exists, even if they write with its writers"
    with scenarios {
  set_time_limit(5m)
  two_worlds.run(play, worlds => {
    band = Band()
    side_project = Band { ..band, bo: player("Mal") }
    outsiders: List<TestClient> = [side_project.bo.client, anonymous()]
    listed = worlds.secretly(owner: band.ann.client, outsiders: outsiders, () => {
      add_songs_at_every_stage(band, "Ann")
      band.admin.send(Server.manage.withdraw(band.position(band.rated_song("Hush"))))
      band.ann.client.post_call(Server.catalog.list())
    })

    for i in 0..5 {
      id = listed.text_at("{i}.id")
      look_at(id, outsiders)
      try_to_take_part(id, side_project.bo.client)
    }

    go_on_working(side_project, side_project.list_song())
  })
}

test "a writer who was taken off a song can't tell what became of it" with scenarios {
  set_time_limit(5m)
  two_worlds.run(play, worlds => {
    band = Band()
    id = band.rated_song()
    band.bo.accept(id, 1)
    recast = Band { ..band, bo: player("Ed") }
    recast.amend(id, writers: recast.ids())
    _ = worlds.secretly(owner: band.ann.client, outsiders: [band.bo.client], () => {
      recast.amend(id, title: "Slate Roof")
      recast.rate_all(id, uneven_ratings)
      for member in recast.players()[1..] { member.accept(id, 2) }
      band.ann.client.post_call(accepting(id, 2))
    })

    look_at(id, [band.bo.client])
    try_to_take_part(id, band.bo.client)
    go_on_working(band, band.list_song("Next"))
  })
}

// `two_worlds` only reads when the scene is over, and this reads at the stages in between.
fn look_at(id: Str, clients: [TestClient]) {
  for client in clients {
    _ = client.post_call(Server.catalog.list())
    _ = client.post_call(Server.progress.of_song(id))
    _ = client.post_call(Server.manage.edit_form(id))
    _ = client.post_call(Server.ratings.mine(id))
    for round in 1..=2 { _ = client.post_call(Server.versions.one(id, round)) }
    _ = client.get("/songs/{id}/split-sheet.csv")
  }
}

fn try_to_take_part(id: Str, client: TestClient) {
  for round in 1..=2 {
    _ = client.post_call(Server.ratings.send(id, round, 0, Edit.of([], [])))
    _ = client.post_call(accepting(id, round))
    _ = client.post_call(calling(id, round))
  }
}

// Makes the calls whose arguments `two_worlds` can't guess, so that their replies are compared too.
fn go_on_working(band: Band, id: Str) {
  band.bo.rate(id, [1, 2, 3])
  another = band.rated_song("Another")
  band.bo.accept(another, 1)
  band.bo.call_another_round(another, 1)
  _ = band.bo.client.post_call(Server.manage.add(listing("Mine", band.ids())))
  latecomer = invite_only(band.admin, "Flo")
  for client in [band.bo.client, band.admin] {
    _ = client.post_call(Server.people.invite_again(latecomer))
    _ = client.send(renaming(client.send(Server.account.my_name()), "Max"))
    _ = client.post_call(band.amending(id, title: "Renamed"))
    _ = client.post_call(Server.manage.withdraw(band.position(another)))
    _ = client.post_call(Server.manage.reinstate(band.position(another)))
  }
}

// This is called for each of two users, on one server. If the test can't make an export work, it
// prints a line to add here, and a release waits for that.
fn set_up_users(name: Str) -> Customer {
  (band, signed_out, admin) = (Band("-{name}"), player("old-{name}").client, signed_in("admin"))
  expect signed_out.post("/_calls/sign_out", "").status() == 204
  leaver = player("left-{name}", :admin)
  credit = Credit { ipi: "514782390", publisher: "{name} Music" }
  _ = band.ann.client.send(Server.credits.update(Edit.of(Credit {}, credit)))
  add_songs_at_every_stage(band, name)
  invite_by_mistake(admin, "typo-{name}")
  admin.send(Server.people.invite_again(invite_only(admin, "slow-{name}")))
  Customer {
    people: [copy band.ann.client, copy band.bo.client],
    staff: [copy admin],  // They may see every user's data.
    staff_only: ["/_calls/people/*", "/_calls/manage/*"],
    refused: [(signed_out, "/_calls/account/my_name")],
    leavers: [(leaver.client, admin.new_call(Server.people.set_disabled(leaver.id, true)))],
  }
}

fn add_songs_at_every_stage(band: Band, name: Str) {
  id = band.list_song("Sketch of {name}")
  band.amend(id, title: "Song of {name}")
  band.amend(id, fixed: [sample(5, name: "Sampled by {name}")])
  band.admin.send(Server.manage.withdraw(band.position(id)))
  band.admin.send(Server.manage.reinstate(band.position(id)))
  band.ann.rate(id, [1, 2, 3])
  band.ann.accept(band.rated_song("Ballad of {name}"), 1)
  band.ann.call_another_round(band.rated_song("Hymn of {name}"), 1)
  fixed = [sample(20, name: "Label of {name}"), production(band.bo.id, 10)]
  _ = band.final_song("Anthem of {name}", fixed: fixed)
}

fn invite_by_mistake(admin: TestClient, name: Str) {
  admin.send(Server.people.invite(name, "{name}@example.com", :admin))
  admin.send(Server.people.set_role(id_of(admin, name), :writer))
  admin.send(Server.people.withdraw(id_of(admin, name)))
}
