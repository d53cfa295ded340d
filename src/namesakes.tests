import tasks
import server/scenarios
import ./band { Band, listing, player, renaming, sample }
import ./main { play }
import ./manage

test "a writer can't take a cowriter's name, but can take anyone else's" with scenarios {
  play(() => {
    (band, _) = (Band(), player("Ed"))
    _ = band.list_song()
    expect band.di.rename("Di", "Ann") fails e
      and e.message == "Two writers of one song can't both be called Ann."
    band.di.rename("Di", "DI")
    band.di.rename("DI", "Ed")
  })
}

test "an administrator can't give a song two writers of one name" with scenarios {
  play(() => {
    (band, ed) = (Band(), player("Ed"))
    ed.rename("Ed", "Ann")
    (id, writers) = (band.list_song(), band.ids())

    replies = [
      band.admin.post_call(Server.manage.add(listing("Other", writers + [ed.id]))),
      band.admin.post_call(band.amending(id, writers: writers + [ed.id])),
    ]
    for reply in replies {
      expect reply.status() == 400 and reply.contains("can't both be called Ann.")
    }

    // One Ann can take the other's place.
    band.amend(id, writers: writers[1..] + [ed.id])
  })
}

test "of two cowriters who choose one name at the same moment, just one gets it" with scenarios {
  play(() => {
    band = Band()
    _ = band.list_song()
    race = [(band.ann.client, "Ann"), (band.bo.client, "Bo")]
    statuses = simulate(only: [], () => tasks.map_index(2, i => {
      race[i].0.post_call(renaming(race[i].1, "Max")).status()
    }))

    expect statuses.sorted() == [200, 400]
  })
}

test "an outsider can't have the name of a writer or of another outsider" with scenarios {
  play(() => {
    band = Band()
    id = band.list_song()
    band.expect_refusal(
      id,
      [sample(5, name: " ann ")],
      "A writer and an outsider of one song can't both be called Ann.",
    )
    band.expect_refusal(
      id,
      [sample(5), sample(5, name: "harbor  music")],
      "Two outsiders of one song can't both be called Harbor Music.",
    )
  })
}

test "nobody gets to be a song's writer under the name of one of its outsiders" with scenarios {
  play(() => {
    (band, ed) = (Band(), player("Ed"))
    id = band.list_song(fixed: [sample(20)])
    ed.rename("Ed", "Harbor Music")

    replies = [
      band.ann.client.post_call(renaming("Ann", "Harbor Music")),
      band.admin.post_call(band.amending(id, writers: band.ids() + [ed.id])),
    ]
    for reply in replies {
      expect reply.status() == 400 and reply.contains("can't both be called Harbor Music.")
    }

    expect band.progress(id).writers.map(it => copy it.name) == ["Ann", "Bo", "Cy", "Di"]

    // The name is free once the share has gone.
    band.amend(id, fixed: [])
    band.ann.rename("Ann", "Harbor Music")
  })
}
