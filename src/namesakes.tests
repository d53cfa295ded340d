import calls { Edit }
import tasks
import server/scenarios
import ./account
import ./band { Band, listing, player }
import ./main { play }
import ./manage
import ./people { invite_only }

test "a writer can't take a cowriter's name, but can take anyone else's" with scenarios {
  play(() => {
    (band, _) = (Band(), player("Ed"))
    _ = band.list_song()
    expect band.di.client.send(Server.account.rename(Edit.of("Di", "Ann"))) fails e
      and e.message == "Two writers of one song can't both be called Ann."
    expect band.di.client.send(Server.account.rename(Edit.of("Di", "DI"))) == "DI"
    expect band.di.client.send(Server.account.rename(Edit.of("DI", "Ed"))) == "Ed"
  })
}

test "an administrator can't give a song two writers of one name" with scenarios {
  play(() => {
    (band, ed) = (Band(), player("Ed"))
    _ = ed.client.send(Server.account.rename(Edit.of("Ed", "Ann")))
    writers = band.ids() + [invite_only(band.admin, "Flo")]
    id = band.admin.send(Server.manage.add(listing("Tin Roof", writers)))

    replies = [
      band.admin.post_call(Server.manage.add(listing("Other", writers + [ed.id]))),
      band.admin.post_call(band.amending(id, "Tin Roof", writers + [ed.id])),
      band.admin.post_call(Server.people.invite("Ann", "flo@example.com", :writer)),
    ]
    for reply in replies {
      expect reply.status() == 400 and reply.contains("can't both be called Ann.")
    }

    // One Ann can take the other's place.
    band.amend(id, "Tin Roof", writers[1..] + [ed.id])
  })
}

test "of two cowriters who choose one name at the same moment, just one gets it" with scenarios {
  play(() => {
    band = Band()
    _ = band.list_song()
    race = [(band.ann.client, "Ann"), (band.bo.client, "Bo")]
    statuses = simulate(only: [], () => tasks.map_index(2, i => {
      race[i].0.post_call(Server.account.rename(Edit.of(race[i].1, "Max"))).status()
    }))

    expect statuses.sorted() == [200, 400]
  })
}
