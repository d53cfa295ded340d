import server/scenarios { anonymous }
import ./account { joined }
import ./band { Band }
import ./main { play }

with scenarios

test "a writer's ratings are saved, and they can change them" {
  play(() => {
    band = Band()
    id = band.list_song()
    expect band.ann.points(id) == [50, 50, 50]
    band.ann.rate(id, [10, 0, 100])
    band.ann.rate(id, [10, 20, 100])
    expect band.ann.points(id) == [10, 20, 100] and band.bo.points(id) == [50, 50, 50]
  })
}

test "ratings have to cover each cowriter once, leave out the rater, and give something" {
  play(() => {
    band = Band()
    id = band.list_song()
    [ann, bo, cy, di] = band.ids() else never
    lineups: List<List<Text>> = [[ann, bo, cy, di], [ann, bo, cy], [bo, cy], [bo, cy, di, di], []]
    for rated in lineups {
      given = rated.map(writer => Rating { writer, points: 9 })
      sending = Server.ratings.send(id, 1, Edit.of(band.ann.ratings(id), given))
      expect band.ann.client.send(sending) fails e
        and e.message == "Rate each of your cowriters once, and not yourself."
    }

    expect band.ann.rate(id, [0, 0, 0]) fails e
      and e.message == "Give at least one cowriter more than 0."
  })
}

test "only a song's writers can rate, and only in the round that's open" {
  play(() => {
    band = Band()
    id = band.list_song()
    sending = band.ann.rating(id, [1, 2, 3])
    expect band.admin.send(sending) fails e and e.message == "Only this song's writers can do that."
    expect joined("mal").send(sending) fails e and e.kind is :not_found
    expect anonymous().send(sending) fails e and e.kind is :signed_out

    given = band.ann.ratings(id)
    expect band.ann.client.send(Server.ratings.send(id, 2, Edit.of(given, given))) fails e
      and e.message == "That round has closed, so these ratings weren't saved."
  })
}

test "ratings that arrive late don't replace newer ones" {
  play(() => {
    band = Band()
    id = band.list_song()
    delayed = band.ann.rating(id, [1, 2, 3])
    band.ann.rate(id, [7, 8, 9])
    expect band.ann.client.send(delayed) fails e and e.code == "changed_elsewhere"
    expect band.ann.points(id) == [7, 8, 9]
  })
}
