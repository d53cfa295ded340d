import calls { Edit }
import tasks
import test_tabs { css }
import server/scenarios { becomes_true, wait }
import ./account
import ./band { Band, uneven_ratings }
import ./main { play }
import ./manage { Listing }

with scenarios

test "the last writer's ratings draw up the sheet, and close the round" {
  play(() => {
    band = Band()
    id = band.list_song()
    for i, player in band.players() {
      expect band.shares(id, 1) fails e and e.kind is :not_found
      player.rate(id, uneven_ratings[i])
    }

    expect band.shares(id, 1) == [4500, 3000, 1500, 1000]
    expect band.progress(id).stage is :reviewing
    expect band.ann.rate(id, [1, 1, 1]) fails e
      and e.message == "That round has closed, so these ratings weren't saved."
  })
}

test "whatever Cy gives the others, Cy's share is the same" {
  play(() => {
    band = Band()
    id = band.list_song()
    band.rate_all(id, [[50, 30, 20], [3, 1, 1], [0, 0, 1], [70, 20, 10]])
    expect band.shares(id, 1) == [3250, 1750, 1500, 3500]
  })
}

test "four writers who rate at the same moment get one sheet" {
  play(() => {
    band = Band()
    id = band.list_song()
    players = band.players()
    sendings = List.filled_by(4, i => players[i].rating(id, uneven_ratings[i]))
    simulate(only: [], () => {
      replies = tasks.map_index(4, i => players[i].client.post_call(sendings[i]))
      expect replies.all(reply => reply.status() == 200)
    })

    expect band.shares(id, 1) == [4500, 3000, 1500, 1000]
  })
}

test "the last ratings and their sheet are saved once, even if the server crashes" {
  play(() => {
    band = Band()
    id = band.list_song()
    for i, player in band.players()[..3] { player.rate(id, uneven_ratings[i]) }
    (di, sending) =
      (band.di.client.with_header("idempotency-key", "k"), band.di.rating(id, uneven_ratings[3]))
    _ = simulate(() => di.post_call(sending))
    _ = di.send(sending)
    expect band.shares(id, 1) == [4500, 3000, 1500, 1000]
  })
}

// ## Through the page

test "the last to rate is shown the sheet, as figures and as a picture" with test_tabs {
  play(() => {
    band = Band()
    id = band.list_song()
    for i, player in band.players()[..3] { player.rate(id, uneven_ratings[i]) }
    tab = band.di.client.open_tab("/songs/{id}")
    for (name, points) in [("Ann", "70"), ("Bo", "20"), ("Cy", "10")] {
      tab.type("Rate {name}", points)
    }

    tab.click("Send my ratings")

    expect tab.texts(css(".shares .swatched")) == ["Ann", "Bo", "Cy", "Di"]
    expect tab.texts(css(".share")) == ["45.00%", "30.00%", "15.00%", "10.00%"]
    expect tab.texts(css(".total strong")) == ["100.00%"]
    expect tab.texts(css(".record text")) == ["10.00%", "your share"]

    // The rim is 96 from the middle, and these points are 0%, 45%, 75%, 90% and 100% round it.
    rim = ["0.0 -96.0", "29.7 91.3", "-96.0 0.0", "-56.4 -77.7", "0.0 -96.0"]
    for i in 0..4 {
      expect tab.attribute(css(".wedge:nth-of-type({i + 1})"), "d")
        == "M 0 0 L {rim[i]} A 96 96 0 0 1 {rim[i + 1]} Z"
    }
  })
}

test "each version says whether it counts, and who accepted that one" with test_tabs {
  play(() => {
    band = Band()
    id = band.rated_song()
    band.bo.accept(id, 1)
    band.di.call_another_round(id, 1)
    wait(48h)
    band.rate_all(id, List.filled(4, [1, 1, 1]))
    band.cy.accept(id, 2)

    tab = band.ann.client.open_tab("/songs/{id}")
    tab.click("See version 1")
    expect tab.has_text(css(".document .alert"), "Void.")
    expect tab.texts(css(".share")) == ["45.00%", "30.00%", "15.00%", "10.00%"]
    expect tab.texts(css(".accepted")) == ["No", "Mar 1, 2027", "No", "No"]

    tab.click("Back to the song")
    tab.click("Full sheet")
    expect tab.has_text(css(".document .alert"), "Not final.")
      and not tab.is_visible("Download CSV")
    expect tab.texts(css(".accepted")) == ["No", "No", "Mar 3, 2027", "No"]

    for player in band.players() { player.accept(id, 2) }
    expect becomes_true(10s, () => tab.is_visible("Download CSV"))
    tab.visit("/songs/{id}/sheets/1")
    expect tab.has_text(css(".document .alert"), "Void.")
  })
}

test "every share stays in view, however long the texts beside it are" with test_tabs {
  set_time_limit(2m)
  play(() => {
    (band, long) = (Band(), each("WWWWW", "WWW W").repeat(20))
    _ = band.ann.client.send(Server.account.rename(Edit.of("Ann", long)))
    credit = Credit { society: long, ipi: "00514782390", publisher: long }
    _ = band.ann.client.send(Server.credits.update(Edit.of(Credit {}, credit)))
    details = Details { title: long.repeat(2), artist: long.repeat(2) }
    id = band.admin.send(Server.manage.add(Listing { details, writers: band.ids() }))
    band.rate_all(id, uneven_ratings)
    band.ann.call_another_round(id, 1)
    band.rate_all(id, List.filled(4, [1, 1, 1]))
    band.bo.accept(id, 2)

    tab = band.bo.client.open_tab("/")
    screens: List<(Text, Int)> = [("/", 1), ("/songs/{id}", 4), ("/songs/{id}/sheets/2", 4)]
    for (address, share_count) in screens {
      tab.visit(address)
      for (width, is_printing) in [(390, false), (820, false), (1280, false), (720, true)] {
        tab.resize(width, 1000)
        tab.set_printing(is_printing)
        shares = tab.bounding_boxes(css(".share"))
        expect shares.size == share_count and shares.all(box => box.x + box.width <= F64(width))
        expect not tab.overflows_horizontally(css("html, div:has(> table)"))
      }
    }
  })
}
