import calls { Edit }
import tasks
import test_tabs { css }
import server/scenarios { becomes_true, kill, start, wait }
import ./band { Band, player, production, sample, uneven_ratings }
import ./fixed_share { FixedShare, Outsider }
import ./listings { Listing, FixedShareRow }
import ./main { play }
import ./manage

with scenarios

test "the last writer's ratings draw up the sheet, and close the round" {
  play(() => {
    band = Band()
    id = band.list_song()
    for i, member in band.players() {
      expect band.shares(id, 1) fails e and e.kind is :not_found
      member.rate(id, uneven_ratings[i])
    }

    expect band.shares(id, 1) == [4500, 3000, 1500, 1000]
    expect band.progress(id).stage is :reviewing
    expect band.ann.rate(id, [1, 1, 1]) fails e
      and e.message == "That round has closed, so these ratings weren't saved."
  })
}

test "whatever Cy gives the others, Cy's share is the same" {
  play(() => {
    band = Band()
    id = band.list_song()
    band.rate_all(id, [[50, 30, 20], [3, 1, 1], [0, 0, 1], [70, 20, 10]])
    expect band.shares(id, 1) == [3250, 1750, 1500, 3500]
  })
}

test "four writers who rate at the same moment get one sheet" {
  play(() => {
    band = Band()
    id = band.list_song()
    players = band.players()
    sendings = List.filled_by(4, i => players[i].rating(id, uneven_ratings[i]))
    simulate(only: [], () => {
      replies = tasks.map_index(4, i => players[i].client.post_call(sendings[i]))
      expect replies.all(reply => reply.status() == 200)
    })

    expect band.shares(id, 1) == [4500, 3000, 1500, 1000]
  })
}

test "the last ratings and their sheet are saved once, even if the server crashes" {
  play(() => {
    band = Band()
    id = band.list_song()
    for i, member in band.players()[..3] { member.rate(id, uneven_ratings[i]) }
    (di, sending) =
      (band.di.client.with_header("idempotency-key", "k"), band.di.rating(id, uneven_ratings[3]))
    _ = simulate(() => di.post_call(sending))
    _ = di.send(sending)
    expect band.shares(id, 1) == [4500, 3000, 1500, 1000]
  })
}

test "a sheet is rounded once, and an outsider gets no spare hundredth" {
  play(() => {
    band = Band()
    id = band.list_song(fixed: [sample(12.5)])
    band.rate_all(id, [[100, 0, 0], [50, 50, 50], [50, 50, 50], [50, 50, 50]])
    expect band.shares(id, 1) == [2188, 3646, 1458, 1458, 1250]

    other = band.list_song(fixed: [sample(99.99)])
    band.rate_all(other, List.filled(4, [50, 50, 50]))
    expect band.shares(other, 1) == [1, 0, 0, 0, 9999]
  })
}

test "outsiders are listed as they were entered, and matched between versions by name" {
  play(() => {
    band = Band()
    id = band.rated_song(fixed: [sample(5, name: "Quay"), sample(20), sample(1, name: "Pier")])
    band.amend(id, fixed: [sample(1, name: "Wharf"), sample(21, ipi: ""), sample(4, name: "QUAY")])
    band.rate_all(id, uneven_ratings)
    [first, second] =
      [1, 2].map(round => band.admin.send(Server.versions.one(id, round))) else never
    expect first.lines[4..].map(line => "{line.name} {line.credit.ipi}")
      == ["Quay 00123456789", "Harbor Music 00123456789", "Pier 00123456789"]
    expect second.lines[4..].map(line => copy line.name) == ["Wharf", "Harbor Music", "QUAY"]
    expect second.lines[4..].map(line => line.change) == [none, some(100), some(-100)]
    expect second.lines[5].credit.ipi == ""
  })
}

// ## Through the page

test "the last to rate is shown the sheet, as figures and as a picture" with test_tabs {
  play(() => {
    band = Band()
    id = band.list_song()
    for i, member in band.players()[..3] { member.rate(id, uneven_ratings[i]) }
    tab = band.di.client.open_tab("/songs/{id}")
    for (name, points) in [("Ann", "70"), ("Bo", "20"), ("Cy", "10")] {
      tab.type("Rate {name}", points)
    }

    tab.click("Send my ratings")

    expect tab.texts(css(".shares .swatched")) == ["Ann", "Bo", "Cy", "Di"]
    expect tab.texts(css(".share")) == ["45.00%", "30.00%", "15.00%", "10.00%"]
    expect tab.texts(css(".total strong")) == ["100.00%"]
    expect tab.texts(css(".record text")) == ["10.00%", "your share"]

    // The rim is 96 from the middle, and these points are 0%, 45%, 75%, 90% and 100% round it.
    rim = ["0.0 -96.0", "29.7 91.3", "-96.0 0.0", "-56.4 -77.7", "0.0 -96.0"]
    for i in 0..4 {
      expect tab.attribute(css(".wedge:nth-of-type({i + 1})"), "d")
        == "M 0 0 L {rim[i]} A 96 96 0 0 1 {rim[i + 1]} Z"
    }
  })
}

test "each version says whether it counts, and who accepted that one" with test_tabs {
  play(() => {
    band = Band()
    id = band.rated_song()
    band.bo.accept(id, 1)
    band.di.call_another_round(id, 1)
    wait(48h)
    band.rate_all(id, List.filled(4, [1, 1, 1]))
    band.cy.accept(id, 2)

    tab = band.ann.client.open_tab("/songs/{id}")
    tab.click("See version 1")
    expect tab.has_text(css(".document .alert"), "Void.")
    expect tab.texts(css(".share")) == ["45.00%", "30.00%", "15.00%", "10.00%"]
    expect tab.texts(css(".accepted")) == ["No", "Mar 1, 2027", "No", "No"]

    tab.click("Back to the song")
    tab.click("Full sheet")
    expect tab.has_text(css(".document .alert"), "Not final.")
      and not tab.is_visible("Download CSV")
    expect tab.texts(css(".accepted")) == ["No", "No", "Mar 3, 2027", "No"]

    for member in band.players() { member.accept(id, 2) }
    expect becomes_true(10s, () => tab.is_visible("Download CSV"))
    tab.visit("/songs/{id}/sheets/1")
    expect tab.has_text(css(".document .alert"), "Void.")
  })
}

test "each holder has one line with their whole share, even on a phone" with test_tabs {
  play(() => {
    band = Band()
    id = band.rated_song(fixed: [sample(15), production(band.bo.id, 10)])
    tab = band.bo.client.open_tab("/")
    tab.resize(390, 800)
    expect tab.texts(css(".next-step")) == ["Review your 32.50% share"]
    for address in ["/songs/{id}/sheets/1", "/songs/{id}"] {
      tab.visit(address)
      expect tab.texts(css(".share")) == ["33.75%", "32.50%", "11.25%", "7.50%", "15.00%"]
      expect tab.texts(css(".total strong")) == ["100.00%"]
      expect tab.texts(css("tr:is(:nth-child(2), :nth-child(5)) .fixed-note")) == [
        "Includes a fixed share of 10.00%: Production",
        "Outsider, with a fixed share of 15.00%: Sample",
      ]
      boxes = tab.bounding_boxes(css(".share, .fixed-note"))
      expect boxes.size == 7 and boxes.all(box => box.x >= 0.0 and box.x + box.width <= 390.0)
      expect not tab.overflows_horizontally(css("html, div:has(> table), .fixed-note"))
    }

    expect tab.texts(css(".record text")) == ["32.50%", "your share"]
    expect tab.count(css(".wedge")) == 5
    expect band.admin.open_tab("/songs/{id}").texts(css(".record text")) == ["4", "writers"]
    tab.click("Accept this split")
    expect tab.is_visible("Accept version 1, with 32.50% for you?")

    band.bo.call_another_round(id, 1)
    band.rate_all(id, [uneven_ratings[0], [0, 0, 100], uneven_ratings[2], uneven_ratings[3]])
    expect band.shares(id, 2) == [2250, 3250, 750, 2250, 1500]
  })
}

test "a printed sheet explains its fixed shares, and awaits nothing from an outsider"
    with test_tabs {
  play(() => {
    band = Band()
    id = band.rated_song(fixed: [sample(20)])
    band.bo.accept(id, 1)
    tab = band.ann.client.open_tab("/songs/{id}/sheets/1")
    tab.set_printing(true)
    expect tab.texts(css(".accepted")) == ["No", "Mar 1, 2027", "No", "No", "Not needed"]
    expect tab.has_text(css("tbody tr:last-child"), "00123456789")
    expect tab.has_text(css(".document"), "Fixed shares were promised before anyone rated")
    expect tab.has_text(css(".document"), "The rest of the song was cut into 4 equal portions")

    tab.visit("/songs/{band.rated_song()}/sheets/1")
    expect tab.has_text(css(".document"), "The song was cut into 4 equal portions")
  })
}

test "a new percentage voids a sheet, which keeps the old one across a restart" with test_tabs {
  play(() => {
    band = Band()
    id = band.rated_song(fixed: [sample(20)])
    for member in band.players()[..3] { member.accept(id, 1) }
    band.amend(id, fixed: [sample(25)])
    expect band.di.accept(id, 1) fails e and e.message.contains("no longer under review")
    kill()
    start([])

    tab = band.di.client.open_tab("/songs/{id}/sheets/1")
    expect tab.has_text(css(".document .alert"), "Void.")
    expect tab.texts(css(".share")) == ["36.00%", "24.00%", "12.00%", "8.00%", "20.00%"]
    expect tab.texts(css(".fixed-note")) == ["Outsider, with a fixed share of 20.00%: Sample"]

    band.rate_all(id, uneven_ratings)
    tab.visit("/songs/{id}")
    expect tab.texts(css(".history li:first-child p"))
      == ["Admin changed Harbor Music's fixed share from 20.00% to 25.00%."]
    expect tab.texts(css(".share")) == ["33.75%", "22.50%", "11.25%", "7.50%", "25.00%"]
    expect tab.texts(css(".change")) == ["−2.25%", "−1.50%", "−0.75%", "−0.50%", "+5.00%"]
    expect band.progress(id).round == 2 and band.done(id).is_empty()
  })
}

test "a writer isn't taken for the outsider whose name and fixed share he gets" with test_tabs {
  play(() => {
    (band, ed) = (Band(), player("Ed"))
    id = band.list_song(fixed: [sample(10, name: "Ed")])
    for member in band.players() { member.rate(id, []) }
    expect band.shares(id, 1) == [2250, 2250, 2250, 2250, 1000]

    writers = band.ids() + [ed.id]
    band.amend(id, writers: writers, fixed: [production(ed.id, 10)])
    for member in band.players() + [ed] { member.rate(id, []) }
    tab = ed.client.open_tab("/songs/{id}")
    expect tab.texts(css(".history li:first-child p")) == [
      "Admin added Ed.",
      "Admin removed Ed's fixed share of 10.00%.",
      "Admin gave Ed a fixed share of 10.00%.",
    ]
    expect tab.is_visible("Split sheet, version 2")
    expect tab.texts(css(".share")) == ["18.00%", "18.00%", "18.00%", "18.00%", "28.00%"]
    expect tab.texts(css(".change")) == ["−4.50%", "−4.50%", "−4.50%", "−4.50%", "New"]
  })
}

test "a writer who gets the whole song gets the whole record" with test_tabs {
  play(() => {
    band = Band()
    id = band.rated_song(fixed: [production(band.ann.id, 99.99)])
    tab = band.ann.client.open_tab("/songs/{id}")
    expect tab.texts(css(".share")) == ["100.00%", "0.00%", "0.00%", "0.00%"]
    (wedge, record) = (tab.bounding_boxes(css(".wedge"))[0], tab.bounding_boxes(css(".vinyl"))[0])
    expect wedge.width > 0.9 * record.width and wedge.height > 0.9 * record.height
  })
}

test "every share stays in view, however long the texts beside it are" with test_tabs {
  set_time_limit(2m)
  play(() => {
    (band, long) = (Band(), each("WWWWW", "WWW W").repeat(20))
    band.ann.rename("Ann", long)
    credit = Credit { society: long, ipi: "00514782390", publisher: long }
    _ = band.ann.client.send(Server.credits.update(Edit.of(Credit {}, credit)))
    details = Details { title: long.repeat(2), artist: long.repeat(2) }
    outsider = Outsider { name: long.replace("W", "M"), credit }
    longest = FixedShare { holder: :outsider(outsider), percentage: 10, reason: long.repeat(2) }
    fixed_shares = each(List<FixedShareRow>(), [FixedShareRow { id: "", share: longest }])
    id = band.admin.send(Server.manage.add(Listing { details, writers: band.ids(), fixed_shares }))
    band.rate_all(id, uneven_ratings)
    band.ann.call_another_round(id, 1)
    band.rate_all(id, List.filled(4, [1, 1, 1]))
    band.bo.accept(id, 2)

    tab = band.bo.client.open_tab("/")
    lines = 4 + fixed_shares.size
    screens: List<(Text, Int)> = [("/", 1), ("/songs/{id}", lines), ("/songs/{id}/sheets/2", lines)]
    for (address, share_count) in screens {
      tab.visit(address)
      for (width, is_printing) in [(390, false), (820, false), (1280, false), (720, true)] {
        tab.resize(width, 1000)
        tab.set_printing(is_printing)
        shares = tab.bounding_boxes(css(".share"))
        expect shares.size == share_count and shares.all(box => box.x + box.width <= F64(width))
        expect not tab.overflows_horizontally(css("html, div:has(> table)"))
      }
    }
  })
}
