import tasks
import test_tabs { css }
import server/scenarios { anonymous, becomes_true, kill, start, wait }
import ./band { Band, accepting, calling, player, uneven_ratings }
import ./main { play }

with scenarios

test "a sheet is final when the last writer accepts it, even across a restart" {
  play(() => {
    band = Band()
    id = band.rated_song()
    for member in band.players() {
      expect band.progress(id).stage is :reviewing
      member.accept(id, 1)
      kill()
      start([])
    }

    expect band.progress(id).stage is :final
  })
}

test "one writer accepting four times isn't four writers" {
  play(() => {
    band = Band()
    id = band.rated_song()
    for _ in 0..4 { band.ann.accept(id, 1) }
    expect band.progress(id).stage is :reviewing and band.done(id) == ["Ann"]
  })
}

test "only a writer can accept, and only a sheet that exists" {
  play(() => {
    band = Band()
    (id, unrated) = (band.rated_song(), band.list_song("Unrated"))
    expect band.admin.send(accepting(id, 1)) fails e and e.kind is :forbidden
    expect player("mal").client.send(accepting(id, 1)) fails e and e.kind is :not_found
    expect anonymous().send(accepting(id, 1)) fails e and e.kind is :signed_out
    expect band.ann.accept(id, 2) fails e and e.code == "changed_elsewhere"
    expect band.ann.accept(unrated, 1) fails e
      and e.message == "There's no sheet until everyone has rated."
  })
}

test "accepting an old version counts for nothing, even if the new one has the same shares" {
  play(() => {
    band = Band()
    id = band.rated_song()
    for member in [band.ann, band.bo, band.cy] { member.accept(id, 1) }
    band.ann.call_another_round(id, 1)
    band.rate_all(id, uneven_ratings)
    expect band.shares(id, 2) == band.shares(id, 1)

    expect band.di.accept(id, 1) fails e
      and e.message == "Version 1 is no longer under review, since another round has begun."
    band.di.accept(id, 2)
    expect band.progress(id).stage is :reviewing and band.done(id) == ["Di"]
  })
}

test "only a writer can call for another round, once for each sheet, and not when it's final" {
  play(() => {
    band = Band()
    id = band.rated_song()
    expect band.admin.send(calling(id, 1)) fails e and e.kind is :forbidden
    band.ann.call_another_round(id, 1)
    expect band.bo.call_another_round(id, 1) fails e and e.code == "changed_elsewhere"
    expect band.bo.call_another_round(id, 2) fails e and e.message.contains("no sheet until")

    band.rate_all(id, uneven_ratings)
    for member in band.players() { member.accept(id, 2) }
    expect band.bo.call_another_round(id, 2) fails e
      and e.message == "Everyone has accepted this sheet, so it's final."
  })
}

test "of the last acceptance and a call for another round at the same moment, just one counts" {
  play(() => {
    band = Band()
    id = band.rated_song()
    for member in [band.ann, band.bo, band.cy] { member.accept(id, 1) }
    race = [(band.di.client, accepting(id, 1)), (band.ann.client, calling(id, 1))]
    worked = simulate(only: [], () => {
      tasks.map_index(2, i => race[i].0.post_call(race[i].1).status() == 200)
    })

    song = band.progress(id)
    expect worked[0] != worked[1]
    expect (song.stage, song.round) == if worked[0] { (:final, 1) } else { (:rating, 2) }
  })
}

// ## Through the page

test "a writer accepts, though the reply is lost, and sees the sheet become final" with test_tabs {
  play(() => {
    band = Band()
    id = band.rated_song()
    tab = band.cy.client.open_tab("/songs/{id}")
    tab.click("Accept this split")
    expect tab.is_visible("Accept version 1, with 15.00% for you?")
    tab.click("Cancel")
    expect band.done(id).is_empty()

    tab.click("Accept this split")
    tab.set_network(:lost_reply(1))
    tab.click("Accept")
    wait(45s)
    expect tab.is_visible("You accepted this version on Mar 1, 2027.")
    expect tab.is_visible("Waiting for Ann, Bo, and Di to accept.")
    expect tab.texts(css(".writers .status")) == ["Waiting", "Waiting", "Accepted", "Waiting"]
    expect not band.admin.open_tab("/songs/{id}").is_visible("Accept this split")

    for member in [band.ann, band.bo, band.di] { member.accept(id, 1) }
    expect becomes_true(10s, () => tab.has_text(css(".review"), "so it's final"))
  })
}

test "a writer calls for another round, and the next sheet shows what changed" with test_tabs {
  play(() => {
    band = Band()
    id = band.rated_song()
    tab = band.di.client.open_tab("/songs/{id}")
    tab.click("Call for another round")
    tab.type("A note for the others, if you like", "The hook is mine.")
    tab.click("Start round 2")
    expect tab.texts(css(".history p"))
      == ["Di called for another round.", "Admin listed the song."]
    expect tab.texts(css(".why .note")) == ["The hook is mine."]
    expect tab.value("Points for Ann") == "70"

    band.rate_all(id, [[50, 30, 20], [3, 1, 1], [0, 0, 1], [70, 20, 10]])
    expect becomes_true(10s, () => tab.is_visible("Split sheet, version 2"))
    expect tab.texts(css(".share")) == ["32.50%", "17.50%", "15.00%", "35.00%"]
    expect tab.texts(css(".change")) == ["−12.50%", "−12.50%", "Same", "+25.00%"]
  })
}

test "a question that was left open can't accept a newer version" with test_tabs {
  play(() => {
    band = Band()
    id = band.rated_song()
    tab = band.di.client.open_tab("/songs/{id}")
    tab.click("Accept this split")
    band.ann.call_another_round(id, 1)
    band.rate_all(id, uneven_ratings)
    wait(10s)
    expect tab.has_text(css("body"), "This page changed before you could answer")
    expect tab.count(css("dialog")) == 0 and band.done(id).is_empty()
  })
}

test "an acceptance that's overtaken by a call for another round is refused" with test_tabs {
  play(() => {
    band = Band()
    id = band.rated_song()
    tab = band.di.client.open_tab("/songs/{id}")
    tab.click("Accept this split")
    tab.set_network(:late_request(5s))
    tab.click("Accept")
    band.ann.call_another_round(id, 1)
    wait(10s)
    expect tab.has_text(css("body"), "Version 1 is no longer under review")
  })
}
