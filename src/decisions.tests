import test_tabs { css }
import server/scenarios { anonymous, becomes_true, kill, start, wait }
import ./account { joined }
import ./band { Band, accepting }
import ./main { play }

with scenarios

test "a sheet is final when the last writer accepts it, even across a restart" {
  play(() => {
    band = Band()
    id = band.rated_song()
    for player in band.players() {
      expect band.progress(id).stage is :reviewing
      player.accept(id, 1)
      kill()
      start([])
    }

    expect band.progress(id).stage is :final
  })
}

test "one writer accepting four times isn't four writers" {
  play(() => {
    band = Band()
    id = band.rated_song()
    for _ in 0..4 { band.ann.accept(id, 1) }
    expect band.progress(id).stage is :reviewing and band.done(id) == ["Ann"]
  })
}

test "only a writer can accept, and only a sheet that exists" {
  play(() => {
    band = Band()
    (id, unrated) = (band.rated_song(), band.list_song("Unrated"))
    expect band.admin.send(accepting(id, 1)) fails e and e.kind is :forbidden
    expect joined("mal").send(accepting(id, 1)) fails e and e.kind is :not_found
    expect anonymous().send(accepting(id, 1)) fails e and e.kind is :signed_out
    expect band.ann.accept(id, 2) fails e and e.code == "changed_elsewhere"
    expect band.ann.accept(unrated, 1) fails e
      and e.message == "There's no sheet until everyone has rated."
  })
}

// ## Through the page

test "a writer accepts, though the reply is lost, and sees the sheet become final" with test_tabs {
  play(() => {
    band = Band()
    id = band.rated_song()
    tab = band.cy.client.open_tab("/songs/{id}")
    tab.click("Accept this split")
    expect tab.is_visible("Accept version 1, with 15.00% for you?")
    tab.click("Cancel")
    expect band.done(id).is_empty()

    tab.click("Accept this split")
    tab.set_network(:lost_reply(1))
    tab.click("Accept")
    wait(45s)
    expect tab.is_visible("You accepted this version on Mar 1, 2027.")
    expect tab.is_visible("Waiting for Ann, Bo, and Di to accept.")
    expect tab.texts(css(".writers .status")) == ["Waiting", "Waiting", "Accepted", "Waiting"]
    expect not band.admin.open_tab("/songs/{id}").is_visible("Accept this split")

    for player in [band.ann, band.bo, band.di] { player.accept(id, 1) }
    expect becomes_true(10s, () => tab.has_text(css(".review"), "so it's final"))
  })
}
