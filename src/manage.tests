import test_tabs { css }
import server/scenarios { wait }
import ./account { joined }
import ./band { Band, listing }
import ./catalog
import ./main { play }
import ./people

with scenarios

test "an administrator lists a song, once it has four writers" with test_tabs {
  play(() => {
    tab = Band().admin.open_tab("/")
    tab.click("List a song")
    tab.type("Title", " Tin Roof ")
    for name in ["Di", "Ann", "Cy", "Bo"] {
      tab.click("Start the first round")
      expect tab.is_visible("Choose four or more different writers.")
      tab.type("Cowriters", "{name}@")
      tab.click(css("[role=option]"))
    }

    tab.click("Start the first round")
    expect tab.texts(css("h1")) == ["Tin Roof"]
    expect tab.texts(css(".writers li > div")) == ["Di", "Ann", "Cy", "Bo"]
  })
}

test "a song can't have a writer twice, or one who can't sign in" {
  play(() => {
    band = Band()
    band.admin.send(Server.people.set_disabled(band.di.id, true))
    refusals: List<(Text, Text)> = [
      (band.ann.id, "Choose four or more different writers."),
      (band.di.id, "Di's account is disabled, so they can't take part."),
      ("nobody", "One of those writers no longer has an account."),
    ]
    for (fourth, reason) in refusals {
      adding = Server.manage.add(listing("Tin Roof", [band.ann.id, band.bo.id, band.cy.id, fourth]))
      expect band.admin.send(adding) fails e and e.message == reason
    }
  })
}

test "a writer can't list a song, and a stranger can't see one" with test_tabs {
  play(() => {
    (band, stranger) = (Band(), joined("mal"))
    id = band.list_song()
    expect band.ann.client.send(Server.manage.add(listing("Mine", band.ids()))) fails e
      and e.kind is :forbidden
    tab = band.ann.client.open_tab("/")
    expect tab.texts(css("td .song-title")) == ["Tin Roof"] and not tab.is_visible("List a song")

    expect stranger.send(Server.catalog.list()).is_empty()
    expect stranger.open_tab("/songs/{id}").texts(css("h1"))
      == ["There's no such song, or you aren't one of its writers."]
  })
}
