import calls { Edit }
import test_tabs { css }
import server/scenarios
import ./account
import ./band { Band, listing }
import ./catalog
import ./fixed_share { sample }
import ./main { play }
import ./manage
import ./people

const advice = "has a hidden character. Please retype it."

// Checks that it's refused as Di's name, as an outsider's and in an invitation, and isn't saved.
fn expect_name_refused(band: Band, id: Str, name: Str) {
  (song, everyone) = (band.progress(id), band.admin.send(Server.people.list()))
  fixed = [sample(5, name: name)]
  replies = [
    band.di.client.post_call(Server.account.rename(Edit.of("Di", name))),
    band.admin.post_call(Server.people.invite(name, "flo@example.com", :writer)),
    band.admin.post_call(Server.manage.add(listing("Other", band.ids(), fixed: fixed))),
    band.admin.post_call(band.amending(id, "Tin Roof", band.ids(), fixed: fixed)),
  ]
  for reply in replies { expect reply.status() == 400 and reply.contains(advice) }
  expect band.progress(id) == song and band.admin.send(Server.people.list()) == everyone
  expect band.admin.send(Server.catalog.list()).size == 1
}

test "a name can't have a blank in it, or have nothing visible" with scenarios, test_tabs {
  play(() => {
    band = Band()
    id = band.list_song()
    for name in ["Ann\u{2800}", "Ann\u{fffc}", "Ann\u{1d159}", "\u{2800}", "\u{3164}"] {
      expect_name_refused(band, id, name)
    }

    tab = band.di.client.open_tab("/account")
    tab.type("Name", "Ann\u{2800}")
    tab.click("Save name")
    expect tab.has_text(css(".form-error"), advice)
    expect band.bo.client.open_tab("/songs/{id}").texts(css(".rating .swatched"))
      == ["Ann", "Cy", "Di"]
  })
}

test "Hebrew, Persian and emoji are taken as a name, with their joiners" with scenarios {
  play(() => {
    band = Band()
    id = band.list_song()
    name = each("שרה", "علی\u{200c}رضا", "Di \u{1f469}\u{200d}\u{1f3a4}")
    _ = band.di.client.send(Server.account.rename(Edit.of("Di", name)))
    expect band.progress(id).writers[3].name == name
  })
}
