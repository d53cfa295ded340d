import calls { Edit }
import test_tabs { css }
import unicode
import server/scenarios
import ./band { Band, listing, renaming, sample, version }
import ./catalog
import ./decisions
import ./fixed_share { Outsider }
import ./listings { Listing, FixedShareRow }
import ./main { play }
import ./manage
import ./people

const advice = "has a hidden character. Please retype it."

// Checks that it's refused as Di's name, as an outsider's and in an invitation, and isn't saved.
fn expect_name_refused(band: Band, id: Str, name: Str) {
  (song, everyone) = (band.progress(id), band.admin.send(Server.people.list()))
  fixed = [sample(5, name: name)]
  replies = [
    band.di.client.post_call(renaming("Di", name)),
    band.admin.post_call(Server.people.invite(name, "flo@example.com", :writer)),
    band.admin.post_call(Server.manage.add(listing("Other", band.ids(), fixed: fixed))),
    band.admin.post_call(band.amending(id, fixed: fixed)),
  ]
  for reply in replies { expect reply.status() == 400 and reply.contains(advice) }
  expect band.progress(id) == song and band.admin.send(Server.people.list()) == everyone
  expect band.admin.send(Server.catalog.list()).size == 1
}

test "a name can't have a blank in it, or have nothing visible" with scenarios, test_tabs {
  play(() => {
    band = Band()
    id = band.list_song()
    for name in ["Ann\u{2800}", "Ann\u{fffc}", "Ann\u{1d159}", "\u{2800}", "\u{3164}"] {
      expect_name_refused(band, id, name)
    }

    tab = band.di.client.open_tab("/account")
    tab.type("Name", "Ann\u{2800}")
    tab.click("Save name")
    expect tab.has_text(css(".form-error"), advice)
    expect band.bo.client.open_tab("/songs/{id}").texts(css(".rating .swatched"))
      == ["Ann", "Cy", "Di"]
  })
}

test "Hebrew, Persian and emoji are taken as a name, with their joiners" with scenarios {
  play(() => {
    band = Band()
    id = band.list_song()
    name = each("שרה", "علی\u{200c}رضا", "Di \u{1f469}\u{200d}\u{1f3a4}")
    band.di.rename("Di", name)
    expect band.progress(id).writers[3].name == name
  })
}

test "a name can't turn what follows it backward" with scenarios {
  play(() => {
    band = Band()
    expect_name_refused(band, band.list_song(), each("Di\u{202e}", "\u{202e}nnA", "Ann\u{202e}"))
  })
}

// The band's song, with an outsider, and with this text in one of its fields.
fn listing_with(band: Band, field: Kind, text: Str) -> Listing {
  var details = Details { title: "Tin Roof", artist: "" }
  var outsider = Outsider { name: "Harbor Music" }, reason = "Sample"
  match field {
    :title => details.title = text
    :artist => details.artist = text
    :reason => reason = text
    :name => outsider.name = text
    :society => outsider.credit.society = text
    :publisher => outsider.credit.publisher = text
  }

  share = FixedShare { holder: :outsider(outsider), percentage: 10, reason }
  fixed_shares: List<FixedShareRow> = [FixedShareRow { id: share.holder.id(), share }]
  Listing { details, writers: band.ids(), fixed_shares }
}

test "no one-line field takes a control character or a change of direction" with scenarios {
  play(() => {
    band = Band()
    hidden = each("\u{0}", "\t", "\n", "\u{2028}", "\u{202e}", "\u{2067}")
    saved = listing_with(band, :title, "Tin Roof")
    id = band.admin.send(Server.manage.add(saved))
    song = band.progress(id)
    for text in ["a{hidden}b", "{hidden}a", "a{hidden}"] {
      for field in Kind.all {
        entered = listing_with(band, field, text)
        expect band.admin.send(Server.manage.add(entered)) fails e and e.message.ends_with(advice)
        amending = Server.manage.amend(band.position(id), Edit.of(saved, entered))
        expect band.admin.send(amending) fails e and e.message.ends_with(advice)
      }

      for credit in [Credit { society: text }, Credit { publisher: text }] {
        expect band.di.client.send(Server.credits.update(Edit.of(Credit {}, credit))) fails e
          and e.message.ends_with(advice)
      }
    }

    expect band.progress(id) == song and band.admin.send(Server.catalog.list()).size == 1
    expect band.di.client.send(Server.credits.mine()) == Credit {}
  })
}

test "Hebrew, Persian and emoji are taken in each of a song's fields" with scenarios {
  play(() => {
    band = Band()
    text = "שרה\u{200f} علی\u{200c}رضا \u{1f469}\u{200d}\u{1f3a4}"
    for field in Kind.all {
      entered = listing_with(band, field, text)
      song = band.progress(band.admin.send(Server.manage.add(entered)))
      expect song.details == entered.details
      expect song.fixed_shares[0].share == entered.fixed_shares[0].share
    }
  })
}

test "a note can still have two lines" with scenarios, test_tabs {
  play(() => {
    band = Band()
    (id, note) = (band.rated_song(), "I wrote the bridge.\nAnd the hook.")
    band.di.client.send(Server.decisions.call_another_round(version(id, 1), note))
    expect band.progress(id).history[1].cause == :called(note)
    expect band.bo.client.open_tab("/songs/{id}").texts(css(".why .note"))
      == ["I wrote the bridge. And the hook."]
  })
}

test "of all the characters that there are, just the listed ones are refused" {
  set_time_limit(2m)
  for code in u32(0)..=0x10ffff {
    char = Char.of(code) else continue
    is_listed = unicode.category(char) is :control
      or code is 0x2028 | 0x2029 | 0x202a..=0x202e | 0x2066..=0x2069
    expect Entry { kind: :title, text: "a{char}" }.has_hidden() == is_listed
    expect Entry { kind: :name, text: "a{char}" }.has_hidden()
      == (is_listed or code is 0x2800 | 0xfffc | 0x1d159)
  }
}

test "saved text can stay, but can't be changed or copied and keep its hidden character" {
  (saved, changed) = (Entry { kind: :reason, text: "a\nb" }, Entry { kind: :reason, text: "a\nbc" })
  expect first_new([saved], [saved]) is none
  expect first_new([saved], [changed]) == changed
  expect first_new([saved], [saved, saved]) == saved
  expect first_new([saved], [Entry { ..saved, kind: :title }]) is not none
}
