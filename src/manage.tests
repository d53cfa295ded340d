import test_tabs { BrowserTab, css }
import server/scenarios { checkpoint, wait }
import ./band { Band, listing, pick_cowriter, player, production, sample, uneven_ratings }
import ./catalog
import ./fixed_share { Percentage }
import ./main { play }
import ./people
import ./progress

with scenarios

test "an administrator lists a song, once it has four writers" with test_tabs {
  play(() => {
    tab = Band().admin.open_tab("/")
    tab.click("List a song")
    tab.type("Title", " Tin Roof ")
    for name in ["Di", "Ann", "Cy", "Bo"] {
      tab.click("Start the first round")
      expect tab.is_visible("Choose four or more different writers.")
      pick_cowriter(tab, name)
    }

    tab.click("Start the first round")
    expect tab.texts(css("h1")) == ["Tin Roof"]
    expect tab.texts(css(".writers li > div")) == ["Di", "Ann", "Cy", "Bo"]
  })
}

// Like `pick_cowriter`, but by the keyboard, and the text needn't match anyone.
fn enter_cowriter(tab: BrowserTab, text: Str) {
  tab.type("Cowriters", text)
  tab.press("enter")
}

test "Enter on a mistyped cowriter, or on none, doesn't list the song" with test_tabs {
  play(() => {
    (band, _) = (Band(), player("Ed"))
    (tab, since) = (band.admin.open_tab("/songs/new"), checkpoint())
    tab.type("Title", "Tin Roof")
    for name in ["ann", "bo", "cy", "di"] { enter_cowriter(tab, "{name}@example.com") }
    tab.press("enter")
    expect tab.address() == "/songs/new"
    enter_cowriter(tab, "Edd")
    wait(10s)
    expect tab.value("Title") == "Tin Roof" and tab.has_text(css(".picker"), "4 chosen")
    expect band.admin.send(Server.catalog.list()).is_empty()
    expect since.outgoing_calls("MAIL").is_empty()

    enter_cowriter(tab, "ed@example.com")
    tab.click("Start the first round")
    expect tab.texts(css(".writers li > div")) == ["Ann", "Bo", "Cy", "Di", "Ed"]
  })
}

test "Enter on a mistyped cowriter doesn't save an edit" with test_tabs {
  play(() => {
    (band, ed, _) = (Band(), player("Ed"), player("Flo"))
    id = band.admin.send(Server.manage.add(listing("Tin Roof", band.ids() + [ed.id])))
    for member in band.players() + [ed] { member.rate(id, []) }
    (song, tab) = (band.progress(id), band.admin.open_tab("/songs/{id}/edit"))
    tab.click("Remove: Ed (ed@example.com)")
    enter_cowriter(tab, "Flow")
    expect tab.address() == "/songs/{id}/edit"
    expect band.progress(id) == song and song.stage is :reviewing

    enter_cowriter(tab, "Flo")
    tab.click("Save")
    expect band.progress(id).round == 2
    expect tab.texts(css(".why")) == ["Admin added Flo, and removed Ed."]
  })
}

test "Enter still presses the form's buttons, including a writer's Remove" with test_tabs {
  play(() => {
    (band, _) = (Band(), player("Ed"))
    tab = band.admin.open_tab("/songs/{band.list_song()}/edit")
    tab.press_in("Remove: Di (di@example.com)", "enter")
    enter_cowriter(tab, "ed@")
    tab.press_in("Save", "enter")
    expect tab.texts(css(".why")) == ["Admin added Ed, and removed Di."]
  })
}

test "Enter in the Title field lists the song" with test_tabs {
  play(() => {
    tab = Band().admin.open_tab("/songs/new")
    tab.type("Title", "Tin Roof")
    for name in ["ann", "bo", "cy", "di"] { enter_cowriter(tab, "{name}@") }
    tab.press_in("Title", "enter")
    expect tab.texts(css("h1")) == ["Tin Roof"]
    expect tab.texts(css(".writers li > div")) == ["Ann", "Bo", "Cy", "Di"]
  })
}

type Typing = nothing | one_match | many_matches | no_match | already_chosen

table Typing.text(self) -> Str {
  :nothing        => ""
  :one_match      => "ed@"
  :many_matches   => "example"
  :no_match       => "Edd"
  :already_chosen => "ann@"
}

type Key = enter | shift_enter | down | escape

test "no keys in the Cowriters box save a form that's ready to be saved" with test_tabs {
  set_time_limit(5m)
  play(() => {
    (band, _) = (Band(), player("Ed"))
    id = band.rated_song()
    songs = band.admin.send(Server.catalog.list())
    for address in ["/songs/new", "/songs/{id}/edit"] {
      tab = band.admin.open_tab(address)
      tab.type("Title", "Slate Roof")
      if address == "/songs/new" {
        for name in ["ann", "bo", "cy", "di"] { enter_cowriter(tab, "{name}@") }
      }

      for typing in Typing.all {
        for key in Key.all {
          tab.type("Cowriters", typing.text())
          tab.press(key.name.replace("_", "+"))
          tab.press("enter")
          expect tab.address() == address and band.admin.send(Server.catalog.list()) == songs

          // So that the next try has the same matches.
          for added in ["Remove: Ed (ed@example.com)", "Remove: Admin (admin@example.com)"] {
            if tab.is_visible(added) { tab.press_in(added, "enter") }
          }
        }
      }
    }
  })
}

test "a song can't have a writer twice, or one who can't sign in" {
  play(() => {
    band = Band()
    band.admin.send(Server.people.set_disabled(band.di.id, true))
    refusals: List<(Text, Text)> = [
      (band.ann.id, "Choose four or more different writers."),
      (band.di.id, "Di's account is disabled, so they can't take part."),
      ("nobody", "One of those writers no longer has an account."),
    ]
    for (fourth, reason) in refusals {
      adding = Server.manage.add(listing("Tin Roof", [band.ann.id, band.bo.id, band.cy.id, fourth]))
      expect band.admin.send(adding) fails e and e.message == reason
    }
  })
}

test "a writer can't list a song, and a stranger can't see one" with test_tabs {
  play(() => {
    (band, stranger) = (Band(), player("mal").client)
    id = band.list_song()
    expect band.ann.client.send(Server.manage.add(listing("Mine", band.ids()))) fails e
      and e.kind is :forbidden
    tab = band.ann.client.open_tab("/")
    expect tab.texts(css("td .song-title")) == ["Tin Roof"] and not tab.is_visible("List a song")

    expect stranger.send(Server.catalog.list()).is_empty()
    expect stranger.open_tab("/songs/{id}").texts(css("h1"))
      == ["There's no such song, or you aren't one of its writers."]
  })
}

test "replacing a writer starts a new round, which the history explains" with test_tabs {
  play(() => {
    (band, ed) = (Band(), player("Ed"))
    id = band.rated_song()
    for member in [band.ann, band.bo, band.cy] { member.accept(id, 1) }
    tab = band.admin.open_tab("/songs/{id}")
    tab.click("Edit")
    tab.click("Remove: Di (di@example.com)")
    pick_cowriter(tab, "Ed")
    tab.click("Save")

    expect tab.texts(css(".why")) == ["Admin added Ed, and removed Di."]
    expect tab.texts(css(".writers .status")) == ["Waiting", "Waiting", "Waiting", "Waiting"]
    expect band.ann.points(id) == [50, 30, 50] and ed.points(id) == [50, 50, 50]
    expect band.di.accept(id, 1) fails e and e.kind is :not_found
  })
}

test "a title can be corrected while writers rate, but not under a sheet that they're accepting" {
  play(() => {
    band = Band()
    id = band.list_song("Tin Rof")
    band.ann.rate(id, [1, 2, 3])
    band.amend(id, title: "Tin Roof", writers: band.ids().reversed())
    expect band.progress(id).details.title == "Tin Roof" and band.done(id) == ["Ann"]

    from_old_screen = band.amending(id, title: "Slate Roof")
    band.rate_all(id, uneven_ratings)
    expect band.admin.send(from_old_screen) fails e and e.message.contains("has moved on")
    band.amend(id)
    expect band.progress(id).stage is :reviewing

    band.amend(id, title: "Slate Roof")
    expect band.progress(id).round == 2 and band.done(id).is_empty()
  })
}

test "a withdrawn song takes no acceptances, and starts over if it's reinstated" with test_tabs {
  play(() => {
    band = Band()
    id = band.rated_song()
    tab = band.admin.open_tab("/songs/{id}")
    tab.click("Withdraw")
    tab.click("Withdraw the song")
    expect band.ann.accept(id, 1) fails e
      and e.message == "An administrator has withdrawn this song."
    expect band.amend(id, title: "Other") fails e and e.message.starts_with("Reinstate")
    expect tab.count(css(".review")) == 0

    tab.click("Reinstate")
    expect tab.texts(css(".why")) == ["Admin reinstated the song."]
    expect band.admin.send(Server.manage.reinstate(band.position(id))) fails e
      and e.message == "This song hasn't been withdrawn."
  })
}

test "a writer can't change a song, and nor can an administrator once it's final" with test_tabs {
  play(() => {
    band = Band()
    for (client, id) in [(band.ann.client, band.rated_song()), (band.admin, band.final_song())] {
      expect not client.open_tab("/songs/{id}").is_visible("Withdraw")
      expect client.send(band.amending(id, title: "Other")) fails e and e.kind is :forbidden
      expect client.send(Server.manage.withdraw(band.position(id))) fails e and e.kind is :forbidden
      expect client.send(Server.manage.reinstate(band.position(id))) fails e
        and e.kind is :forbidden
    }
  })
}

test "the edit screen warns of what a change does at each stage, and is only for administrators"
    with test_tabs {
  play(() => {
    band = Band()
    withdrawn = band.list_song()
    band.admin.send(Server.manage.withdraw(band.position(withdrawn)))
    warnings: List<(Text, Text)> = [
      (band.list_song(), "If you change the writers"),
      (band.rated_song(), "A sheet is under review."),
      (band.final_song(), "This song's sheet is final"),
      (withdrawn, "Reinstate this song"),
    ]
    for (id, warning) in warnings {
      tab = band.admin.open_tab("/songs/{id}/edit")
      expect tab.texts(css("h1")) == ["Edit “Tin Roof”"] and tab.has_text(css(".warning"), warning)
    }

    expect band.admin.open_tab("/songs/nothing/edit").texts(css("h1"))
      == ["There's no such song, or you aren't one of its writers."]
    for member in [band.ann, player("Mal")] {
      expect member.client.open_tab("/songs/{withdrawn}/edit").texts(css("h1"))
        == ["You don't have permission to do that."]
    }
  })
}

test "someone who is only invited can be listed, and then their invitation can't be withdrawn" {
  play(() => {
    band = Band()
    band.admin.send(Server.people.invite("Ed", "ed@example.com", :writer))
    ed = band.admin.send(Server.people.list()).first_where(person => person.is_invited) else never
    _ = band.admin.send(Server.manage.add(listing("Tin Roof", band.ids() + [ed.id])))
    expect band.admin.send(Server.people.withdraw(ed.id)) fails e
      and e.message == "Ed is listed on a song. Take them off it first."
  })
}

test "an administrator who cowrote a song has one say in it, like the other four" {
  play(() => {
    band = Band()
    ed = player("Ed")
    band.admin.send(Server.people.set_role(ed.id, :admin))
    id = ed.client.send(Server.manage.add(listing("Tin Roof", band.ids() + [ed.id])))
    band.rate_all(id, List.filled(4, [1, 1, 1, 1]))
    ed.rate(id, [1, 0, 0, 0])
    expect band.shares(id, 1) == [3500, 1500, 1500, 1500, 2000]

    for member in band.players() { member.accept(id, 1) }
    expect band.progress(id).stage is :reviewing
    ed.accept(id, 1)
    expect band.progress(id).stage is :final
  })
}

test "a third round, with a fifth writer, goes on from the second and not the first"
    with test_tabs {
  play(() => {
    (band, ed) = (Band(), player("Ed"))
    id = band.rated_song()
    band.di.call_another_round(id, 1)
    band.rate_all(id, List.filled(4, [10, 10, 10]))
    band.amend(id, title: "Tin Roof (Remix)", writers: band.ids() + [ed.id])

    // Ann's ratings are now 10, 10, 10 and 50, and her portion is 20%.
    tab = band.ann.client.open_tab("/songs/{id}")
    expect tab.texts(css(".gives"))
      == ["2.50", "2.50", "2.50", "12.50"].map(it => "You give {it}% of the song")

    for member in band.players() + [ed] { member.rate(id, [1, 1, 1, 1]) }
    tab.reload()
    expect tab.texts(css(".change")) == ["−5.00%", "−5.00%", "−5.00%", "−5.00%", "New"]
    tab.click("See version 2")
    expect tab.texts(css("h1")) == ["Tin Roof"] and tab.count(css(".share")) == 4
  })
}

test "a change can't leave a song with three writers, or add one who can't sign in" {
  play(() => {
    (band, ed) = (Band(), player("Ed"))
    id = band.list_song()
    band.admin.send(Server.people.set_disabled(ed.id, true))
    expect band.amend(id, writers: band.ids()[..3]) fails e and e.message.contains("four or more")
    expect band.amend(id, writers: band.ids() + [ed.id]) fails e and e.message.contains("disabled")
  })
}

test "a new song and an edit get the same refusal, for the first of several faults" {
  play(() => {
    (band, ed) = (Band(), player("Ed"))
    id = band.list_song()
    band.admin.send(Server.people.set_disabled(ed.id, true))
    (song, songs) = (band.progress(id), band.admin.send(Server.catalog.list()))
    (four, five) = (band.ids(), band.ids() + [ed.id])
    refusals: List<(Text, List<Text>, Percentage, Text)> = [
      ("a\tb", five, 40, "Ed's account is disabled, so they can't take part."),
      ("a\tb", four, 40, "Fixed shares have to total less than 100%."),
      ("a\tb", four, 10, "The title “a b” has a hidden character. Please retype it."),
      ("Tin Roof", four, 10, "A writer and an outsider of one song can't both be called Ann."),
    ]
    for (title, writers, for_bo, reason) in refusals {
      fixed = [sample(60, name: "Ann"), production(band.bo.id, for_bo)]
      adding = Server.manage.add(listing(title, writers, fixed: fixed))
      expect band.admin.send(adding) fails e and e.message == reason
      expect band.amend(id, title: title, writers: writers, fixed: fixed) fails e
        and e.message == reason
    }

    expect band.progress(id) == song and band.admin.send(Server.catalog.list()) == songs
  })
}

test "an edit that reorders the writers is refused as if it hadn't" {
  play(() => {
    band = Band()
    fixed = [sample(5, name: "Di"), sample(5, name: "Ann")]
    expect band.amend(band.list_song(), writers: band.ids().reversed(), fixed: fixed) fails e
      and e.message == "A writer and an outsider of one song can't both be called Ann."
  })
}

test "a writer whose account is disabled doesn't hold up an edit, but can't be on a new song" {
  play(() => {
    band = Band()
    id = band.list_song()
    band.ann.rate(id, uneven_ratings[0])
    band.admin.send(Server.people.set_disabled(band.di.id, true))
    band.amend(id, title: "Slate Roof")
    song = band.progress(id)
    expect song.details.title == "Slate Roof" and song.round == 1
    expect song.writers.map(writer => copy writer.id) == band.ids() and band.done(id) == ["Ann"]
    expect band.list_song("Other") fails e
      and e.message == "Di's account is disabled, so they can't take part."
  })
}

test "a writer who is replaced and then put back finds her ratings as she left them"
    with test_tabs {
  play(() => {
    (band, ed) = (Band(), player("Ed"))
    id = band.rated_song()
    band.amend(id, writers: band.ids()[..3] + [ed.id])
    expect band.di.client.send(Server.progress.of_song(id)) fails e and e.kind is :not_found

    band.amend(id, writers: band.ids())
    expect band.progress(id).round == 3
    expect band.di.points(id) == [70, 20, 10] and band.ann.points(id) == [50, 30, 20]
    for member in band.players() { member.rate(id, []) }

    tab = band.di.client.open_tab("/songs/{id}")
    expect tab.texts(css(".share")) == ["45.00%", "30.00%", "15.00%", "10.00%"]
    expect tab.texts(css(".change")) == ["Same", "Same", "Same", "Same"]
    expect tab.texts(css(".history a")) == ["See version 3", "See version 1"]
    expect band.shares(id, 2) fails e and e.kind is :not_found
  })
}
