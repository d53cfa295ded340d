// Entering fixed shares, and changing them.
import json
import tasks
import test_tabs { BrowserTab, css }
import server/scenarios { wait }
import ./band {
  Band, accepting, listing, pick_cowriter, player, production, sample, uneven_ratings,
}
import ./catalog
import ./main { play }
import ./manage

fn fixed_shares(band: Band, id: Str) -> List<FixedShare> {
  band.progress(id).fixed_shares.map(it => copy it.share)
}

test "fixed shares that don't fit together are refused, with the reason" with scenarios {
  play(() => {
    band = Band()
    (id, bo) = (band.list_song(), band.bo.id)
    eleven = List.filled_by(11, i => sample(1, name: "Label {i}"))
    refusals: List<(List<FixedShare>, Text)> = [
      ([sample(60), production(bo, 40)], "Fixed shares have to total less than 100%."),
      (eleven, "A song can have 10 fixed shares at most."),
      ([production(bo, 5), production(bo, 10)], "Bo can only hold one fixed share."),
      ([sample(5), sample(5, ipi: "")], "Harbor Music can only hold one fixed share."),
      (
        [production("nobody", 5)],
        "Someone can't hold a writer's fixed share without being one of the song's writers. Remove that share.",
      ),
    ]
    for (fixed, reason) in refusals { band.expect_refusal(id, fixed, reason) }

    for fixed in [eleven[..10].list(), [sample(60), production(bo, 39.99)], [sample(0.01)]] {
      band.amend(id, fixed: fixed)
      expect fixed_shares(band, id) == fixed
    }
  })
}

// The types rule these out, so this writes the request by hand.
test "a direct request with a field that isn't valid is refused, with the reason" with scenarios {
  play(() => {
    band = Band()
    valid = `{"listing": {"details": {"title": "Tin Roof", "artist": ""}, "writers": `
      + json.encode(band.ids())
      + `, "fixed_shares": [{"id": "", "share": {"percentage": 20, "reason": "Sample", `
      + `"holder": {"outsider": {"name": "Harbor Music", "credit": {"ipi": "123456789"}}}}}]}}`
    refusals: List<(Text, Text, Text)> = [
      (": 20", ": 0", "Enter a percentage from 0.01 to 99.99"),
      (": 20", ": -5", "Enter a percentage from 0.01 to 99.99"),
      (": 20", ": 100", "Enter a percentage from 0.01 to 99.99"),
      (": 20", ": 12.345", "at most 2 digits after the point"),
      ("Sample", " ", "Enter a reason of up to 200 characters."),
      ("Sample", "é".repeat(201), "Enter a reason of up to 200 characters."),
      ("Harbor Music", "", "Enter a name of up to 100 characters."),
      (`"123456789"`, `"12345"`, "An IPI number has 9 to 11 digits."),
    ]
    for (good, bad, reason) in refusals {
      reply = band.admin.post("/_calls/manage/add", valid.replace(good, bad))
      expect reply.status() == 400 and reply.contains(reason)
    }

    expect band.admin.send(Server.catalog.list()).is_empty()
    longest = valid.replace("Sample", "é".repeat(200))
    expect band.admin.post("/_calls/manage/add", longest).status() == 200
  })
}

test "an outsider isn't a fourth writer, and a writer can't give herself a share" with scenarios {
  play(() => {
    band = Band()
    id = band.list_song()
    adding = Server.manage.add(listing("Trio", band.ids()[..3], fixed: [sample(20)]))
    expect band.admin.send(adding) fails e and e.message == "Choose four or more different writers."

    grab = band.amending(id, fixed: [production(band.ann.id, 10)])
    expect band.ann.client.send(grab) fails e and e.kind is :forbidden
    expect fixed_shares(band, id).is_empty() and band.admin.send(Server.catalog.list()).size == 1
  })
}

test "details change as a title does, and a new holder cuts a round short" with scenarios {
  play(() => {
    band = Band()
    id = band.list_song(fixed: [sample(20)])
    for i in 0..2 { band.players()[i].rate(id, uneven_ratings[i]) }
    corrected = sample(20, ipi: "00987654321")
    band.amend(id, fixed: [corrected])
    expect band.progress(id).round == 1 and band.done(id) == ["Ann", "Bo"]

    for i in 2..4 { band.players()[i].rate(id, uneven_ratings[i]) }
    band.amend(id, fixed: [corrected])
    expect (band.progress(id).stage, band.progress(id).round) == (:reviewing, 1)
    expect band.progress(id).sheet?.lines.last()?.credit.ipi == "00987654321"

    reworded = FixedShare { ..corrected, reason: "Drum loop" }
    band.amend(id, fixed: [reworded])
    expect (band.progress(id).stage, band.progress(id).round) == (:rating, 2)

    band.ann.rate(id, uneven_ratings[0])
    band.amend(id, fixed: [reworded, production(band.bo.id, 10)])
    expect band.progress(id).round == 3 and band.done(id).is_empty()
  })
}

test "the same shares in another order, or with spaces around a text, are no change"
    with scenarios {
  play(() => {
    band = Band()
    fixed = [sample(20), sample(5, name: "Quay Songs"), production(band.bo.id, 10)]
    id = each(band.list_song(fixed: fixed), band.rated_song(fixed: fixed))
    song = band.progress(id)
    band.amend(id, fixed: fixed.reversed())
    band.amend(
      id,
      fixed: [FixedShare { ..sample(20, name: " Harbor Music "), reason: "Sample " }] + fixed[1..],
    )
    expect band.progress(id) == song
  })
}

test "a writer who holds a share is only taken off by an edit that removes it" with scenarios {
  play(() => {
    (band, ed) = (Band(), player("Ed"))
    id = band.list_song(fixed: [production(band.bo.id, 10)])
    (song, writers) = (band.progress(id), Band { ..band, bo: ed }.ids())
    expect band.amend(id, writers: writers) fails e
      and e.message.starts_with("Bo can't hold a writer's")
    expect band.progress(id) == song

    band.amend(id, writers: writers, fixed: [])
    expect band.progress(id).round == 2 and fixed_shares(band, id).is_empty()
  })
}

test "an edit from a form that hasn't seen another's fixed share doesn't undo it" with scenarios {
  play(() => {
    band = Band()
    id = band.list_song(fixed: [sample(20)])
    from_old_screen = band.amending(id, title: "Slate Roof")
    band.amend(id, fixed: [sample(20, ipi: "00987654321")])
    expect band.admin.send(from_old_screen) fails e and e.code == "changed_elsewhere"
  })
}

test "of the last acceptance and a new percentage at the same moment, just one counts"
    with scenarios {
  play(() => {
    band = Band()
    id = band.rated_song(fixed: [sample(20)])
    for member in band.players()[..3] { member.accept(id, 1) }
    raising = band.amending(id, fixed: [sample(25)])
    worked = simulate(only: [], () => tasks.map_index(2, i => {
      reply = if i == 0 {
        band.di.client.post_call(accepting(id, 1))
      } else {
        band.admin.post_call(raising)
      }

      reply.status() == 200
    }))

    expect worked[0] != worked[1]
    expect (band.progress(id).stage, fixed_shares(band, id))
      == if worked[0] { (:final, [sample(20)]) } else { (:rating, [sample(25)]) }
  })
}

// ## Through the page

// Adds a row to the form. A holder who isn't one of the band is an outsider.
fn enter(tab: BrowserTab, band: Band, holder: Str, percentage: Str, reason: Str = "Sample") {
  tab.click("Add a fixed share")
  row: Text = ".fixed-share:last-of-type"
  if ["Ann", "Bo", "Cy", "Di"].find(holder) is some(place) {
    tab.type(css("{row} select"), "writer")
    tab.type(css("{row} div + div select"), band.ids()[place])
  } else {
    tab.type(css("{row} select"), "outsider")
    tab.type(css("{row} .columns:nth-of-type(1) input"), holder)
  }

  tab.type(css("{row} [inputmode=decimal]"), percentage)
  tab.type(css("{row} .columns:nth-of-type(2) div + div input"), reason)
}

test "an administrator lists a song with fixed shares, and then edits them"
    with scenarios, test_tabs {
  play(() => {
    band = Band()
    tab = band.admin.open_tab("/songs/new")
    tab.type("Title", "Tin Roof")
    for name in ["Ann", "Bo", "Cy", "Di"] { pick_cowriter(tab, name) }
    enter(tab, band, "Harbor Music", "12.5")
    tab.type("IPI number, if any", "00123456789")
    enter(tab, band, "Cy", "1")
    enter(tab, band, "Bo", "10", reason: "Production")
    tab.click("Remove fixed share 2")
    tab.click("Start the first round")
    id = band.admin.send(Server.catalog.list())[0].id
    expect fixed_shares(band, id) == [sample(12.5), production(band.bo.id, 10)]

    tab.click("Edit")
    tab.click("Save")
    expect tab.address() == "/songs/{id}" and band.progress(id).round == 1

    tab.click("Edit")
    tab.click("Remove fixed share 2")
    expect tab.value("Percentage") == "12.50"
    tab.type("Percentage", "25")
    tab.type("Society, if any", "PRS")
    tab.type("Publisher, if any", "Harbor Ltd")
    tab.click("Save")
    credit = Credit { society: "PRS", ipi: "00123456789", publisher: "Harbor Ltd" }
    holder = Holder.outsider(Outsider { name: "Harbor Music", credit })
    expect fixed_shares(band, id) == [FixedShare { ..sample(25), holder }]
    expect tab.address() == "/songs/{id}" and band.progress(id).round == 2
  })
}

test "the form explains each share that's refused, and saves nothing" with scenarios, test_tabs {
  set_time_limit(2m)
  play(() => {
    band = Band()
    id = band.list_song()
    song = band.progress(id)
    out_of_range = "Enter a percentage from 0.01 to 99.99"
    refusals: List<(List<(Text, Text)>, Text)> = [
      ([("Bo", "0")], out_of_range),
      ([("Bo", "-5")], out_of_range),
      ([("Bo", "12.345")], "at most 2 decimal places"),
      ([("Harbor Music", "60"), ("Bo", "40")], "Fixed shares have to total less than 100%."),
      (List.filled_by(11, i => ("Label {i}", "1")), "10 fixed shares at most."),
      ([("Bo", "5"), ("Bo", "10")], "Bo can only hold one fixed share."),
      ([(" ann ", "5")], "can't both be called Ann."),
      ([("Harbor Music", "5"), ("harbor  music", "5")], "can't both be called Harbor Music."),
    ]
    for i, (rows, reason) in refusals {
      tab = band.admin.open_tab("/songs/{id}/edit", browser: "office {i}")
      for (holder, percentage) in rows { enter(tab, band, holder, percentage) }
      tab.click("Save")
      expect tab.has_text(css(".field-error, .form-error"), reason)
    }

    tab = band.admin.open_tab("/songs/{id}/edit")
    enter(tab, band, "Harbor Music", "5", reason: " ")
    tab.type("IPI number, if any", "12345")
    tab.click("Save")
    expect tab.is_visible("Enter a reason of up to 200 characters.")
    expect tab.is_visible("An IPI number has 9 to 11 digits.")
    expect band.progress(id) == song
  })
}

test "the form keeps a replaced writer's share until it's removed too" with scenarios, test_tabs {
  play(() => {
    (band, _) = (Band(), player("Ed"))
    id = band.list_song(fixed: [production(band.bo.id, 10)])
    (song, tab) = (band.progress(id), band.admin.open_tab("/songs/{id}/edit"))
    tab.click("Remove: Bo (bo@example.com)")
    pick_cowriter(tab, "Ed")
    tab.click("Save")
    expect tab.has_text(css(".form-error"), "Bo can't hold a writer's fixed share")
    expect band.progress(id) == song

    tab.click("Remove fixed share 1")
    tab.click("Save")
    expect tab.texts(css(".why p"))
      == ["Admin added Ed, and removed Bo.", "Admin removed Bo's fixed share of 10.00%."]
  })
}

test "two administrators' changes to different shares are both kept" with scenarios, test_tabs {
  play(() => {
    band = Band()
    id = band.list_song(fixed: [sample(20)])
    tab = band.admin.open_tab("/songs/{id}/edit")
    enter(tab, band, "Bo", "10", reason: "Production")
    band.amend(id, fixed: [sample(25)])
    wait(5s)

    // It's stopped once because the shares have changed, and once because the round has.
    for _ in 0..2 {
      tab.click("Save")
      expect tab.has_text(css(".form-error"), "has changed")
        and fixed_shares(band, id) == [sample(25)]
    }

    tab.click("Save")
    expect fixed_shares(band, id) == [sample(25), production(band.bo.id, 10)]
  })
}
