import calls { Edit }
import test_tabs { css }
import server/scenarios { becomes_true, kill, start, wait }
import ./band { Band, player, production, sample }
import ./credits { Credit }
import ./fixed_share { FixedShare, Outsider }
import ./listings { Listing, FixedShareRow }
import ./main { play }
import ./manage

test "a writer who has left can't put their note in another's name" with scenarios, test_tabs {
  play(() => {
    band = Band()
    id = band.rated_song()
    band.di.call_another_round(id, 1)
    band.amend(id, writers: band.ids()[..3] + [player("Ed").id])
    band.di.rename("Di", "Ann")
    expect band.bo.client.open_tab("/songs/{id}").texts(css(".history p")) == [
      "Admin added Ed, and removed Di.",
      "Di called for another round.",
      "Admin listed the song.",
    ]
  })
}

test "the history gives each holder who was affected, with the old and new percentages"
    with scenarios, test_tabs {
  play(() => {
    band = Band()
    (harbor, bo) = (sample(20), production(band.bo.id, 10))
    edits: List<(Text, List<FixedShare>, List<Text>)> = [
      ("Tin Roof", [bo, sample(25)], ["changed Harbor Music's fixed share from 20.00% to 25.00%"]),
      (
        "Tin Roof",
        [harbor, production(band.cy.id, 7.5)],
        ["removed Bo's fixed share of 10.00%", "gave Cy a fixed share of 7.50%"],
      ),
      (
        "Tin Roof",
        [sample(20, name: "Harbor music"), bo],
        [
          "removed Harbor Music's fixed share of 20.00%",
          "gave Harbor music a fixed share of 20.00%",
        ],
      ),
      (
        "Tin Roof",
        [sample(20, ipi: ""), bo],
        ["changed the reason or the payment details of Harbor Music's fixed share"],
      ),
      (
        "Slate Roof",
        [harbor],
        ["changed the title or the artist", "removed Bo's fixed share of 10.00%"],
      ),
      ("Slate Roof", [harbor, bo], ["changed the title or the artist"]),
    ]

    for (title, fixed, deeds) in edits {
      id = band.rated_song(fixed: [harbor, bo])
      band.amend(id, title: title, fixed: fixed)
      expect band.ann.client.open_tab("/songs/{id}").texts(css(".history p"))
        == deeds.map(deed => "Admin {deed}.") + ["Admin listed the song."]
    }
  })
}

test "one entry gives a change of writers and of fixed shares, under the names of the time"
    with scenarios, test_tabs {
  play(() => {
    band = Band()
    id = band.list_song(fixed: [production(band.bo.id, 10)])
    band.amend(id, writers: Band { ..band, bo: player("Ed") }.ids(), fixed: [])
    band.bo.rename("Bo", "Max")
    tab = band.ann.client.open_tab("/songs/{id}")
    expect tab.count(css(".history li")) == 2
    expect tab.texts(css(".history li:first-child p"))
      == ["Admin added Ed, and removed Bo.", "Admin removed Bo's fixed share of 10.00%."]
  })
}

test "an entry gives every part of its edit, above the rating form and after a restart"
    with scenarios, test_tabs {
  play(() => {
    (band, ed) = (Band(), player("Ed"))
    (id, writers) = (band.rated_song(fixed: [sample(10)]), band.ids() + [ed.id])
    band.amend(id, title: "Other Song", writers: writers, fixed: [sample(15, ipi: "987654321")])
    expect band.progress(id).round == 2
    for _ in 0..2 {
      tab = band.bo.client.open_tab("/songs/{id}")
      for place in [".why p", ".history li:first-child p"] {
        expect tab.texts(css(place)) == [
          "Admin added Ed.",
          "Admin changed the title or the artist.",
          "Admin changed Harbor Music's fixed share from 10.00% to 15.00%.",
          "Admin changed the reason or the payment details of Harbor Music's fixed share.",
        ]
      }

      tab.close()
      kill()
      start([])
    }

    band.amend(id, fixed: [sample(20, ipi: "987654321")])
    expect band.bo.client.open_tab("/songs/{id}").texts(css(".why p"))
      == ["Admin changed Harbor Music's fixed share from 15.00% to 20.00%."]
  })
}

// One of the things that an edit can change. The song begins with shares for Harbor, Bo and Cy.
type Part =
  | add_writer
  | remove_writer
  | title
  | artist
  | harbors_percentage
  | harbors_reason
  | harbors_society
  | harbors_ipi
  | harbors_publisher
  | bos_percentage
  | bos_reason
  | remove_share
  | add_share

fn Part.words(self) -> Str {
  match self {
    :add_writer => "added Flo"
    :remove_writer => "removed Ed"
    :title | :artist => "changed the title or the artist"
    :harbors_percentage => "changed Harbor's fixed share from 10.00% to 15.00%"
    :harbors_reason | :harbors_society | :harbors_ipi | :harbors_publisher =>
      "changed the reason or the payment details of Harbor's fixed share"
    :bos_percentage => "changed Bo's fixed share from 5.00% to 6.00%"
    :bos_reason => "changed the reason or the payment details of Bo's fixed share"
    :remove_share => "removed Cy's fixed share of 1.00%"
    :add_share => "gave Ann a fixed share of 2.00%"
  }
}

fn listing_after(parts: [Part], band: Band, ed: Str, flo: Str) -> Listing {
  var details = Details { title: "Tin Roof", artist: "" }, credit = Credit {}
  var writers = band.ids() + [ed]
  var harbor = sample(10), bo = production(band.bo.id, 5)
  var others: List<FixedShare> = [production(band.cy.id, 1)]
  for part in Set.of(parts) {
    match part {
      :add_writer => writers.push(flo)
      :remove_writer => writers.retain(id => id != ed)
      :title => details.title = "Other Song"
      :artist => details.artist = "The Larks"
      :harbors_percentage => harbor.percentage = 15
      :harbors_reason => harbor.reason = "Loop"
      :harbors_society => credit.society = "PRS"
      :harbors_ipi => credit.ipi = "987654321"
      :harbors_publisher => credit.publisher = "Harbor Ltd"
      :bos_percentage => bo.percentage = 6
      :bos_reason => bo.reason = "Mixing"
      :remove_share => others.retain(share => not share.is_held_by(band.cy.id))
      :add_share => others.push(production(band.ann.id, 2))
    }
  }

  harbor.holder = :outsider(Outsider { name: "Harbor", credit })
  fixed_shares =
    ([harbor, bo] + others).map(share => FixedShareRow { id: share.holder.id(), share })
  Listing { details, writers, fixed_shares }
}

type Parts = List<Part> where it.size >= 1

test "an entry gives each kind of change that its edit made, and no other" (drawn: Parts)
    with scenarios, test_tabs {
  set_time_limit(5m)
  play(() => {
    (band, ed, flo) = (Band(), player("Ed"), player("Flo"))
    saved = listing_after([], band, ed.id, flo.id)

    // Few parts tend to be drawn, so a second edit makes all the rest.
    for parts in [drawn.list(), Part.all.filter(part => not drawn.has(part) or part == drawn[0])] {
      id = band.admin.send(Server.manage.add(saved))
      for member in band.players() + [ed] { member.rate(id, []) }
      change = Edit.of(saved, listing_after(parts, band, ed.id, flo.id))
      _ = band.admin.send(Server.manage.amend(band.position(id), change))

      tab = band.bo.client.open_tab("/songs/{id}")
      entry = tab.texts(css(".history li:first-child p"))
      expect tab.texts(css(".why p")) == entry and tab.count(css(".history li")) == 2
      for part in Part.all {
        is_made = parts.any(made => made.words() == part.words())
        expect entry.count(line => line.contains(part.words())) == (if is_made { 1 } else { 0 })
      }
    }
  })
}

test "a song's screen says when it was last active, and when each writer rated or accepted"
    with scenarios, test_tabs {
  play(() => {
    band = Band()
    id = band.list_song()
    wait(24h)
    band.ann.rate(id, [1, 2, 3])
    wait(48h)
    band.bo.rate(id, [1, 2, 3])
    wait(3h + 5m)
    for client in [band.cy.client, band.admin] {
      tab = client.open_tab("/songs/{id}")
      expect tab.texts(css(".last-activity")) == ["Last activity: 3 hours ago"]
      expect tab.texts(css(".standing > *"))
        == ["Rated", "2 days ago", "Rated", "3 hours ago", "Waiting", "Waiting"]
      tab.close()
    }

    for member in [band.cy, band.di] { member.rate(id, [1, 2, 3]) }
    wait(1h)
    band.di.accept(id, 1)
    wait(2h + 5m)
    tab = band.cy.client.open_tab("/songs/{id}")
    expect tab.texts(css(".last-activity")) == ["Last activity: 2 hours ago"]
    expect tab.texts(css(".standing > *"))
      == ["Waiting", "Waiting", "Waiting", "Accepted", "2 hours ago"]

    // A screen that's open follows what the others do.
    band.bo.call_another_round(id, 1)
    expect becomes_true(10s, () => tab.has_text(css(".last-activity"), "Last activity: now"))
    expect tab.texts(css(".standing > *")) == ["Waiting", "Waiting", "Waiting", "Waiting"]
  })
}
