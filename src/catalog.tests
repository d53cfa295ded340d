import test_tabs { css, open_tab }
import server/scenarios { wait }
import ./band { Band, player, sign_in_by_form }
import ./main { play }
import ./manage

test "a newcomer has no songs, and a sign-out clears every tab" with scenarios, test_tabs {
  play(() => {
    (_, tab) = (player("ann"), open_tab("/"))
    sign_in_by_form(tab, "ann", "a-password")
    expect tab.is_visible("No songs yet")
    open_tab("/").click("Sign out")
    expect tab.is_visible("Sign in") and not tab.is_visible("No songs yet")
  })
}

test "the first screen has what waits for a writer, and their share of each song"
    with scenarios, test_tabs {
  play(() => {
    band = Band()
    band.ann.rate(band.list_song("To rate"), [1, 2, 3])
    band.bo.rate(band.list_song("Rated"), [1, 2, 3])
    _ = band.rated_song("To review")
    band.bo.accept(band.rated_song("Accepted"), 1)
    band.ann.call_another_round(band.rated_song("To rate again"), 1)
    band.admin.send(Server.manage.withdraw(band.position(band.rated_song("Dropped"))))
    _ = band.final_song("Done")

    tab = band.bo.client.open_tab("/")
    expect tab.texts(css(".to-do .song-title")) == ["To rate", "To review", "To rate again"]
    expect tab.texts(css(".to-do small"))
      == ["Round 1 · 1 of 4 rated", "Round 1 · 0 of 4 accepted", "Round 2 · 0 of 4 rated"]
    expect tab.texts(css(".next-step"))
      == ["Rate your cowriters", "Review your 30.00% share", "Rate your cowriters"]
    expect tab.texts(css("td .song-title"))
      == ["Done", "Dropped", "To rate again", "Accepted", "To review", "Rated", "To rate"]
    expect tab.texts(css("td .badge"))
      == ["Final", "Withdrawn", "Rating", "Reviewing", "Reviewing", "Rating", "Rating"]
    expect tab.texts(css("td .share")) == ["30.00%", "–", "–", "30.00%", "30.00%", "–", "–"]

    office = band.admin.open_tab("/")
    expect office.count(css("td .song-title")) == 7 and office.count(css(".to-do")) == 0
  })
}

// Three songs are listed a day apart. A day later Ann rates the first, and then three hours pass.
fn band_with_three_songs() -> Band {
  band = Band()
  ids = ["Tin Roof", "Low Tide", "Neon"].map(title => {
    id = band.list_song(title)
    wait(24h)
    id
  })

  band.ann.rate(ids[0], [1, 2, 3])
  wait(3h + 5m)
  band
}

test "the list starts with the most recently active song, and sorts either way"
    with scenarios, test_tabs {
  play(() => {
    band = band_with_three_songs()
    for client in [band.bo.client, band.admin] {
      tab = client.open_tab("/")
      expect tab.texts(css("td .song-title")) == ["Tin Roof", "Neon", "Low Tide"]
      expect tab.texts(css("td.wide-only time")) == ["3 days ago", "1 day ago", "2 days ago"]
      expect tab.texts(css("td:not(.wide-only) time")) == ["3 hours ago", "1 day ago", "2 days ago"]

      tab.click(css("th button", text: "Last activity"))
      expect tab.texts(css("td .song-title")) == ["Low Tide", "Neon", "Tin Roof"]
      tab.click(css("th button", text: "Last activity"))
      expect tab.texts(css("td .song-title")) == ["Tin Roof", "Neon", "Low Tide"]
    }

    expect band.bo.client.open_tab("/").texts(css(".to-do .song-title"))
      == ["Tin Roof", "Low Tide", "Neon"]
  })
}

test "each song's last activity can be read on a phone" with scenarios, test_tabs {
  play(() => {
    tab = band_with_three_songs().bo.client.open_tab("/")
    tab.resize(390, 800)
    times = tab.bounding_boxes(css("td time"))
    expect times.size == 3 and times.all(box => box.width > 0.0 and box.x + box.width <= 390.0)
    expect tab.texts(css("td time")) == ["3 hours ago", "1 day ago", "2 days ago"]
    expect not tab.overflows_horizontally(css("html"))
  })
}
