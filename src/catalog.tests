import test_tabs { css, open_tab }
import server/scenarios
import ./account { join_by_form }
import ./band { Band }
import ./main { play }
import ./manage

test "a newcomer has no songs, and a sign-out clears every tab" with scenarios, test_tabs {
  play(() => {
    tab = open_tab("/")
    join_by_form(tab, "ann")
    expect tab.is_visible("No songs yet")
    open_tab("/").click("Sign out")
    expect tab.is_visible("Sign in") and not tab.is_visible("No songs yet")
  })
}

test "the first screen has what waits for a writer, and their share of each song"
    with scenarios, test_tabs {
  play(() => {
    band = Band()
    band.ann.rate(band.list_song("To rate"), [1, 2, 3])
    band.bo.rate(band.list_song("Rated"), [1, 2, 3])
    _ = band.rated_song("To review")
    band.bo.accept(band.rated_song("Accepted"), 1)
    band.ann.call_another_round(band.rated_song("To rate again"), 1)
    band.admin.send(Server.manage.withdraw(band.position(band.rated_song("Dropped"))))
    _ = band.final_song("Done")

    tab = band.bo.client.open_tab("/")
    expect tab.texts(css(".to-do .song-title")) == ["To rate", "To review", "To rate again"]
    expect tab.texts(css(".to-do small"))
      == ["Round 1 · 1 of 4 rated", "Round 1 · 0 of 4 accepted", "Round 2 · 0 of 4 rated"]
    expect tab.texts(css(".next-step"))
      == ["Rate your cowriters", "Review your 30.00% share", "Rate your cowriters"]
    expect tab.texts(css("td .song-title"))
      == ["Done", "Dropped", "To rate again", "Accepted", "To review", "Rated", "To rate"]
    expect tab.texts(css("td .badge"))
      == ["Final", "Withdrawn", "Rating", "Reviewing", "Reviewing", "Rating", "Rating"]
    expect tab.texts(css("td .share")) == ["30.00%", "–", "–", "30.00%", "30.00%", "–", "–"]

    office = band.admin.open_tab("/")
    expect office.count(css("td .song-title")) == 7 and office.count(css(".to-do")) == 0
  })
}
