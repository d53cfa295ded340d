import calls { Edit }
import test_tabs { css }
import server/scenarios
import ./band { Band, player }
import ./main { play }

test "a writer who has left can't put their note in another's name" with scenarios, test_tabs {
  play(() => {
    band = Band()
    id = band.rated_song()
    band.di.call_another_round(id, 1)
    band.amend(id, "Tin Roof", band.ids()[..3] + [player("Ed").id])
    _ = band.di.client.send(Server.account.rename(Edit.of("Di", "Ann")))
    expect band.bo.client.open_tab("/songs/{id}").texts(css(".history p")) == [
      "Admin added Ed, and removed Di.",
      "Di called for another round.",
      "Admin listed the song.",
    ]
  })
}
