import calls { Edit }
import test_tabs { css }
import server/scenarios { anonymous }
import ./account { joined }
import ./band { Band }
import ./credits { Credit }
import ./main { play }

test "only a final sheet can be downloaded, and not by a stranger" with scenarios {
  play(() => {
    band = Band()
    address = "/songs/{band.final_song()}/split-sheet.csv"
    reply = band.ann.client.get(address)
    expect reply.contains("Title,Artist,Writer,Society,IPI,Publisher,Share,Accepted\r\n")
    for row in ["Ann,,,,45.00%", "Bo,,,,30.00%", "Cy,,,,15.00%", "Di,,,,10.00%"] {
      expect reply.contains("Tin Roof,The Larks,{row},2027-03-01T")
    }

    expect joined("mal").get(address).status() == 404 and anonymous().get(address).status() == 401
    expect band.ann.client.get("/songs/{band.rated_song()}/split-sheet.csv").status() == 404
  })
}

test "IPI numbers are written bare, and other cells keep their marks" with scenarios, test_tabs {
  play(() => {
    band = Band()
    id = band.final_song("7-11")
    credits = [
      Credit { ipi: "00514782390" },
      Credit { ipi: "123456789" },
      Credit { publisher: "=1+1" },
    ]
    for i, credit in credits {
      _ = band.players()[i].client.send(Server.credits.update(Edit.of(Credit {}, credit)))
    }

    lines = csv.rows(band.ann.client.get("/songs/{id}/split-sheet.csv").body, ',')[1..].list()
    expect lines.map(cells => copy cells[4]) == ["00514782390", "123456789", "", ""]
    expect lines[2][5] == "'=1+1" and lines.all(cells => cells[0] == "'7-11")

    sheet = band.ann.client.open_tab("/songs/{id}/sheets/1")
    expect sheet.texts(css("tbody tr > :nth-child(3)"))[..2] == ["00514782390", "123456789"]
  })
}
