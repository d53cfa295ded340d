import server/scenarios { anonymous }
import ./account { joined }
import ./band { Band }
import ./main { play }

test "only a final sheet can be downloaded, and not by a stranger" with scenarios {
  play(() => {
    band = Band()
    address = "/songs/{band.final_song()}/split-sheet.csv"
    reply = band.ann.client.get(address)
    expect reply.contains("Title,Artist,Writer,Society,IPI,Publisher,Share,Accepted\r\n")
    for row in ["Ann,,,,45.00%", "Bo,,,,30.00%", "Cy,,,,15.00%", "Di,,,,10.00%"] {
      expect reply.contains("Tin Roof,The Larks,{row},2027-03-01T")
    }

    expect joined("mal").get(address).status() == 404 and anonymous().get(address).status() == 401
    expect band.ann.client.get("/songs/{band.rated_song()}/split-sheet.csv").status() == 404
  })
}
