import calls { Edit }
import test_tabs { css }
import server/scenarios { anonymous }
import ./band { Band, player, production, sample }
import ./credits { Credit }
import ./fixed_share { FixedShare }
import ./main { play }
import ./song { Details }
import ./versions { FixedPart, Line, Version }

test "only a final sheet can be downloaded, and not by a stranger" with scenarios {
  play(() => {
    band = Band()
    address = "/songs/{band.final_song()}/split-sheet.csv"
    reply = band.ann.client.get(address)
    expect reply.contains(
      "Title,Artist,Writer,Society,IPI,Publisher,Share,Accepted,Fixed share,Reason\r\n"
    )
    for row in ["Ann,,,,45.00%", "Bo,,,,30.00%", "Cy,,,,15.00%", "Di,,,,10.00%"] {
      expect reply.contains("Tin Roof,The Larks,{row},2027-03-01T")
    }

    expect player("mal").client.get(address).status() == 404
      and anonymous().get(address).status() == 401
    expect band.ann.client.get("/songs/{band.rated_song()}/split-sheet.csv").status() == 404
  })
}

test "IPI numbers are written bare, and other cells keep their marks" with scenarios, test_tabs {
  play(() => {
    band = Band()
    id = band.final_song("7-11")
    credits = [
      Credit { ipi: "00514782390" },
      Credit { ipi: "123456789" },
      Credit { publisher: "=1+1" },
    ]
    for i, credit in credits {
      _ = band.players()[i].client.send(Server.credits.update(Edit.of(Credit {}, credit)))
    }

    lines = csv.rows(band.ann.client.get("/songs/{id}/split-sheet.csv").body, ',')[1..].list()
    expect lines.map(cells => copy cells[4]) == ["00514782390", "123456789", "", ""]
    expect lines[2][5] == "'=1+1" and lines.all(cells => cells[0] == "'7-11")

    sheet = band.ann.client.open_tab("/songs/{id}/sheets/1")
    expect sheet.texts(css("tbody tr > :nth-child(3)"))[..2] == ["00514782390", "123456789"]
  })
}

fn downloaded(band: Band, id: Str) -> List<List<Text>> {
  csv.rows(band.ann.client.get("/songs/{id}/split-sheet.csv").body, ',')[1..].list()
}

test "an outsider has a row after the writers', and a final song keeps it" with scenarios {
  play(() => {
    band = Band()
    id = band.final_song(fixed: [sample(20)])
    expect band.amend(id, fixed: [sample(25)]) fails e and e.kind is :forbidden

    lines = downloaded(band, id)
    expect lines.map(cells => copy cells[6]) == ["36.00%", "24.00%", "12.00%", "8.00%", "20.00%"]
    expect lines[0][2] == "Ann" and lines[0][7].starts_with("2027") and lines[0][8..] == ["", ""]
    expect lines[4] == [
      "Tin Roof", "The Larks", "Harbor Music", "", "00123456789", "", "20.00%", "", "20.00%",
      "Sample",
    ]
  })
}

test "a writer's fixed share is on their own row, and names and reasons keep their marks"
    with scenarios {
  play(() => {
    band = Band()
    risky = FixedShare { ..sample(5, name: "=1+1"), reason: "@home" }
    lines = downloaded(band, band.final_song(fixed: [risky, production(band.bo.id, 15)]))
    expect lines.map(cells => [cells[2], cells[6], cells[8], cells[9]].join(" | ")) == [
      "Ann | 36.00% |  | ",
      "Bo | 39.00% | 15.00% | Production",
      "Cy | 12.00% |  | ",
      "Di | 8.00% |  | ",
      "'=1+1 | 5.00% | 5.00% | '@home",
    ]
  })
}

type Digit = Int where 0 <= it <= 9
type Digits = List<Digit> where it.is_empty() or 9 <= it.size <= 11

// A spreadsheet would run each of these, or change it as a number or a date.
const risky_texts: List<Text> = ["=1+1", "+A1", "-A1", "@SUM(A1)", "\tA1", "7-11", "007", "1E5"]

test "any IPI number is written as it is, and a risky text in any other column is marked" (
  digits: Digits,
) {
  ipi = digits.map(digit => "{digit}").join("")
  text = risky_texts[each(0..risky_texts.size)]
  line = Line {
    writer: "ann",
    name: text,
    credit: Credit { society: text, ipi, publisher: text },
    is_me: false,
    hundredths: 2500,
    fixed: FixedPart { hundredths: 500, reason: text },
    change: none,
    accepted_at: Moment.epoch(),
  }

  var file = rows(SplitSheet {
    version: Version { song_id: "s", round: 1 },
    standing: :final,
    details: Details { title: text, artist: text },
    drawn_at: Moment.epoch(),
    lines: [line],
  })

  marked = "'{text}"
  expect csv.rows(file.take_text(), ',')[1]
    == [marked, marked, marked, marked, ipi, marked, "25.00%", "{Moment.epoch()}", "5.00%", marked]
}
