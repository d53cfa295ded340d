import test_tabs { css }
import server/scenarios
import ./band { Band }
import ./main { play }

test "a writer's society, number and publisher go on their line of a sheet"
    with scenarios, test_tabs {
  play(() => {
    band = Band()
    id = band.final_song()
    tab = band.bo.client.open_tab("/account")
    tab.type("Collecting society", "BMI")
    tab.type("Publisher", "Bo Songs")
    tab.type("IPI number", "12-34")
    tab.click("Save details")
    expect tab.is_visible("An IPI number has 9 to 11 digits.")
    tab.type("IPI number", "514782390")
    tab.click("Save details")

    sheet = band.ann.client.open_tab("/songs/{id}/sheets/1")
    expect sheet.texts(css("tbody tr:nth-child(2) > *"))
      == ["Bo", "BMI", "514782390", "Bo Songs", "Mar 1, 2027", "30.00%"]
    file = band.ann.client.get("/songs/{id}/split-sheet.csv")
    expect file.contains("Bo,BMI,514782390,Bo Songs,30.00%")
  })
}

test "a writer's new name goes on their next sheet, and not on an earlier one"
    with scenarios, test_tabs {
  play(() => {
    band = Band()
    earlier = band.final_song()
    tab = band.di.client.open_tab("/account")
    tab.type("Name", " ")
    tab.click("Save name")
    expect tab.is_visible("Enter a name of up to 100 characters.")
    tab.type("Name", "Dinah")
    tab.click("Save name")

    for (id, name) in [(earlier, "Di"), (band.rated_song(), "Dinah")] {
      tab.visit("/songs/{id}")
      expect tab.texts(css(".shares .swatched")) == ["Ann", "Bo", "Cy", name]
    }
  })
}

test "a society's long name doesn't push the shares off a printed sheet" with scenarios, test_tabs {
  play(() => {
    band = Band()
    id = band.final_song()
    gema = Credit {
      society: "Gesellschaft für musikalische Aufführungs- und mechanische Vervielfältigungsrechte",
      ipi: "00514782390",
      publisher: "Universal Music Publishing Group",
    }

    _ = band.ann.client.send(Server.credits.update(Edit.of(Credit {}, gema)))

    tab = band.bo.client.open_tab("/songs/{id}/sheets/1")
    tab.resize(720, 1000)
    tab.set_printing(true)
    expect tab.count(css(".share")) == 4 and not tab.overflows_horizontally(css("html"))
  })
}

test "on a phone, a sheet leaves out the details that weren't given" with scenarios, test_tabs {
  play(() => {
    band = Band()
    _ = band.ann.client.send(Server.credits.update(Edit.of(Credit {}, Credit { society: "BMI" })))
    tab = band.bo.client.open_tab("/songs/{band.final_song()}/sheets/1")
    tab.resize(390, 800)
    rows = tab.bounding_boxes(css("tbody tr"))
    expect rows[0].height > rows[1].height + 10.0
  })
}
