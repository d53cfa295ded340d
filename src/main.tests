// Scenes run the real main on a simulated network, disk and clock.
import csv
import test_tabs { css, open_tab }
import server/scenarios { checkpoint }
import ./band { Band, mailed_code, pick_cowriter, sign_in_by_form, signed_in, uneven_ratings }

// Starts the server and runs a scene. Put any settings that the server needs here, as in "LIMIT=5".
pub fn play(scene: fn()) {
  settings: [Str] = [
    "ADMIN_EMAIL=admin@example.com",
    "ADMIN_PASSWORD=a-password",
    "SMTP={scenarios.mail_relay_address("smtp")}",
    "MAIL_FROM=app@example.com",
    "SITE_URL=https://app.example",
  ]

  scenarios.run(main, settings: settings, scene)
}

test "with no settings and no data, a visitor can try the method" with scenarios, test_tabs {
  scenarios.run(main, () => {
    tab = open_tab("/")
    expect tab.texts(css(".share")) == ["30.00%", "30.42%", "23.33%", "16.25%"]
    for name in ["Mara", "Theo"] { tab.type("Rate {name}", "1") }
    tab.type("Rate June", "98")
    expect tab.texts(css(".share")) == ["30.00%", "19.00%", "15.25%", "35.75%"]
  })
}

test "how it works warns of what writers would misjudge, and its figure is right"
    with scenarios, test_tabs {
  play(() => {
    band = Band()
    tab = each(open_tab("/"), band.ann.client.open_tab("/how-it-works"))
    for warning in [
      "pulls uneven splits toward even ones",
      "If four writers all rate by 70/10/10/10, the lead gets 58.33%.",
      "fixed shares, which come off the top",
      "Administrators are trusted with who is listed.",
      "one can replace a writer, even on a song of their own, and the song's history shows who did.",
      "Nobody else is shown your ratings, not even an administrator. But the shares come from them",
    ] {
      expect tab.has_text(css(".explainer"), warning)
    }

    id = band.list_song()
    band.rate_all(id, [[10, 10, 10], [70, 10, 10], [70, 10, 10], [70, 10, 10]])
    expect band.shares(id, 1) == [5833, 1389, 1389, 1389]
  })
}

test "the example in README.md goes from invitations to a downloaded sheet"
    with scenarios, test_tabs {
  set_time_limit(2m)
  play(() => {
    names: List<Text> = ["Ann", "Bo", "Cy", "Di"]
    (office, since) = (open_tab("/"), checkpoint())
    sign_in_by_form(office, "admin", "a-password")
    office.click("People")
    for name in names {
      office.click("Invite someone")
      office.type("Their name", name)
      office.type("Their email", "{name.lower_ascii()}@example.com")
      office.click("Invite")
    }

    tabs = names.map(name => {
      tab = open_tab("/reset#{mailed_code(name, since)}", browser: name)
      tab.type("Password", "a-password")
      tab.click("Set password")
      tab.click("Sign in with it")
      sign_in_by_form(tab, name.lower_ascii(), "a-password")
      tab
    })

    office.click("Songs")
    office.click("List a song")
    office.type("Title", "Tin Roof")
    for name in names { pick_cowriter(office, name) }
    office.click("Add a fixed share")
    office.type("Held by", "outsider")
    office.type("Outsider's name", "Harbor Music")
    office.type("Percentage", "20")
    office.type("Reason", "Sample")
    office.click("Start the first round")

    for i, tab in tabs {
      tab.visit(office.address())
      for place, other in names.filter(name => name != names[i]) {
        tab.type("Points for {other}", "{uneven_ratings[i][place]}")
      }

      tab.click("Send my ratings")
    }

    for tab in tabs {
      tab.reload()
      tab.click("Accept this split")
      tab.click("Accept")
    }

    tabs[3].click("Full sheet")
    address = tabs[3].attribute("Download CSV", "href") else never
    rows = csv.rows(signed_in("di").get(address).body, ',')[1..].list()
    expect rows.map(cells => (cells[..7] + cells[8..]).join(",")) == [
      "Tin Roof,,Ann,,,,36.00%,,",
      "Tin Roof,,Bo,,,,24.00%,,",
      "Tin Roof,,Cy,,,,12.00%,,",
      "Tin Roof,,Di,,,,8.00%,,",
      "Tin Roof,,Harbor Music,,,,20.00%,20.00%,Sample",
    ]
  })
}
