// Scenes run the real main on a simulated network, disk and clock.
import test_tabs { css, open_tab }
import server/scenarios
import ./band { Band }  // so that stet eval has it

// Starts the server and runs a scene. Put any settings that the server needs here, as in "LIMIT=5".
pub fn play(scene: fn()) {
  settings: [Str] = [
    "ADMIN_EMAIL=admin@example.com",
    "ADMIN_PASSWORD=a-password",
    "SMTP={scenarios.mail_relay_address("smtp")}",
    "MAIL_FROM=app@example.com",
    "SITE_URL=https://app.example",
  ]

  scenarios.run(main, settings: settings, scene)
}

test "with no settings and no data, a visitor can try the method" with scenarios, test_tabs {
  scenarios.run(main, () => {
    tab = open_tab("/")
    expect tab.texts(css(".share")) == ["30.00%", "30.42%", "23.33%", "16.25%"]
    for name in ["Mara", "Theo"] { tab.type("Rate {name}", "1") }
    tab.type("Rate June", "98")
    expect tab.texts(css(".share")) == ["30.00%", "19.00%", "15.25%", "35.75%"]
  })
}

test "how it works warns of what writers would misjudge, and its figure is right"
    with scenarios, test_tabs {
  play(() => {
    band = Band()
    tab = each(open_tab("/"), band.ann.client.open_tab("/how-it-works"))
    for warning in [
      "pulls uneven splits toward even ones",
      "If four writers all rate by 70/10/10/10, the lead gets 58.33%.",
      "fixed shares, which come off the top",
      "Administrators are trusted with who is listed.",
      "one can replace a writer, even on a song of their own, and the song's history shows who did.",
      "Nobody else is shown your ratings, not even an administrator. But the shares come from them",
    ] {
      expect tab.has_text(css(".explainer"), warning)
    }

    id = band.list_song()
    band.rate_all(id, [[10, 10, 10], [70, 10, 10], [70, 10, 10], [70, 10, 10]])
    expect band.shares(id, 1) == [5833, 1389, 1389, 1389]
  })
}
