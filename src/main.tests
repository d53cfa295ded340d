// Scenes run the real main on a simulated network, disk and clock.
import test_tabs { css, open_tab }
import server/scenarios
import ./band { Band }  // so that stet eval has it

// Starts the server and runs a scene. Put any settings that the server needs here, as in "LIMIT=5".
pub fn play(scene: fn()) {
  settings: [Str] = [
    "ADMIN_EMAIL=admin@example.com",
    "ADMIN_PASSWORD=a-password",
    "SMTP={scenarios.mail_relay_address("smtp")}",
    "MAIL_FROM=app@example.com",
    "SITE_URL=https://app.example",
  ]

  scenarios.run(main, settings: settings, scene)
}

test "with no settings and no data, a visitor can try the method" with scenarios, test_tabs {
  scenarios.run(main, () => {
    tab = open_tab("/")
    expect tab.texts(css(".share")) == ["30.00%", "30.42%", "23.33%", "16.25%"]
    for name in ["Mara", "Theo"] { tab.type("Rate {name}", "1") }
    tab.type("Rate June", "98")
    expect tab.texts(css(".share")) == ["30.00%", "19.00%", "15.25%", "35.75%"]
  })
}
