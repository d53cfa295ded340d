import test_tabs { BrowserTab, css, open_tab }
import server/scenarios {
  Checkpoint, TestClient, anonymous, as_user, becomes_true, checkpoint, last_as_reply, wait,
}
import ./band { mailed_code, player, sign_in_by_form, signed_in }
import ./main { play }
import ./people
import ./reset

test "signing in takes the right password, which its owner can change" with scenarios, test_tabs {
  play(() => {
    (_, tab) = (player("ann"), open_tab("/"))
    sign_in_by_form(tab, "ann", "a-wrong-one")
    expect tab.is_visible("Those details don't match an account.")
    sign_in_by_form(tab, "ann", "a-password")
    tab.visit("/account")
    tab.type("Current password", "a-password")
    tab.type("New password", "another-password")
    tab.click("Change password")
    expect tab.is_visible("Your password has been changed.")
  })
}

test "a request to join is refused, whoever sends it and whatever its address" with scenarios {
  play(() => {
    (ann, admin) = (player("ann").client, signed_in("admin"))
    wait(10s)
    (everyone, since) = (admin.send(Server.people.list()), checkpoint())
    for client in [anonymous(), ann, admin] {
      for address in ["bo@example.com", "ann@example.com"] {
        for code in [none, some(Text("")), some(Text("123456"))] {
          reply = client.post_call(Server.account.join("Bo", address, "a-password", code))
          expect reply.status() == 403 and reply.contains("You need an invitation to join.")
        }
      }
    }

    // The calls above would follow a change of the fields' names.
    by_hand = `{"name": "Bo", "email": "bo@example.com", "password": "a-password", "code": "1"}`
    expect anonymous().post("/_calls/account/join", by_hand).status() == 403

    wait(1m)
    expect admin.send(Server.people.list()) == everyone and since.outgoing_calls("MAIL").is_empty()
    expect anonymous().send(Server.account.sign_in("bo@example.com", "a-password")) fails _
  })
}

test "a visitor is told to ask for an invitation, and can only get in by one"
    with scenarios, test_tabs {
  play(() => {
    (tab, since) = (open_tab("/"), checkpoint())
    expect tab.is_visible("No account yet? Ask an administrator for an invitation.")
    expect tab.texts(css(".sign-in :is(a, button)")) == ["Sign in", "Forgot your password?"]

    code: Text? = each(none, some("123456"))
    refusal =
      anonymous().post_call(Server.account.join("flo", "flo@example.com", "a-password", code))
    expect refusal.status() == 403 and refusal.contains("You need an invitation to join.")
    anonymous().send(Server.reset.send_link("flo@example.com"))
    wait(1m)
    expect since.outgoing_calls("MAIL flo@example.com").is_empty()
    admin = signed_in("admin")
    expect admin.send(Server.people.list()).size == 1

    admin.send(Server.people.invite("Flo", "flo@example.com", :writer))
    tab.visit("/reset#{mailed_code("flo", since)}")
    tab.type("Password", "her-own-password")
    tab.click("Set password")
    tab.click("Sign in with it")
    sign_in_by_form(tab, "flo", "her-own-password")
    expect tab.is_visible("No songs yet")
  })
}
