import tasks
import test_tabs { css, open_tab }
import unicode
import server/scenarios { TestClient, anonymous, becomes_true, checkpoint, wait }
import ./account
import ./band {
  Band, Player, entry_for, id_of, invite_only, listing, mailed_code, player, signed_in,
}
import ./main { play }
import ./manage
import ./people
import ./reset
import ./roles { Role }

test "an admin invites another, demotes them, and disables them" with scenarios, test_tabs {
  play(() => {
    (office, since) = (signed_in("admin").open_tab("/account"), checkpoint())
    office.click("People")
    office.click("Invite someone")
    office.type("Their name", "ann")
    office.type("Their email", "ann@example.com")
    office.type("Their role", "admin")
    office.click("Invite")
    anonymous().send(Server.reset.set_password(mailed_code("ann", since), "a-password"))

    ann = signed_in("ann")
    expect ann.send(Server.people.list()).size == 2
    office.click("Manage ann@example.com")
    office.click("Make writer")
    expect ann.send(Server.people.list()) fails e and e.kind is :forbidden
    office.click("Manage ann@example.com")
    office.click("Disable account")
    expect ann.send(Server.people.list()) fails e and e.kind is :signed_out
  })
}

test "a writer can't invite anyone, give a role or disable an account" with scenarios {
  play(() => {
    Player { client: ann, id: ann_id } = player("ann")
    admin_id = id_of(signed_in("admin"), "admin")
    inviting = Server.people.invite("cy", "cy@example.com", :writer)
    expect ann.send(inviting) fails e and e.kind is :forbidden
    expect ann.send(Server.people.set_role(ann_id, :admin)) fails e and e.kind is :forbidden
    expect ann.send(Server.people.set_disabled(admin_id, true)) fails e and e.kind is :forbidden
  })
}

test "an admin can disable another, even the first, but not themselves" with scenarios {
  play(() => {
    (ann, first) = (player("ann", :admin), signed_in("admin"))
    ann.client.send(Server.people.set_disabled(id_of(ann.client, "admin"), true))
    expect first.send(Server.people.list()) fails e and e.kind is :signed_out
    expect ann.client.send(Server.people.set_disabled(ann.id, true)) fails e
      and e.kind is :forbidden
  })
}

// The request search in access.tests can't follow an invitation's id or its code.
test "a withdrawn invitation's link stops working, and a used one can't be withdrawn"
    with scenarios {
  play(() => {
    (admin, since) = (signed_in("admin"), checkpoint())
    (id, code) = (invite_only(admin, "ed", :admin), mailed_code("ed", since))
    admin.send(Server.people.withdraw(id))
    expect anonymous().send(Server.reset.set_password(code, "a-password")) fails e
      and e.code == "bad-link"
    expect entry_for(admin, "ed") is none

    Player { client: ed, id: new_id } = player("ed")
    expect admin.send(Server.people.withdraw(new_id)) fails e and e.code == "in_use"
    expect admin.send(Server.people.invite_again(new_id)) fails e and e.code == "taken"
    expect ed.send(Server.account.my_name()) == "ed" and not ed.send(Server.account.is_admin())
  })
}

test "inviting someone again mails a new link, and doesn't undo their demotion"
    with scenarios, test_tabs {
  play(() => {
    (admin, other) = (signed_in("admin"), player("flo", :admin).client)
    admin.send(Server.people.invite("ed", "ed@example.com", :admin))
    wait(10s)
    (office, since) = (admin.open_tab("/people"), checkpoint())
    office.click("Manage ed@example.com")
    office.set_network(:late_request(5s))
    office.click("Invite again")
    other.send(Server.people.set_role(id_of(other, "ed"), :writer))

    anonymous().send(Server.reset.set_password(mailed_code("ed", since), "a-password"))
    expect not signed_in("ed").send(Server.account.is_admin())
  })
}

test "an invitation expires but still shows, and inviting again renews it"
    with scenarios, test_tabs {
  play(() => {
    start = checkpoint()
    _ = invite_only(signed_in("admin"), "Flo")
    code = mailed_code("flo", start)
    wait(8 * 24h)
    tab = open_tab("/reset#{code}", browser: "home")
    tab.type("Password", "a-password")
    tab.click("Set password")
    expect tab.is_visible("This link has been used or has expired.")

    (office, since) = (signed_in("admin").open_tab("/people"), checkpoint())
    expect office.texts(css("td .status")) == ["Active", "Invited"]
    office.click("Manage flo@example.com")
    office.click("Invite again")
    anonymous().send(Server.reset.set_password(mailed_code("flo", since), "a-password"))
    office.reload()
    expect office.texts(css("td .status")) == ["Active", "Active"]
  })
}

test "an address that's already invited is refused, until that invitation is withdrawn"
    with scenarios, test_tabs {
  play(() => {
    (band, start) = (Band(), checkpoint())
    (admin, flo) = (band.admin, invite_only(band.admin, "Flo"))
    code = mailed_code("flo", start)
    id = admin.send(Server.manage.add(listing("Tin Roof", band.ids() + [flo])))
    wait(10s)
    (everyone, song, since) = (admin.send(Server.people.list()), band.progress(id), checkpoint())

    refusal = "Flo has already been invited at that address."
    expect admin.send(Server.people.invite("Gus", "FLO@example.com", :admin)) fails e
      and e.message == refusal
    office = admin.open_tab("/people")
    office.click("Invite someone")
    office.type("Their name", "Gus")
    office.type("Their email", "FLO@example.com")
    office.type("Their role", "admin")
    office.click("Invite")
    expect office.texts(css(".field-error")) == [refusal]

    wait(10s)
    expect since.outgoing_calls("MAIL").is_empty()
    expect admin.send(Server.people.list()) == everyone and band.progress(id) == song
    anonymous().send(Server.reset.set_password(code, "a-password"))
    expect signed_in("flo").send(Server.account.my_name()) == "Flo"

    admin.send(Server.people.withdraw(invite_only(admin, "Hal")))
    admin.send(Server.people.invite("Ivy", "hal@example.com", :writer))
    expect entry_for(admin, "hal")?.name == "Ivy"
  })
}

test "an invitation whose reply is lost isn't refused as a second one" with scenarios, test_tabs {
  play(() => {
    office = signed_in("admin").open_tab("/people")
    office.click("Invite someone")
    office.type("Their name", "Flo")
    office.type("Their email", "flo@example.com")
    office.set_network(:lost_reply(1))
    office.click("Invite")
    expect becomes_true(30s, () => office.is_visible("The invitation is on its way."))
  })
}

type Standing = waiting | expired | disabled | joined

test "no invitation changes someone who is already there, however their address is written" (
  roles: [Role; 2],
  is_same_name: Bool,
  capitals: [Bool; 16],
) with scenarios {
  set_time_limit(5m)
  play(() => {
    (admin, start) = (signed_in("admin"), checkpoint())
    id = invite_only(admin, "Zoë", roles[0])
    standing = Standing.all[each(0..Standing.all.size)]
    match standing {
      :waiting => {}
      :expired => wait(200h)
      :disabled => admin.send(Server.people.set_disabled(id, true))
      :joined =>
        anonymous().send(Server.reset.set_password(mailed_code("Zoë", start), "a-password"))
    }

    var address = ""
    for i, char in each("zoë@example.com", "zoe\u{308}@example.com").char_list() {
      address.push_char(if capitals[i] { unicode.upper_char(char) } else { char })
    }

    wait(10s)
    (everyone, since) = (admin.send(Server.people.list()), checkpoint())
    name = if is_same_name { "Zoë" } else { "Gus" }
    expect admin.send(Server.people.invite(name, address, roles[1])) fails e
      and (if standing is :joined { e.code == "taken" } else { e.message.starts_with("Zoë has") })
    wait(10s)
    expect admin.send(Server.people.list()) == everyone and since.outgoing_calls("MAIL").is_empty()
  })
}

test "of two invitations to one address at the same moment, just one is taken" with scenarios {
  play(() => {
    admins = [signed_in("admin"), player("ann", :admin).client]
    invitees: List<(Text, Role)> = [("Flo", :writer), ("Gus", :admin)]
    statuses = simulate(only: [], () => tasks.map_index(2, i => {
      (name, role) = invitees[i]
      admins[i].post_call(Server.people.invite(name, "flo@example.com", role)).status()
    }))

    expect statuses.sorted() == [200, 400]
    saved = entry_for(admins[0], "flo") else never
    expect (saved.name, saved.role) == invitees[statuses.find(200) else never]
  })
}

type Choice = make_writer | disable | invite_again | withdraw

table Choice.label(self) -> Str {
  :make_writer  => "Make writer"
  :disable      => "Disable account"
  :invite_again => "Invite again"
  :withdraw     => "Withdraw invitation"
}

test "a late choice in a person's menu does just what it says, whatever was done meanwhile"
    with scenarios, test_tabs {
  play(() => {
    (admin, other) = (signed_in("admin"), player("flo", :admin).client)
    id = invite_only(admin, "ed", :admin)
    office = admin.open_tab("/people")
    choice = Choice.all[each(0..Choice.all.size)]
    office.click("Manage ed@example.com")
    office.set_network(:late_request(5s))
    office.click(choice.label())
    (call, status) = each(
      (Server.people.set_role(id, :writer), 200),
      (Server.people.set_disabled(id, true), 200),
      (Server.people.invite("Edward", "ed@example.com", :admin), 400),
      (Server.people.withdraw(id), 200),
    )
    expect other.post_call(call).status() == status

    meanwhile = entry_for(other, "ed")
    expected: Person? = match choice {
      :make_writer => meanwhile.map(ed => Person { ..ed, role: :writer })
      :disable => meanwhile.map(ed => Person { ..ed, is_disabled: true })
      :invite_again => meanwhile
      :withdraw => none
    }

    wait(10s)
    expect entry_for(other, "ed") == expected
  })
}
