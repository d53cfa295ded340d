import test_tabs { css }
import server/scenarios { Checkpoint, checkpoint, last_as_reply, start, wait }
import ./band { Band, listing, player, uneven_ratings }
import ./main { play }
import ./manage
import ./people
import ./song { Details }

with scenarios

// Takes a step, and returns the last mail that it caused to be sent to `name`.
fn mail_to(name: Str, step: fn()) -> Text? {
  wait(10s)
  since = checkpoint()
  step()
  wait(10s)
  sent = since.outgoing_calls("MAIL {name}@example.com")
  if sent.is_empty() { none } else { last_as_reply(sent).body }
}

fn first_line(name: Str, step: fn()) -> Text? {
  mail_to(name, step).map(text => Text(text.lines()[0]))
}

test "a writer is told when to rate, when to review, and when the split is final" {
  play(() => {
    band = Band()
    var id = ""
    invitation = mail_to("bo", () => { id = band.list_song() }) else ""
    expect invitation.lines() == [
      "Round 1 of “Tin Roof” is waiting for your ratings.",
      "",
      "https://app.example/songs/{id}",
    ]
    expect first_line("bo", () => band.rate_all(id, uneven_ratings))
      == "Version 1 of the split for “Tin Roof” is waiting for your answer."
    expect first_line("bo", () => {
      for member in band.players() { member.accept(id, 1) }
    }) == "Every writer has accepted version 1 of the split for “Tin Roof”."
  })
}

test "a writer is told if they're taken off a song, or it's withdrawn" {
  play(() => {
    (band, ed) = (Band(), player("Ed"))
    id = band.list_song()
    expect first_line(
      "di",
      () => band.amend(id, title: "New Name", writers: band.ids()[..3] + [ed.id]),
    ) == "An administrator has taken you off “Tin Roof”."
    expect first_line("ed", () => band.admin.send(Server.manage.withdraw(band.position(id))))
      == "An administrator has withdrawn “New Name”."
  })
}

test "a writer who was taken off a song gets no more mail about it" {
  play(() => {
    band = Band()
    id = band.rated_song()
    recast = Band { ..band, di: player("Ed") }
    recast.amend(id, writers: recast.ids())
    expect mail_to("di", () => {
      _ = band.admin.send(Server.manage.remind(id))
      recast.rate_all(id, uneven_ratings)
      for member in recast.players() { member.accept(id, 2) }
    }) is none
  })
}

test "an administrator's reminder goes only to those who are awaited" with test_tabs {
  play(() => {
    band = Band()
    id = band.rated_song()
    band.ann.accept(id, 1)
    tab = band.admin.open_tab("/songs/{id}")
    tab.click("Remind")
    expect tab.is_visible("A reminder is on its way to 3 writers.")
    expect mail_to("ann", () => tab.click("Remind")) is none
    expect first_line("bo", () => tab.click("Remind"))
      == "Version 1 of the split for “Tin Roof” is waiting for your answer."
    expect band.ann.client.send(Server.manage.remind(id)) fails e and e.kind is :forbidden
  })
}

test "a reminder isn't said to be on its way to a writer who is disabled" with test_tabs {
  play(() => {
    band = Band()
    id = band.rated_song()
    for member in [band.ann, band.bo, band.cy] { member.accept(id, 1) }
    band.admin.send(Server.people.set_disabled(band.di.id, true))
    tab = band.admin.open_tab("/songs/{id}")
    tab.click("Remind")
    expect not tab.has_text(css("body"), "on its way")
    expect tab.has_text(css("body"), "Di's account is disabled")
  })
}

type Part = awaited | done | disabled

test "a reminder's count is the number of mails that are sent" (parts: [Part; 3]) {
  play(() => {
    (band, has_mail) = (Band(), each(true, false))
    id = band.list_song()
    all_parts = parts.list() + [each(Part.awaited, Part.disabled)]
    for i, member in band.players() {
      match all_parts[i] {
        :awaited => {}
        :done => member.rate(id, [])
        :disabled => band.admin.send(Server.people.set_disabled(member.id, true))
      }
    }

    wait(10s)
    if not has_mail { start(["MAIL_FROM=not an address"]) }
    since = checkpoint()
    reply = band.admin.post_call(Server.manage.remind(id))
    wait(10s)

    sent = since.outgoing_calls("MAIL").size
    expect sent == if has_mail { all_parts.count(part => part is :awaited) } else { 0 }
    refusal = if has_mail { 400 } else { 403 }
    expect if sent > 0 { reply.body == "{sent}" } else { reply.status() == refusal }
  })
}

test "a writer whose account is disabled gets no mail" {
  play(() => {
    band = Band()
    id = band.rated_song()
    band.admin.send(Server.people.set_disabled(band.bo.id, true))
    expect mail_to("bo", () => band.ann.call_another_round(id, 1)) is none
  })
}

// test/before_hidden_text.py has such a title that's already saved, and is still mailed.
test "a title with a line break in it is refused, and nothing is mailed" {
  play(() => {
    band = Band()
    adding = Server.manage.add(listing("Tin\r\nBcc: mal@example.com", band.ids()))
    expect mail_to("bo", () => { expect band.admin.post_call(adding).status() == 400 }) is none
  })
}

test "a notice that has waited is dropped if it's no longer true" {
  var db = State {}
  details = Details { title: "Tin Roof", artist: "" }
  writers: List<Text> = ["ann", "bo", "cy", "di"]
  db.songs.insert("s", Song {
    details,
    writers,
    round: 2,
    stage: :reviewing,
    since: Moment.epoch(),
  })

  db.acceptances.insert(("s", 2, "bo"), Moment.epoch())

  notice = Notice { news: :time_to_review, writer: "ann", song_id: "s", title: "", round: 2 }
  expect is_still_true(db, notice)
  expect not is_still_true(db, Notice { ..notice, round: 1 })
  expect not is_still_true(db, Notice { ..notice, writer: each("bo", "ed") })
  expect not is_still_true(db, Notice { ..notice, news: each(:time_to_rate, :withdrawn, :removed) })
}

test "a saved title can't turn a mail's words backward" {
  notice = Notice {
    news: :time_to_rate,
    writer: "",
    song_id: "",
    title: "a\u{202e}\r\nb",
    round: 2,
  }

  expect body(notice, "/").lines()[0] == "Round 2 of “a  b” is waiting for your ratings."
}
