#!/usr/bin/env python3
"""Checks in Chromium that nothing that was typed turns the app's words around. The data is that of
before_hidden_text.py. Its awkward texts override the direction, close or leave open an isolate,
break the line, or are just Hebrew. None of them has any ASCII after that."""
import json
import urllib.error

from browser import open_tab
from built_server import running, signed_in


def check_dis_history(tab, admin, song):
    """Her name comes before the percentages, in a saved entry and then in a new one."""
    def bo_reads(percentage):
        tab.visit(f"/songs/{song}")
        tab.wait_for(".why p", percentage)
        assert tab.lines_out_of_order() == [], tab.lines_out_of_order()

    tab.sign_in("bo@example.com")
    bo_reads("12.50%")
    admin.amend(song, lambda share: {**share, "percentage": "21"})
    bo_reads("21.00%")


def check_note(tab, song):
    """A note may still have any character."""
    seen = {"song_id": song, "round": 4}
    signed_in("bo@example.com").call("decisions/call_another_round", seen=seen, note="ρ\nσ\u2069\u202e")
    tab.visit(f"/songs/{song}")
    assert tab.texts(".why .note") == ["ρ\nσ\u2069\u202e"] and tab.lines_out_of_order() == []


def sweep(tab, admin, songs):
    """Yields a name for each screen, list and question that shows typed text, while it's showing."""
    for email in ["override@example.com", "sarah@example.com", "escape@example.com"]:
        tab.sign_in(email)
        for address in ["/account", "/"]:
            tab.visit(address)
            yield address
        for song in signed_in(email).call("catalog/list"):
            history = admin.call("progress/of_song", id=song["id"])["history"]
            for ending in [""] + [f"/sheets/{it['number']}" for it in history if it["has_sheet"]]:
                tab.visit(f"/songs/{song['id']}{ending}")
                yield f"a song{ending}"

    # The last of those is an administrator.
    for address in ["/", "/people"]:
        tab.visit(address)
        yield address
    for song in songs:
        tab.visit(f"/songs/{song['id']}/edit")
        yield "a song's form"
        tab.type("#writers", "example")
        tab.wait_for("[role=option]")
        yield "the list of cowriters"
        if song["stage"] != "final":
            tab.visit(f"/songs/{song['id']}")
            tab.click("button", "Withdraw")
            tab.wait_for("dialog")
            yield "the question before withdrawing"


def refusals(admin):
    """Returns each of the server's refusals that has a name in it."""
    ids = {it["email"].split("@")[0]: it["id"] for it in admin.call("people/list")}

    def refusal(export, **arguments):
        try:
            admin.call(export, **arguments)
        except urllib.error.HTTPError as error:
            assert error.code == 400, error
            return json.load(error)["message"]
        raise SystemExit(f"{export} took {arguments}")

    def listing(writers, *holders):
        rows = [{"id": "", "share": {"holder": it, "percentage": "1", "reason": "Sample"}} for it in holders]
        lineup = [ids[it] for it in ["ann", "bo", "cy", *writers]]
        details = {"title": "Other", "artist": ""}
        return refusal("manage/add", listing={"details": details, "writers": lineup, "fixed_shares": rows})

    admin.call("people/invite", name="α", email="alpha@example.com", role="writer")
    ids |= {"alpha": it["id"] for it in admin.call("people/list") if it["name"] == "α"}
    admin.call("people/set_disabled", id=ids["break"], is_disabled=True)
    holder = {"writer": ids["override"]}
    return [
        refusal("people/invite", name="Gus", email="flo@example.com", role="writer"),
        refusal("people/invite", name="ω\u2069\u202e", email="gus@example.com", role="writer"),
        refusal("people/withdraw", id=ids["override"]),
        listing(["break"]),
        listing(["override", "alpha"]),
        listing(["override"], {"outsider": {"name": "α"}}),
        listing(["override"], holder, holder),
        listing(["ed"], holder),
    ]


def check_every_screen(tab, admin, songs):
    faults = {}
    for width in [1280, 390]:
        tab.resize(width)
        for screen in sweep(tab, admin, songs):
            faults = {line: screen for line in tab.lines_out_of_order()} | faults
    tab.visit("/account")
    faults |= {line: "a refusal" for line in tab.lines_out_of_order(refusals(admin))}
    assert not faults, "".join(f"\n{screen}: {line}" for line, screen in faults.items())


with running("before_hidden_text.tar.gz"), open_tab() as tab:
    admin = signed_in("admin@example.com")
    songs = {it["title"]: it for it in admin.call("catalog/list")}
    check_every_screen(tab, admin, songs.values())
    check_dis_history(tab, admin, songs["Tin\nRoof"]["id"])
    check_note(tab, songs["ο\u2067"]["id"])
