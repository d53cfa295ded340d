#!/usr/bin/env python3
"""Starts the built server on data that was saved before hidden characters were refused. Di's name
ends in U+202E, and she holds 12.5% of "Tin Roof", whose title has a line feed. Bo wrote three more
songs whose every field is as awkward, and so are his cowriters' names and details."""
from built_server import logged, running, signed_in


def finish(admin, song):
    """Has each writer send their form as it starts and accept, and returns the final shares."""
    progress = admin.call("progress/of_song", id=song)
    emails = {it["id"]: it["email"] for it in admin.call("people/list")}
    writers = [signed_in(emails[it["id"]]) for it in progress["writers"]]
    for client in writers:
        client.rate(song, round=progress["round"])
    for client in writers:
        client.accept(song, progress["round"])
    sheet = admin.call("versions/one", id=song, round=progress["round"])
    assert sheet["standing"] == "final" and sheet["details"] == progress["details"], sheet
    return [it["hundredths"] for it in sheet["lines"]]


def check_tin_roof(admin, song):
    assert admin.call("manage/remind", id=song) == 4
    logged("Rate your cowriters: Tin Roof", 4)
    admin.amend(song, lambda share: {**share, "percentage": "21"})
    assert finish(admin, song) == [1975, 1975, 1975, 4075]


def check_awkward_song(admin, song):
    def mend(share):
        """Retypes one outsider's name, and leaves their reason and their details as they are."""
        outsider = share["holder"].get("outsider")
        if outsider and "\u202e" in outsider["name"]:
            share = {**share, "holder": {"outsider": {**outsider, "name": "Zeta"}}}
        return {**share, "percentage": "4"}

    admin.amend(song, mend)
    assert finish(admin, song) == [1200, 1600] + [1200] * 5 + [400] * 3


def check_account(writer):
    name, credit = writer.call("account/my_name"), writer.call("credits/mine")
    assert writer.call("account/rename", change={"was": name, "now": name}) == name
    numbered = {**credit, "ipi": "123456789"}
    assert writer.call("credits/update", change={"was": credit, "now": numbered}) == numbered


with running("before_hidden_text.tar.gz"):
    admin = signed_in("admin@example.com")
    songs = admin.songs()
    check_tin_roof(admin, songs["Tin\nRoof"])
    check_awkward_song(admin, songs["ν\u2069\u202e"])
    check_account(signed_in("override@example.com"))
