#!/usr/bin/env python3
"""Starts the built server on data that was saved before accounts needed an invitation, and before
ratings had revisions. Ed, Bo, Cy and Di joined by themselves, and are listed on Tin Roof in that
order. Ed has sent 60, 30, 10, and Bo has sent 3, 1, 1."""
import urllib.error

from built_server import running, signed_in


def is_out_of_date(client, song, form):
    try:
        client.rate(song, [100, 0, 0], form=form)
    except urllib.error.HTTPError as refusal:
        return b"changed_elsewhere" in refusal.read()
    return False


with running("before_invitations.tar.gz"):
    ed, cy, di = (signed_in(f"{name}@example.com") for name in ["ed", "cy", "di"])
    [listed] = ed.call("catalog/list")
    assert listed["title"] == "Tin Roof", listed
    song = listed["id"]

    form = ed.form(song)
    assert [rating["points"] for rating in form["ratings"]] == [60, 30, 10], form
    ed.rate(song, form=form)
    assert is_out_of_date(ed, song, form)

    # Bo's ratings count as they were saved.
    for client, points in [(ed, [50, 30, 20]), (cy, [100, 100, 0]), (di, [70, 20, 10])]:
        client.rate(song, points)
    assert ed.shares(song, 1) == [4500, 3000, 1500, 1000], ed.shares(song, 1)
