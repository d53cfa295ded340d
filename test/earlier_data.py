#!/usr/bin/env python3
"""Starts the built server on data that was saved while anyone could join, and before ratings had
revisions. Ed, Bo, Cy and Di joined by themselves, and are listed on Tin Roof in that order. Ed has
sent 60, 30, 10, and Bo has sent 3, 1, 1."""
import tarfile
import urllib.error
from pathlib import Path

from built_server import running, signed_in


def send(client, song, form, points):
    """Returns whether the ratings were taken."""
    given = [{**rating, "points": it} for rating, it in zip(form["ratings"], points)]
    change = {"was": form["ratings"], "now": given}
    try:
        client.call("ratings/send", id=song, round=1, revision=form["revision"], change=change)
    except urllib.error.HTTPError as refusal:
        assert b"changed_elsewhere" in refusal.read()
        return False
    return True


def check_earlier_data():
    ed, cy, di = (signed_in(f"{name}@example.com") for name in ["ed", "cy", "di"])
    [listed] = ed.call("catalog/list")
    assert listed["title"] == "Tin Roof", listed
    song = listed["id"]

    form = ed.call("ratings/mine", id=song)
    assert [rating["points"] for rating in form["ratings"]] == [60, 30, 10], form
    assert send(ed, song, form, [60, 30, 10])
    assert not send(ed, song, form, [100, 0, 0])

    # Bo's ratings count as they were saved.
    for client, points in [(ed, [50, 30, 20]), (cy, [100, 100, 0]), (di, [70, 20, 10])]:
        assert send(client, song, client.call("ratings/mine", id=song), points)
    sheet = ed.call("versions/one", id=song, round=1)
    assert [line["hundredths"] for line in sheet["lines"]] == [4500, 3000, 1500, 1000], sheet


with tarfile.open(Path(__file__).with_name("earlier_data.tar.gz")) as saved:
    saved.extractall("data")
with running():
    check_earlier_data()
