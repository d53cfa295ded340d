#!/usr/bin/env python3
"""Takes two songs with 40 writers through the built server, one of them with ten fixed shares, and
compares each final sheet with the same method worked out in Python's exact fractions."""
import random
from fractions import Fraction

from built_server import PASSWORD, Client, logged, running, signed_in

WRITER_COUNT = 40


def invite_writers(admin):
    """Returns a client for each writer, by id."""
    for n in range(WRITER_COUNT):
        admin.call("people/invite", name=f"Writer {n}", email=f"w{n}@example.com", role="writer")
    for code in logged(r"/reset#([\w-]+)", WRITER_COUNT):
        Client().call("reset/set_password", code=code, password=PASSWORD)
    people = admin.call("people/list")
    return {it["id"]: signed_in(it["email"]) for it in people if it["role"] == "writer"}


def rate_at_random(client, song, rng):
    """Sends random ratings, and returns them by cowriter."""
    given = {it["writer"]: rng.randint(0, 100) for it in client.form(song)["ratings"]}
    client.rate(song, list(given.values()))
    return given


def expected_shares(writers, ballots, fixed):
    """`fixed` has each holder's hundredths, by a writer's id or an outsider's name."""
    portion = Fraction(10_000 - sum(fixed.values()), len(writers))
    exact = [
        fixed.get(writer, 0)
        + sum(portion * ballot.get(writer, 0) / sum(ballot.values()) for ballot in ballots)
        for writer in writers
    ]
    shares = [int(share) for share in exact]
    shares += [hundredths for holder, hundredths in fixed.items() if holder not in writers]
    by_remainder = sorted(range(len(writers)), key=lambda i: shares[i] - exact[i])
    for i in by_remainder[: 10_000 - sum(shares)]:
        shares[i] += 1
    return shares


def share_row(writers, name, hundredths):
    holder = {"writer": name} if name in writers else {"outsider": {"name": name}}
    share = {"holder": holder, "percentage": f"{hundredths / 100:.2f}", "reason": "é" * 200}
    return {"id": name, "share": share}


def check_big_song(admin, writers, fixed):
    listing = {
        "details": {"title": "Posse Cut", "artist": ""},
        "writers": list(writers),
        "fixed_shares": [share_row(writers, *share) for share in fixed.items()],
    }
    song = admin.call("manage/add", listing=listing)

    rng = random.Random(1)
    ballots = [rate_at_random(client, song, rng) for client in writers.values()]
    for client in writers.values():
        client.accept(song, 1)

    sheet = admin.call("versions/one", id=song, round=1)
    assert sheet["standing"] == "final", sheet
    shares = [line["hundredths"] for line in sheet["lines"]]
    assert shares == expected_shares(writers, ballots, fixed), shares
    progress = admin.call("progress/of_song", id=song)
    accepted = [line["accepted_at"] for line in sheet["lines"][:WRITER_COUNT]]
    assert [writer["done_at"] for writer in progress["writers"]] == accepted, progress
    assert progress["last_activity"] == accepted[-1], progress
    assert [row[6] for row in admin.download(song)[1:]] == [f"{it / 100:.2f}%" for it in shares]


with running():
    admin = signed_in("admin@example.com")
    writers = invite_writers(admin)
    check_big_song(admin, writers, {})

    holders = [name for n in range(5) for name in [f"Label {9 - n}", list(writers)[7 * n]]]
    check_big_song(admin, writers, {name: 1 + 137 * n for n, name in enumerate(holders)})
