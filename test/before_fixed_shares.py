#!/usr/bin/env python3
"""Starts the built server on data that was saved before there were fixed shares. Ann, Bo, Cy and Di
wrote three songs, and always sent RATINGS. "Done" is final. Ann and Bo have rated "Half rated".
"Retitled" got that title under review, and its second version is now under review."""
from built_server import running, signed_in

RATINGS = [[50, 30, 20], [3, 1, 1], [100, 100, 0], [70, 20, 10]]


def check_final_song(ann, song):
    assert ann.download(song) == [
        "Title,Artist,Writer,Society,IPI,Publisher,Share,Accepted,Fixed share,Reason".split(","),
        "Done,,Ann,,,,45.00%,2027-01-08T13:01:08.894Z,,".split(","),
        "Done,,Bo,,,,30.00%,2027-01-08T13:01:08.896Z,,".split(","),
        "Done,,Cy,,,,15.00%,2027-01-08T13:01:08.898Z,,".split(","),
        "Done,,Di,,,,10.00%,2027-01-08T13:01:08.900Z,,".split(","),
    ], ann.download(song)


def check_half_rated_song(writers, song):
    for client, points in zip(writers[2:], RATINGS[2:]):
        client.rate(song, points)
    assert writers[0].shares(song, 1) == [4500, 3000, 1500, 1000]


def check_song_under_review(writers, song):
    for client in writers:
        client.accept(song, 2)
    progress = writers[0].call("progress/of_song", id=song)
    assert (progress["stage"], progress["promises"]) == ("final", []), progress
    assert progress["history"][1]["cause"]["amended"]["share_changes"] == [], progress
    assert writers[0].shares(song, 2) == [4500, 3000, 1500, 1000]


with running("before_fixed_shares.tar.gz"):
    band = [signed_in(f"{name}@example.com") for name in ["ann", "bo", "cy", "di"]]
    songs = band[0].songs()
    check_final_song(band[0], songs["Done"])
    check_half_rated_song(band, songs["Half rated"])
    check_song_under_review(band, songs["Retitled"])
