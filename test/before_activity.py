#!/usr/bin/env python3
"""Starts the built server on data that was saved before ratings had times. Ann, Bo, Cy and Di wrote
two songs. Ann rated "Tin Roof" six seconds after it was listed. "Low Tide" is under review, and Ann
has accepted it."""
import time
from datetime import datetime

from built_server import running, signed_in

LISTED = "2027-01-08T13:43:21.226Z"
ACCEPTED = "2027-01-08T13:43:28.248Z"


def times(client, song):
    """Returns the song's last activity, and whether and when each of its writers was done."""
    progress = client.call("progress/of_song", id=song)
    [listed] = [it for it in client.call("catalog/list") if it["id"] == song]
    assert listed["last_activity"] == progress["last_activity"], (listed, progress)
    return listed["last_activity"], [(it["is_done"], it.get("done_at")) for it in progress["writers"]]


WAITING, JUST_RATED = (False, None), (True, None)

with running("before_activity.tar.gz"):
    ann, bo = signed_in("ann@example.com"), signed_in("bo@example.com")
    songs = bo.songs()
    tin_roof, low_tide = songs["Tin Roof"], songs["Low Tide"]
    assert times(bo, low_tide) == (ACCEPTED, [(True, ACCEPTED), WAITING, WAITING, WAITING])
    assert times(bo, tin_roof) == (LISTED, [JUST_RATED, WAITING, WAITING, WAITING])

    # If Ann's line gained a time, Bo would know that she had changed her ratings.
    ann.rate(tin_roof, [7, 7, 7])
    assert times(bo, tin_roof) == (LISTED, [JUST_RATED, WAITING, WAITING, WAITING])

    began = time.time()
    bo.rate(tin_roof, [7, 7, 7])
    rated, writers = times(bo, tin_roof)
    assert began - 0.01 <= datetime.fromisoformat(rated).timestamp() <= time.time(), rated
    assert writers == [JUST_RATED, (True, rated), WAITING, WAITING], writers
with running():
    assert times(bo, tin_roof) == (rated, writers)
