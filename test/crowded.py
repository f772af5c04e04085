#!/usr/bin/env python3
"""A ship's smallest requests are taken, however many tracks other ships have nearby."""
import time

from crews import DAY, call, drop, join, serving, time_of, timed, upload, wait_for

with serving("crowded", SEED="1"):
    midnight = int(time.time()) // DAY * DAY - DAY
    author, sailor = join("author"), join("sailor")
    upload(author, [(midnight, 0, -140)])
    first = drop(author)
    assert upload(sailor, [(midnight - 3600, 0, -140), (midnight + 3600, 0, -140)])["sightings"] == 1

    # Each of these legs crosses the corner of four zones.
    circling = [(midnight + i * 60, (-1) ** i / 1000, -140 + (-1) ** i / 1000) for i in range(1, 360)]
    timed("550 tracks in one place", lambda: [upload(join(f"ship{n}"), circling) for n in range(550)])

    second = timed("a drop among them", lambda: drop(author))
    elsewhere = [(midnight, 5, -140)]
    assert timed("a fix that ends a sighting", lambda: upload(sailor, elsewhere))["sightings"] == 0
    for bottle in [first, second]:
        wait_for(lambda: call(author, bottle)["status"] == "sighted")
        assert time_of(call(author, bottle)) == midnight + 60
