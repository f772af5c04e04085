#!/usr/bin/env python3
"""The largest uploads, and the most that one can do to bottles. Each scene has a server of its own."""
import time

from crews import DAY, call, drop, expect, join, send_drop, serving, timed, upload, wait_for_drift

NOW = int(time.time())


def most_zones():
    """The most zones that one upload can touch: a year at top speed, close to the ice."""
    year = [(NOW - 365 * DAY + i * 6300, 79 + i % 2, i * 7) for i in range(5000)]
    racer = join("racer")
    assert timed("a year's track", lambda: upload(racer, year))["added"] == 5000
    upload(racer, year + year[:1], 400)
    assert len(call(racer, "/track?limit=1000")["points"]) == 1000


def most_legs_replaced():
    log = [(NOW - i * 60, 30, 179 + i / 500) for i in range(10_000)]
    logger = join("logger")
    upload(logger, log[::2])
    assert timed("a fix between each two", lambda: upload(logger, log[1::2]))["added"] == 5000


def oldest_drop():
    """A bottle has a year to catch up on."""
    old = join("old")
    upload(old, [(NOW - 365 * DAY, -58, 100)])
    bottle = drop(old, "\U0001F30A" * 500)
    timed("a year's drift", lambda: wait_for_drift(old))
    assert len(call(old, bottle + "/path")["points"]) > 1460
    assert timed("its chart", lambda: call(old, bottle + "/chart")).startswith("<svg")


def densest_tracks():
    """All of one ship's bottles are in one place, with the densest tracks beside them."""
    author = join("author")
    upload(author, [(NOW - 5000 * 60, 0, 180)])
    timed("1000 drops", lambda: [drop(author) for _ in range(1000)])
    expect(409, send_drop(author, "One too many"))
    assert len(call(author, "/bottles?limit=1000")["bottles"]) == 1000

    def moored(lat):
        return [(NOW - i * 60, lat, 179.9) for i in range(5000)]

    for n in range(20):
        ship = join(f"near{n}")
        assert timed("a track out of reach", lambda: upload(ship, moored(1.9)))["sightings"] == 0
    finder = join("finder")
    assert timed("a track in reach", lambda: upload(finder, moored(0)))["sightings"] == 1000
    assert len(call(finder, "/sightings?limit=1000")["sightings"]) == 1000

    # This bottle shares its zones with all of those tracks, and starts out of their reach.
    latecomer = join("latecomer")
    upload(latecomer, [(NOW - 5000 * 60, 0.9, 179.9)])
    timed("a drop among 21 such tracks", lambda: drop(latecomer))
    timed("its drift", lambda: wait_for_drift(latecomer, or_status="sighted"))


def lead_for_1000(dropped):
    """A sailor's straight line runs over all of an author's bottles. Returns the two ships."""
    author, sailor = join("author"), join("sailor")
    upload(author, [(dropped, 0, -140)])
    upload(sailor, [(dropped - 9 * 3600, 0, -142), (dropped + 15 * 3600, 0, -138)])
    for _ in range(1000):
        drop(author)
    return author, sailor


def sightings_redone():
    """The densest log along that line keeps every lead."""
    dropped = NOW - 6 * DAY
    _, sailor = lead_for_1000(dropped)
    line = [(dropped - 9 * 3600 + i * 60, 0, -142 + i / 360) for i in range(1441)]
    assert timed("a log that redoes 1000 sightings", lambda: upload(sailor, line))["sightings"] == 1000


def sightings_ended():
    """One fix off that line takes every lead away, with 6 days to catch up on."""
    dropped = NOW - 6 * DAY
    author, sailor = lead_for_1000(dropped)
    middle = [(dropped + 3 * 3600, 2, -140)]
    assert timed("a fix that ends 1000 sightings", lambda: upload(sailor, middle))["sightings"] == 0
    bottles = timed("their drift", lambda: wait_for_drift(author))
    assert all(it["status"] == "drifting" for it in bottles)


for scene in [most_zones, most_legs_replaced, oldest_drop, densest_tracks, sightings_redone, sightings_ended]:
    with serving(scene.__name__, SEED="1"):
        scene()
