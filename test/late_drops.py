#!/usr/bin/env python3
"""Bottles that are reported after 100 ships' dense logs catch up in seconds, to the same sightings."""
import time

from crews import address_of, call, drop, join, seconds, serving, timed, upload, wait_for_drift

T = int(time.time()) - 5000 * 60


def at_anchor(ship, minute):
    return 1.2, -141.2


def under_way(ship, minute):
    return 1.2 + 0.005 * ship, -140.5 - 0.0002 * minute


def send_logs(place):
    for ship in range(100):
        upload(join(f"ship{ship}"), [(T + i * 60, *place(ship, i)) for i in range(5000)])


def drop_bottles(times):
    tern = join("Tern")
    upload(tern, [(T, 0.4, -140.4)])
    if times[-1] > T:
        upload(tern, [(T + 200 * 60, 0.4, -140.4)])
    return tern, [drop(tern, at=at) for at in times]


def sightings_by(fix, bottles):
    petrel = join("Petrel")
    assert upload(petrel, [fix])["sightings"] == len(bottles)
    places = {address_of(it): it["position"] for it in call(petrel, "/sightings?limit=1000")["sightings"]}
    return [places[bottle] for bottle in bottles]


def compare(name, place, times, limit):
    # None of the ships passes a bottle, so this run can do without them.
    with serving(name + "_alone", SEED="1"):
        tern, bottles = drop_bottles(times)
        wait_for_drift(tern, limit)
        point = call(tern, bottles[0] + "/path")["points"][-3]
        fix = (seconds(point["at"]), point["lat"], point["lon"])
        expected = sightings_by(fix, bottles)

    with serving(name, SEED="1"):
        timed("100 logs", lambda: send_logs(place))
        tern, bottles = timed(f"{len(times)} drops", lambda: drop_bottles(times))
        timed("their drift", lambda: wait_for_drift(tern, limit))
        assert sightings_by(fix, bottles) == expected


compare("at_anchor", at_anchor, [T] * 200, 20)
compare("under_way", under_way, [T + i * 60 for i in range(200)], 20)
compare("most_bottles", at_anchor, [T] * 1000, 60)
