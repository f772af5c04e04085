#!/usr/bin/env python3
"""Drops 500 bottles around the world a year ago, and looks at what the tide has done with them."""
import random, time

from crews import DAY, address_of, call, join, seconds, send_drop, serving, time_of, timed, upload, wait_for_drift


def drop_around_the_world(ship, at):
    """The fixes are a minute apart. The first few places are upstream of Fiji and New Zealand."""
    rng = random.Random(1)
    places = [(-16.5 - i / 20, -179.5) for i in range(20)] + [(-37.5 - i / 5, 173) for i in range(10)]
    places += [(rng.uniform(-50, 50), rng.uniform(-180, 180)) for _ in range(1000)]
    upload(ship, [(at + i * 60, lat, lon) for i, (lat, lon) in enumerate(places)])
    bottles = []
    for i in range(len(places)):
        status, reply = send_drop(ship, at=at + i * 60)
        if status == 201:
            bottles.append(address_of(reply))
        else:
            assert (status, reply["error"]) == (409, "on_land"), reply
        if len(bottles) == 500:
            return bottles


with serving("tides", SEED="1"):
    tern, now = join("Tern"), int(time.time())
    bottles = timed("500 drops", lambda: drop_around_the_world(tern, now - 360 * DAY))
    timed("their drift", lambda: wait_for_drift(tern, 300, or_status="stranded"))

    stayed_afloat, coasts = [], set()
    for bottle in bottles:
        [voyage] = call(tern, bottle)["voyages"]
        points = call(tern, bottle + "/path")["points"]
        assert all(b["joined"] and abs(b["map_lon"] - a["map_lon"]) < 1 for a, b in zip(points, points[1:]))

        order = {point["at"]: i for i, point in enumerate(points)}
        times = [time_of(stranding) for stranding in voyage["strandings"]]
        for stranding, at, next_at in zip(voyage["strandings"], times, times[1:] + [float("inf")]):
            place, refloated = stranding["position"], at + 14 * DAY
            if refloated >= now:
                continue
            after = points[order[place["at"]] + 1]
            assert (seconds(after["at"]), after["lat"], after["lon"]) == (refloated, place["lat"], place["lon"])
            coasts.add(stranding["coast"])
            if refloated + 30 * DAY <= now:
                stayed_afloat.append(next_at > refloated + 30 * DAY)

    print(f"{sum(stayed_afloat)} of {len(stayed_afloat)} refloatings were followed by 30 days afloat")
    assert len(stayed_afloat) > 100 and sum(stayed_afloat) > len(stayed_afloat) / 2
    assert coasts & {"Fiji", "New Zealand"}, coasts
