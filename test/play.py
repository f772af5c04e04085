#!/usr/bin/env python3
"""Plays a whole game on the built server, and then tries its largest requests and crowds."""
import time

from crews import DAY, PASSWORD, address_of, call, drop, expect_refused_start, join, seconds, serving, time_of, timed, upload, wait_for, wait_for_drift


def play():
    with serving("game", SEED="1", GRACE="15s"):
        ann, bo, cy, now = join("ann"), join("bo"), join("cy"), time.time()
        upload(ann, [(now - 600, 0, 179.99)])
        bottle = drop(ann)
        assert upload(bo, [(now, 0, -179.99)])["sightings"] == 1
        assert upload(cy, [(now - 1, 0, -179.99)])["sightings"] == 1

    for other in [{"SEED": "2"}, {"GRACE": "9s"}, {"GRACE": "0s"}]:
        expect_refused_start("game", **other)

    with serving("game") as server:
        wait_for(lambda: call(ann, bottle)["status"] == "found")
        assert call(cy, bottle)["voyages"][0]["found"]["ship"] == "cy"
        call(bo, bottle, status=404)
        upload(cy, [(time.time() + 60, 0, -179.99)])
        call(cy, bottle + "/throw", {"line": "Fair winds"})
        assert [voyage["line"] for voyage in call(ann, bottle)["voyages"]] == ["Ahoy", "Fair winds"]
        server.terminate()
        assert server.wait(30) == 0


def join_code():
    """The code is whatever the latest start says, and an empty one doesn't mean that there's none."""
    for name, settings, status in [("Tern", {"JOIN_CODE": "8 chars!"}, 403), ("Skua", {}, 200)]:
        with serving("codes", **settings):
            call(None, "/join", {"name": name, "password": PASSWORD}, status)
            call(None, "/join", {"name": name + " II", "password": PASSWORD, "code": "8 chars!"}, 200)
    for code in ["", "short"]:
        expect_refused_start("codes", JOIN_CODE=code)


def largest():
    with serving("large", SEED="1"):
        now = time.time()

        # The most zones that one upload can touch: a year at top speed, close to the ice.
        year = [(now - 365 * DAY + i * 6300, 79 + i % 2, i * 7) for i in range(5000)]
        racer = join("racer")
        assert timed("a year's track", lambda: upload(racer, year))["added"] == 5000
        upload(racer, year + year[:1], 400)
        assert len(call(racer, "/track?limit=1000")["points"]) == 1000

        # The most legs that one upload can replace.
        log = [(now - i * 60, 30, 179 + i / 500) for i in range(10_000)]
        logger = join("logger")
        upload(logger, log[::2])
        assert timed("a fix between each two", lambda: upload(logger, log[1::2]))["added"] == 5000

        # A bottle with a year to catch up on.
        old = join("old")
        upload(old, [(now - 365 * DAY, -58, 100)])
        bottle = drop(old, "\U0001F30A" * 500)
        timed("a year's drift", lambda: wait_for_drift(old))
        assert len(call(old, bottle + "/path")["points"]) > 1460
        assert timed("its chart", lambda: call(old, bottle + "/chart")).startswith("<svg")

        # All of one ship's bottles in one place, and the densest tracks beside them.
        author = join("author")
        upload(author, [(now - 5000 * 60, 0, 180)])
        timed("1000 drops", lambda: [drop(author) for _ in range(1000)])
        call(author, "/bottles", {"note": "One too many"}, 409)
        assert len(call(author, "/bottles?limit=1000")["bottles"]) == 1000

        def moored(lat):
            return [(now - i * 60, lat, 179.9) for i in range(5000)]

        for n in range(20):
            ship = join(f"near{n}")
            assert timed("a track out of reach", lambda: upload(ship, moored(1.9)))["sightings"] == 0
        finder = join("finder")
        assert timed("a track in reach", lambda: upload(finder, moored(0)))["sightings"] == 1000
        assert len(call(finder, "/sightings?limit=1000")["sightings"]) == 1000

        # This bottle shares its zones with all of those tracks, and starts out of their reach.
        latecomer = join("latecomer")
        upload(latecomer, [(now - 5000 * 60, 0.9, 179.9)])
        bottle = timed("a drop among 21 such tracks", lambda: drop(latecomer))
        timed("its drift", lambda: wait_for_drift(latecomer, address=bottle, or_status="sighted"))

        # A ship leads for 1000 bottles by a straight line. Its densest log keeps them all.
        dropped = int(now) - 6 * DAY
        author, sailor = join("second author"), join("sailor")
        upload(author, [(dropped, 0, -140)])
        line = [(dropped - 9 * 3600 + i * 60, 0, -142 + i / 360) for i in range(1441)]
        upload(sailor, [line[0], line[-1]])
        for _ in range(1000):
            drop(author)
        assert timed("a log that redoes 1000 sightings", lambda: upload(sailor, line))["sightings"] == 1000

        # Another leads for 1000 more, until one fix takes them all away, with 6 days to catch up on.
        author, sailor = join("third author"), join("second sailor")
        upload(author, [(dropped, 0, -160)])
        upload(sailor, [(dropped - 9 * 3600, 0, -162), (dropped + 15 * 3600, 0, -158)])
        for _ in range(1000):
            drop(author)
        middle = [(dropped + 3 * 3600, 2, -160)]
        assert timed("a fix that ends 1000 sightings", lambda: upload(sailor, middle))["sightings"] == 0
        bottles = timed("their drift", lambda: wait_for_drift(author))
        assert all(it["status"] == "drifting" for it in bottles)


def openings():
    """Each of 1000 bottles with the longest notes has its own opening, in pages of any size."""
    with serving("openings", SEED="1"):
        # The store ends a page early if its items are too large, so this is the longest name.
        tern = join("Tern" * 16)
        upload(tern, [(time.time(), 0, -140)])
        notes = [str(n).rjust(40, "\U0001F30A").ljust(500, "\U0001F30A") for n in range(1000)]
        dropped = {drop(tern, note): note[:40] for note in notes}

        def openings_in(items):
            return [(address_of(it), it["opening"]) for it in items]

        whole = openings_in(timed("1000 openings", lambda: call(tern, "/bottles?limit=1000"))["bottles"])
        assert whole == sorted(dropped.items(), reverse=True)

        pages = [call(tern, "/bottles?limit=7")]
        while "next" in pages[-1]:
            pages.append(call(tern, "/bottles?limit=7&from=" + pages[-1]["next"]))
        assert [openings_in(it["bottles"]) for it in pages] == [whole[i:i + 7] for i in range(0, 1000, 7)]


def holding():
    """A ship holds 1000 bottles with the longest notes, and they all wash overboard together."""
    with serving("holding", SEED="1", GRACE="2s", KEEP="8760h"):
        finder, now = join("finder"), int(time.time())
        upload(finder, [(now, 0, -140)])

        def drop_for_finder(name):
            author = join(name)
            upload(author, [(now - 120, 0, -140)])
            for _ in range(1000):
                drop(author, "\U0001F30A" * 500)
            return author

        def held():
            return call(finder, "/holding?limit=1000")["bottles"]

        drop_for_finder("author")
        wait_for(lambda: len(held()) == 1000)
        stories = timed("1000 stories", held)
        assert stories == sorted(stories, key=lambda it: (it["keep_until"], it["id"]))
        assert all(seconds(it["keep_until"]) > now + 365 * DAY for it in stories)

    with serving("holding", KEEP="1s"):
        author = drop_for_finder("second author")

        def have_all_washed_overboard():
            bottles = call(author, "/bottles?limit=1000")["bottles"]
            return all(it["status"] == "drifting" for it in bottles) and all(
                call(author, address_of(it))["voyages"][-1]["washed_overboard"] for it in bottles)

        timed("1000 washed overboard", lambda: wait_for(have_all_washed_overboard))
        assert held() == stories


def crowded():
    """A ship's smallest requests are taken, however many tracks other ships have nearby."""
    with serving("crowded", SEED="1"):
        midnight = int(time.time()) // DAY * DAY - DAY
        author, sailor = join("author"), join("sailor")
        upload(author, [(midnight, 0, -140)])
        first = drop(author)
        assert upload(sailor, [(midnight - 3600, 0, -140), (midnight + 3600, 0, -140)])["sightings"] == 1

        # Each of these legs crosses the corner of four zones.
        circling = [(midnight + i * 60, (-1) ** i / 1000, -140 + (-1) ** i / 1000) for i in range(1, 360)]
        timed("550 tracks in one place", lambda: [upload(join(f"ship{n}"), circling) for n in range(550)])

        second = timed("a drop among them", lambda: drop(author))
        elsewhere = [(midnight, 5, -140)]
        assert timed("a fix that ends a sighting", lambda: upload(sailor, elsewhere))["sightings"] == 0
        for bottle in [first, second]:
            wait_for(lambda: call(author, bottle)["status"] == "sighted")
            assert time_of(call(author, bottle)) == midnight + 60


play()
join_code()
largest()
openings()
holding()
crowded()
