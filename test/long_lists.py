#!/usr/bin/env python3
"""The longest pages of GET /bottles and GET /holding."""
import time

from crews import DAY, address_of, call, drop, join, seconds, serving, timed, upload, wait_for


def openings():
    """Each of 1000 bottles with the longest notes has its own opening, in pages of any size."""
    with serving("openings", SEED="1"):
        # The store ends a page early if its items are too large, so this is the longest name.
        tern = join("Tern" * 16)
        upload(tern, [(time.time(), 0, -140)])
        notes = [str(n).rjust(40, "\U0001F30A").ljust(500, "\U0001F30A") for n in range(1000)]
        dropped = {drop(tern, note): note[:40] for note in notes}

        def openings_in(items):
            return [(address_of(it), it["opening"]) for it in items]

        whole = openings_in(timed("1000 openings", lambda: call(tern, "/bottles?limit=1000"))["bottles"])
        assert whole == sorted(dropped.items(), reverse=True)

        pages = [call(tern, "/bottles?limit=7")]
        while "next" in pages[-1]:
            pages.append(call(tern, "/bottles?limit=7&from=" + pages[-1]["next"]))
        assert [openings_in(it["bottles"]) for it in pages] == [whole[i:i + 7] for i in range(0, 1000, 7)]


def holding():
    """A ship holds 1000 bottles with the longest notes, and they all wash overboard together."""
    with serving("holding", SEED="1", GRACE="2s", KEEP="8760h"):
        finder, now = join("finder"), int(time.time())
        upload(finder, [(now, 0, -140)])

        def drop_for_finder(name):
            author = join(name)
            upload(author, [(now - 120, 0, -140)])
            for _ in range(1000):
                drop(author, "\U0001F30A" * 500)
            return author

        def held():
            return call(finder, "/holding?limit=1000")["bottles"]

        drop_for_finder("author")
        wait_for(lambda: len(held()) == 1000)
        stories = timed("1000 stories", held)
        assert stories == sorted(stories, key=lambda it: (it["keep_until"], it["id"]))
        assert all(seconds(it["keep_until"]) > now + 365 * DAY for it in stories)

    with serving("holding", KEEP="1s"):
        author = drop_for_finder("second author")

        def have_all_washed_overboard():
            bottles = call(author, "/bottles?limit=1000")["bottles"]
            return all(it["status"] == "drifting" for it in bottles) and all(
                call(author, address_of(it))["voyages"][-1]["washed_overboard"] for it in bottles)

        timed("1000 washed overboard", lambda: wait_for(have_all_washed_overboard))
        assert held() == stories


openings()
holding()
