#!/usr/bin/env python3
"""While memory is full, bottles still catch up beside dense tracks. This takes minutes.

    stet build && PROGRAM=$PWD/tmp/main PORT=8080 URL=http://127.0.0.1:8080 slow/full_memory.py
"""
import os, pathlib, sys, tempfile, time

sys.path.insert(0, str(pathlib.Path(__file__).resolve().parents[1] / "test"))
from crews import drop, join, send_drop, send_upload, serving, timed, upload, wait_for_drift


def filling_replies(ships):
    """Each reply, after the status that it has while there's room."""
    for ship in ships:
        yield 200, send_upload(ship, [(time.time(), -30, -20)])
        for _ in range(1000):
            yield 201, send_drop(ship, "\U0001F30A" * 500)


def fill_memory(ships):
    for usual, (status, body) in filling_replies(ships):
        if status == 507:
            return
        assert status == usual, (status, body)
    raise AssertionError("it never filled")


with tempfile.TemporaryDirectory() as folder:
    os.chdir(folder)
    with serving("data", SEED="1", STET_MEMORY="256M"):
        dropped = int(time.time()) - 5000 * 60
        tern, sailor, fillers = join("Tern"), join("sailor"), [join(f"filler{n}") for n in range(80)]
        for n in range(30):
            upload(join(f"near{n}"), [(dropped + i * 60, 1.2, -141.2) for i in range(5000)])

        # The sailor's line holds the bottles back until a fix in its middle takes it away.
        upload(tern, [(dropped, 0.4, -140.4)])
        upload(sailor, [(dropped - 3600, 0.4, -141.2), (dropped + 3600, 0.4, -139.6)])
        for _ in range(20):
            drop(tern)
        timed("filling memory", lambda: fill_memory(fillers))
        assert upload(sailor, [(dropped, 5, -140.4)])["sightings"] == 0
        timed("their drift", lambda: wait_for_drift(tern))
