#!/usr/bin/env python3
"""One fix is taken among 100,000 bottles, whatever it does to their leads. This takes minutes.

    stet build && PROGRAM=$PWD/tmp/main PORT=8080 URL=http://127.0.0.1:8080 slow/one_fix.py
"""
import os, pathlib, sys, tempfile, time

sys.path.insert(0, str(pathlib.Path(__file__).resolve().parents[1] / "test"))
from crews import DAY, call, drop_heap, join, send, serving, timed, upload, wait_for

# The ship, its fix in seconds after the drops, and how many bottles it then leads for.
STEPS = [
    ("misses them", "wide", (0, 1.5, -140.1), 0),
    ("misses them four days on", "wide", (4 * DAY, 1.5, -141.5), 0),
    ("makes the longest two lines beside them", "wide", (2 * DAY, 1.5, -141), 0),
    ("comes before them", "sailor", (-3600, 0, -140), 0),
    ("gains every lead", "sailor", (3600, 0, -140), 100_000),
    ("redraws the line, and keeps every lead", "sailor", (-1800, 0, -140), 100_000),
    ("passes them second", "behind", (600, 0, -140), 0),
    ("gives up every lead", "sailor", (0, 5, -140), 0),
    ("is a repeat", "behind", (600, 0, -140), 100_000),
    ("takes every lead from another ship", "ahead", (300, 0, -140), 100_000),
]

with tempfile.TemporaryDirectory() as folder:
    os.chdir(folder)
    with serving("data", SEED="1"):
        dropped = int(time.time()) - 4 * DAY
        ships = {name: join(name) for name in {step[1] for step in STEPS}}
        timed("100,000 drops", lambda: drop_heap(100, dropped, 0, -140))

        # A long log beside them all would hold up other writes for longer, and can be sent in parts.
        log, logger = [(dropped + i * 60, 1.9, -140.1) for i in range(5000)], join("logger")
        assert timed("a long log", lambda: upload(logger, log, 422))["error"] == "over_cpu"
        assert call(None, "/healthz") == "ok"
        assert timed("a day of it", lambda: upload(logger, log[:1440]))["added"] == 1440

        for what, name, (after, lat, lon), leads in STEPS:
            def send():
                return upload(ships[name], [(dropped + after, lat, lon)])

            assert timed(f"a fix that {what}", send)["added"] == (0 if what == "is a repeat" else 1)
            wait_for(lambda: send()["sightings"] == leads, 300)
