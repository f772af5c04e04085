#!/usr/bin/env python3
"""One fix takes away a ship's 60,000 leads, and they all go to the ship that was behind it."""
import time

from crews import DAY, call, drop_heap, join, serving, timed, upload, wait_for

with serving("data", SEED="1"):
    dropped = int(time.time()) - DAY
    sailor, behind = join("sailor"), join("behind")
    line, later = [(dropped - 3600, 0, -140), (dropped + 3600, 0, -140)], [(dropped + 600, 0, -140)]
    upload(sailor, line)
    upload(behind, later)
    timed("60,000 drops", lambda: drop_heap(60, dropped, 0, -140))
    assert upload(sailor, line)["sightings"] == 60_000

    receipt = timed("the fix", lambda: upload(sailor, [(dropped, 5, -140)]))
    assert receipt == {"added": 1, "skipped": 0, "sightings": 0}, receipt
    assert call(sailor, "/sightings")["sightings"] == []
    timed("the new leads", lambda: wait_for(lambda: upload(behind, later)["sightings"] == 60_000, 300))
