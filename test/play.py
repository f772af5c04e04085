#!/usr/bin/env python3
"""Plays a whole game on the built server, with a crash in the middle."""
import time

from crews import call, drop, expect_refused_start, join, serving, upload, wait_for

with serving("game", SEED="1", GRACE="15s"):
    ann, bo, cy, now = join("ann"), join("bo"), join("cy"), time.time()
    upload(ann, [(now - 600, 0, 179.99)])
    bottle = drop(ann)
    assert upload(bo, [(now, 0, -179.99)])["sightings"] == 1
    assert upload(cy, [(now - 1, 0, -179.99)])["sightings"] == 1

for other in [{"SEED": "2"}, {"GRACE": "9s"}, {"GRACE": "0s"}]:
    expect_refused_start("game", **other)

with serving("game") as server:
    wait_for(lambda: call(ann, bottle)["status"] == "found")
    assert call(cy, bottle)["voyages"][0]["found"]["ship"] == "cy"
    call(bo, bottle, status=404)
    upload(cy, [(time.time() + 60, 0, -179.99)])
    call(cy, bottle + "/throw", {"line": "Fair winds"})
    assert [voyage["line"] for voyage in call(ann, bottle)["voyages"]] == ["Ahoy", "Fair winds"]
    server.terminate()
    assert server.wait(30) == 0
