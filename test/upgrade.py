#!/usr/bin/env python3
"""Starts the built server on data from before bottles refloated or washed overboard."""
import json, pathlib, tarfile, time

from crews import DAY, address_of, call, log_in, seconds, serving, wait_for_drift

tarfile.open(pathlib.Path(__file__).with_name("old_data.tar.gz")).extractall()
old = json.load(open("old_data/replies.json"))
address = {name: address_of(it["story"]) for name, it in old.items()}

began = int(time.time())
with serving("old_data/data"):
    tern, petrel = log_in("Tern"), log_in("Petrel")
    [held] = call(petrel, "/holding")["bottles"]
    assert held["id"] == old["held"]["story"]["id"]
    assert began <= seconds(held["keep_until"]) - 30 * DAY <= time.time()

    wait_for_drift(tern, address=address["stranded"], or_status="stranded")
    for name in ["stranded", "sunk"]:
        strandings = call(tern, address[name])["voyages"][0]["strandings"]
        assert strandings[0] == {"coast": "South America", "position": old[name]["story"]["position"]}

    before, points = old["stranded"]["points"], call(tern, address["stranded"] + "/path")["points"]
    beach, refloated = before[-1], points[len(before)]
    assert points[:len(before)] == before and {**refloated, "at": beach["at"]} == beach
    assert seconds(refloated["at"]) == seconds(beach["at"]) + 14 * DAY
    assert call(tern, address["sunk"] + "/path")["points"] == old["sunk"]["points"]

    labels = {it["id"]: (it.get("opening"), it["author"], it["line_count"])
              for it in call(tern, "/bottles")["bottles"]}
    assert {name: labels[it["story"]["id"]] for name, it in old.items()} == {
        "stranded": ("Ahoy", "Tern", 1), "held": ("Ahoy", "Tern", 1), "sunk": (None, "Tern", 0)}

    # A ship that already had this name keeps it.
    assert call(log_in("(BARRED)"), "/bottles")["bottles"] == []

time.sleep(1)
with serving("old_data/data", KEEP="1h"):
    assert call(petrel, "/holding")["bottles"] == [held]
