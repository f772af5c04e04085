"""Made old_data.tar.gz, with $PROGRAM built from the last commit before the tide. It's kept as a record."""
import json, os, time

from crews import DAY, PASSWORD, call, drop, join, log_in, serving, upload, wait_for

os.mkdir("old_data")
with serving("old_data/data", SEED="1", GRACE="2s", MODERATOR_NAME="mod", MODERATOR_PASSWORD=PASSWORD) as server:
    tern, petrel, now = join("Tern"), join("Petrel"), int(time.time())
    join("(barred)")
    moderator = log_in("mod")

    bottles = {}
    for name, days_ago in [("stranded", 125), ("sunk", 100)]:
        upload(tern, [(now - days_ago * DAY, -50, -75.3)])
        bottles[name] = drop(tern)
        wait_for(lambda: call(tern, bottles[name])["status"] == "stranded")
    call(moderator, bottles["sunk"] + "/sink", {}, 204)

    upload(tern, [(now - 120, 0, -140)])
    bottles["held"] = drop(tern)
    upload(petrel, [(time.time(), 0, -140)])
    wait_for(lambda: call(tern, bottles["held"])["status"] == "found")

    replies = {name: {"story": call(tern, it), **call(tern, it + "/path")} for name, it in bottles.items()}
    json.dump(replies, open("old_data/replies.json", "w"))
    server.terminate()
    server.wait()

os.system("tar --numeric-owner --exclude='*room' -czf old_data.tar.gz old_data")
