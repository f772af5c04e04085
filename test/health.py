#!/usr/bin/env python3
"""GET /healthz on a real disk that goes away, or has room only for small writes."""
import resource, shutil, subprocess, time

from crews import call, join, send, serving, upload, wait_for

NOW = int(time.time())


def is_healthy():
    status, reply = send(None, "/healthz")
    assert (status, reply) == (200, "ok") or status == 503, (status, reply)
    return status == 200


def deleted():
    with serving("deleted"):
        tern = join("Tern")
        assert is_healthy()
        shutil.rmtree("deleted")
        upload(tern, [(NOW, 0, -140)], 503)
        wait_for(lambda: not is_healthy(), 30)


def nearly_full():
    """A limit on the size of files stands in for the disk."""
    # The server has to go on ignoring SIGXFSZ, as Python does, and its log mustn't meet the limit.
    with serving("full", {"restore_signals": False, "stderr": subprocess.DEVNULL}) as server:
        tern, log = join("Tern"), [(NOW - i * 60, 0, i / 1000) for i in range(5000)]
        limits = resource.prlimit(server.pid, resource.RLIMIT_FSIZE)
        resource.prlimit(server.pid, resource.RLIMIT_FSIZE, (400_000, limits[1]))
        upload(tern, log, 507)
        wait_for(lambda: not is_healthy(), 30)
        for _ in range(25):
            time.sleep(1)
            assert not is_healthy()
        call(tern, "/track")

        resource.prlimit(server.pid, resource.RLIMIT_FSIZE, limits)
        wait_for(is_healthy, 30)
        assert upload(tern, log)["added"] == 5000


deleted()
if hasattr(resource, "prlimit"):
    nearly_full()
