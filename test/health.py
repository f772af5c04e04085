#!/usr/bin/env python3
"""GET /healthz on a real disk that goes away, or has room only for small writes."""
import os, resource, shutil, subprocess, time

from crews import call, join, start, upload, wait_for

NOW = int(time.time())


def is_healthy():
    try:
        return call(None, "/healthz") == "ok"
    except AssertionError as refusal:
        assert refusal.args[0][1] == 503, refusal
        return False


def deleted():
    server = start("deleted")
    try:
        tern = join("Tern")
        assert is_healthy()
        shutil.rmtree("deleted")
        upload(tern, [(NOW, 0, -140)], 503)
        wait_for(lambda: not is_healthy(), 30)
    finally:
        server.kill()
        server.wait()


def nearly_full():
    """A limit on the size of files stands in for the disk."""
    server = subprocess.Popen([os.environ["PROGRAM"]], env=dict(os.environ, DATA="full"),
                              stdout=subprocess.PIPE, stderr=subprocess.DEVNULL, restore_signals=False)
    try:
        server.stdout.readline()
        tern, log = join("Tern"), [(NOW - i * 60, 0, i / 1000) for i in range(5000)]
        limits = resource.prlimit(server.pid, resource.RLIMIT_FSIZE)
        resource.prlimit(server.pid, resource.RLIMIT_FSIZE, (400_000, limits[1]))
        upload(tern, log, 507)
        wait_for(lambda: not is_healthy(), 30)
        for _ in range(25):
            time.sleep(1)
            assert not is_healthy()
        call(tern, "/track")

        resource.prlimit(server.pid, resource.RLIMIT_FSIZE, limits)
        wait_for(is_healthy, 30)
        assert upload(tern, log)["added"] == 5000
    finally:
        server.kill()
        server.wait()


deleted()
if hasattr(resource, "prlimit"):
    nearly_full()
