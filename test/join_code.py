#!/usr/bin/env python3
"""The code is whatever the latest start says, and an empty one doesn't mean that there's none."""
from crews import PASSWORD, call, expect_refused_start, serving

for name, settings, status in [("Tern", {"JOIN_CODE": "8 chars!"}, 403), ("Skua", {}, 200)]:
    with serving("codes", **settings):
        call(None, "/join", {"name": name, "password": PASSWORD}, status)
        call(None, "/join", {"name": name + " II", "password": PASSWORD, "code": "8 chars!"}, 200)
for code in ["", "short"]:
    expect_refused_start("codes", JOIN_CODE=code)
