#!/usr/bin/env python3
"""Ends 180,000 choices on 20 components, the last of them by a hard repeal, and checks that there's
still time to approve a proposal while every other open one would undo that. Run it as the scripts
in test/ are run: in an empty folder, with PROGRAM and PORT set."""
import os
import sys

sys.path.insert(0, os.path.join(os.path.dirname(__file__), "..", "test"))
from served import add_engineer, call, log_in, start

COMPONENTS = [("/" + "p" * 64) * 3 + f"/{i:04}" for i in range(20)]


def propose(author, reversal="easy", **choice):
    choices = [{"topic": "db", "component": part, **choice} for part in COMPONENTS]
    return call(author, "POST", "/proposals", {"title": "A plan", "reversal": reversal, "choices": choices}, 201)


def approve(reviewers, proposal):
    replies = [call(it, "PUT", f"/proposals/{proposal['id']}/review", {"stance": "approve"}) for it in reviewers]
    assert replies[-1]["status"] == "approved"


server = start()
try:
    ann = log_in("ann")
    bo, cy, di, ed = (add_engineer(ann, name) for name in ["bo", "cy", "di", "ed"])
    for i in range(9_000):
        approve([ann], propose(bo, value=f"v{i}"))
    rivals = [propose(author, value="again") for author in ([ann, bo, cy, di, ed] * 20)[:99]]
    approve([ann, bo], propose(ed, "hard", repeal=True))

    shown = call(ann, "GET", f"/proposals/{rivals[0]['id']}")
    assert [overlap["effect"] for overlap in shown["overlaps"]] == ["undone"] * 20
    latest = call(None, "GET", "/replaced?topic=db&component=/&limit=40")["items"]
    assert [item["value"] for item in latest] == ["v8999"] * 20 + ["v8998"] * 20
    approve([bo, ed], rivals[0])
finally:
    server.kill()
