#!/usr/bin/env python3
"""Fills 20 topics with temporary choices that every open proposal overlaps. It repeals half of
them at once, and lets the rest expire together. Run it as the scripts in test/ are run: in an
empty folder, with PROGRAM and PORT set."""
import os
import sys
import time

sys.path.insert(0, os.path.join(os.path.dirname(__file__), "..", "test"))
from served import WIDE, add_engineer, call, every_item, log_in, rfc3339, start

TOPICS = [f"{i:02}".ljust(64, "t") for i in range(20)]
COMPONENTS = [("/" + "p" * 64) * 3 + f"/{i:04}" for i in range(499)]
END = time.time() + 60


def propose(author, places, **choice):
    terms = {"title": WIDE * 200, "rationale": WIDE * 10_000, "reversal": "easy"}
    terms["choices"] = [{"topic": topic, "component": part, **choice} for topic, part in places]
    return call(author, "POST", "/proposals", terms, 201)["id"]


def approve(reviewer, proposal):
    reply = call(reviewer, "PUT", f"/proposals/{proposal}/review", {"stance": "approve"})
    assert reply["status"] == "approved"


def endings(topic):
    return [item["ended"] for item in every_item(None, f"/replaced?component=/&topic={topic}")]


server = start()
try:
    ann = log_in("ann")
    bo, cy, di, ed = (add_engineer(ann, name) for name in ["bo", "cy", "di", "ed"])
    roots = [(topic, "/") for topic in TOPICS]
    approve(bo, propose(ann, roots, value="usual"))
    places = [(topic, component) for topic in TOPICS for component in COMPONENTS]
    for at in range(0, len(places), 20):
        approve(ann, propose(bo, places[at : at + 20], value=WIDE * 200, until=rfc3339(END)))
    rivals = [propose(author, roots, value=WIDE * 200) for author in ([ann, bo, cy, di, ed] * 20)[:99]]
    assert len(every_item(ann, "/expiring?")) == 9_980

    repeal = propose(ed, roots[10:], repeal=True, replaces_exceptions=True)
    call(ann, "PUT", f"/proposals/{repeal}/review", {"stance": "approve"})
    approve(bo, repeal)
    assert len(every_item(ann, "/expiring?")) == 4_990
    assert len(every_item(bo, "/inbox?")) == 79

    time.sleep(END - time.time() + 0.01)
    assert [answer["pending_count"] for answer in every_item(ed, "/governing?component=/")] == [99] * 20
    assert every_item(ann, "/expiring?") == [] and every_item(bo, "/inbox?") == []
    assert len(every_item(ann, "/proposals?status=open")) == 99
    assert [answer["exceptions"] for answer in every_item(None, "/governing?component=/")] == [[]] * 10
    assert endings(TOPICS[0]) == ["expired"] * 499

    # This saves every expiry.
    approve(bo, rivals[0])
    server.kill()
    server.wait()
    server = start()
    assert endings(TOPICS[0]) == ["replaced"] + ["expired"] * 499
    assert endings(TOPICS[-1]) == ["repealed"] * 500
finally:
    server.kill()
