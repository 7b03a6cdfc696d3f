#!/usr/bin/env python3
"""With the built server's memory full, objects to a proposal that overlaps 3,848 choices."""
from served import WIDE, add_engineer, call, fill_memory, log_in, start

TOPICS = [f"t{i}" for i in range(8)]


def propose(author, places, value):
    choices = [{"topic": topic, "component": part, "value": value} for topic, part in places]
    return call(author, "POST", "/proposals", {"title": "A plan", "reversal": "easy", "choices": choices}, 201)["id"]


def review(engineer, proposal, stance, **more):
    return call(engineer, "PUT", f"/proposals/{proposal}/review", {"stance": stance, **more})


server = start(STET_MEMORY="128M")
try:
    ann = log_in("ann")
    bo, cy, di, ed = (add_engineer(ann, name) for name in ["bo", "cy", "di", "ed"])
    for topic in TOPICS:
        for i in range(24):
            review(ann, propose(cy, [(topic, f"/c{i}x{j}") for j in range(20)], "v" * 100), "approve")
    roots = [(topic, "/") for topic in TOPICS]
    review(ann, propose(cy, roots, "old"), "approve")
    disputed = propose(di, roots, "m")

    for objector, more in [(cy, {}), (ed, {"comment": WIDE * 2_000})]:
        fill_memory(bo)
        shown = review(objector, disputed, "object", **more)
        assert shown["status"] == "open" and "quiet_until" not in shown
    assert [(it["engineer"], it["stance"]) for it in shown["reviews"]] == [("cy", "object"), ("ed", "object")]
    assert shown["reviews"][1]["comment"] in [WIDE * 250, WIDE * 2_000]

    server.kill()
    server.wait()
    server = start(STET_MEMORY="512M")
    assert call(di, "GET", f"/proposals/{disputed}")["reviews"] == shown["reviews"]

    # With memory to spare, nothing is left out.
    whole = review(ed, disputed, "object", comment=WIDE * 2_000)
    assert whole["reviews"][1]["comment"] == WIDE * 2_000 and len(whole["overlaps"]) == 3_848
finally:
    server.kill()
