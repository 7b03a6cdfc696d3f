#!/usr/bin/env python3
"""With the built server's memory full, objects to a proposal that overlaps 3,848 choices."""
from served import WIDE, Server, approve, call, choices, fill_memory, propose, review, twenties

TOPICS = [f"t{i}" for i in range(8)]
COMPONENTS = [f"/c{i}x{j}" for i in range(24) for j in range(20)]

with Server(STET_MEMORY="128M") as server:
    ann, bo, cy, di, ed = server.team
    for batch in twenties(choices(TOPICS, COMPONENTS, value="v" * 100)):
        approve(ann, propose(cy, batch))
    approve(ann, propose(cy, choices(TOPICS, value="old")))
    disputed = propose(di, choices(TOPICS, value="m"))

    for objector, more in [(cy, {}), (ed, {"comment": WIDE * 2_000})]:
        fill_memory(bo)
        shown = review(objector, disputed, "object", **more)
        assert shown["status"] == "open" and "quiet_until" not in shown
    assert [(it["engineer"], it["stance"]) for it in shown["reviews"]] == [("cy", "object"), ("ed", "object")]
    assert shown["reviews"][1]["comment"] in [WIDE * 250, WIDE * 2_000]

    server.restart(STET_MEMORY="512M")
    assert call(di, "GET", f"/proposals/{disputed}")["reviews"] == shown["reviews"]

    # With memory to spare, nothing is left out.
    whole = review(ed, disputed, "object", comment=WIDE * 2_000)
    assert whole["reviews"][1]["comment"] == WIDE * 2_000 and len(whole["overlaps"]) == 3_848
