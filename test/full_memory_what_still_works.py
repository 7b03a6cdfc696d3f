#!/usr/bin/env python3
"""Fills the built server's memory. Quiet periods still end then, so the team has to be able to
sign in and stop a proposal, by any means. Choices still expire, and proposals still lapse."""
import time

from served import WIDE, Server, approve, call, choices, fill_memory, log_in, propose, review, rfc3339

LONG = WIDE * 10_000

with Server(STET_MEMORY="128M") as server:
    ann, bo, _, di, _ = server.team
    disputed = propose(di, choices(["db"], value="pg"), rationale=LONG)
    regretted = propose(di, choices(["db"], value="pg"))
    end = time.time() + 15
    temporary = choices(["lint"], value="pg", until=rfc3339(end))
    expires, lapses = (propose(di, temporary, rationale=LONG) for _ in range(2))
    approve(ann, expires)
    restarts = propose(ann, choices(["lint"], value="pg"), rationale=LONG)
    fill_memory(bo)

    cy = log_in("cy")
    comment = "No. " * 200
    assert "quiet_until" not in review(cy, disputed, "object", comment=comment)
    call(cy, "POST", "/absences", {"until": "9999-01-01T00:00:00Z"}, 201)

    while time.time() < end + 0.01:  # A little memory comes free as time passes.
        time.sleep(0.1)
        fill_memory(bo)
    assert call(None, "GET", "/governing?component=/")["items"] == []
    pending = call(cy, "GET", "/governing?component=/")["items"]
    assert [answer["pending"][0]["proposal"] for answer in pending] == [disputed, restarts]
    assert call(None, "GET", f"/decisions/{expires}")["choices"][0]["ended"] == "expired"
    assert call(cy, "GET", f"/proposals/{lapses}")["status"] == "lapsed"
    assert review(cy, restarts, "object", comment=comment)["required_reviewers"] == []

    assert call(di, "POST", f"/proposals/{regretted}/withdraw")["status"] == "withdrawn"
    call(ann, "POST", "/engineers/bo/retire", {"successor": "ann"}, 204)
