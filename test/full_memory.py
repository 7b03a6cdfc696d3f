#!/usr/bin/env python3
"""Fills the built server's memory. Quiet periods still end then, so the team has to be able to
stop a proposal. Choices still expire too."""
import time

from served import WIDE, add_engineer, call, fill_memory, log_in, rfc3339, start, terms

server = start(STET_MEMORY="128M")
try:
    ann = log_in("ann")
    bo, _, di = (add_engineer(ann, name) for name in ["bo", "cy", "di"])
    disputed = call(di, "POST", "/proposals", terms(WIDE * 10_000), 201)["id"]
    regretted = call(di, "POST", "/proposals", terms(), 201)["id"]
    end = time.time() + 15
    temporary = terms(WIDE * 10_000, topic="lint", until=rfc3339(end))
    expires, lapses = (call(di, "POST", "/proposals", temporary, 201)["id"] for _ in range(2))
    call(ann, "PUT", f"/proposals/{expires}/review", {"stance": "approve"})
    restarts = call(ann, "POST", "/proposals", terms(WIDE * 10_000, topic="lint"), 201)["id"]
    fill_memory(bo)

    cy = log_in("cy")
    objection = {"stance": "object", "comment": "No. " * 200}
    assert "quiet_until" not in call(cy, "PUT", f"/proposals/{disputed}/review", objection)
    call(cy, "POST", "/absences", {"until": "9999-01-01T00:00:00Z"}, 201)

    while time.time() < end + 0.01:  # A little memory comes free as time passes.
        time.sleep(0.1)
        fill_memory(bo)
    assert call(None, "GET", "/governing?component=/")["items"] == []
    pending = call(cy, "GET", "/governing?component=/")["items"]
    assert [answer["pending"][0]["proposal"] for answer in pending] == [disputed, restarts]
    assert call(None, "GET", f"/decisions/{expires}")["choices"][0]["ended"] == "expired"
    assert call(cy, "GET", f"/proposals/{lapses}")["status"] == "lapsed"
    assert call(cy, "PUT", f"/proposals/{restarts}/review", objection)["required_reviewers"] == []

    assert call(di, "POST", f"/proposals/{regretted}/withdraw")["status"] == "withdrawn"
    call(ann, "POST", "/engineers/bo/retire", {"successor": "ann"}, 204)
finally:
    server.kill()
