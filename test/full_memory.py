#!/usr/bin/env python3
"""Fills the built server's memory. Quiet periods still end then, so the team has to be able to
stop a proposal. Choices still expire too."""
import time

from served import WIDE, add_engineer, call, log_in, rfc3339, send, start


def terms(rationale="", **more):
    choice = {"topic": "db", "component": "/", "value": "pg", **more}
    return {"title": "A plan", "rationale": rationale, "reversal": "easy", "choices": [choice]}


def use_memory(author, rationale):
    status, reply = send(author, "POST", "/proposals", terms(rationale))
    if status == 201:
        send(author, "POST", f"/proposals/{reply['id']}/withdraw")
    return status


def fill_memory(author):
    """Makes proposals until there's no room for the shortest. Long ones get 503 a little sooner."""
    for _ in range(9_000):
        if any(use_memory(author, WIDE * size) == 201 for size in [10_000, 1_000]):
            continue
        if use_memory(author, "") == 507:
            return
        time.sleep(0.01)
    raise AssertionError("memory didn't fill up")


server = start(STET_MEMORY="128M")
try:
    ann = log_in("ann")
    bo, _, di = (add_engineer(ann, name) for name in ["bo", "cy", "di"])
    disputed = call(di, "POST", "/proposals", terms(WIDE * 10_000), 201)["id"]
    regretted = call(di, "POST", "/proposals", terms(), 201)["id"]
    end = time.time() + 15
    temporary = terms(WIDE * 10_000, topic="lint", until=rfc3339(end))
    expires, lapses = (call(di, "POST", "/proposals", temporary, 201)["id"] for _ in range(2))
    call(ann, "PUT", f"/proposals/{expires}/review", {"stance": "approve"})
    restarts = call(ann, "POST", "/proposals", terms(WIDE * 10_000, topic="lint"), 201)["id"]
    fill_memory(bo)

    cy = log_in("cy")
    objection = {"stance": "object", "comment": "No. " * 200}
    assert "quiet_until" not in call(cy, "PUT", f"/proposals/{disputed}/review", objection)
    call(cy, "POST", "/absences", {"until": "9999-01-01T00:00:00Z"}, 201)

    while time.time() < end + 0.01:  # A little memory comes free as time passes.
        time.sleep(0.1)
        fill_memory(bo)
    assert call(None, "GET", "/governing?component=/")["items"] == []
    pending = call(cy, "GET", "/governing?component=/")["items"]
    assert [answer["pending"][0]["proposal"] for answer in pending] == [disputed, restarts]
    assert call(None, "GET", f"/decisions/{expires}")["choices"][0]["ended"] == "expired"
    assert call(cy, "GET", f"/proposals/{lapses}")["status"] == "lapsed"
    assert call(cy, "PUT", f"/proposals/{restarts}/review", objection)["required_reviewers"] == []

    assert call(di, "POST", f"/proposals/{regretted}/withdraw")["status"] == "withdrawn"
    call(ann, "POST", "/engineers/bo/retire", {"successor": "ann"}, 204)
finally:
    server.kill()
