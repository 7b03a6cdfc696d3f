#!/usr/bin/env python3
"""Takes all that an objection might need memory for to its limit: the overlaps, the proposal's texts,
its comments, its reviewers' absences, and a restart that isn't saved yet. However full memory is,
every objection has to be saved, and shown as it was saved."""
import time
from concurrent.futures import ThreadPoolExecutor

from served import (
    LONGEST_COMMENT, LONGEST_TEXTS, LONGEST_VALUE, NAMES, WIDE, Server, approve, call, choices, fill_memory,
    longest_components, longest_topics, propose, review, rfc3339, use_memory,
)

TOPICS = longest_topics(20)
COMMENTS = ["", "x" * 1_000, "x" + WIDE * 250, LONGEST_COMMENT]
saved = {}


def objects(engineer, proposal, comment, key=None):
    shown = review(tokens[engineer], proposal, "object", key, comment=comment)
    assert shown["status"] == "open" and "quiet_until" not in shown
    [own] = [it for it in shown["reviews"] if it["engineer"] == engineer]
    assert own["stance"] == "object"
    assert own["comment"] in [comment, comment.encode()[:1_000].decode(errors="ignore")]
    saved[proposal, engineer] = own


with Server() as server:
    ann, bo, cy, di, ed = server.team
    tokens = dict(zip(NAMES, server.team))
    for component in longest_components(499):
        approve(ann, propose(cy, choices(TOPICS, [component], value=LONGEST_VALUE), **LONGEST_TEXTS))
    approve(ann, propose(bo, choices(["lint"], value=LONGEST_VALUE), **LONGEST_TEXTS))
    absence = {"engineer": "bo", "until": "9999-01-01T00:00:00Z"}
    with ThreadPoolExecutor() as pool:
        list(pool.map(lambda recorder: call(recorder, "POST", "/absences", absence, 201), server.team * 2_000))

    end = time.time() + 5
    approve(ann, propose(cy, choices(["ci"], value=LONGEST_VALUE, until=rfc3339(end)), **LONGEST_TEXTS))
    disputed = [
        propose(di, choices(topics, value=LONGEST_VALUE), **LONGEST_TEXTS)
        for topics in [["ci"] + TOPICS[1:], TOPICS, TOPICS[:1], ["lint"], ["new"]]
    ]
    for engineer in [ann, bo, ed]:
        review(engineer, disputed[1], "approve", comment=LONGEST_COMMENT)
    short = propose(di, choices(["db"], value="pg"), reversal="hard")
    server.kill()
    time.sleep(max(end - time.time(), 0))
    server.start(STET_MEMORY="128M")

    # A long reply stops fitting well before the store is full.
    while all(use_memory(bo, WIDE * 10_000) == 201 for _ in range(100)):
        for proposal in disputed:
            objects("cy", proposal, "")

    for comment in COMMENTS:
        for proposal in disputed:
            fill_memory(bo)
            with ThreadPoolExecutor() as pool:
                list(pool.map(lambda engineer: objects(engineer, proposal, comment), ["cy", "ed"]))
            objects("bo", proposal, comment, key=f"{proposal}-{len(comment)}")

    # A repeat under its key doesn't bring back a short objection that has been lifted.
    first = review(cy, short, "object", comment="No. " * 25, key="once")
    review(cy, short, "approve")
    assert review(cy, short, "object", comment="No. " * 25, key="once") == first
    assert call(di, "GET", f"/proposals/{short}")["reviews"][0]["stance"] == "approve"

    server.restart(STET_MEMORY="1G")
    for (proposal, _), objection in saved.items():
        assert objection in call(di, "GET", f"/proposals/{proposal}")["reviews"]
