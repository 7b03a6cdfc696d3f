#!/usr/bin/env python3
"""Fills 20 topics with temporary choices that every open proposal overlaps. It repeals half of
them at once, and lets the rest expire together. Run it as the scripts in test/ are run: in an
empty folder, with PROGRAM and PORT set."""
import os
import sys
import time

sys.path.insert(0, os.path.join(os.path.dirname(__file__), "..", "test"))
from served import (
    LONGEST_TEXTS, LONGEST_VALUE, Server, approve, choices, every_item, longest_components, longest_topics,
    propose, review, rfc3339, twenties,
)

TOPICS = longest_topics(20)
END = time.time() + 60


def endings(topic):
    return [item["ended"] for item in every_item(None, f"/replaced?component=/&topic={topic}")]


with Server() as server:
    ann, bo, _, _, ed = server.team
    approve(bo, propose(ann, choices(TOPICS, value="usual"), **LONGEST_TEXTS))
    for batch in twenties(choices(TOPICS, longest_components(499), value=LONGEST_VALUE, until=rfc3339(END))):
        approve(ann, propose(bo, batch, **LONGEST_TEXTS))
    roots = choices(TOPICS, value=LONGEST_VALUE)
    rivals = [propose(author, roots, **LONGEST_TEXTS) for author in (server.team * 20)[:99]]
    assert len(every_item(ann, "/expiring?")) == 9_980

    repeal = propose(ed, choices(TOPICS[10:], repeal=True, replaces_exceptions=True), **LONGEST_TEXTS)
    review(ann, repeal, "approve")
    approve(bo, repeal)
    assert len(every_item(ann, "/expiring?")) == 4_990
    assert len(every_item(bo, "/inbox?")) == 79

    time.sleep(END - time.time() + 0.01)
    assert [answer["pending_count"] for answer in every_item(ed, "/governing?component=/")] == [99] * 20
    assert every_item(ann, "/expiring?") == [] and every_item(bo, "/inbox?") == []
    assert len(every_item(ann, "/proposals?status=open")) == 99
    assert [answer["exceptions"] for answer in every_item(None, "/governing?component=/")] == [[]] * 10
    assert endings(TOPICS[0]) == ["expired"] * 499

    # This saves every expiry.
    approve(bo, rivals[0])
    server.restart()
    assert endings(TOPICS[0]) == ["replaced"] + ["expired"] * 499
    assert endings(TOPICS[-1]) == ["repealed"] * 500
