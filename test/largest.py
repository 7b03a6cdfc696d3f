#!/usr/bin/env python3
"""Fills the built server to its limits, kills it, and checks what it still knows."""
from served import (
    LONGEST_COMMENT, LONGEST_TEXTS, LONGEST_VALUE, Server, approve, call, choices, every_item,
    longest_components, longest_topics, propose, terms, twenties,
)

TOPICS = longest_topics(20)
COMPONENTS = longest_components(500)

with Server() as server:
    ann, bo, cy, di, ed = server.team

    # Every choice that can be pending is on a new topic of its own.
    new_topics = [f"{i:04}".ljust(64, "u") for i in range(2_000)]
    undecided = choices(new_topics, COMPONENTS[:1], value=LONGEST_VALUE)
    authors = server.team * 20
    drafts = [propose(author, undecided[at::100], **LONGEST_TEXTS) for at, author in enumerate(authors)]
    answers = every_item(ed, "/governing?component=/")
    assert [answer["topic"] for answer in answers] == new_topics
    assert all(answer["pending"][0]["component"] == COMPONENTS[0] for answer in answers)
    for author, draft in zip(authors, drafts):
        call(author, "POST", f"/proposals/{draft}/withdraw")

    # Bo owns as many choices as each topic can hold, and has as many absences as he may.
    for batch in twenties(choices(TOPICS, COMPONENTS[1:], value=LONGEST_VALUE)):
        approve(ann, propose(bo, batch, **LONGEST_TEXTS), comment=LONGEST_COMMENT)
    roots = choices(TOPICS, value=LONGEST_VALUE, replaces_exceptions=False)
    everywhere = [propose(author, roots, **LONGEST_TEXTS) for author in [ann, bo, cy, di] for _ in range(20)]
    absence = {"from": "2000-01-01T00:00:00Z", "until": "9999-01-01T00:00:00Z"}
    for _ in range(2_000):
        call(bo, "POST", "/absences", absence, 201)
    assert call(bo, "POST", "/absences", absence, 409)["error"] == "too_many_absences"

    # This approval restarts the review of every other proposal.
    sweep = choices(TOPICS, value=LONGEST_VALUE, replaces_exceptions=True)
    sweeps = [propose(ed, sweep, **LONGEST_TEXTS) for _ in range(19)]
    approve(bo, everywhere[0], comment=LONGEST_COMMENT)
    one_more = terms(choices(TOPICS[:1], COMPONENTS[:1], value=LONGEST_VALUE), **LONGEST_TEXTS)
    assert call(ed, "POST", "/proposals", one_more, 409)["error"] == "topic_full"
    shown = call(ed, "GET", f"/proposals/{sweeps[0]}")
    assert len(shown["overlaps"]) == 10_000 and shown["away_throughout"] == ["bo"]
    assert len(every_item(bo, "/inbox?")) == 78
    assert [len(answer["exceptions"]) for answer in every_item(None, "/governing?component=/")] == [499] * 20
    assert len(call(None, "GET", f"/decisions/{everywhere[0]}")["choices"][0]["except_in"]) == 499
    answers = every_item(ed, "/governing?component=/")
    assert [(len(answer["pending"]), answer["pending_count"]) for answer in answers] == [(20, 98)] * 20

    # And this one replaces everything.
    call(ann, "POST", "/engineers/bo/retire", {"successor": "ann"}, 204)
    approve(ann, sweeps[0], comment=LONGEST_COMMENT)

    server.restart()
    answers = every_item(None, f"/governing?component={COMPONENTS[1]}")
    assert [answer["governing"]["decision"] for answer in answers] == [sweeps[0]] * 20
    assert len(every_item(None, f"/replaced?component=/&topic={TOPICS[0]}")) == 500
    assert len(every_item(ann, "/proposals?status=approved")) == 501
    assert len(every_item(ann, "/absences?")) == 2_000

    server.shut_down()
