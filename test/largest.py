#!/usr/bin/env python3
"""Fills the built server to its limits, kills it, and checks what it still knows."""
from served import WIDE, add_engineer, call, every_item, log_in, start

TOPICS = [f"{i:02}".ljust(64, "t") for i in range(20)]
COMPONENTS = [("/" + "p" * 64) * 3 + f"/{i:04}" for i in range(500)]


def propose(author, places, replaces_exceptions=False, status=201):
    choice = {"value": WIDE * 200, "replaces_exceptions": replaces_exceptions}
    terms = {"title": WIDE * 200, "rationale": WIDE * 10_000, "reversal": "easy"}
    terms["choices"] = [{"topic": topic, "component": part, **choice} for topic, part in places]
    return call(author, "POST", "/proposals", terms, status)


def approve(reviewer, proposal):
    review = {"stance": "approve", "comment": WIDE * 2_000}
    assert call(reviewer, "PUT", f"/proposals/{proposal}/review", review)["status"] == "approved"


server = start()
try:
    ann = log_in("ann")
    bo, cy, di, ed = (add_engineer(ann, name) for name in ["bo", "cy", "di", "ed"])

    # Every choice that can be pending is on a new topic of its own.
    undecided = [(f"{i:04}".ljust(64, "u"), COMPONENTS[0]) for i in range(2_000)]
    authors = [ann, bo, cy, di, ed] * 20
    drafts = [propose(author, undecided[at::100])["id"] for at, author in enumerate(authors)]
    answers = every_item(ed, "/governing?component=/")
    assert [(answer["topic"], answer["pending"][0]["component"]) for answer in answers] == undecided
    for author, draft in zip(authors, drafts):
        call(author, "POST", f"/proposals/{draft}/withdraw")

    # Bo owns as many choices as each topic can hold, and has as many absences as he may.
    places = [(topic, component) for topic in TOPICS for component in COMPONENTS[1:]]
    for at in range(0, len(places), 20):
        approve(ann, propose(bo, places[at : at + 20])["id"])
    roots = [(topic, "/") for topic in TOPICS]
    everywhere = [propose(author, roots)["id"] for author in [ann, bo, cy, di] for _ in range(20)]
    absence = {"from": "2000-01-01T00:00:00Z", "until": "9999-01-01T00:00:00Z"}
    for _ in range(2_000):
        call(bo, "POST", "/absences", absence, 201)
    assert call(bo, "POST", "/absences", absence, 409)["error"] == "too_many_absences"

    # This approval restarts the review of every other proposal.
    sweeps = [propose(ed, roots, replaces_exceptions=True)["id"] for _ in range(19)]
    approve(bo, everywhere[0])
    assert propose(ed, [(TOPICS[0], COMPONENTS[0])], status=409)["error"] == "topic_full"
    shown = call(ed, "GET", f"/proposals/{sweeps[0]}")
    assert len(shown["overlaps"]) == 10_000 and shown["away_throughout"] == ["bo"]
    assert len(every_item(bo, "/inbox?")) == 78
    assert [len(answer["exceptions"]) for answer in every_item(None, "/governing?component=/")] == [499] * 20
    assert len(call(None, "GET", f"/decisions/{everywhere[0]}")["choices"][0]["except_in"]) == 499
    answers = every_item(ed, "/governing?component=/")
    assert [(len(answer["pending"]), answer["pending_count"]) for answer in answers] == [(20, 98)] * 20

    # And this one replaces everything.
    call(ann, "POST", "/engineers/bo/retire", {"successor": "ann"}, 204)
    approve(ann, sweeps[0])

    server.kill()
    server.wait()
    server = start()
    answers = every_item(None, f"/governing?component={COMPONENTS[1]}")
    assert [answer["governing"]["decision"] for answer in answers] == [sweeps[0]] * 20
    assert len(every_item(None, f"/replaced?component=/&topic={TOPICS[0]}")) == 500
    assert len(every_item(ann, "/proposals?status=approved")) == 501
    assert len(every_item(ann, "/absences?")) == 2_000

    server.terminate()
    assert server.wait(30) == 0, "the server didn't stop cleanly"
finally:
    server.kill()
