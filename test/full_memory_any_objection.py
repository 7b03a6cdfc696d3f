#!/usr/bin/env python3
"""Takes all that an objection might need memory for to its limit: the overlaps, the proposal's texts,
its comments, its reviewers' absences, and a restart that isn't saved yet. However full memory is,
every objection has to be saved, and shown as it was saved."""
import time
from concurrent.futures import ThreadPoolExecutor

from served import WIDE, add_engineer, call, fill_memory, log_in, rfc3339, start, terms, use_memory

TOPICS = [f"{i:02}".ljust(64, "t") for i in range(20)]
COMPONENTS = [("/" + "p" * 64) * 3 + f"/{i:04}" for i in range(499)]
COMMENTS = ["", "x" * 1_000, "x" + WIDE * 250, WIDE * 2_000]
saved = {}


def propose(author, topics, component="/", **more):
    choices = [{"topic": topic, "component": component, "value": WIDE * 200, **more} for topic in topics]
    longest = {"title": WIDE * 200, "rationale": WIDE * 10_000, "reversal": "easy", "choices": choices}
    return call(author, "POST", "/proposals", longest, 201)["id"]


def review(engineer, proposal, stance, comment="", key=None):
    return call(team[engineer], "PUT", f"/proposals/{proposal}/review", {"stance": stance, "comment": comment}, key=key)


def objects(engineer, proposal, comment, key=None):
    shown = review(engineer, proposal, "object", comment, key)
    assert shown["status"] == "open" and "quiet_until" not in shown
    [own] = [it for it in shown["reviews"] if it["engineer"] == engineer]
    assert own["stance"] == "object"
    assert own["comment"] in [comment, comment.encode()[:1_000].decode(errors="ignore")]
    saved[proposal, engineer] = own


def restart(memory):
    server.kill()
    server.wait()
    return start(STET_MEMORY=memory)


server = start()
try:
    ann = log_in("ann")
    team = {"ann": ann} | {name: add_engineer(ann, name) for name in ["bo", "cy", "di", "ed"]}
    bo, cy, di = team["bo"], team["cy"], team["di"]
    for component in COMPONENTS:
        review("ann", propose(cy, TOPICS, component), "approve")
    review("ann", propose(bo, ["lint"]), "approve")
    absence = {"engineer": "bo", "until": "9999-01-01T00:00:00Z"}
    with ThreadPoolExecutor() as pool:
        list(pool.map(lambda recorder: call(recorder, "POST", "/absences", absence, 201), list(team.values()) * 2_000))

    end = time.time() + 5
    review("ann", propose(cy, ["ci"], until=rfc3339(end)), "approve")
    disputed = [propose(di, topics) for topics in [["ci"] + TOPICS[1:], TOPICS, TOPICS[:1], ["lint"], ["new"]]]
    for engineer in ["ann", "bo", "ed"]:
        review(engineer, disputed[1], "approve", WIDE * 2_000)
    short = call(di, "POST", "/proposals", {**terms(), "reversal": "hard"}, 201)["id"]
    server.kill()
    time.sleep(max(end - time.time(), 0))
    server = restart("128M")

    # A long reply stops fitting well before the store is full.
    while all(use_memory(bo, WIDE * 10_000) == 201 for _ in range(100)):
        for proposal in disputed:
            objects("cy", proposal, "")

    for comment in COMMENTS:
        for proposal in disputed:
            fill_memory(bo)
            with ThreadPoolExecutor() as pool:
                list(pool.map(lambda engineer: objects(engineer, proposal, comment), ["cy", "ed"]))
            objects("bo", proposal, comment, key=f"{proposal}-{len(comment)}")

    # A repeat under its key doesn't bring back a short objection that has been lifted.
    first = review("cy", short, "object", "No. " * 25, key="once")
    review("cy", short, "approve")
    assert review("cy", short, "object", "No. " * 25, key="once") == first
    assert call(di, "GET", f"/proposals/{short}")["reviews"][0]["stance"] == "approve"

    server = restart("1G")
    for (proposal, _), objection in saved.items():
        assert objection in call(di, "GET", f"/proposals/{proposal}")["reviews"]
finally:
    server.kill()
