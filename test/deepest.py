#!/usr/bin/env python3
"""Fills one topic as far as a team can, with components that are nested as deeply as they can be,
and checks that the built server still has time to approve proposals."""
from served import add_engineer, call, log_in, start

CHAIN = ["/a" * depth for depth in range(1, 98)]
LEAVES = [f"{CHAIN[-1]}/{i:05}" for i in range(2_500)]

# Each of these ends a year before the one around it, so all are due to govern the leaves.
STAGGERED = {part: f"{9000 - depth}-01-01T00:00:00Z" for depth, part in enumerate(CHAIN)}
untils = {}


def propose(author, components, topic="db"):
    choices = [{"topic": topic, "component": part, "value": "pg", "until": untils.get(part)} for part in components]
    terms = {"title": "A plan", "reversal": "easy", "choices": choices}
    return call(author, "POST", "/proposals", terms, 201)["id"]


def approve(reviewer, proposal):
    reply = call(reviewer, "PUT", f"/proposals/{proposal}/review", {"stance": "approve"})
    assert reply["status"] == "approved"


def twenties(components):
    return [components[at : at + 20] for at in range(0, len(components), 20)]


def fill_and_approve(chain):
    ann = log_in("ann")
    bo, cy, di, ed = (add_engineer(ann, name) for name in ["bo", "cy", "di", "ed"])
    batches = twenties(chain + LEAVES)
    for components in batches[:24]:
        approve(ann, propose(bo, components))

    # Each of these would just fill the topic, and they're all open before any of them passes.
    authors = [ann, bo, cy, di, ed] * 20
    rivals = [propose(author, components) for author, components in zip(authors, batches[24:])]
    for author, proposal in zip(authors, rivals, strict=True):
        approve(ann if author == bo else bo, proposal)

    # Each approval is compared with all of these, even one on another topic.
    rivals = [propose(author, LEAVES[:20]) for author in authors[:99]]
    assert call(ed, "GET", f"/governing?component={CHAIN[-1]}")["items"][0]["pending_count"] == 1_980
    approve(bo, propose(ed, ["/"], topic="lint"))
    approve(bo, rivals[0])


# None, half or all of the components around the leaves have choices of their own, which may be
# temporary.
HALF, ALL = len(CHAIN) // 2, len(CHAIN)
for depth, untils in [(0, {}), (HALF, {}), (ALL, {}), (HALF, STAGGERED), (ALL, STAGGERED)]:
    server = start(DATA=f"data{depth}-{len(untils)}")
    try:
        fill_and_approve(CHAIN[:depth])
    finally:
        server.kill()
        server.wait()
