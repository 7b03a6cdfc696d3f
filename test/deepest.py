#!/usr/bin/env python3
"""Fills one topic as far as a team can, with components that are nested as deeply as they can be,
and checks that the built server still has time to approve proposals."""
from served import Server, approve, call, choices, propose, twenties

CHAIN = ["/a" * depth for depth in range(1, 98)]
LEAVES = [f"{CHAIN[-1]}/{i:05}" for i in range(2_500)]

# Each of these ends a year before the one around it, so all are due to govern the leaves.
STAGGERED = {part: f"{9000 - depth}-01-01T00:00:00Z" for depth, part in enumerate(CHAIN)}


def fill_and_approve(team, chain, untils):
    ann, bo, _, _, ed = team
    wanted = choices(["db"], chain + LEAVES, value="pg")
    batches = twenties([{**choice, "until": untils.get(choice["component"])} for choice in wanted])
    for batch in batches[:24]:
        approve(ann, propose(bo, batch))

    # Each of these would just fill the topic, and they're all open before any of them passes.
    authors = team * 20
    rivals = [propose(author, batch) for author, batch in zip(authors, batches[24:])]
    for author, proposal in zip(authors, rivals, strict=True):
        approve(ann if author == bo else bo, proposal)

    # Each approval is compared with all of these, even one on another topic.
    rivals = [propose(author, choices(["db"], LEAVES[:20], value="pg")) for author in authors[:99]]
    assert call(ed, "GET", f"/governing?component={CHAIN[-1]}")["items"][0]["pending_count"] == 1_980
    approve(bo, propose(ed, choices(["lint"], value="pg")))
    approve(bo, rivals[0])


# None, half or all of the components around the leaves have choices of their own, which may be
# temporary.
HALF, ALL = len(CHAIN) // 2, len(CHAIN)
for depth, untils in [(0, {}), (HALF, {}), (ALL, {}), (HALF, STAGGERED), (ALL, STAGGERED)]:
    with Server(DATA=f"data{depth}-{len(untils)}") as server:
        fill_and_approve(server.team, CHAIN[:depth], untils)
