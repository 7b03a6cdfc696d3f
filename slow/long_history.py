#!/usr/bin/env python3
"""Ends 180,000 choices on 20 components, the last of them by a hard repeal, and checks that there's
still time to approve a proposal while every other open one would undo that. Run it as the scripts
in test/ are run: in an empty folder, with PROGRAM and PORT set."""
import os
import sys

sys.path.insert(0, os.path.join(os.path.dirname(__file__), "..", "test"))
from served import Server, approve, call, choices, longest_components, propose, review

COMPONENTS = longest_components(20)

with Server() as server:
    ann, bo, _, _, ed = server.team
    for i in range(9_000):
        approve(ann, propose(bo, choices(["db"], COMPONENTS, value=f"v{i}")))
    rivals = [propose(author, choices(["db"], COMPONENTS, value="again")) for author in (server.team * 20)[:99]]
    repeal = propose(ed, choices(["db"], COMPONENTS, repeal=True), reversal="hard")
    review(ann, repeal, "approve")
    approve(bo, repeal)

    shown = call(ann, "GET", f"/proposals/{rivals[0]}")
    assert [overlap["effect"] for overlap in shown["overlaps"]] == ["undone"] * 20
    latest = call(None, "GET", "/replaced?topic=db&component=/&limit=40")["items"]
    assert [item["value"] for item in latest] == ["v8999"] * 20 + ["v8998"] * 20
    review(bo, rivals[0], "approve")
    approve(ed, rivals[0])
