import server/scenarios
import ./scenes { Team, approves, decided, objects, proposed, send_review, with_team }

with scenarios

test "an easy proposal needs one teammate, and a hard one needs two" {
  with_team((Team { ann, bo, cy, .. }) => {
    expect approves(bo, proposed(ann, "easy", ["lint / ruff"])) == "approved"

    id = proposed(ann, "hard", ["db / pg"])
    expect send_review(ann, id, "approve").text_at("error") == "own_proposal"
    expect approves(bo, id) == "open"
    expect approves(bo, id) == "open"
    expect approves(cy, id) == "approved"
    expect ann.get("/proposals/{id}").text_at("approved_by") == "agreement"
    expect send_review(bo, id, "object").status() == 409
    expect ann.post("/proposals/{id}/withdraw", "").status() == 409
  })
}

test "an objection blocks a proposal until whoever made it approves" {
  with_team((Team { ann, bo, cy, di, ed }) => {
    id = proposed(ann, each("easy", "hard"), ["db / pg"])
    expect objects(bo, id) == "open"
    for other in [cy, di, ed] { expect approves(other, id) == "open" }
    expect approves(bo, id) == "approved"
  })
}

test "the owners of the decisions that a proposal overlaps are called in" {
  with_team((Team { ann, bo, cy, di, ed }) => {
    _ = decided(ann, "easy", ["db / pg"], [ed])
    _ = decided(bo, "easy", ["db /api/sessions redis"], [ann])
    _ = decided(cy, "easy", ["db /api2 mysql", "lint /api ruff"], [ann])

    id = proposed(di, "easy", ["db /api sqlite"])
    shown = di.get("/proposals/{id}")
    expect shown.json_at("required_reviewers") == `["ann","bo"]`
    expect shown.int_at("overlaps.size") == 2
    expect shown.text_at("overlaps.0.value") == "pg"
      and shown.text_at("overlaps.0.effect") == "narrowed"
    expect shown.text_at("overlaps.1.value") == "redis"
      and shown.text_at("overlaps.1.effect") == "kept"
    expect ann.get("/inbox").text_at("items.0.id") == id
    expect cy.get("/inbox").int_at("items.size") == 0

    for other in [cy, ed, ann] { expect approves(other, id) == "open" }
    expect ann.get("/inbox").int_at("items.size") == 0
    expect di.get("/proposals/{id}").json_at("waiting_for") == `["bo"]`
    expect approves(bo, id) == "approved"
  })
}

test "undoing part of a hard decision is hard, even for its owner" {
  with_team((Team { ann, bo, cy, .. }) => {
    _ = decided(ann, "hard", ["db /api pg"], [bo, cy])
    for (component, cost) in [
      ("/api", "hard"),
      ("/api/files", "hard"),
      ("/", "easy"),
      ("/web", "easy"),
    ] {
      shown = ann.get("/proposals/{proposed(ann, "easy", ["db {component} s3"])}")
      expect shown.text_at("reviewed_as") == cost and shown.json_at("required_reviewers") == "[]"
    }
  })
}

test "a decision restarts the review of the open proposals that overlap it, and no others" {
  with_team((Team { ann, bo, cy, di, ed }) => {
    rival = proposed(ann, "hard", ["db /api mysql"])
    unrelated = proposed(ann, "hard", ["db /web sqlite"])
    for id in [rival, unrelated] {
      expect objects(ed, id) == "open" and approves(di, id) == "open"
    }

    _ = decided(bo, "easy", ["db /api pg"], [cy])
    shown = ann.get("/proposals/{rival}")
    expect shown.json_at("waiting_for") == `["bo"]`
    expect shown.int_at("reviews.size") == 1 and shown.text_at("reviews.0.stance") == "object"
    expect approves(ed, unrelated) == "approved"
    expect approves(ed, rival) == "open" and approves(di, rival) == "open"
    expect approves(bo, rival) == "approved"
  })
}
