import server/scenarios
import ./scenes { Team, approves, objects, proposed, send_review, with_team }

with scenarios

test "an easy proposal needs one teammate, and a hard one needs two" {
  with_team((Team { ann, bo, cy, .. }) => {
    expect approves(bo, proposed(ann, "easy", ["lint / ruff"])) == "approved"

    id = proposed(ann, "hard", ["db / pg"])
    expect send_review(ann, id, "approve").text_at("error") == "own_proposal"
    expect approves(bo, id) == "open"
    expect approves(bo, id) == "open"
    expect approves(cy, id) == "approved"
    expect ann.get("/proposals/{id}").text_at("approved_by") == "agreement"
    expect send_review(bo, id, "object").status() == 409
    expect ann.post("/proposals/{id}/withdraw", "").status() == 409
  })
}

test "an objection blocks a proposal until whoever made it approves" {
  with_team((Team { ann, bo, cy, di, ed }) => {
    id = proposed(ann, each("easy", "hard"), ["db / pg"])
    expect objects(bo, id) == "open"
    for other in [cy, di, ed] { expect approves(other, id) == "open" }
    expect approves(bo, id) == "approved"
  })
}
