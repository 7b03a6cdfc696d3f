import time
import server/scenarios { TestClient, anonymous, day, kill, start, wait }
import ./scenes {
  Team, approves, decided, goes_away, goes_away_between, replacing_bos_choice, idle_for, objects,
  proposed, send_retire, send_review, status_of, with_team,
}

with scenarios

test "an easy proposal needs one teammate, and a hard one needs two" {
  with_team((Team { ann, bo, cy, .. }) => {
    expect approves(bo, proposed(ann, "easy", ["lint / ruff"])) == "approved"

    id = proposed(ann, "hard", ["db / pg"])
    expect send_review(ann, id, "approve").text_at("error") == "own_proposal"
    expect approves(bo, id) == "open"
    expect approves(bo, id) == "open"
    expect approves(cy, id) == "approved"
    expect ann.get("/proposals/{id}").text_at("approved_by") == "agreement"
    expect send_review(bo, id, "object").status() == 409
    expect ann.post("/proposals/{id}/withdraw", "").status() == 409
  })
}

test "an objection blocks a proposal until whoever made it approves" {
  with_team((Team { ann, bo, cy, di, ed }) => {
    id = proposed(ann, each("easy", "hard"), ["db / pg"])
    expect objects(bo, id) == "open"
    for other in [cy, di, ed] { expect approves(other, id) == "open" }
    expect approves(bo, id) == "approved"
  })
}

test "the owners of the decisions that a proposal overlaps are called in" {
  with_team((Team { ann, bo, cy, di, ed }) => {
    _ = decided(ann, "easy", ["db / pg"], [ed])
    _ = decided(bo, "easy", ["db /api/sessions redis"], [ann])
    _ = decided(cy, "easy", ["db /api2 mysql", "lint /api ruff"], [ann])

    id = proposed(di, "easy", ["db /api sqlite"])
    shown = di.get("/proposals/{id}")
    expect shown.json_at("required_reviewers") == `["ann","bo"]`
    expect shown.int_at("overlaps.size") == 2
    expect shown.text_at("overlaps.0.value") == "pg"
      and shown.text_at("overlaps.0.effect") == "narrowed"
    expect shown.text_at("overlaps.1.value") == "redis"
      and shown.text_at("overlaps.1.effect") == "kept"
    expect ann.get("/inbox").text_at("items.0.id") == id
    expect cy.get("/inbox").int_at("items.size") == 0

    for other in [cy, ed, ann] { expect approves(other, id) == "open" }
    expect ann.get("/inbox").int_at("items.size") == 0
    expect di.get("/proposals/{id}").json_at("waiting_for") == `["bo"]`
    expect approves(bo, id) == "approved"
  })
}

test "overriding part of a hard decision is hard, even for its owner" {
  with_team((Team { ann, bo, cy, .. }) => {
    _ = decided(ann, "hard", ["db /api pg"], [bo, cy])
    for (component, cost) in [
      ("/api", "hard"),
      ("/api/files", "hard"),
      ("/", "easy"),
      ("/web", "easy"),
    ] {
      shown = ann.get("/proposals/{proposed(ann, "easy", ["db {component} s3"])}")
      expect shown.text_at("reviewed_as") == cost and shown.json_at("required_reviewers") == "[]"
    }
  })
}

test "a decision that was reviewed as hard stays hard, whatever its author stated" {
  with_team((Team { ann, bo, cy, di, ed }) => {
    _ = decided(ann, "hard", ["database /backend pg"], [bo, cy])
    upgrade = decided(bo, "easy", ["database /backend pg16"], [ann, cy])
    mongo = proposed(bo, "easy", ["database /backend mongo"])
    elastic = proposed(di, "easy", ["database /backend/search elastic"])
    idle_for(7 * day)
    for id in [mongo, elastic] {
      shown = ann.get("/proposals/{id}")
      expect shown.text_at("status") == "open" and not shown.contains("quiet_until")
      expect shown.text_at("reviewed_as") == "hard" and shown.int_at("approvals_needed") == 2
      expect shown.text_at("overlaps.0.reversal") == "easy"
      expect shown.text_at("overlaps.0.reviewed_as") == "hard"
    }

    decision = anonymous().get("/decisions/{upgrade}")
    expect decision.text_at("reversal") == "easy" and decision.text_at("reviewed_as") == "hard"

    wider = proposed(ed, "easy", ["database / sqlite"])
    expect ed.get("/proposals/{wider}").text_at("reviewed_as") == "easy"
    idle_for(73h)
    expect ed.get("/proposals/{wider}").text_at("approved_by") == "silence"
  })
}

test "a decision restarts the review of the open proposals that overlap it, and no others" {
  with_team((Team { ann, bo, cy, di, ed }) => {
    rival = proposed(ann, "hard", ["db /api mysql"])
    unrelated = proposed(ann, "hard", ["db /web sqlite"])
    for id in [rival, unrelated] {
      expect objects(ed, id) == "open" and approves(di, id) == "open"
    }

    _ = decided(bo, "easy", ["db /api pg"], [cy])
    shown = ann.get("/proposals/{rival}")
    expect shown.json_at("waiting_for") == `["bo"]`
    expect shown.int_at("reviews.size") == 1 and shown.text_at("reviews.0.stance") == "object"
    expect approves(ed, unrelated) == "approved"
    expect approves(ed, rival) == "open" and approves(di, rival) == "open"
    expect approves(bo, rival) == "approved"
  })
}

test "an easy proposal passes after a quiet period, even across a restart, and a hard one doesn't" {
  with_team((Team { ann, bo, cy, .. }) => {
    _ = decided(bo, "hard", ["queue / kafka"], [ann, cy])
    easy = proposed(ann, "easy", ["lint / ruff"])
    hard = proposed(ann, "hard", ["db / pg"])
    narrows_hard = proposed(ann, "easy", ["queue /api sqs"])
    expect ann.get("/proposals/{easy}").is_time_near("quiet_until", 72h)

    idle_for(71h)
    kill()
    start([])
    expect status_of(ann, easy) == "open"
    idle_for(61m)
    expect ann.get("/proposals/{easy}").text_at("approved_by") == "silence"
    expect ann.get("/governing?component=/api&topic=lint").text_at("items.0.governing.value")
      == "ruff"

    idle_for(20 * day)
    expect status_of(ann, each(hard, narrows_hard)) == "open"
  })
}

test "a required reviewer who was away throughout has to answer, even once they're back" {
  with_team((Team { ann, bo, cy, di, .. }) => {
    _ = decided(bo, "easy", ["db /api pg"], [ann])
    _ = decided(cy, "easy", ["db /web pg", "lint / ruff"], [ann])
    trip = goes_away(bo, -1h, 500h)
    _ = goes_away(cy, -1h, 48h)
    id = proposed(ann, "easy", ["db / mysql"])
    seen_in_time = proposed(ann, "easy", ["lint / black"])
    expect ann.get("/proposals/{id}").json_at("away_throughout") == `["bo"]`

    idle_for(73h)
    expect status_of(ann, seen_in_time) == "approved"
    expect bo.delete("/absences/{trip}").status() == 204
    idle_for(10 * day)
    expect approves(di, id) == "open"
    expect approves(bo, id) == "approved"
  })
}

fn proposed_at(engineer: TestClient, id: Str) -> Moment {
  time.parse(engineer.get("/proposals/{id}").text_at("proposed_at")) else panic("it isn't a time")
}

test "a reviewer's silence counts if they were present for 24 hours, and not a minute less" {
  with_team((Team { ann, bo, .. }) => {
    id = replacing_bos_choice(ann, bo)
    zero = proposed_at(ann, id)
    leaves = each(24h, 24h - 1m, 1m)
    _ = goes_away_between(bo, zero + leaves, zero + 300h)
    listed = ann.get("/proposals/{id}").json_at("away_throughout")
    idle_for(73h)
    if leaves == 24h {
      expect status_of(ann, id) == "approved" and listed == "[]"
      return
    }

    expect status_of(ann, id) == "open" and listed == `["bo"]`
    idle_for(228h)
    expect status_of(ann, id) == "open"
    expect approves(bo, id) == "approved"
  })
}

test "a reviewer's hours are added up, and absences that overlap count once" {
  with_team((Team { ann, bo, .. }) => {
    id = replacing_bos_choice(ann, bo)
    zero = proposed_at(ann, id)
    leaves = each(64h, 63h)
    for (from, until) in [(10h, 40h), (30h, 50h), (leaves, 200h)] {
      _ = goes_away_between(bo, zero + from, zero + until)
    }

    idle_for(73h)
    expect status_of(ann, id) == if leaves == 64h { "approved" } else { "open" }
    if leaves == 63h {
      expect ann.get("/proposals/{id}").json_at("away_throughout") == `["bo"]`
    }
  })
}

test "the quiet period begins again when an objection is lifted" {
  with_team((Team { ann, bo, cy, .. }) => {
    _ = decided(bo, "easy", ["db / pg"], [ann])
    id = proposed(ann, "easy", ["db / mysql"])
    expect objects(cy, id) == "open"
    idle_for(5 * day)
    expect approves(cy, id) == "open"
    idle_for(71h)
    expect status_of(ann, id) == "open"
    idle_for(2h)
    expect status_of(ann, id) == "approved"
  })
}

test "of two rivals that are due together, one passes and the other gets a new quiet period" {
  with_team((Team { ann, bo, .. }) => {
    ids = [proposed(ann, "easy", ["db / pg"]), proposed(bo, "easy", ["db / mysql"])]
    idle_for(72h - 2m)
    kill()
    wait(4m)
    start([])
    idle_for(71h)
    expect ids.map(id => status_of(ann, id)).sorted() == ["approved", "open"]
    expect ann.get("/proposals?status=open").int_at("items.0.waiting_for.size") == 1
    idle_for(2h)
    expect ids.all(id => status_of(ann, id) == "approved")
  })
}

test "a successor is called in for a leaver, whose proposals and reviews end" {
  with_team((Team { ann, bo, cy, di, ed }) => {
    decision = decided(bo, "easy", ["db / pg"], [ann])
    awaits_bo = proposed(ed, "easy", ["db / mysql"])
    blocked_by_bo = proposed(ed, "easy", ["lint / ruff"])
    backed_by_bo = proposed(ed, "hard", ["queue / kafka"])
    made_by_bo = proposed(bo, "easy", ["ci / make"])
    expect objects(bo, blocked_by_bo) == "open" and approves(bo, backed_by_bo) == "open"

    idle_for(71h)
    expect send_retire(ann, "bo", "cy").status() == 204
    expect cy.get("/inbox").text_at("items.0.id") == awaits_bo
    expect send_retire(ann, "cy", "di").status() == 204
    expect di.get("/inbox").text_at("items.0.id") == awaits_bo
    expect ann.get("/decisions/{decision}").text_at("owner") == "di"
    expect status_of(ann, made_by_bo) == "withdrawn"
    expect approves(ann, backed_by_bo) == "open"

    idle_for(71h)
    expect [awaits_bo, blocked_by_bo].all(id => status_of(ann, id) == "open")
    idle_for(2h)
    expect [awaits_bo, blocked_by_bo].all(id => status_of(ann, id) == "approved")
  })
}
