import json
import server/scenarios { anonymous, kill, start }
import ./scenes {
  Team, add_engineer, approves, decided, hour, idle_until, proposed, signed_in, terms, with_server,
  with_team,
}

with scenarios

test "a proposal needs an engineer, a cost, and choices that make sense" {
  with_server(() => {
    ann = signed_in("ann")
    expect anonymous().post("/proposals", terms("easy", ["db / pg"])).status() == 401
    expect ann.post("/proposals", terms("easy", ["db / pg", "db /api redis"])).status() == 201

    expect ann.post("/proposals", terms("free", ["db / pg"])).text_at("field") == "reversal"
    expect ann.post("/proposals", terms("easy", [])).text_at("field") == "choices"
    expect ann.post("/proposals", terms("easy", ["DB / pg"])).text_at("field") == "choices[0].topic"
    expect ann.post("/proposals", terms("easy", ["db /api/ pg"])).text_at("field")
      == "choices[0].component"
    expect ann.post("/proposals", terms("easy", ["db / pg", "db / mysql"])).text_at("error")
      == "repeated_choice"
  })
}

test "the team can list proposals by status, newest first, a page at a time" {
  with_server(() => {
    ann = signed_in("ann")
    ids = ["a", "b", "c"].map(value => proposed(ann, "easy", ["db / {value}"]))
    _ = ann.post("/proposals/{ids[1]}/withdraw", "")

    first = ann.get("/proposals?status=open&limit=1")
    second = ann.get("/proposals?status=open&limit=1&from={first.text_at("next")}")
    expect first.text_at("items.0.id") == ids[2] and second.text_at("items.0.id") == ids[0]
    expect second.json_at("next") == "null"
    expect ann.get("/proposals").int_at("items.size") == 3
    expect ann.get("/proposals/{ids[0]}").text_at("author") == "ann"
    expect ann.get("/proposals/missing").status() == 404
    expect anonymous().get("/proposals/{ids[0]}").status() == 401
  })
}

test "only its author withdraws a proposal, which makes room for another" {
  with_server(() => {
    ann = signed_in("ann")
    bo = add_engineer(ann, "bo")
    ids = List.filled_by(20, i => proposed(bo, "easy", ["db / v{i}"]))
    expect bo.post("/proposals", terms("easy", ["db / pg"])).text_at("error")
      == "too_many_proposals"

    expect ann.post("/proposals/{ids[0]}/withdraw", "").status() == 403
    expect bo.post("/proposals/{ids[0]}/withdraw", "").text_at("status") == "withdrawn"
    expect bo.post("/proposals/{ids[0]}/withdraw", "").status() == 409
    expect bo.post("/proposals", terms("easy", ["db / pg"])).status() == 201
  })
}

// Replaces every choice inside `swept`, and makes as many new ones inside `added`.
fn exchange(swept: Str, added: Str) -> Text {
  sweep = "db {swept} sweep replaces_exceptions"
  choices = List.filled_by(20, i => if i == 0 { sweep } else { "db {added}/{i} pg" })
  terms("easy", choices.map(choice => choice[..]))
}

test "a topic that open proposals took past its limit can change, but can't grow again" {
  set_time_limit(120s)
  with_server(() => {
    ann = signed_in("ann")
    bo = add_engineer(ann, "bo")
    for part in 0..25 {
      id = bo.post("/proposals", exchange("/{part}", "/{part}")).text_at("id")
      expect approves(ann, id) == "approved"
    }

    // Both count on the room that's made in "/0", so together they add 19 to a full topic.
    rivals = ["/x", "/y"].map(added => bo.post("/proposals", exchange("/0", added)).text_at("id"))
    for id in rivals { expect approves(ann, id) == "approved" }

    expect bo.post("/proposals", exchange("/1", "/z")).status() == 409
    _ = decided(bo, "easy", ["db /1 mysql"], [ann])
    expect bo.post("/proposals", exchange("/", "/z")).status() == 201
  })
}

test "an idempotency key outlasts a kill, and lasts for a day" {
  with_team((Team { bo, .. }) => {
    retrying = bo.with_header("idempotency-key", "once")
    id = proposed(retrying, "easy", ["db / pg"])
    kill()
    start([])

    idle_until(hour(23))
    expect proposed(retrying, "easy", ["db / pg"]) == id
    expect bo.get("/proposals").int_at("items.size") == 1
    idle_until(hour(26))
    expect proposed(retrying, "easy", ["db / pg"]) != id
  })
}

test "the limits on a title and a comment count characters, and not bytes" {
  with_team((Team { bo, cy, .. }) => {
    for (length, status) in [(200, 201), (201, 400)] {
      titled = terms("easy", ["lint / ruff"]).replace("A plan", "é".repeat(length))
      expect bo.post("/proposals", titled).status() == status
    }

    id = proposed(bo, "easy", ["db / pg"])
    for (length, status, reviews) in [(2_001, 400, 0), (2_000, 200, 1)] {
      objection = json.object().put("stance", "object").put("comment", "é".repeat(length))
      expect cy.put("/proposals/{id}/review", objection.finish()).status() == status
      expect bo.get("/proposals/{id}").int_at("reviews.size") == reviews
    }
  })
}
