// Repeals, on the whole server.
import json
import server/scenarios { TestClient, anonymous, day }
import ./scenes {
  Team, approves, called_in, decided, effects, hour, idle_for, objects, proposed, runtime_of,
  send_retire, status_of, terms, with_node20, with_team,
}

with scenarios

test "a repeal ends an exception, and the wider choice takes over" {
  with_node20((Team { ann, bo, cy, di, .. }) => {
    _ = decided(bo, "easy", ["runtime /billing node18"], [ann])
    _ = decided(cy, "easy", ["runtime /billing/pdf node16"], [bo])
    (repeal, inner_effect, pdf_runtime) = each(
      ("runtime /billing repeal", "kept", "node16"),
      ("runtime /billing repeal replaces_exceptions", "repealed", "node20"),
    )

    id = proposed(di, "easy", [repeal])
    shown = di.get("/proposals/{id}")
    expect effects(shown) == ["node16 {inner_effect}", "node18 repealed", "node20 widened"]
    expect called_in(shown) == ["ann", "bo", "cy"]
    expect shown.json_at("choices.0.repeal") == "true"

    idle_for(73h)
    expect di.get("/proposals/{id}").text_at("approved_by") == "silence"
    expect runtime_of("/billing") == "node20" and runtime_of("/billing/pdf") == pdf_runtime
    history = anonymous().get("/replaced?topic=runtime&component=/billing/tax")
    expect history.text_at("items.0.value") == "node18"
    expect history.text_at("items.0.ended") == "repealed"
    expect history.text_at("items.0.replaced_by") == id
    expect di.post("/proposals", terms("easy", [repeal])).status() == 409
  })
}

test "repealing part of a hard decision is hard, and may leave its topic empty" {
  with_node20((Team { ann, bo, cy, di, .. }) => {
    first = decided(ann, "hard", ["database /backend pg", "queue /backend sqs"], [bo, cy])
    id = proposed(di, "easy", ["queue /backend repeal"])
    expect di.get("/proposals/{id}").text_at("reviewed_as") == "hard"
    idle_for(7 * day)
    expect status_of(di, id) == "open"
    expect approves(ann, id) == "open" and approves(bo, id) == "approved"

    shown = anonymous().get("/governing?component=/backend")
    expect shown.int_at("items.size") == 2
    expect shown.text_at("items.0.topic") == "database"
      and shown.text_at("items.1.topic") == "runtime"
    expect anonymous().get("/replaced?topic=queue&component=/backend").text_at("items.0.value")
      == "sqs"

    earlier = anonymous().get("/decisions/{first}")
    expect earlier.text_at("status") == "partly_replaced"
    expect earlier.text_at("choices.1.ended") == "repealed"
    expect anonymous().get("/decisions/{id}").text_at("status") == "in_force"
  })
}

test "a repeal has no value, and needs a choice for exactly its topic and component" {
  with_node20((Team { bo, .. }) => {
    repeal = terms("easy", ["runtime / repeal"])
    for rest in [`,"repeal":true,"value":"node22"`, `,"repeal":false`, ""] {
      expect bo.post("/proposals", repeal.replace(`,"repeal":true`, rest)).status() == 400
    }

    for choice in ["runtime /billing repeal", "queue / repeal"] {
      expect bo.post("/proposals", terms("easy", [choice])).status() == 409
    }
  })
}

test "widening a hard decision is easy, unless the proposal also narrows it" {
  with_node20((Team { ann, bo, cy, di, .. }) => {
    _ = decided(bo, "easy", ["db /api/auth redis"], [ann])
    _ = decided(ann, "hard", ["db / pg"], [bo, cy])
    alone = di.post("/proposals", terms("easy", ["db /api/auth repeal"]))
    expect effects(alone) == ["pg widened", "redis repealed"]
    expect alone.text_at("reviewed_as") == "easy"

    both = di.post("/proposals", terms("easy", ["db /api/auth repeal", "db /api mysql"]))
    expect effects(both) == ["pg narrowed", "redis repealed"]
    expect both.text_at("reviewed_as") == "hard"
  })
}

test "a decision's status ignores its own repeals" {
  with_node20((Team { ann, bo, .. }) => {
    id = decided(bo, "easy", ["runtime / repeal", "lint / ruff"], [ann])
    _ = decided(bo, "easy", ["runtime / node22"], [ann])
    shown = anonymous().get("/decisions/{id}")
    expect shown.text_at("status") == "in_force" and not shown.contains("ended")

    _ = decided(bo, "easy", ["lint / black"], [ann])
    expect anonymous().get("/decisions/{id}").text_at("status") == "replaced"
  })
}

test "a repeal restarts the reviews that overlapped its choice, and a second one ends nothing" {
  with_node20((Team { ann, bo, cy, di, ed }) => {
    _ = decided(bo, "easy", ["runtime /billing node18"], [ann])
    inner = proposed(cy, "easy", ["runtime /billing/pdf node16"])
    second = proposed(cy, "easy", ["runtime /billing repeal"])
    unrelated = proposed(cy, "easy", ["runtime /web bun"])
    for id in [inner, second, unrelated] { expect approves(di, id) == "open" }
    expect objects(ed, inner) == "open"

    _ = decided(bo, "easy", ["runtime /billing repeal"], [ann])
    shown = cy.get("/proposals/{inner}")
    expect called_in(shown) == ["ann"] and effects(shown) == ["node20 narrowed"]
    expect shown.int_at("reviews.size") == 1 and shown.text_at("reviews.0.stance") == "object"
    expect cy.get("/proposals/{unrelated}").int_at("reviews.size") == 1

    expect approves(ann, second) == "approved"
    expect runtime_of("/billing") == "node20"
    expect anonymous().get("/replaced?topic=runtime&component=/").int_at("items.size") == 1
  })
}

// Has Bo repeal Ann's `db /billing mongo`, and returns the repeal's id.
fn repeal_mongo(team: Team, cost: Str) -> Text {
  Team { ann, bo, cy, .. } = team
  second: List<TestClient> = if cost == "hard" { [cy] } else { [] }
  _ = decided(ann, cost, ["db /billing mongo"], second + [bo])
  decided(bo, "easy", ["db /billing repeal"], second + [ann])
}

test "a value where a hard repeal ended the last choice is hard, and calls in the repeal's owner" {
  with_team(team => {
    Team { bo, cy, di, ed, .. } = team
    repeal = repeal_mongo(team, "hard")
    id = proposed(di, "easy", ["db /billing mongo"])
    shown = di.get("/proposals/{id}")
    expect shown.text_at("reviewed_as") == "hard" and called_in(shown) == ["bo"]
    expect shown.int_at("overlaps.size") == 1
    expect shown.json_at("overlaps.0")
      == json.object()
        .put("topic", "db")
        .put("component", "/billing")
        .put("decision", repeal)
        .put("owner", "bo")
        .put("reversal", "easy")
        .put("reviewed_as", "hard")
        .put("effect", "undone")
        .finish()

    own = bo.post("/proposals", terms("easy", ["db /billing pg"]))
    expect own.text_at("reviewed_as") == "hard" and called_in(own).is_empty()

    idle_for(73h)
    expect status_of(di, id) == "open"
    expect [cy, ed, bo].map(reviewer => approves(reviewer, id)) == ["open", "open", "approved"]
    governing = anonymous().get("/governing?component=/billing")
    expect governing.text_at("items.0.governing.value") == "mongo"

    next = cy.post("/proposals", terms("easy", ["db /billing pg"]))
    expect next.text_at("reviewed_as") == "hard" and called_in(next) == ["di"]
    expect effects(next) == ["mongo replaced"] and next.text_at("overlaps.0.decision") == id
  })
}

test "only a hard repeal calls in its present owner, and only for exactly its component" {
  with_team(team => {
    cost = each("hard", "easy")
    _ = repeal_mongo(team, cost)
    expect send_retire(team.ann, "bo", "ed").status() == 204
    for choice in ["db /billing pg", "db /billing/pdf mongo", "db / pg"] {
      is_undoing = cost == "hard" and choice == "db /billing pg"
      shown = team.di.post("/proposals", terms("easy", [choice]))
      expect shown.text_at("reviewed_as") == if is_undoing { "hard" } else { "easy" }
      expect shown.json_at("required_reviewers") == if is_undoing { `["ed"]` } else { "[]" }
    }
  })
}

test "a review starts again when a hard repeal ends the choice there, even as an exception" {
  with_team((Team { ann, bo, cy, di, ed }) => {
    _ = decided(di, "easy", ["db / pg"], [bo])
    _ = decided(ann, "easy", ["db /billing mongo"], [di])
    id = proposed(di, "easy", ["db /billing mysql"])
    expect approves(ed, id) == "open"

    repeal = each("db /billing repeal", "db / repeal replaces_exceptions")
    _ = decided(bo, "hard", [repeal], [ann, di])
    shown = di.get("/proposals/{id}")
    expect shown.text_at("reviewed_as") == "hard" and called_in(shown) == ["bo"]
    expect shown.int_at("reviews.size") == 0
  })
}

test "a hard repeal isn't overlapped once a later choice there has expired" {
  with_team(team => {
    Team { ann, bo, cy, di, .. } = team
    _ = repeal_mongo(team, "hard")
    _ = decided(di, "hard", ["db /billing pg until {hour(1)}"], [bo, cy])
    idle_for(2h)
    if each(false, true) { _ = decided(ann, "easy", ["db /web pg"], [bo]) }
    shown = di.post("/proposals", terms("easy", ["db /billing mongo"]))
    expect shown.text_at("reviewed_as") == "easy" and effects(shown).is_empty()
  })
}

test "a hard repeal that found nothing left to end protects nothing" {
  with_team((Team { ann, bo, cy, di, .. }) => {
    _ = decided(ann, "easy", ["db /billing mongo until {hour(10)}"], [bo])
    repeal = proposed(bo, "hard", ["db /billing repeal"])
    idle_for(11h)
    expect approves(ann, repeal) == "open" and approves(cy, repeal) == "approved"

    shown = di.post("/proposals", terms("easy", ["db /billing pg"]))
    expect shown.text_at("reviewed_as") == "easy" and effects(shown).is_empty()
    history = anonymous().get("/replaced?topic=db&component=/billing")
    expect history.int_at("items.size") == 1 and history.text_at("items.0.value") == "mongo"
    expect history.text_at("items.0.ended") == "expired"
  })
}

test "undoing a repeal changes neither its status nor that of what it repealed" {
  with_team((Team { ann, bo, cy, di, .. }) => {
    first = decided(ann, "hard", ["db /billing mongo"], [bo, cy])
    repeal = decided(bo, "easy", ["db /billing repeal"], [ann, cy])
    _ = decided(di, "easy", ["db /billing mongo"], [bo, cy])
    expect anonymous().get("/decisions/{repeal}").text_at("status") == "in_force"
    expect anonymous().get("/decisions/{first}").text_at("status") == "replaced"
  })
}
