// Tests of the whole server: races, faults, and requests that nobody thought of.
import tasks
import server/access_test { Customer }
import server/request_search
import server/scenarios { anonymous, wait }
import ./scenes {
  Team, add_engineer, approves, decided, goes_away, hour, proposed, send_retire, send_review,
  signed_in, status_of, terms, with_server, with_team,
}

with scenarios

test "when two rivals are approved at once, one wins and its owner is called in to the other" {
  with_team((Team { ann, bo, cy, di, .. }) => {
    ids = [proposed(ann, "easy", ["db / pg"]), proposed(bo, "easy", ["db / mysql"])]
    statuses = simulate(only: [], () => tasks.map_index(2, i => approves([cy, di][i], ids[i])))
    expect statuses.sorted() == ["approved", "open"]

    winner = if statuses[0] == "approved" { 0 } else { 1 }
    expect cy.get("/governing?component=/").text_at("items.0.governing.decision") == ids[winner]
    expect [ann, bo][winner].get("/inbox").text_at("items.0.id") == ids[1 - winner]
  })
}

test "an objection that races the last approval either blocks it or is told that it's too late" {
  with_team((Team { ann, bo, cy, .. }) => {
    id = proposed(ann, "easy", ["db / pg"])
    statuses = simulate(only: [], () => {
      tasks.map_index(2, i => send_review([bo, cy][i], id, ["approve", "object"][i]).status())
    })

    outcome = (statuses[0], statuses[1], status_of(ann, id))
    expect outcome == (200, 200, "open") or outcome == (200, 409, "approved")
  })
}

test "a reader who races an approval sees its choice as pending or as governing, and never both" {
  with_team((Team { ann, bo, cy, .. }) => {
    id = proposed(ann, "easy", ["db / pg"])
    replies = simulate(only: [], () => tasks.map_index(2, i => {
      if i == 0 { send_review(bo, id, "approve") } else { cy.get("/governing?component=/") }
    }))

    expect replies[0].text_at("status") == "approved"
    governs = replies[1].json_at("items.0.governing") != "null"
    expect replies[1].int_at("items.0.pending_count") == if governs { 0 } else { 1 }
  })
}

test "someone who is being retired leaves no objection or open proposal, and isn't waited for" {
  set_time_limit(120s)
  with_team((Team { ann, bo, cy, di, .. }) => {
    _ = decided(bo, "easy", ["db / pg"], [ann])
    disputed = proposed(cy, "easy", ["lint / ruff"])
    replies = simulate(only: [], () => tasks.map_index(4, i => match i {
      0 => send_retire(ann, "bo", "di")
      1 => cy.post("/proposals", terms("easy", ["db / mysql"]))
      2 => send_review(bo, disputed, "object")
      else => bo.post("/proposals", terms("easy", ["ci / make"]))
    }))

    expect replies[0].status() == 204 and replies[1].status() == 201
    expect replies[2].status() is 200 | 401 and replies[3].status() is 201 | 401
    expect di.get("/proposals/{replies[1].text_at("id")}").json_at("waiting_for") == `["di"]`
    expect di.get("/proposals?status=open").int_at("items.size") == 2
    expect approves(di, disputed) == "approved"
  })
}

test "whatever fails, a decision takes effect whole or not at all, and only once" {
  set_time_limit(120s)
  with_team((Team { ann, bo, .. }) => {
    first = decided(ann, "easy", ["db / pg", "lint / ruff"], [bo])
    second = proposed(bo, "easy", ["db / mysql", "lint / black"])
    reviewer = ann.with_header("idempotency-key", "review")
    reply = simulate(() => send_review(reviewer, second, "approve"))

    // A write that got no clear answer may still be on its way to the disk. It has to be whole
    // meanwhile, but two reads can only be compared once it has settled.
    at_once = governing_decision(first)
    expect at_once == second or (at_once == first and reply.end is not :status(200))
    wait(10s)

    is_approved = status_of(ann, second) == "approved"
    if at_once == second { expect is_approved }
    expect governing_decision(first) == if is_approved { second } else { first }

    expect approves(reviewer, second) == "approved"
    expect governing_decision(first) == second
  })
}

// Returns the decision that governs both topics. Unless it's `first`, it has replaced that once.
fn governing_decision(first: Str) -> Text {
  shown = anonymous().get("/governing?component=/")
  decision = shown.text_at("items.0.governing.decision")
  for topic in 0..2 {
    expect shown.text_at("items.{topic}.governing.decision") == decision
    expect shown.int_at("items.{topic}.replaced.items.size")
      == if decision == first { 0 } else { 1 }
  }

  decision
}

// Takes one engineer through every route, so that the next two tests have requests to vary.
fn set_up(name: Str) -> Customer {
  admin = signed_in("ann")
  engineer = add_engineer(admin, "{name}-stays")
  leaver = add_engineer(admin, "{name}-leaves")
  for value in ["pg", "mysql"] {
    _ = decided(engineer, "easy", ["{name}-db / {value}"], [admin])
  }

  _ = decided(engineer, "easy", ["{name}-db /web redis until {hour(100)}"], [admin])
  _ = proposed(engineer, "easy", ["{name}-db /web repeal replaces_exceptions"])
  _ = anonymous().get("/governing?component=/api")
  _ = anonymous().get("/replaced?component=/api&topic={name}-db")
  _ = goes_away(engineer, 0h, 100h)
  _ = proposed(leaver, "easy", ["{name}-ci / make"])
  _ = proposed(admin, "easy", ["{name}-db /api sqlite"])
  _ = proposed(engineer, "hard", ["{name}-queue / kafka"])

  // Every route is shared, so `leavers` wouldn't try any of them. `refused` does.
  expect send_retire(admin, "{name}-leaves", "ann").status() == 204
  team_routes = "/* except /governing /replaced /decisions/:id /join /login /healthz"
  Customer {
    people: [engineer],
    staff: [admin],
    staff_only: ["POST /engineers", "POST /engineers/:name/retire"],
    refused: [(anonymous(), team_routes), (leaver, team_routes)],
  }
}

test "the team's routes refuse strangers and leavers, and the admin's refuse engineers" {
  set_time_limit(5m)
  access_test.run(with_server, set_up, [
    :shared("/*"),

    // The spec lets anyone ask what governs a component, and see the decisions behind that.
    :shared_reply("GET /governing"),
    :shared_reply("GET /replaced"),
    :shared_reply("GET /decisions/:id"),
  ])
}

test "no sequence of requests breaks a rule" (seed: request_search.Seed) {
  set_time_limit(120s)
  request_search.run(with_server, seed, set_up)
}
