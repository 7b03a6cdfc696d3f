// Temporary choices, on the whole server.
import tasks
import server/scenarios { anonymous, move_clock, set_disk_fault, wait }
import ./conditions { typical_conditions }
import ./scenes {
  Team, approves, called_in, decided, effects, hour, idle_until, objects, proposed, send_retire,
  send_review, status_of, runtime_of, terms, with_node20,
}

with scenarios

// Begins with Bo's `runtime /billing node18` in force until hour 100, as an exception to Ann's.
fn with_exception(scene: fn(Team)) {
  with_node20(team => {
    _ = decided(team.bo, "easy", ["runtime /billing node18 until {hour(100)}"], [team.ann])
    scene(team)
  })
}

test "a choice expires on time, even if the server is stopped or its disk is full" {
  with_exception((Team { ann, .. }) => {
    idle_until(hour(99))
    expect runtime_of("/billing") == "node18"
    expiring = ann.get("/expiring")
    expect expiring.int_at("items.size") == 1 and expiring.text_at("items.0.value") == "node18"
    expect expiring.text_at("items.0.until") == "{hour(100)}"
    each(typical_conditions).hold_until(hour(each(101, 120)))

    shown = anonymous().get("/governing?component=/billing")
    expect shown.text_at("items.0.governing.value") == "node20"
    expect shown.int_at("items.0.exception_to.size") == 0
    expect shown.text_at("items.0.replaced.items.0.value") == "node18"
    expect shown.text_at("items.0.replaced.items.0.ended") == "expired"
    expect shown.text_at("items.0.replaced.items.0.replaced_at") == "{hour(100)}"
    expect not shown.contains("replaced_by")
    expect ann.get("/expiring").int_at("items.size") == 0
  })
}

test "what a temporary choice replaced never comes back" {
  with_node20((Team { ann, bo, cy, .. }) => {
    first = decided(bo, "easy", ["runtime /billing node18"], [ann])
    second = decided(cy, "easy", ["runtime /billing node19 until {hour(100)}"], [ann, bo])
    idle_until(hour(101))
    expect runtime_of("/billing") == "node20"

    // The topic's next decision saves the expiry, which changes no reply.
    if each(false, true) { _ = decided(ann, "easy", ["runtime /web bun"], [bo]) }
    history = anonymous().get("/replaced?topic=runtime&component=/billing")
    expect history.int_at("items.size") == 2
    for i, (id, value, ended) in [(second, "node19", "expired"), (first, "node18", "replaced")] {
      expect history.text_at("items.{i}.value") == value
      expect history.text_at("items.{i}.ended") == ended
      decision = anonymous().get("/decisions/{id}")
      expect decision.text_at("status") == "replaced"
        and decision.text_at("choices.0.ended") == ended
    }
  })
}

test "a hard choice expires too, and the exceptions inside it stay" {
  with_node20((Team { ann, bo, cy, .. }) => {
    choices = ["runtime /billing node18 until {hour(100)}", "runtime /billing/pdf node16"]
    _ = decided(bo, "hard", [choices[0], choices[1]], [ann, cy])
    idle_until(hour(100))
    expect runtime_of("/billing") == "node20" and runtime_of("/billing/pdf") == "node16"
    expect bo.post("/proposals", terms("easy", ["runtime /billing repeal"])).status() == 409
  })
}

test "every reply that shows a temporary choice shows its until" {
  with_exception((Team { ann, bo, .. }) => {
    until = "{hour(100)}"
    governing = anonymous().get("/governing?component=/billing")
    id = governing.text_at("items.0.governing.decision")
    expect governing.text_at("items.0.governing.until") == until
    expect anonymous().get("/governing?component=/").text_at("items.0.exceptions.0.until") == until
    expect anonymous().get("/decisions/{id}").text_at("choices.0.until") == until
    expect bo.get("/proposals/{id}").text_at("choices.0.until") == until

    repeal = bo.post("/proposals", terms("easy", ["runtime /billing repeal"]))
    expect repeal.text_at("overlaps.1.until") == until
    expect approves(ann, repeal.text_at("id")) == "approved"
    idle_until(hour(101))
    history = anonymous().get("/replaced?topic=runtime&component=/billing")
    expect history.text_at("items.0.until") == until
      and history.text_at("items.0.ended") == "repealed"
  })
}

test "an until has to be a time in the future, and a repeal can't have one" {
  with_node20((Team { bo, .. }) => {
    for rest in ["node18 until {hour(-1)}", "node18 until soon", "repeal until {hour(1)}"] {
      expect bo.post("/proposals", terms("easy", ["runtime / {rest}"])).status() == 400
    }

    latest = terms("easy", ["runtime / node18 until 9999-12-31T23:59:59-05:00"])
    expect bo.post("/proposals", latest).text_at("choices.0.until").starts_with("9999-12-31T")
  })
}

test "prolonging any part of a temporary exception calls in the owner of the wider choice" {
  with_exception((Team { bo, .. }) => {
    for choice in ["runtime /billing node18 until {hour(300)}", "runtime /billing/pdf node16"] {
      shown = bo.post("/proposals", terms("easy", [choice]))
      expect called_in(shown) == ["ann"] and effects(shown).has("node20 narrowed")
    }

    no_longer = terms("easy", ["runtime /billing/tax node16 until {hour(100)}"])
    expect called_in(bo.post("/proposals", no_longer)).is_empty()
  })
}

test "outlasting a temporary exception to a hard decision is hard" {
  with_node20((Team { ann, bo, cy, di, .. }) => {
    _ = decided(bo, "easy", ["cache /billing memcached until {hour(100)}"], [ann])
    _ = decided(cy, "hard", ["cache / redis"], [ann, bo])
    for (end, cost, reviewers) in [(90, "easy", "bo"), (101, "hard", "bo cy")] {
      shown = di.post("/proposals", terms("easy", ["cache /billing/pdf none until {hour(end)}"]))
      expect shown.text_at("reviewed_as") == cost and called_in(shown).join(" ") == reviewers
    }
  })
}

test "a proposal that was reviewed as hard stays hard once the choice that made it so expires" {
  with_node20((Team { ann, bo, cy, di, .. }) => {
    _ = decided(ann, "hard", ["db /billing mongo until {hour(100)}"], [bo, cy])
    id = proposed(di, "easy", ["db /billing mongo"])
    each(typical_conditions).hold_until(hour(101))
    shown = di.get("/proposals/{id}")
    expect shown.text_at("reviewed_as") == "hard" and not shown.contains("quiet_until")
    expect called_in(shown).is_empty()

    set_disk_fault(:ok)
    idle_until(hour(200))
    expect status_of(di, id) == "open"
    expect anonymous().get("/governing?topic=db&component=/billing").int_at("items.size") == 0
    expect approves(bo, id) == "open" and approves(cy, id) == "approved"
    decision = anonymous().get("/decisions/{id}")
    expect decision.text_at("reversal") == "easy" and decision.text_at("reviewed_as") == "hard"
  })
}

test "a proposal that turned hard while the clock was set back stays hard" {
  with_node20((Team { ann, bo, cy, di, .. }) => {
    _ = decided(ann, "hard", ["db /billing mongo until {hour(10)}"], [bo, cy])
    idle_until(hour(11))
    id = proposed(di, "easy", ["db /billing pg"])
    move_clock(-3h)
    expect di.get("/proposals/{id}").text_at("reviewed_as") == "hard"
    idle_until(hour(100))
    expect status_of(di, id) == "open"
  })
}

test "an expiry restarts the review of the open proposals that overlapped it, and no others" {
  with_exception((Team { bo, di, .. }) => {
    idle_until(hour(50))
    id = proposed(di, "easy", ["runtime /billing/pdf node16"])
    unrelated = proposed(di, "easy", ["runtime /web bun"])
    expect called_in(di.get("/proposals/{id}")) == ["ann", "bo"]
    expect approves(bo, id) == "open" and approves(bo, unrelated) == "open"

    // A job only sees the clock between its jumps, so one of those ends at the expiry.
    idle_until(hour(100))
    wait(1s)
    idle_until(hour(101))
    shown = di.get("/proposals/{id}")
    expect called_in(shown) == ["ann"] and shown.int_at("reviews.size") == 0
    expect shown.is_time_near("quiet_until", 71h)
    expect di.get("/proposals/{unrelated}").int_at("reviews.size") == 1
    idle_until(hour(171))
    expect status_of(di, id) == "open"
    idle_until(hour(173))
    expect status_of(di, id) == "approved"
  })
}

test "an approval from before an expiry doesn't count, even if the restart couldn't be saved" {
  with_exception((Team { ann, bo, di, ed, .. }) => {
    id = proposed(di, "hard", ["runtime /billing/pdf node16"])
    expect approves(ann, id) == "open" and objects(ed, id) == "open"
    each(typical_conditions).hold_until(hour(101))
    expect ann.get("/inbox").text_at("items.0.reviews.0.engineer") == "ed"
    expect bo.get("/inbox").int_at("items.size") == 0

    set_disk_fault(:ok)
    expect approves(ed, id) == "open" and approves(ann, id) == "approved"
  })
}

test "retiring an author doesn't bring back an approval that an expiry dropped" {
  with_node20((Team { ann, bo, cy, .. }) => {
    _ = decided(bo, "easy", ["runtime /billing node18 until {hour(10)}"], [ann])

    // Ed will own this, but was never called in.
    if each(false, true) {
      _ = decided(cy, "easy", ["runtime /billing/pdf/fonts bun"], [ann, bo])
    }

    id = proposed(cy, "easy", ["runtime /billing/pdf node16"])
    expect approves(bo, id) == "open"

    // The clock is moved for the last step, so that the job which saves the restart is still
    // asleep.
    idle_until(hour(10) - 10s)
    move_clock(hour(10) + 1ms - Clock.now())
    before = ann.get("/proposals/{id}")
    expect send_retire(ann, "cy", "ed").status() == 204
    after = ann.get("/proposals/{id}")
    expect after.text_at("status") == "withdrawn"
    for shown in [before, after] {
      expect called_in(shown) == ["ann"] and shown.int_at("reviews.size") == 0
    }
  })
}

test "reviews that race an expiry keep the objection, and no approval from before it" {
  set_time_limit(120s)
  with_exception((Team { ann, cy, di, ed, .. }) => {
    id = proposed(di, "hard", ["runtime /billing/pdf node16"])
    expect approves(ann, id) == "open"
    wait(hour(100) - Clock.now() - 2ms, jumps: 3)
    statuses = simulate(only: [], () => {
      tasks.map_index(2, i => if i == 0 { approves(cy, id) } else { objects(ed, id) })
    })

    wait(1s)
    expect statuses == ["open", "open"]
    shown = di.get("/proposals/{id}")
    expect shown.json_at("waiting_for") == `["ann"]` and shown.contains(`"stance":"object"`)
  })
}

test "if the clock is set back to before an expiry, that choice's owner is called in again" {
  with_exception((Team { ann, bo, di, .. }) => {
    idle_until(hour(101))
    id = proposed(di, "easy", ["runtime /billing node22"])
    move_clock(-2h)
    expect approves(ann, id) == "open" and approves(bo, id) == "approved"
  })
}

test "a proposal that's still open at its earliest until lapses" {
  with_node20((Team { ann, bo, .. }) => {
    id = proposed(bo, "easy", ["runtime /billing node18 until {hour(48)}", "logging / json"])
    expect ann.get("/proposals?status=lapsed").int_at("items.size") == 0
    condition = each(typical_conditions)
    for at in [49, 73] {
      condition.hold_until(hour(at))
      expect status_of(ann, id) == "lapsed"
      listed = ann.get("/proposals?status=lapsed")
      expect listed.text_at("items.0.id") == id
        and listed.text_at("items.0.closed_at") == "{hour(48)}"
      for list in ["/inbox", "/proposals?status=open", "/proposals?status=withdrawn"] {
        expect ann.get(list).int_at("items.size") == 0
      }

      expect send_review(ann, id, "approve").status() == 409
      expect bo.post("/proposals/{id}/withdraw", "").status() == 409
      expect anonymous().get("/decisions/{id}").status() == 404
      expect anonymous().get("/governing?component=/&topic=logging").int_at("items.size") == 0
    }
  })
}
