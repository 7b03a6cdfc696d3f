// What `/governing` tells the team is pending, on the whole server.
import json
import server/scenarios { Reply, TestClient, anonymous, as_user, day, move_clock, wait }
import ./conditions { typical_conditions }
import ./scenes {
  Team, decided, hour, idle_until, listed, objects, proposed, send_retire, with_node20, with_team,
}

with scenarios

// The values that are pending on a reply's first topic.
fn values(shown: Reply) -> List<Text> { listed(shown, "items.0.pending", ["value"]) }

fn count(shown: Reply) -> Int { shown.int_at("items.0.pending_count") }

fn topics(shown: Reply) -> List<Text> { listed(shown, "items", ["topic"]) }

test "a choice is pending until it's approved, and only then governs" {
  with_node20((Team { bo, ed, .. }) => {
    before = ed.get("/governing?component=/billing")
    expect before.json_at("items.0.pending") == "[]" and count(before) == 0

    _ = proposed(bo, "easy", ["runtime / node22"])
    during = ed.get("/governing?component=/billing")
    expect during.text_at("items.0.governing.value") == "node20"
    expect values(during) == ["node22"] and count(during) == 1
    expect during.text_at("items.0.pending.0.author") == "bo"
    expect during.text_at("items.0.pending.0.reviewed_as") == "easy"
    expect during.is_time_near("items.0.pending.0.quiet_until", 72h)

    idle_until(hour(73))
    after = ed.get("/governing?component=/billing")
    expect after.text_at("items.0.governing.value") == "node22"
    expect values(after).is_empty() and count(after) == 0
  })
}

test "choices around and inside a component are pending, by age and then by component" {
  with_node20((Team { bo, cy, ed, .. }) => {
    _ = proposed(bo, "easy", [
      "runtime /billing/pdf node16",
      "runtime /billing node18",
      "runtime /billing2 bun",
    ])
    if each(false, true) { move_clock(-2h) }
    _ = proposed(cy, "hard", ["runtime / node22"])

    shown = ed.get("/governing?component=/billing")
    expect values(shown) == ["node18", "node16", "node22"]
    expect shown.json_at("items.0.exceptions") == "[]"
    expect shown.text_at("items.0.pending.2.reviewed_as") == "hard"
    expect not shown.json_at("items.0.pending.2").contains("quiet_until")
    expect values(ed.get("/governing?component=/web")) == ["node22"]
    expect count(ed.get("/governing?component=/")) == 4
  })
}

test "a topic that's only pending is listed and paged like any other, until that's withdrawn" {
  with_node20((Team { di, ed, .. }) => {
    id = proposed(di, "easy", ["cache /billing redis"])
    first = ed.get("/governing?component=/billing&limit=1")
    expect topics(first) == ["cache"] and values(first) == ["redis"]
    expect first.json_at("items.0.governing") == "null"
    expect first.json_at("items.0.exceptions") == "[]"

    second = "/governing?component=/billing&limit=1&from={first.text_at("next")}"
    expect topics(ed.get(second)) == ["runtime"] and ed.get(second).json_at("next") == "null"
    expect ed.get("/governing?component=/billing&topic=cache").json_at("items")
      == first.json_at("items")
    expect topics(ed.get("/governing?component=/billing&topic=runtime")) == ["runtime"]
    expect topics(ed.get("/governing?component=/web")) == ["runtime"]

    expect di.post("/proposals/{id}/withdraw", "").status() == 200
    expect topics(ed.get("/governing?component=/billing")) == ["runtime"]
    expect topics(ed.get(second)) == ["runtime"]
  })
}

test "a topic that's no longer decided here is listed, with its history, while a choice is pending" {
  with_node20((Team { ann, bo, ed, .. }) => {
    _ = decided(bo, "easy", ["runtime / repeal", "runtime /web bun"], [ann])
    expect topics(ed.get("/governing?component=/billing")).is_empty()

    _ = proposed(bo, "easy", ["runtime /billing deno"])
    shown = ed.get("/governing?component=/billing")
    expect values(shown) == ["deno"] and shown.json_at("items.0.governing") == "null"
    expect shown.text_at("items.0.replaced.items.0.value") == "node20"
  })
}

test "a repeal is pending, even with an objection" {
  with_node20((Team { ann, bo, di, ed, .. }) => {
    _ = decided(bo, "easy", ["runtime /billing node18"], [ann])
    expect objects(bo, proposed(di, "easy", ["runtime /billing repeal"])) == "open"

    shown = ed.get("/governing?component=/billing/pdf")
    expect shown.text_at("items.0.governing.value") == "node18"
    expect shown.int_at("items.0.pending.size") == 1
    expect shown.text_at("items.0.pending.0.component") == "/billing"
    expect shown.json_at("items.0.pending.0.repeal") == "true"
    expect not shown.json_at("items.0.pending.0").contains("value")
  })
}

test "a choice stops being pending when it lapses, even if that can't be saved" {
  with_node20((Team { bo, ed, .. }) => {
    _ = proposed(bo, "easy", ["runtime /billing node18 until {hour(48)}"])
    idle_until(hour(47))
    before = ed.get("/governing?component=/billing")
    expect values(before) == ["node18"]
    expect before.text_at("items.0.pending.0.until") == "{hour(48)}"

    each(typical_conditions).hold_until(hour(each(48, 49)))
    after = ed.get("/governing?component=/billing")
    expect values(after).is_empty() and count(after) == 0
  })
}

test "only the first 20 pending choices are listed, and all are counted" {
  with_node20((Team { bo, cy, ed, .. }) => {
    parts = List.filled_by(20, i => "p{(i + 1).zero_pad(2)}")
    choices = parts.map(part => "runtime /billing/{part} {part}")
    _ = proposed(bo, "easy", choices.map(choice => choice[..]))
    _ = proposed(cy, "easy", ["runtime /billing node18"])

    whole = ed.get("/governing?component=/billing")
    expect values(whole) == parts and count(whole) == 21
    one = ed.get("/governing?component=/billing/p07")
    expect values(one) == ["p07", "node18"] and count(one) == 2
  })
}

test "an entry shows what its proposal does, even if an expiry or an outage isn't saved yet" {
  with_node20((Team { ann, bo, cy, di, ed }) => {
    cost = each("easy", "hard")
    reviewers: List<TestClient> = if cost == "hard" { [ann, cy] } else { [ann] }
    _ = decided(bo, cost, ["runtime /billing node18 until {hour(10)}"], reviewers)
    id = proposed(di, "easy", ["runtime /billing bun replaces_exceptions until {hour(500)}"])
    expect ed.get("/governing?component=/").text_at("items.0.pending.0.reviewed_as") == cost

    each(typical_conditions).hold_until(hour(12))
    shown = ed.get("/governing?component=/")
    var entry = json.object()
      .put("component", "/billing")
      .put("value", "bun")
      .put("until", "{hour(500)}")
      .put("replaces_exceptions", true)
      .put("proposal", id)
      .put("title", "A plan")
      .put("author", "di")
      .put("reviewed_as", cost)
    if cost == "easy" {
      quiet_until = json.decode<Moment>(ed.get("/proposals/{id}").json_at("quiet_until"))
      expect shown.is_time_near("items.0.pending.0.quiet_until", quiet_until - Clock.now())
      entry = entry.put("quiet_until", shown.text_at("items.0.pending.0.quiet_until"))
    }

    expect shown.json_at("items.0.pending.0") == entry.finish()
  })
}

test "whoever sends no token still gets an answer, with no word of what's pending" {
  with_node20((Team { bo, .. }) => {
    public = anonymous().get("/governing?component=/")
    expect topics(public) == ["runtime"] and not public.contains("pending")

    _ = proposed(bo, "easy", ["runtime / node22", "cache / redis"])
    for outsider in [anonymous(), sending("Bearer"), sending("Basic YTpi")] {
      expect outsider.get("/governing?component=/").body == public.body
    }
  })
}

fn sending(credential: Str) -> TestClient {
  as_user("eve").with_header("authorization", credential)
}

test "a token that's unknown or has ended is refused as it is by the inbox" {
  with_team((Team { ann, bo, cy, di, ed }) => {
    question = "/governing?component=/billing"
    _ = proposed(di, "hard", ["db /billing mongo"])
    expect ed.post("/logout", "").status() == 204 and send_retire(ann, "cy", "ann").status() == 204
    expect topics(anonymous().get(question)).is_empty()
    for outsider in [cy, ed, sending("Bearer nonsense"), sending("Bearer {"a".repeat(43)}")] {
      (refusal, usual) = (outsider.get(question), outsider.get("/inbox"))
      expect refusal.status() == 401 and refusal.body == usual.body
      expect refusal.header("www-authenticate") == usual.header("www-authenticate")
      expect outsider.get("/replaced?topic=db&component=/").status() == 200
    }

    wait(31 * day)
    expect bo.get(question).status() == 401
    login = bo.post("/login", `{"name":"bo","password":"bo password"}`)
    shown = as_user("bo").with_login(login).get(question)
    expect topics(shown) == ["db"] and count(shown) == 1
  })
}

test "however a token is sent, its sender is told what's pending or is refused" {
  with_team((Team { bo, .. }) => {
    _ = proposed(bo, "easy", ["db / pg"])
    token = anonymous().post("/login", `{"name":"bo","password":"bo password"}`).text_at("token")
    for scheme in ["Bearer ", "bearer  ", "Bearer: ", "Token ", ""] {
      for sent in ["{token}", "{token[1..]}", "{token} x", "\"{token}\"", "é", "x".repeat(5_000)] {
        sender = sending("{scheme}{sent}")
        shown = sender.get("/governing?component=/")
        if sender.get("/inbox").status() == 200 {
          expect count(shown) == 1
        } else {
          expect shown.status() == 401
        }
      }
    }
  })
}
