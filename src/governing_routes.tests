import server/scenarios { Reply, anonymous, kill, move_clock, start, wait }
import ./scenes { Team, approves, decided, hour, idle_until, listed, proposed, with_team }

with scenarios

fn ask(component: Str) -> Reply { anonymous().get("/governing?topic=db&component={component}") }

test "anyone can see what governs a component, and the exceptions around and inside it" {
  with_team((Team { ann, bo, cy, .. }) => {
    _ = decided(ann, "easy", ["db / pg", "db /api/auth/sessions redis", "lint /web eslint"], [bo])
    id = decided(bo, "easy", ["db /api mysql"], [ann])
    _ = proposed(cy, "easy", ["db /api/auth unapproved"])

    shown = anonymous().get("/governing?component=/api/auth")
    expect shown.int_at("items.size") == 1
    expect shown.text_at("items.0.governing.value") == "mysql"
    expect shown.text_at("items.0.governing.decision") == id
    expect shown.text_at("items.0.governing.owner") == "bo"
    expect shown.int_at("items.0.exception_to.size") == 1
    expect shown.text_at("items.0.exception_to.0.value") == "pg"
    expect shown.int_at("items.0.exceptions.size") == 1
    expect shown.text_at("items.0.exceptions.0.value") == "redis"

    expect ask("/api2").text_at("items.0.governing.value") == "pg"
    expect ask("/api/auth/sessions").text_at("items.0.exception_to.0.value") == "mysql"
    expect ask("/API").status() == 400

    whole = anonymous().get("/governing?component=/")
    expect whole.text_at("items.1.topic") == "lint" and whole.json_at("items.1.governing") == "null"
  })
}

test "replacing part of a decision leaves the rest in force, and the old choice on record" {
  with_team((Team { ann, bo, .. }) => {
    first = decided(ann, "easy", ["db /api pg", "db /web pg", "lint /api ruff"], [bo])
    second = decided(bo, "easy", ["db /api mysql"], [ann])

    shown = anonymous().get("/governing?component=/api/auth")
    expect shown.text_at("items.0.governing.decision") == second
    expect shown.text_at("items.0.replaced.items.0.value") == "pg"
    expect shown.text_at("items.0.replaced.items.0.decision") == first
    expect shown.text_at("items.0.replaced.items.0.replaced_by") == second
    expect shown.text_at("items.1.governing.decision") == first
    expect ask("/web").text_at("items.0.governing.decision") == first
    expect ask("/web").int_at("items.0.replaced.items.size") == 0
  })
}

test "a long history comes in pages, latest first" {
  with_team((Team { ann, bo, .. }) => {
    for i in 0..23 {
      _ = decided(ann, "easy", ["db / v{i}"], [bo])
      wait(1s)
    }

    shown = ask("/api")
    expect shown.text_at("items.0.replaced.items.0.value") == "v21"
    rest = anonymous()
      .get("/replaced?topic=db&component=/api&from={shown.text_at("items.0.replaced.next")}")
    expect rest.int_at("items.size") == 2 and rest.text_at("items.1.value") == "v0"
  })
}

test "ended choices go by the approvals that ended them, even within a millisecond" {
  with_team((Team { ann, bo, .. }) => {
    ids = ["a", "b", "c"].map(value => proposed(ann, "easy", ["db / {value}"]))

    // The time of a change stands still through a small step back, and follows a large one.
    step = each(-10s, -2h)
    for id in ids.reversed() {
      expect approves(bo, id) == "approved"
      move_clock(step)
    }

    if each(false, true) {
      kill()
      start([])
    }

    shown = ask("/")
    expect shown.text_at("items.0.governing.value") == "a"
    expect listed(shown, "items.0.replaced.items", ["value"]) == ["b", "c"]

    history = "/replaced?topic=db&component=/"
    expect anonymous().get(history).json_at("items") == shown.json_at("items.0.replaced.items")
    first = anonymous().get("{history}&limit=1")
    second = anonymous().get("{history}&limit=1&from={first.text_at("next")}")
    expect first.text_at("items.0.value") == "b" and second.text_at("items.0.value") == "c"
    expect (first.text_at("items.0.replaced_at") == second.text_at("items.0.replaced_at"))
      == (step == -10s)
  })
}

fn places(page: Reply) -> List<Text> { listed(page, "items", ["topic", "component"]) }

test "the team can list what will expire, by time, topic and component, a page at a time" {
  with_team((Team { ann, bo, .. }) => {
    for (place, end) in [
      ("db /c", 3),
      ("db2 /a", 2),
      ("db /b", 2),
      ("db /a", 2),
      ("lint /", 1),
      ("ci /", 1),
    ] {
      _ = decided(ann, "easy", ["{place} v until {hour(end)}"], [bo])
    }

    _ = decided(ann, "easy", ["ci / permanent"], [bo])
    first = bo.get("/expiring?limit=2&from={each("", "nonsense")}")
    rest = "/expiring?limit=3&from={first.text_at("next")}"
    expect places(first) == ["lint /", "db /a"]
    expect places(bo.get(rest)) == ["db /b", "db2 /a", "db /c"]
    expect bo.get(rest).json_at("next") == "null"
    expect anonymous().get("/expiring").status() == 401

    idle_until(hour(2))
    expect places(bo.get(rest)) == ["db /c"]
  })
}
