const now = Moment.epoch()

fn choice(component: Component, value: Value, replaces_exceptions: Bool = false) -> Choice {
  Choice { topic: "db", component, value, replaces_exceptions }
}

// Postgres everywhere, except for the API, whose sessions have an exception of their own.
fn layered() -> Topic {
  Topic {}
    .adopting([choice("/api/sessions", "redis")], "first", now)
    .adopting([choice("/", "pg"), choice("/api", "mysql")], "second", now)
}

fn value_for(topic: Topic, component: Str) -> Text? {
  topic.rulings.get(try topic.source(component, now))?.value
}

test "the most specific choice governs, whichever came first" {
  expect value_for(Topic {}, "/api") is none
  expect value_for(layered(), each("/", "/web", "/api2")) == some("pg")
  expect value_for(layered(), each("/api", "/api/users")) == some("mysql")
  expect value_for(layered(), "/api/sessions/cache") == some("redis")
}

test "a new choice keeps the exceptions inside it" {
  choices = [choice("/api", "sqlite")]
  expect layered().effect(choices, "/", now) is none
  expect layered().effect(choices, "/api", now) == some(:replaced)
  expect layered().effect(choices, "/api/sessions", now) == some(:kept)

  after = layered().adopting(choices, "third", now)
  expect value_for(after, "/api") == some("sqlite")
  expect value_for(after, "/api/sessions") == some("redis")
  expect value_for(after, "/web") == some("pg")
}

test "a choice can replace the exceptions inside it, but not its own decision's" {
  choices = [choice("/api/files", "s3"), choice("/api", "sqlite", replaces_exceptions: true)]
  expect layered().effect(choices, "/api/sessions", now) == some(:replaced)

  after = layered().adopting(choices, "third", now)
  expect value_for(after, "/api/sessions") == some("sqlite")
  expect value_for(after, "/api/files") == some("s3")
}

test "an exception narrows only the ruling that governs there" {
  choices = [choice("/api/users", "ldap")]
  expect layered().effect(choices, "/api", now) == some(:narrowed)
  expect layered().effect(choices, each("/", "/api/sessions"), now) is none
}

fn repeal(component: Component, replaces_exceptions: Bool = false) -> Choice {
  Choice { topic: "db", component, repeal: true, replaces_exceptions }
}

test "a repeal widens only the ruling that would take over" {
  expect layered().effect([repeal("/api/sessions")], "/api", now) == some(:widened)
  expect layered().effect([repeal("/api/sessions")], "/", now) is none
  expect layered().effect([repeal("/api/sessions"), repeal("/api")], "/", now) == some(:widened)
  expect layered().effect([repeal("/api/sessions"), choice("/api", "sqlite")], "/", now) is none
}

test "the most specific choice that ends a ruling says whether it's repealed" {
  swept = [repeal("/", replaces_exceptions: true), choice("/api", "sqlite")]
  expect layered().effect(swept, "/api", now) == some(:replaced)
  expect layered().effect(swept, each("/", "/api/sessions"), now) == some(:repealed)

  replaced = [choice("/", "sqlite", replaces_exceptions: true), repeal("/api")]
  expect layered().effect(replaced, "/api", now) == some(:repealed)
  expect layered().effect(replaced, each("/", "/api/sessions"), now) == some(:replaced)
}

fn temporary(component: Component, lasts: Duration) -> Choice {
  Choice { ..choice(component, "for now"), until: now + lasts }
}

test "a choice stops governing at its until, and then takes no room" {
  topic = Topic {}.adopting([choice("/", "pg"), temporary("/api", 1h)], "first", now)
  for (at, source) in [(now + 1h - 1us, "/api"), (now + 1h, "/")] {
    expect topic.source("/api", at) == some(source)
    expect topic.has_room_for([choice("/web", "sqlite")], 2, at) == (source == "/")
  }
}

test "a choice narrows each ruling that's due before its end, and none that expires unseen" {
  choices = [choice("/", "pg"), temporary("/a", 3h), temporary("/a/b", 2h), temporary("/a/b/c", 2h)]
  topic = Topic {}.adopting(choices, "first", now)
  (lasts, expected) =
    each((2h, "/a/b/c"), (2h + 1us, "/a /a/b/c"), (3h, "/a /a/b/c"), (4h, "/ /a /a/b/c"))
  new = [temporary("/a/b/c/d", lasts)]
  narrowed = topic.rulings.keys().filter(it => topic.effect(new, it, now) == some(:narrowed))
  expect narrowed.join(" ") == expected
}
