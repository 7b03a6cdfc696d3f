// Open proposals, reviews and absences are for the team alone. Each test plays one scene in two
// worlds that differ only in such a secret, and expects a stranger to be sent the same bytes in
// both.
import server/scenarios { anonymous }
import server/two_worlds { Worlds }
import ./scenes { Team, approves, decided, new_team, proposed, send_review, terms, with_server }

with scenarios

// Decisions are made before and after `hide` makes its secret, so that the secret could show in
// their ids, times, exceptions, history or pages.
fn between_decisions(edit worlds: Worlds, hide: fn(edit Worlds, Team)) {
  team = new_team()
  _ = decided(team.bo, "easy", ["db / pg", "db /api/auth redis", "lint / ruff"], [team.ann])
  hide(edit worlds, team)
  for value in ["mysql", "sqlite"] {
    id = decided(team.bo, "easy", ["db / {value}"], [team.ann])
    expect anonymous().get("/decisions/{id}").status() == 200
  }

  worlds.also_get([
    "/governing?component=/",
    "/governing?component=/api&limit=1",
    "/governing?component=/api/auth&topic=db",
    "/governing?component=/&topic=queue",
    "/replaced?component=/api&topic=db",
    "/replaced?component=/&topic=db&limit=1",
  ])
}

test "a stranger can't tell that a proposal is open, or was withdrawn" {
  set_time_limit(120s)
  is_withdrawn = each(false, true)
  two_worlds.run(with_server, both => between_decisions(edit both, (worlds, Team { cy, .. }) => {
    made = worlds.secretly(owner: cy, outsiders: [anonymous()], () => {
      reply =
        cy.post("/proposals", terms("easy", ["db / oracle", "db /api dynamo", "queue / kafka"]))
      if is_withdrawn {
        expect cy.post("/proposals/{reply.text_at("id")}/withdraw", "").status() == 200
      }

      reply
    })

    expect anonymous().get("/decisions/{made.text_at("id")}").status() == 404
  }))
}

test "a stranger can't tell that an open proposal has been reviewed" {
  set_time_limit(120s)
  stance = each("approve", "object")
  two_worlds.run(
    with_server,
    both => between_decisions(edit both, (worlds, Team { bo, cy, .. }) => {
      id = proposed(cy, "hard", ["lint / black"])
      _ = worlds.secretly(owner: bo, outsiders: [anonymous()], () => send_review(bo, id, stance))
    }),
  )
}

test "a stranger can't tell who else approved a decision, or that they had objected" {
  set_time_limit(120s)
  two_worlds.run(
    with_server,
    both => between_decisions(edit both, (worlds, Team { bo, cy, di, .. }) => {
      id = proposed(cy, "easy", ["lint / black"])
      _ = worlds.secretly(owner: di, outsiders: [anonymous()], () => {
        _ = send_review(di, id, "object")
        di.put("/proposals/{id}/review", `{"stance":"approve","comment":"reluctantly"}`)
      })

      expect approves(bo, id) == "approved"
      expect anonymous().get("/decisions/{id}").status() == 200
    }),
  )
}

test "a stranger can't tell that a decision's owner is away" {
  set_time_limit(120s)
  two_worlds.run(
    with_server,
    both => between_decisions(edit both, (worlds, Team { bo, cy, .. }) => {
      _ = worlds.secretly(owner: bo, outsiders: [anonymous()], () => {
        bo.post("/absences", `{"until":"2030-01-01T00:00:00Z"}`)
      })

      _ = proposed(cy, "easy", ["lint / black"])
    }),
  )
}
