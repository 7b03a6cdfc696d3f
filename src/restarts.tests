import ./components { Component }
import ./proposals { Terms }
import ./topics { Choice }
import ./workflow

fn tx_for(engineer: Str, hour: Int = 0) -> Tx {
  saved_state.fake_tx(engineer, Moment.epoch() + 1h * hour)
}

test "one approval doesn't pass what an upgrade makes hard, even before the first heartbeat" {
  choices: List<Choice> = [Choice { topic: "db", component: "/", value: "pg" }]
  terms = Terms { title: "A plan", reversal: :hard, choices }
  var state = State {}
  workflow.propose(edit state, tx_for("bo"), "old", terms)
  for engineer in ["cy", "di"] {
    workflow.review(edit state, tx_for(engineer), "old", :approve, "")
  }

  // This is as an earlier version could have saved it.
  workflow.propose(edit state, tx_for("bo"), "new", Terms { ..terms, reversal: :easy })
  expect state.proposals.update("new", it => { it.round.cost = :easy })

  workflow.review(edit state, tx_for("cy"), "new", :approve, "")
  expect state.open_ids() == ["new"]

  // The review doesn't start a third time, so Cy's approval still counts.
  catch_up(edit state, "new", Moment.epoch())
  workflow.review(edit state, tx_for("di"), "new", :approve, "")
  expect state.proposals.get("new")?.status() == some(:approved)
}

test "a lapse that isn't saved yet frees its author's quota, and outlasts their leaving" {
  choice = Choice { topic: "db", component: "/", value: "pg" }
  terms = Terms { title: "A plan", reversal: :easy, choices: [choice] }
  until = Moment.epoch() + 1h
  var state = State {}
  for i in 0..20 {
    workflow.propose(edit state, tx_for("bo"), "{i}", Terms {
      ..terms,
      choices: [Choice { ..choice, until }],
    })
  }

  workflow.propose(edit state, tx_for("bo", hour: 1), "last", terms)
  retire(edit state, tx_for("ann", hour: 1), "bo", "ann")
  expect state.proposals.get("0")?.status() == some(:lapsed)
  expect state.proposals.get("last")?.status() == some(:withdrawn)
}

fn choosing(component: Component, until: Int) -> Terms {
  choice = Choice { topic: "db", component, value: "pg", until: Moment.epoch() + 1h * until }
  Terms { title: "A plan", reversal: :easy, choices: [choice] }
}

type Occasion = withdrawal | author_retires | reviewer_retires | decision | wake | heartbeat

test "however a proposal is closed, it's saved with the reviews and reviewers that it last showed" {
  var state = State { heartbeat: Moment.epoch() }
  workflow.propose(edit state, tx_for("ann"), "wide", choosing("/", 99))
  workflow.review(edit state, tx_for("bo"), "wide", :approve, "")
  workflow.propose(edit state, tx_for("bo"), "narrow", choosing("/a", each(10, 20, 21, 30)))
  workflow.review(edit state, tx_for("ann"), "narrow", :approve, "")
  workflow.propose(edit state, tx_for("cy"), "id", Terms {
    ..choosing("/a/b", 20),
    reversal: :hard,
  })

  workflow.review(edit state, tx_for("bo"), "id", :approve, "")
  workflow.review(edit state, tx_for("ed"), "id", :object, "")

  // It lapses at hour 20.
  (occasion, hour): (Occasion, Int) = each(
    (:withdrawal, 19),
    (:author_retires, 19),
    (:author_retires, 22),
    (:reviewer_retires, 22),
    (:decision, 22),
    (:wake, 22),
    (:heartbeat, 22),
  )

  stored = state.proposals.get("id") else panic("it's lost")
  shown = caught_up(state, stored, Moment.epoch() + 19h).round
  var tx = tx_for("cy", hour)
  match occasion {
    :withdrawal => workflow.withdraw(edit state, tx, "id")
    :author_retires => retire(edit state, tx, "cy", "di")
    :reviewer_retires => retire(edit state, tx, "ann", "di")
    :decision => {
      workflow.propose(edit state, tx_for("di", hour), "rival", choosing("/", 99))
      for engineer in ["bo", "ann"] {
        workflow.review(edit state, tx_for(engineer, hour), "rival", :approve, "")
      }
    }
    :wake => workflow.wake(edit state, edit tx, "id")
    :heartbeat => catch_up(edit state, "id", tx.now)
  }

  closed = state.proposals.get("id") else panic("it's lost")
  expect not closed.is_open()
  expect closed.round.reviewers == shown.reviewers and closed.round.reviews == shown.reviews
}

test "a decision doesn't turn easy a proposal that's shown as hard, even before that's saved" {
  var state = State { heartbeat: Moment.epoch() + 11h }
  hard = Terms { ..choosing("/", 10), reversal: :hard }
  workflow.propose(edit state, tx_for("ann"), "hard", hard)
  for engineer in ["bo", "cy"] {
    workflow.review(edit state, tx_for(engineer), "hard", :approve, "")
  }

  workflow.propose(edit state, tx_for("di", hour: 11), "id", choosing("/a", 99))

  // The clock is set back to before the hard choice expired.
  repeal = Terms { ..hard, choices: [Choice { topic: "db", component: "/", repeal: true }] }
  workflow.propose(edit state, tx_for("ann", hour: 9), "repeal", repeal)
  for engineer in ["bo", "cy"] {
    workflow.review(edit state, tx_for(engineer, 9), "repeal", :approve, "")
  }

  expect state.open_ids() == ["id"] and state.proposals.get("id")?.round.cost == some(:hard)
}

test "an objection after an outage saves the new quiet period, which absences are judged by" {
  var state = State { heartbeat: Moment.epoch() }
  workflow.propose(edit state, tx_for("ann"), "id", choosing("/", 99))
  workflow.review(edit state, tx_for("bo", hour: 50), "id", :object, "")
  expect state.proposals.get("id")?.round.quiet_from == some(Moment.epoch() + 50h)
}
