import ./proposals { Terms }
import ./topics { Choice }
import ./workflow

fn tx_for(engineer: Str) -> Tx { saved_state.fake_tx(engineer, Moment.epoch()) }

test "one approval doesn't pass what an upgrade makes hard, even before the first heartbeat" {
  choices: List<Choice> = [Choice { topic: "db", component: "/", value: "pg" }]
  terms = Terms { title: "A plan", reversal: :hard, choices }
  var state = State {}
  workflow.propose(edit state, tx_for("bo"), "old", terms)
  for engineer in ["cy", "di"] {
    workflow.review(edit state, tx_for(engineer), "old", :approve, "")
  }

  // This is as an earlier version could have saved it.
  workflow.propose(edit state, tx_for("bo"), "new", Terms { ..terms, reversal: :easy })
  expect state.proposals.update("new", it => { it.round.cost = :easy })

  workflow.review(edit state, tx_for("cy"), "new", :approve, "")
  expect state.open_ids() == ["new"]

  // The review doesn't start a third time, so Cy's approval still counts.
  catch_up(edit state, "new", Moment.epoch())
  workflow.review(edit state, tx_for("di"), "new", :approve, "")
  expect state.proposals.get("new")?.status() == some(:approved)
}

test "a lapse that isn't saved yet frees its author's quota, and outlasts their leaving" {
  choice = Choice { topic: "db", component: "/", value: "pg" }
  terms = Terms { title: "A plan", reversal: :easy, choices: [choice] }
  until = Moment.epoch() + 1h
  var state = State {}
  for i in 0..20 {
    workflow.propose(edit state, tx_for("bo"), "{i}", Terms {
      ..terms,
      choices: [Choice { ..choice, until }],
    })
  }

  workflow.propose(edit state, saved_state.fake_tx("bo", until), "last", terms)
  retire(edit state, saved_state.fake_tx("ann", until), "bo", "ann")
  expect state.proposals.get("0")?.status() == some(:lapsed)
  expect state.proposals.get("last")?.status() == some(:withdrawn)
}
