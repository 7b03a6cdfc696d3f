// These tests break each rule in `State.rules` on purpose. The routes never do, so nothing else
// would notice if a rule were weakened or removed.
import ./approval { Review, Round }
import ./proposals { Closing, Terms }
import ./topics { Choice }

const in_favor = Review { stance: :approve, comment: "", at: Moment.epoch() }

fn proposal_by(author: Str) -> Proposal {
  choices: List<Choice> = [Choice { topic: "db", component: "/", value: "pg" }]
  terms = Terms { title: "A plan", reversal: :easy, choices }
  Proposal { terms, author, proposed_at: Moment.epoch(), round: Round { cost: :easy } }
}

// Returns the name of the rule that `engineer` breaks by this edit, or "" for none.
fn broken_rule(engineer: Str, make_edit: fn(edit State)) -> Text {
  var before = State {}
  before.proposals.insert("open", proposal_by("bo"))
  before.proposals.insert("closed", Proposal {
    ..proposal_by("ann"),
    closing: Closing { at: Moment.epoch(), basis: none },
  })

  var after = copy before, tx = saved_state.fake_tx(engineer, Moment.epoch())
  make_edit(edit after)
  saved_state.run_rules(before, after, edit tx)
  tx.broken_rule?.text() else ""
}

fn State.change(edit self, id: Str, make_edit: fn(edit Proposal)) {
  expect @proposals.update(id, make_edit)
}

test "a proposal is never reworded or removed, and closes only once" {
  rule = "a proposal is never reworded or removed, and closes only once"
  expect broken_rule("bo", state => state.proposals.remove("open")) == rule
  expect broken_rule("bo", state => state.change("open", it => { it.terms.reversal = :hard }))
    == rule
  expect broken_rule("ann", state => state.change("closed", it => { it.closing = none })) == rule
}

test "engineers speak only for themselves" {
  rule = "engineers speak only for themselves"
  expect broken_rule("bo", state => state.proposals.insert("new", proposal_by("bo"))) == ""
  expect broken_rule("cy", state => state.proposals.insert("new", proposal_by("bo"))) == rule
  expect broken_rule("cy", state => state.change("open", it => {
    it.round.reviews["cy"] = in_favor
  })) == ""

  expect broken_rule("bo", state => state.change("open", it => {
    it.round.reviews["cy"] = in_favor
  })) == rule
}

test "an approval has the support that it needs" {
  closing = Closing { at: Moment.epoch(), basis: :agreement }
  expect broken_rule("bo", state => state.change("open", it => { it.closing = closing }))
    == "an approval has the support that it needs"
}
