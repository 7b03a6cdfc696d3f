// These tests break each rule in `State.rules` on purpose. The routes never do, so nothing else
// would notice if a rule were weakened or removed.
import ./approval { Review, Round }
import ./proposals { Closing, Terms }
import ./topics { Choice, Ruling }

const in_favor = Review { stance: :approve, comment: "", at: Moment.epoch() }

const agreed = Closing { at: Moment.epoch(), basis: :agreement }

const replaced_postgres = EndedRuling { value: "pg", by: "open", at: Moment.epoch() }

fn proposal_by(author: Str) -> Proposal {
  choices: List<Choice> = [Choice { topic: "db", component: "/", value: "pg" }]
  terms = Terms { title: "A plan", reversal: :easy, choices }
  Proposal {
    terms,
    author,
    proposed_at: Moment.epoch(),
    round: Round { cost: :easy, quiet_from: Moment.epoch() },
  }
}

// Returns the name of the rule that `engineer` breaks by this edit, or "" for none.
fn broken_rule(engineer: Str, make_edit: fn(edit State)) -> Text {
  var before = State {}
  before.absences.insert("trip", Absence {
    engineer: "di",
    from: Moment.epoch() - 1h,
    until: Moment.epoch() + 1h,
  })

  before.proposals.insert("open", proposal_by("bo"))
  before.proposals.insert("closed", Proposal { ..proposal_by("ann"), closing: agreed })
  before.topics.insert(
    "db",
    Topic {}.adopting(proposal_by("ann").terms.choices, "closed", Moment.epoch()),
  )
  before.history.insert(("db", "/", "older"), replaced_postgres)

  before.proposals.insert("blocked", proposal_by("bo"))
  before.change("blocked", it => {
    it.round.reviews["di"] = Review { ..in_favor, stance: :object }
    it.round.reviews["ed"] = in_favor
    it.round.quiet_from -= 1h
  })

  for (name, until) in [("expired", Moment.epoch()), ("temporary", Moment.epoch() + 1ms)] {
    rulings: Map<Text, Ruling> =
      Map.of_pairs([("/", Ruling { value: "pg", decision: "closed", until })])
    before.topics.insert(name, Topic { rulings })
  }

  before.proposals.insert("overdue", proposal_by("bo"))
  before.change("overdue", it => { it.terms.choices[0].until = Moment.epoch() })

  before.proposals.insert("hard", proposal_by("bo"))
  before.change("hard", it => { it.round.cost = :hard })

  before.successors.insert("gone", "ann")

  // The server has been down for two hours, since just after this was proposed.
  before.heartbeat = Moment.epoch() - 2h
  before.proposals.insert("interrupted", proposal_by("bo"))
  before.change("interrupted", it => { it.round.quiet_from -= 2h + 1s })

  role = if engineer == "ann" { admin_role } else { 0 }
  var after = copy before, tx = saved_state.fake_tx(engineer, Moment.epoch(), role)
  make_edit(edit after)
  saved_state.run_rules(before, after, edit tx)
  tx.broken_rule?.text() else ""
}

fn State.change(edit self, id: Str, make_edit: fn(edit Proposal)) {
  expect @proposals.update(id, make_edit)
}

test "a proposal is never reworded or removed, and closes only once" {
  rule = "a proposal is never reworded or removed, and closes only once"
  expect broken_rule("bo", state => state.proposals.remove("open")) == rule
  expect broken_rule("bo", state => state.change("open", it => { it.terms.reversal = :hard }))
    == rule
  expect broken_rule("ann", state => state.change("closed", it => { it.closing = none })) == rule
}

test "a proposal that was reviewed as hard stays hard" {
  expect broken_rule("bo", state => state.change("open", it => { it.round.cost = :hard })) == ""
  expect broken_rule("bo", state => state.change("hard", it => { it.round.cost = :easy }))
    == "a proposal that was reviewed as hard stays hard"
}

test "engineers speak only for themselves" {
  rule = "engineers speak only for themselves"
  expect broken_rule("bo", state => state.proposals.insert("new", proposal_by("bo"))) == ""
  expect broken_rule("cy", state => state.proposals.insert("new", proposal_by("bo"))) == rule
  expect broken_rule("cy", state => state.change("open", it => {
    it.round.reviews["cy"] = in_favor
  })) == ""

  expect broken_rule("bo", state => state.change("open", it => {
    it.round.reviews["cy"] = in_favor
  })) == rule
}

test "nobody takes back another's objection or proposal" {
  rule = "engineers speak only for themselves"
  withdrawn = Closing { at: Moment.epoch(), basis: none }
  expect broken_rule("bo", state => state.change("open", it => { it.closing = withdrawn })) == ""
  expect broken_rule("ann", state => state.change("open", it => { it.closing = withdrawn })) == rule
  expect broken_rule("ann", state => state.change("blocked", it => { it.round.reviews = Map() }))
    == rule
}

test "a proposal lapses if it's open at its earliest until, and only then" {
  (id, is_lapse) = (each("open", "overdue"), each(false, true))
  closing = Closing { at: Moment.epoch(), basis: none, is_lapse }
  expect broken_rule("bo", state => state.change(id, it => { it.closing = closing }))
    == if is_lapse == (id == "overdue") {
      ""
    } else {
      "a proposal lapses if it's open at its earliest until, and only then"
    }
}

test "an approval has the support that it needs" {
  closing = Closing { at: Moment.epoch(), basis: each(Basis.all) }
  expect broken_rule("bo", state => state.change("open", it => { it.closing = closing }))
    == "an approval has the support that it needs"
}

type Disturbance = new_reviewer | new_cost | lifted_objection | dropped_objection | dropped_approval

test "a quiet period never begins before its reviewers are called in" {
  rule = "a quiet period never begins before its reviewers are called in"
  start = each(-72h, -1h, 0h, 1h)
  expected = if start == 0h { "" } else { rule }
  var new = proposal_by("bo")
  new.round.quiet_from += start
  expect broken_rule("bo", state => state.proposals.insert("new", new)) == expected

  // Each of these needs a new quiet period, so it can't keep the one that began an hour ago.
  event = each(Disturbance.all)
  broken = broken_rule("di", state => state.change("blocked", it => {
    it.round.quiet_from = Moment.epoch() + start
    match event {
      :new_reviewer => it.round.reviewers.push("ann")
      :new_cost => it.round.cost = :hard
      :lifted_objection => it.round.reviews["di"] = in_favor
      :dropped_objection => it.round.reviews.retain((engineer, _) => engineer != "di")
      :dropped_approval => it.round.reviews.retain((engineer, _) => engineer != "ed")
    }
  }))

  expect broken == expected
}

test "a quiet period that's under way can go on or begin again, but can't be moved" {
  start = each(-72h, -1h, -1ms, 0h, 1h)
  broken = broken_rule("cy", state => state.change("blocked", it => {
    it.round.quiet_from = Moment.epoch() + start
    it.round.reviews["cy"] = in_favor
  }))

  expect broken
    == if start == -1h or start == 0h {
      ""
    } else {
      "a quiet period never begins before its reviewers are called in"
    }
}

test "no quiet period goes on through an outage" {
  heartbeat = each(none, some(Moment.epoch()), some(Moment.epoch() - 90m))
  expect broken_rule("", state => { state.heartbeat = heartbeat })
    == "no quiet period goes on through an outage"
}

fn State.approve_alone(edit self, engineer: Str) {
  @change("open", it => {
    it.round.reviewers = [engineer]
    it.round.reviews[engineer] = in_favor
    it.closing = agreed
  })

  @topics.put("db", Topic {}.adopting(proposal_by("bo").terms.choices, "open", Moment.epoch()))
  @history.put(("db", "/", "closed"), replaced_postgres)
}

test "a decision's reviewers include the owners of all that it overlaps" {
  expect broken_rule("ann", state => state.approve_alone("ann")) == ""
  expect broken_rule("cy", state => state.approve_alone("cy"))
    == "a decision's reviewers include the owners of all that it overlaps"
}

test "a topic changes only as a new decision says" {
  rule = "a topic changes only as a new decision says"
  expect broken_rule("ann", state => state.topics.remove("db")) == rule
  expect broken_rule("ann", state => state.topics.put("db", Topic {})) == rule
  expect broken_rule("ann", state => {
    state.approve_alone("ann")
    _ = state.topics.update("db", it => {
      it.rulings["/api"] = Ruling { value: "extra", decision: "open" }
    })
  }) == rule
}

test "an approval puts all of its choices in force" {
  expect broken_rule("ann", state => state.change("open", it => {
    it.round.reviewers = ["ann"]
    it.round.reviews["ann"] = in_favor
    it.closing = agreed
  })) == "an approval puts all of its choices in force"
}

test "a ruling is recorded as ended only when it ends" {
  rule = "a ruling is recorded as ended only when it ends"
  expect broken_rule("ann", state => state.history.put(("db", "/", "closed"), replaced_postgres))
    == rule

  (decision, record) = each(
    ("another", replaced_postgres),
    ("closed", EndedRuling { ..replaced_postgres, by: "blocked" }),
    ("closed", EndedRuling { ..replaced_postgres, at: Moment.epoch() - 1h }),
  )

  expect broken_rule("ann", state => {
    state.approve_alone("ann")
    state.history.put(("db", "/", decision), record)
  }) == rule
}

test "a ruling is recorded as expired only at its until" {
  (name, until) = each(("expired", Moment.epoch()), ("temporary", Moment.epoch() + 1ms))
  at = until - each(0ms, 1ms)
  record = EndedRuling { value: "pg", by: none, at, ended: :expired, until }
  expect broken_rule("ann", state => state.history.put((name, "/", "closed"), record))
    == if name == "expired" and at == until {
      ""
    } else {
      "a ruling is recorded as ended only when it ends"
    }
}

test "an ended ruling stays on record" {
  decision = each("older", "closed")
  broken = broken_rule("ann", state => {
    state.approve_alone("ann")
    state.history.remove(("db", "/", decision))
  })

  expect broken == "an ended ruling stays on record"
}

test "only its engineer ends an absence, and its past stays" {
  rule = "only its engineer ends an absence, and its past stays"
  ended = Absence { engineer: "di", from: Moment.epoch() - 1h, until: Moment.epoch() }
  expect broken_rule("di", state => state.absences.put("trip", ended)) == ""
  expect broken_rule("bo", state => state.absences.put("trip", ended)) == rule
  expect broken_rule("di", state => state.absences.remove("trip")) == rule
}

test "only an admin retires an engineer, for good, to one who stays" {
  rule = "only an admin retires an engineer, for good, to one who stays"
  expect broken_rule("ann", state => state.successors.put("bo", "cy")) == ""
  expect broken_rule("cy", state => state.successors.put("bo", "cy")) == rule
  expect broken_rule("ann", state => state.successors.put("bo", each("bo", "gone"))) == rule
  expect broken_rule("ann", state => state.successors.remove("gone")) == rule
}
