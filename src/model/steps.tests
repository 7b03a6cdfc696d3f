// The steps of a random history. Each one changes the real state, and then the plain model.
import random
import server/members
import server/saved_state { Tx }
import ../absences { Absence }
import ../accounts { admin_role }
import ../heartbeats
import ../proposals { Terms }
import ../restarts
import ../state { State, database }
import ../topics { Choice }
import ../workflow
import ./plain { Model, governor, moment, places, topic_names }

// Makes one change to the real state, as the store would.
fn change(
  edit state: State,
  engineer: Str,
  now: Moment,
  make: fn(edit State, edit Tx),
  role: Int = 0,
) {
  before = copy state
  var tx = saved_state.fake_tx(engineer, now, role)
  make(edit state, edit tx)
  saved_state.run_rules(before, state, edit tx)
  expect tx.broken_rule is none
}

// Many end together, or just as a quiet period does.
fn draw_until(edit model: Model, edit rng: random.Rng) -> Moment? {
  if rng.below(2) == 0 { return none }
  hour = model.hour + 24 * (2 + rng.below(14)) + [-1, 0, 0, 1][rng.below(4)]
  _ = model.untils.add(hour)
  moment(hour)
}

pub fn propose(edit state: State, edit model: Model, edit rng: random.Rng, author: Str) {
  var choices = List<Choice>()
  for i in 0..=rng.below(3) {
    (topic, component) = (topic_names[rng.below(2)], places[rng.below(model.place_count)])
    if choices.any(it => it.topic == topic and it.component == component) { continue }
    replaces_exceptions = rng.below(4) == 0
    is_decided =
      governor(model.log, topic, component, model.hour)?.choice.component == some(component)
    choices.push(
      if is_decided and rng.below(2) == 0 {
        Choice { topic, component, repeal: true, replaces_exceptions }
      } else {
        Choice {
          topic,
          component,
          value: "v{i}",
          replaces_exceptions,
          until: draw_until(edit model, edit rng),
        }
      }
    )
  }

  is_hard = rng.below(model.hard_odds) == 0
  terms = Terms { title: "A plan", reversal: if is_hard { :hard } else { :easy }, choices }
  id = model.plans.size.zero_pad(3)  // Real ids sort by age too.
  change(
    edit state,
    author,
    moment(model.hour),
    (real, tx) => workflow.propose(edit real, tx, id, terms),
  )

  model.propose(id, author, is_hard, choices)
}

// The author's answer is to withdraw it.
pub fn answer(edit state: State, edit model: Model, at: Int, engineer: Str, is_in_favor: Bool) {
  plan = model.plans[at]
  change(edit state, engineer, moment(model.hour), (real, tx) => {
    if engineer == plan.author { return workflow.withdraw(edit real, tx, plan.id) }
    workflow.review(edit real, tx, plan.id, if is_in_favor { :approve } else { :object }, "")
  })

  if engineer == plan.author { model.withdraw(at) } else { model.review(at, engineer, is_in_favor) }
}

pub fn go_away(edit state: State, edit model: Model, edit rng: random.Rng, engineer: Str) {
  id = "{model.trips.size}"

  // Each end is close to a whole day, so that many reviewers have about 24 hours.
  from = model.hour + 24 * (rng.below(3) - 1) + rng.below(3) - 1
  until = from + 24 * (1 + rng.below(6)) + rng.below(3) - 1
  change(edit state, engineer, moment(model.hour), (real, _) => {
    real.absences.insert(id, Absence { engineer, from: moment(from), until: moment(until) })
  })

  model.go_away(id, engineer, from, until)
}

// Ends an absence that's under way, or cancels one that hasn't begun.
pub fn come_back(edit state: State, edit model: Model, edit rng: random.Rng) {
  now = model.hour
  unfinished =
    model.trips.filter(it => model.team.has(it.engineer) and it.hours.any(hour => hour >= now))
  ended = rng.choice(unfinished) else return
  change(
    edit state,
    ended.engineer,
    moment(now),
    (real, tx) => workflow.end_absence(edit real, tx, ended.id),
  )

  model.come_back(ended.id)
}

// The real accounts are in `accounts.members`.
pub fn hire(edit accounts: Tx, edit model: Model) {
  name = "engineer{model.names.size}"
  id = members.add_account(edit accounts, name, members.no_password(), database).to_member().id
  model.team.push(id)
  model.names[id] = name
}

pub fn retire(edit state: State, edit model: Model, edit rng: random.Rng, leaver: Str) {
  model.team.retain(engineer => engineer != leaver)
  successor = model.team[rng.below(model.team.size)]
  change(
    edit state,
    model.team[0],
    moment(model.hour),
    (real, tx) => restarts.retire(edit real, tx, leaver, successor),
    admin_role,
  )

  model.hand_over(leaver, successor)
}

fn beat(edit state: State, now: Moment) {
  for id in heartbeats.left_behind(state, now) {
    change(edit state, "", now, (real, tx) => restarts.catch_up(edit real, id, tx.now))
  }

  change(edit state, "", now, (real, tx) => heartbeats.record(edit real, tx.now))
}

pub fn is_due(state: State, id: Str, now: Moment) -> Bool {
  state.proposals.all_by(it => it.wake_at.index).through(now).keys().has(id)
}

pub fn awaits_a_restart(state: State, id: Str, now: Moment) -> Bool {
  state.proposals.get(id)?.round.span.has(now) == some(false)
}

// No heartbeat follows this until time next passes, so any other steps may come first.
pub fn break_down(edit state: State, edit model: Model, hours: Int) {
  // The server has lasted long enough to save the restarts for what expired in its last outage.
  for id in state.open_ids() {
    if awaits_a_restart(state, id, moment(model.hour)) {
      wake_if_due(edit state, id, moment(model.hour))
    }
  }

  model.break_down(hours)
}

// The real state is only woken for the proposals that have asked for it.
fn wake_if_due(edit state: State, id: Str, now: Moment) {
  if is_due(state, id, now) {
    change(edit state, "", now, (real, tx) => workflow.wake(edit real, edit tx, id))
  }
}

pub fn pass_a_day(edit state: State, edit model: Model) {
  for beats in 0..=32 { beat(edit state, moment(model.hour) + 45m * beats) }
  model.advance(24)
  for at, id in model.plans.map(plan => plan.id) {
    wake_if_due(edit state, id, moment(model.hour))
    model.settle(at)
  }
}
