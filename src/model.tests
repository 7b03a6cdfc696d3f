// Plays random histories against the workflow and against a slow, plain model of it, which shares
// none of its code. The model keeps only the list of approved choices, replays that to answer each
// question, and counts time in whole hours.
import random
import server/saved_state
import ./absences { Absence }
import ./accounts { admin_role }
import ./components { Component, TopicName }
import ./proposals { Status, Terms }
import ./state { State }
import ./topics { Choice }
import ./workflow

const admin = "ann"
const topic_names: List<TopicName> = ["db", "lint"]
const places: List<Component> = ["/", "/a", "/a/b", "/a/b/c", "/a/d", "/ab"]

fn is_within(inner: Str, outer: Str) -> Bool { outer == "/" or "{inner}/".starts_with("{outer}/") }

// A choice, and the position of the plan that made it.
data Entry { choice: Choice, plan: Int }

fn governor(log: [Entry], topic: Str, place: Str) -> Entry? {
  var standing = List<Entry>()
  for entry in log {
    new = entry.choice
    if new.topic != topic or not is_within(place, new.component) { continue }
    standing.retain(
      it => it.plan == entry.plan
        or not (it.choice.component == new.component
          or (new.replaces_exceptions and is_within(it.choice.component, new.component)))
    )
    standing.push(entry)
  }

  standing.max_by(it => it.choice.component.size)
}

data Plan {
  id: Text,
  author: Text,
  owner: Text,
  is_hard: Bool,
  choices: List<Choice>,
  quiet_from: Int,
  status: Status = :open,
  approvers: Set<Text> = Set(),
  objectors: Set<Text> = Set(),
}

data Trip { id: Text, engineer: Text, hours: Set<Int> }

data Model {
  hour: Int = 0,
  team: List<Text> = [admin, "bo", "cy", "di", "ed"],
  plans: List<Plan> = [],
  log: List<Entry> = [],
  trips: List<Trip> = [],
}

// The entries that govern somewhere in a plan's reach, each with whether it would lose that place.
fn Model.overlapped(self, at: Int) -> List<(Entry, Bool)> {
  choices = @plans[at].choices
  after = @log + choices.map(choice => Entry { choice, plan: at })
  var found = List<(Entry, Bool)>()
  for choice in choices {
    for place in places.filter(it => is_within(it, choice.component)) {
      entry = governor(@log, choice.topic, place) else continue
      found.push((entry, governor(after, choice.topic, place) != some(entry)))
    }
  }

  found
}

fn Model.called_in(self, at: Int) -> Set<Text> {
  owners = @overlapped(at).map(((entry, _)) => @plans[entry.plan].owner)
  Set.of(owners.filter(owner => owner != @plans[at].author))
}

fn Model.is_hard(self, at: Int) -> Bool {
  @plans[at].is_hard
    or @overlapped(at).any(((entry, loses)) => loses and @plans[entry.plan].is_hard)
}

fn Model.misses(self, engineer: Str, plan: Plan) -> Bool {
  every hour in plan.quiet_from..plan.quiet_from + 72 {
    @trips.any(trip => trip.engineer == engineer and trip.hours.has(hour))
  }
}

fn Model.is_approved(self, at: Int) -> Bool {
  plan = @plans[at]
  if plan.status is not :open or not plan.objectors.is_empty() { return false }

  is_hard = @is_hard(at)
  silent = @called_in(at).difference(plan.approvers)
  if silent.is_empty() and plan.approvers.size >= (if is_hard { 2 } else { 1 }) { return true }

  not is_hard and @hour >= plan.quiet_from + 72 and not silent.any(owner => @misses(owner, plan))
}

fn Model.settle(edit self, at: Int) {
  if not @is_approved(at) { return }

  before = copy self
  @plans[at].status = :approved
  @log += before.plans[at].choices.map(choice => Entry { choice, plan: at })
  for other, plan in before.plans {
    if other == at or plan.status is not :open or @overlapped(other) == before.overlapped(other) {
      continue
    }

    @plans[other].quiet_from = @hour
    @plans[other].approvers = Set()
  }
}

fn moment(hour: Int) -> Moment { Moment.from_seconds(1_800_000_000) + 1h * hour }

// Makes one change to the real state, as the store would.
fn change(edit state: State, engineer: Str, hour: Int, make: fn(edit State, edit saved_state.Tx)) {
  before = copy state
  var tx =
    saved_state.fake_tx(engineer, moment(hour), if engineer == admin { admin_role } else { 0 })
  make(edit state, edit tx)
  saved_state.run_rules(before, state, edit tx)
  expect tx.broken_rule is none
}

fn propose(edit state: State, edit model: Model, edit rng: random.Rng, author: Str) {
  var choices = List<Choice>()
  for i in 0..=rng.below(3) {
    (topic, component) = (topic_names[rng.below(2)], places[rng.below(places.size)])
    if choices.any(it => it.topic == topic and it.component == component) { continue }
    choices.push(Choice { topic, component, value: "v{i}", replaces_exceptions: rng.below(4) == 0 })
  }

  is_hard = rng.below(6) == 0
  terms = Terms { title: "A plan", reversal: if is_hard { :hard } else { :easy }, choices }
  id = "{model.plans.size}"
  change(edit state, author, model.hour, (real, tx) => workflow.propose(edit real, tx, id, terms))

  model.plans.push(Plan { id, author, owner: author, is_hard, choices, quiet_from: model.hour })
}

fn answer(edit state: State, edit model: Model, at: Int, engineer: Str, is_in_favor: Bool) {
  edit plan = model.plans[at]
  change(edit state, engineer, model.hour, (real, tx) => {
    if engineer == plan.author { return workflow.withdraw(edit real, tx, plan.id) }
    workflow.review(edit real, tx, plan.id, if is_in_favor { :approve } else { :object }, "")
  })

  if engineer == plan.author {
    plan.status = :withdrawn
  } else if is_in_favor {
    if plan.objectors.swap_remove(engineer) { plan.quiet_from = model.hour }
    _ = plan.approvers.add(engineer)
  } else {
    _ = plan.approvers.swap_remove(engineer)
    _ = plan.objectors.add(engineer)
  }

  model.settle(at)
}

fn go_away(edit state: State, edit model: Model, edit rng: random.Rng, engineer: Str) {
  id = "{model.trips.size}"
  from = model.hour + 24 * (rng.below(3) - 1)
  until = from + 24 * (1 + rng.below(6))
  change(edit state, engineer, model.hour, (real, _) => {
    real.absences.insert(id, Absence { engineer, from: moment(from), until: moment(until) })
  })

  model.trips.push(Trip {
    id,
    engineer,
    hours: Set.of(List.filled_by(until - from, i => from + i)),
  })
}

// Ends an absence that's under way, or cancels one that hasn't begun.
fn come_back(edit state: State, edit model: Model, edit rng: random.Rng) {
  now = model.hour
  unfinished =
    model.trips.filter(it => model.team.has(it.engineer) and it.hours.any(hour => hour >= now))
  ended = rng.choice(unfinished) else return
  change(
    edit state,
    ended.engineer,
    now,
    (real, tx) => workflow.end_absence(edit real, tx, ended.id),
  )

  for edit trip in model.trips {
    if trip.id == ended.id { trip.hours.retain(hour => hour < now) }
  }
}

// A newcomer takes the leaver's place on the team, and anyone on it may be the successor.
fn retire(edit state: State, edit model: Model, edit rng: random.Rng, leaver: Str) {
  model.team.retain(engineer => engineer != leaver)
  model.team.push("{leaver}2")
  successor = model.team[rng.below(model.team.size)]
  change(
    edit state,
    admin,
    model.hour,
    (real, tx) => workflow.retire(edit real, tx, leaver, successor),
  )

  before = copy model
  for at, edit plan in model.plans {
    if plan.owner == leaver { plan.owner = successor }
    if plan.status is not :open { continue }
    if plan.author == leaver {
      plan.status = :withdrawn
    } else if plan.objectors.swap_remove(leaver)
        or plan.approvers.has(leaver)
        or before.called_in(at).has(leaver) {
      plan.quiet_from = before.hour
      plan.approvers = Set()
    }
  }
}

// The real state is only woken for the proposals that have asked for it.
fn pass_a_day(edit state: State, edit model: Model) {
  model.hour += 24
  for at, id in model.plans.map(plan => plan.id) {
    proposal = state.proposals.get(id) else panic("a proposal is lost")
    if proposal.is_open() and proposal.wake_at is some(due) and due <= moment(model.hour) {
      change(edit state, "", model.hour, (real, tx) => workflow.wake(edit real, edit tx, id))
    }

    model.settle(at)
  }
}

fn expect_the_same(state: State, model: Model) {
  for plan in model.plans {
    expect state.proposals.get(plan.id)?.status() == some(plan.status)
  }

  for name in topic_names {
    for place in places {
      ruling = state.topics.get(name).map(topic => topic.source(place).map(at => topic.rulings[at]))
        else none
      expected = governor(model.log, name, place)
      expect ruling?.value == expected.map(entry => Text(entry.choice.value))
      expect ruling?.decision == expected.map(entry => model.plans[entry.plan].id)
    }
  }
}

test "any history gives the same approvals and answers as the plain model" (seed: u32) {
  set_time_limit(120s)
  var state = State {}, model = Model {}, rng = random.new(seed)
  for _ in 0..72 {
    engineer = model.team[rng.below(model.team.size)]
    open = List.filled_by(model.plans.size, i => i).filter(at => model.plans[at].status is :open)
    match rng.below(12) {
      0..=1 => if open.size < 6 { propose(edit state, edit model, edit rng, engineer) }
      2..=4 => if rng.choice(open) is some(at) {
        answer(edit state, edit model, at, engineer, rng.below(5) > 0)
      }
      5..=6 => go_away(edit state, edit model, edit rng, engineer)
      7 => come_back(edit state, edit model, edit rng)
      8 => if engineer != admin { retire(edit state, edit model, edit rng, engineer) }
      else => pass_a_day(edit state, edit model)
    }

    expect_the_same(state, model)
  }
}
