// Plays random histories against the workflow and against a slow, plain model of it, which shares
// none of its code. The model keeps only the list of approved choices, replays that to answer each
// question, and counts time in whole hours.
import random
import server/saved_state
import ./absences { Absence }
import ./components { Component, TopicName }
import ./proposals { Status, Terms }
import ./state { State }
import ./topics { Choice }
import ./workflow

const engineers: List<Text> = ["ann", "bo", "cy", "di", "ed"]
const topic_names: List<TopicName> = ["db", "lint"]
const places: List<Component> = ["/", "/a", "/a/b", "/a/b/c", "/a/d", "/ab"]

fn is_within(inner: Str, outer: Str) -> Bool { outer == "/" or "{inner}/".starts_with("{outer}/") }

// A choice, and the position of the plan that made it.
data Entry { choice: Choice, plan: Int }

fn governor(log: [Entry], topic: Str, place: Str) -> Entry? {
  var standing = List<Entry>()
  for entry in log {
    new = entry.choice
    if new.topic != topic or not is_within(place, new.component) { continue }
    standing.retain(
      it => it.plan == entry.plan
        or not (it.choice.component == new.component
          or (new.replaces_exceptions and is_within(it.choice.component, new.component)))
    )
    standing.push(entry)
  }

  standing.max_by(it => it.choice.component.size)
}

data Plan {
  id: Text,
  author: Text,
  is_hard: Bool,
  choices: List<Choice>,
  quiet_from: Int,
  status: Status = :open,
  approvers: Set<Text> = Set(),
  objectors: Set<Text> = Set(),
}

data Model {
  hour: Int = 0,
  plans: List<Plan> = [],
  log: List<Entry> = [],
  hours_away: Set<(Text, Int)> = Set(),
}

// The entries that govern somewhere in a plan's reach, each with whether it would lose that place.
fn Model.overlapped(self, at: Int) -> List<(Entry, Bool)> {
  choices = @plans[at].choices
  after = @log + choices.map(choice => Entry { choice, plan: at })
  var found = List<(Entry, Bool)>()
  for choice in choices {
    for place in places.filter(it => is_within(it, choice.component)) {
      entry = governor(@log, choice.topic, place) else continue
      found.push((entry, governor(after, choice.topic, place) != some(entry)))
    }
  }

  found
}

fn Model.is_approved(self, at: Int) -> Bool {
  plan = @plans[at]
  if plan.status is not :open or not plan.objectors.is_empty() { return false }

  overlapped = @overlapped(at)
  is_hard = plan.is_hard or overlapped.any(((entry, loses)) => loses and @plans[entry.plan].is_hard)
  owners = overlapped.map(((entry, _)) => @plans[entry.plan].author)
  silent = owners.filter(owner => owner != plan.author and not plan.approvers.has(owner))
  if silent.is_empty() and plan.approvers.size >= (if is_hard { 2 } else { 1 }) { return true }

  hours = List.filled_by(72, i => plan.quiet_from + i)
  not is_hard
    and @hour >= plan.quiet_from + 72
    and silent.all(owner => hours.any(hour => not @hours_away.has((owner, hour))))
}

fn Model.settle(edit self, at: Int) {
  if not @is_approved(at) { return }

  before = copy self
  @plans[at].status = :approved
  @log += before.plans[at].choices.map(choice => Entry { choice, plan: at })
  for other, plan in before.plans {
    if other == at or plan.status is not :open or @overlapped(other) == before.overlapped(other) {
      continue
    }

    @plans[other].quiet_from = @hour
    @plans[other].approvers = Set()
  }
}

fn moment(hour: Int) -> Moment { Moment.from_seconds(1_800_000_000) + 1h * hour }

// Makes one change to the real state, as the store would.
fn change(edit state: State, engineer: Str, hour: Int, make: fn(edit State, edit saved_state.Tx)) {
  before = copy state
  var tx = saved_state.fake_tx(engineer, moment(hour))
  make(edit state, edit tx)
  saved_state.run_rules(before, state, edit tx)
  expect tx.broken_rule is none
}

fn propose(edit state: State, edit model: Model, edit rng: random.Rng, author: Str) {
  var choices = List<Choice>()
  for i in 0..=rng.below(3) {
    (topic, component) = (topic_names[rng.below(2)], places[rng.below(places.size)])
    if choices.any(it => it.topic == topic and it.component == component) { continue }
    choices.push(Choice { topic, component, value: "v{i}", replaces_exceptions: rng.below(4) == 0 })
  }

  is_hard = rng.below(6) == 0
  terms = Terms { title: "A plan", reversal: if is_hard { :hard } else { :easy }, choices }
  id = "{model.plans.size}"
  change(edit state, author, model.hour, (real, tx) => workflow.propose(edit real, tx, id, terms))

  model.plans.push(Plan { id, author, is_hard, choices, quiet_from: model.hour })
}

fn answer(edit state: State, edit model: Model, at: Int, engineer: Str, is_in_favor: Bool) {
  edit plan = model.plans[at]
  change(edit state, engineer, model.hour, (real, tx) => {
    if engineer == plan.author { return workflow.withdraw(edit real, tx, plan.id) }
    workflow.review(edit real, tx, plan.id, if is_in_favor { :approve } else { :object }, "")
  })

  if engineer == plan.author {
    plan.status = :withdrawn
  } else if is_in_favor {
    if plan.objectors.swap_remove(engineer) { plan.quiet_from = model.hour }
    _ = plan.approvers.add(engineer)
  } else {
    _ = plan.approvers.swap_remove(engineer)
    _ = plan.objectors.add(engineer)
  }

  model.settle(at)
}

// The real state is only woken for the proposals that have asked for it.
fn pass_a_day(edit state: State, edit model: Model) {
  model.hour += 24
  for at, id in model.plans.map(plan => plan.id) {
    proposal = state.proposals.get(id) else panic("a proposal is lost")
    if proposal.is_open() and proposal.wake_at is some(due) and due <= moment(model.hour) {
      change(edit state, "", model.hour, (real, tx) => workflow.wake(edit real, edit tx, id))
    }

    model.settle(at)
  }
}

fn expect_the_same(state: State, model: Model) {
  for plan in model.plans {
    expect state.proposals.get(plan.id)?.status() == some(plan.status)
  }

  for name in topic_names {
    for place in places {
      ruling = state.topics.get(name).map(topic => topic.source(place).map(at => topic.rulings[at]))
        else none
      expected = governor(model.log, name, place)
      expect ruling?.value == expected.map(entry => Text(entry.choice.value))
      expect ruling?.decision == expected.map(entry => model.plans[entry.plan].id)
    }
  }
}

test "any history gives the same approvals and answers as the plain model" (seed: u32) {
  set_time_limit(120s)
  var state = State {}, model = Model {}, rng = random.new(seed)
  for step in 0..60 {
    engineer = engineers[rng.below(engineers.size)]
    open = List.filled_by(model.plans.size, i => i).filter(at => model.plans[at].status is :open)
    match rng.below(10) {
      0..=1 => if open.size < 6 { propose(edit state, edit model, edit rng, engineer) }
      2..=4 => if rng.choice(open) is some(at) {
        answer(edit state, edit model, at, engineer, rng.below(5) > 0)
      }
      5..=6 => {
        from = model.hour + 24 * (rng.below(3) - 1)
        until = from + 24 * (1 + rng.below(6))
        state.absences.insert("{step}", Absence {
          engineer,
          from: moment(from),
          until: moment(until),
        })

        for hour in from..until { _ = model.hours_away.add((engineer, hour)) }
      }
      else => pass_a_day(edit state, edit model)
    }

    expect_the_same(state, model)
  }
}
