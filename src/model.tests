// Plays random histories against the workflow and against a slow, plain model of it, which shares
// none of its code, and compares what the routes would show after each step. The model keeps only
// the list of approved choices, replays that to answer each question, and counts time in whole
// hours.
import random
import server/members { Members }
import server/saved_state { Tx }
import ./absences { Absence }
import ./accounts { admin_role }
import ./components { Component, TopicName }
import ./decision_routes { ChoiceView }
import ./governing_routes { Answer, RulingView }
import ./heartbeats
import ./pending { PendingView }
import ./proposal_views { ProposalView }
import ./proposals { Status, Terms }
import ./restarts
import ./state { State, database }
import ./topics { Choice, Ending, Topic }
import ./workflow

const topic_names: List<TopicName> = ["db", "lint"]
const places: List<Component> = ["/", "/a", "/a/b", "/a/b/c", "/a/d", "/ab"]

fn is_within(inner: Str, outer: Str) -> Bool { outer == "/" or "{inner}/".starts_with("{outer}/") }

// A choice, and the position of the plan that made it.
data Entry { choice: Choice, plan: Int }

fn is_over(choice: Choice, hour: Int) -> Bool { choice.until is some(end) and end <= moment(hour) }

fn governor(log: [Entry], topic: Str, place: Str, hour: Int) -> Entry? {
  var standing = List<Entry>()
  for entry in log {
    new = entry.choice
    if new.topic != topic or not is_within(place, new.component) { continue }
    standing.retain(
      it => it.plan == entry.plan
        or not (it.choice.component == new.component
          or (new.replaces_exceptions and is_within(it.choice.component, new.component)))
    )
    if not new.repeal { standing.push(entry) }
  }

  standing.retain(it => not is_over(it.choice, hour))
  standing.max_by(it => it.choice.component.size)
}

data Plan {
  id: Text,
  author: Text,
  owner: Text,
  is_hard: Bool,
  choices: List<Choice>,
  quiet_from: Int,
  status: Status = :open,
  approved_at: Int = 0,
  was_reviewed_as_hard: Bool = false,
  approvers: Set<Text> = Set(),
  objectors: Set<Text> = Set(),
  last_called_in: Set<Text> = Set(),  // This is set when it's withdrawn or lapses.
}

data Trip { id: Text, engineer: Text, hours: Set<Int> }

data Model {
  hour: Int = 0,
  team: List<Text> = [],  // These are member ids, and the first is the admin's.
  names: Map<Text, Text> = Map(),
  plans: List<Plan> = [],
  log: List<Entry> = [],
  trips: List<Trip> = [],
  untils: Set<Int> = Set(),  // Nothing expires at any other hour.

  // New plans use just the first of the places, and one in `hard_odds` is stated as hard.
  place_count: Int = places.size,
  hard_odds: Int = 6,
}

fn is_in_force(log: [Entry], entry: Entry, hour: Int) -> Bool {
  governor(log, entry.choice.topic, entry.choice.component, hour) == some(entry)
}

// The plan whose approval ended this entry, which is in the log, before it had expired.
fn Model.replacer(self, entry: Entry) -> Plan? {
  if is_in_force(@log, entry, @hour) { return none }
  for at, later in @log {
    (so_far, hour) = (@log[..=at], @plans[later.plan].approved_at)
    if is_over(entry.choice, hour) { break }
    if so_far.has(entry) and not is_in_force(so_far, entry, hour) { return @plans[later.plan] }
  }

  if is_over(entry.choice, @hour) { none } else { panic("the entry isn't in the log") }
}

// How a plan ends an entry goes by the innermost of its choices that do so.
fn Plan.ending(self, entry: Entry) -> Ending {
  Choice { topic, component, .. } = entry.choice
  enders = @choices.filter(it => {
    it.topic == topic
      and (it.component == component
        or (it.replaces_exceptions and is_within(component, it.component)))
  })

  innermost = enders.max_by(it => it.component.size) else panic("the plan doesn't end it")
  if innermost.repeal { :repealed } else { :replaced }
}

fn Model.log_after(self, at: Int) -> List<Entry> {
  @log + @plans[at].choices.map(choice => Entry { choice, plan: at })
}

// The entries that govern somewhere in a plan's reach, or would take over there, each with whether
// it would lose that place.
fn Model.overlapped(self, at: Int) -> List<(Entry, Bool)> {
  choices = @plans[at].choices
  after = @log_after(at)
  var found = List<(Entry, Bool)>()
  for choice in choices {
    for place in places.filter(it => is_within(it, choice.component)) {
      entry = governor(@log, choice.topic, place, @hour) else continue
      found.push((entry, governor(after, choice.topic, place, @hour) != some(entry)))
    }

    if governor(after, choice.topic, choice.component, @hour) is some(heir) and heir.plan != at {
      found.push((heir, false))
    }

    for hour in @untils {
      if choice.repeal or hour <= @hour or is_over(choice, hour) { continue }
      due = governor(@log, choice.topic, choice.component, hour) else continue
      found.push((due, true))
    }
  }

  found
}

// Each of a plan's values whose place last had a choice that a hard repeal ended, with that repeal.
fn Model.undone(self, at: Int) -> List<(Choice, Plan)> {
  @plans[at].choices.filter(it => not it.repeal).filter_map(choice => {
    last = try @log.last_where(it => {
      it.choice.topic == choice.topic
        and it.choice.component == choice.component
        and not it.choice.repeal
    })

    ender = try @replacer(last)
    if ender.was_reviewed_as_hard and ender.ending(last) is :repealed {
      (choice, ender)
    } else {
      none
    }
  })
}

fn Model.called_in(self, at: Int) -> Set<Text> {
  owners = @overlapped(at).map(((entry, _)) => @plans[entry.plan].owner)
    + @undone(at).map(((_, repeal)) => repeal.owner)
  Set.of(owners.filter(owner => owner != @plans[at].author))
}

fn Model.is_hard(self, at: Int) -> Bool {
  @plans[at].is_hard
    or @plans[at].was_reviewed_as_hard
    or not @undone(at).is_empty()
    or @overlapped(at).any(((entry, loses)) => loses and @plans[entry.plan].was_reviewed_as_hard)
}

fn Model.misses(self, engineer: Str, plan: Plan) -> Bool {
  hours = List.filled_by(72, i => plan.quiet_from + i)
  hours.count(hour => not @trips.any(trip => trip.engineer == engineer and trip.hours.has(hour)))
    < 24
}

fn Model.is_approved(self, at: Int) -> Bool {
  plan = @plans[at]
  if plan.status is not :open or not plan.objectors.is_empty() { return false }

  is_hard = @is_hard(at)
  silent = @called_in(at).difference(plan.approvers)
  if silent.is_empty() and plan.approvers.size >= (if is_hard { 2 } else { 1 }) { return true }

  not is_hard and @hour >= plan.quiet_from + 72 and not silent.any(owner => @misses(owner, plan))
}

fn Model.settle(edit self, at: Int) {
  if not @is_approved(at) { return }

  before = copy self
  @plans[at].status = :approved
  @plans[at].was_reviewed_as_hard = before.is_hard(at)
  @plans[at].approved_at = @hour
  @log = before.log_after(at)
  for other, plan in before.plans {
    if other == at or plan.status is not :open or @overlapped(other) == before.overlapped(other) {
      continue
    }

    @plans[other].quiet_from = @hour
    @plans[other].approvers = Set()
    @plans[other].was_reviewed_as_hard = @is_hard(other)
  }
}

fn moment(hour: Int) -> Moment { Moment.from_seconds(1_800_000_000) + 1h * hour }

// Makes one change to the real state, as the store would.
fn change(
  edit state: State,
  engineer: Str,
  now: Moment,
  make: fn(edit State, edit Tx),
  role: Int = 0,
) {
  before = copy state
  var tx = saved_state.fake_tx(engineer, now, role)
  make(edit state, edit tx)
  saved_state.run_rules(before, state, edit tx)
  expect tx.broken_rule is none
}

// Many end together, or just as a quiet period does.
fn Model.draw_until(edit self, edit rng: random.Rng) -> Moment? {
  if rng.below(2) == 0 { return none }
  hour = @hour + 24 * (2 + rng.below(14)) + [-1, 0, 0, 1][rng.below(4)]
  _ = @untils.add(hour)
  moment(hour)
}

fn propose(edit state: State, edit model: Model, edit rng: random.Rng, author: Str) {
  var choices = List<Choice>()
  for i in 0..=rng.below(3) {
    (topic, component) = (topic_names[rng.below(2)], places[rng.below(model.place_count)])
    if choices.any(it => it.topic == topic and it.component == component) { continue }
    replaces_exceptions = rng.below(4) == 0
    is_decided =
      governor(model.log, topic, component, model.hour)?.choice.component == some(component)
    choices.push(
      if is_decided and rng.below(2) == 0 {
        Choice { topic, component, repeal: true, replaces_exceptions }
      } else {
        Choice {
          topic,
          component,
          value: "v{i}",
          replaces_exceptions,
          until: model.draw_until(edit rng),
        }
      }
    )
  }

  is_hard = rng.below(model.hard_odds) == 0
  terms = Terms { title: "A plan", reversal: if is_hard { :hard } else { :easy }, choices }
  id = model.plans.size.zero_pad(3)  // Real ids sort by age too.
  change(
    edit state,
    author,
    moment(model.hour),
    (real, tx) => workflow.propose(edit real, tx, id, terms),
  )

  model.plans.push(Plan { id, author, owner: author, is_hard, choices, quiet_from: model.hour })
  at = model.plans.size - 1
  model.plans[at].was_reviewed_as_hard = model.is_hard(at)
}

fn answer(edit state: State, edit model: Model, at: Int, engineer: Str, is_in_favor: Bool) {
  called_in = model.called_in(at)
  edit plan = model.plans[at]
  change(edit state, engineer, moment(model.hour), (real, tx) => {
    if engineer == plan.author { return workflow.withdraw(edit real, tx, plan.id) }
    workflow.review(edit real, tx, plan.id, if is_in_favor { :approve } else { :object }, "")
  })

  if engineer == plan.author {
    plan.status = :withdrawn
    plan.last_called_in = called_in
  } else if is_in_favor {
    if plan.objectors.swap_remove(engineer) { plan.quiet_from = model.hour }
    _ = plan.approvers.add(engineer)
  } else {
    _ = plan.approvers.swap_remove(engineer)
    _ = plan.objectors.add(engineer)
  }

  model.settle(at)
}

fn go_away(edit state: State, edit model: Model, edit rng: random.Rng, engineer: Str) {
  id = "{model.trips.size}"

  // Each end is close to a whole day, so that many reviewers have about 24 hours.
  from = model.hour + 24 * (rng.below(3) - 1) + rng.below(3) - 1
  until = from + 24 * (1 + rng.below(6)) + rng.below(3) - 1
  change(edit state, engineer, moment(model.hour), (real, _) => {
    real.absences.insert(id, Absence { engineer, from: moment(from), until: moment(until) })
  })

  model.trips.push(Trip {
    id,
    engineer,
    hours: Set.of(List.filled_by(until - from, i => from + i)),
  })
}

// Ends an absence that's under way, or cancels one that hasn't begun.
fn come_back(edit state: State, edit model: Model, edit rng: random.Rng) {
  now = model.hour
  unfinished =
    model.trips.filter(it => model.team.has(it.engineer) and it.hours.any(hour => hour >= now))
  ended = rng.choice(unfinished) else return
  change(
    edit state,
    ended.engineer,
    moment(now),
    (real, tx) => workflow.end_absence(edit real, tx, ended.id),
  )

  for edit trip in model.trips {
    if trip.id == ended.id { trip.hours.retain(hour => hour < now) }
  }
}

// The real accounts are in `accounts.members`.
fn hire(edit accounts: Tx, edit model: Model) {
  name = "engineer{model.names.size}"
  id = members.add_account(edit accounts, name, members.no_password(), database).to_member().id
  model.team.push(id)
  model.names[id] = name
}

fn retire(edit state: State, edit model: Model, edit rng: random.Rng, leaver: Str) {
  model.team.retain(engineer => engineer != leaver)
  successor = model.team[rng.below(model.team.size)]
  change(
    edit state,
    model.team[0],
    moment(model.hour),
    (real, tx) => restarts.retire(edit real, tx, leaver, successor),
    admin_role,
  )

  before = copy model
  for at, edit plan in model.plans {
    if plan.owner == leaver { plan.owner = successor }
    if plan.status is not :open { continue }
    if plan.author == leaver {
      plan.status = :withdrawn
      plan.last_called_in = before.called_in(at)
    } else if plan.objectors.swap_remove(leaver)
        or plan.approvers.has(leaver)
        or before.called_in(at).has(leaver) {
      plan.quiet_from = before.hour
      plan.approvers = Set()
    }
  }
}

fn beat(edit state: State, now: Moment) {
  for id in heartbeats.left_behind(state, now) {
    change(edit state, "", now, (real, tx) => restarts.catch_up(edit real, id, tx.now))
  }

  change(edit state, "", now, (real, tx) => heartbeats.record(edit real, tx.now))
}

fn Model.advance(edit self, hours: Int) {
  before = copy self
  @hour += hours
  for at, plan in before.plans {
    if plan.status is not :open { continue }
    lapse = @untils.keys()
      .filter(hour => hour <= @hour and plan.choices.any(it => is_over(it, hour)))
      .min()
    last_open = if lapse is some(hour) { hour - 1 } else { @hour }
    if before.overlapped(at).any(((entry, _)) => is_over(entry.choice, last_open)) {
      @plans[at].quiet_from = @hour
      @plans[at].approvers = Set()
    }

    if lapse is not none {
      @plans[at].status = :lapsed
      @plans[at].last_called_in = Model { ..before, hour: last_open }.called_in(at)
    }
  }
}

fn is_due(state: State, id: Str, now: Moment) -> Bool {
  state.proposals.all_by(it => it.wake_at.index).through(now).keys().has(id)
}

fn awaits_a_restart(state: State, id: Str, now: Moment) -> Bool {
  state.proposals.get(id)?.round.span.has(now) == some(false)
}

// No heartbeat follows this until time next passes, so any other steps may come first.
fn break_down(edit state: State, edit model: Model, hours: Int) {
  // The server has lasted long enough to save the restarts for what expired in its last outage.
  for id in state.open_ids() {
    if awaits_a_restart(state, id, moment(model.hour)) {
      wake_if_due(edit state, id, moment(model.hour))
    }
  }

  before = copy model
  model.advance(hours)
  for at, plan in before.plans {
    is_quiet = plan.status is :open and plan.objectors.is_empty() and not before.is_hard(at)
    if is_quiet and before.hour < plan.quiet_from + 72 { model.plans[at].quiet_from = model.hour }
  }
}

// The real state is only woken for the proposals that have asked for it.
fn wake_if_due(edit state: State, id: Str, now: Moment) {
  if is_due(state, id, now) {
    change(edit state, "", now, (real, tx) => workflow.wake(edit real, edit tx, id))
  }
}

fn pass_a_day(edit state: State, edit model: Model) {
  for beats in 0..=32 { beat(edit state, moment(model.hour) + 45m * beats) }
  model.advance(24)
  for at, id in model.plans.map(plan => plan.id) {
    wake_if_due(edit state, id, moment(model.hour))
    model.settle(at)
  }
}

fn Model.names_of(self, engineers: Set<Text>) -> List<Text> {
  engineers.map(id => @names[id]).sorted()
}

fn expect_the_same_reviewers(shown: ProposalView, model: Model, plan: Plan, called_in: Set<Text>) {
  expect shown.required_reviewers.sorted() == model.names_of(called_in)
  expect shown.reviews.map(it => "{it.stance} {it.engineer}").sorted()
    == model.names_of(plan.approvers).map(name => "approve {name}")
      + model.names_of(plan.objectors).map(name => "object {name}")
}

// What the team is shown of an open proposal.
fn expect_the_same_review(state: State, team: Members, model: Model, at: Int) {
  plan = model.plans[at]
  shown = proposal_views.view_in_detail(state, team, plan.id, moment(model.hour))
  called_in = model.called_in(at)
  silent = called_in.difference(plan.approvers).difference(plan.objectors)
  expect_the_same_reviewers(shown, model, plan, called_in)
  expect shown.waiting_for.sorted() == model.names_of(silent)
  expect shown.away_throughout?.sorted()
    == some(model.names_of(Set.of(silent.keys().filter(it => model.misses(it, plan)))))

  is_hard = model.is_hard(at)
  expect (shown.reviewed_as is :hard) == is_hard
  expect shown.quiet_until
    == if is_hard or not plan.objectors.is_empty() {
      none
    } else {
      some(moment(plan.quiet_from + 72))
    }

  // A quiet period that's under way always ends with a look at the proposal. After an outage,
  // that's only put off to its new end by the next heartbeat. A restart that isn't saved yet is due
  // for a look at once.
  if awaits_a_restart(state, plan.id, moment(model.hour)) {
    expect is_due(state, plan.id, moment(model.hour))
      and state.heartbeat != some(moment(model.hour))
  } else if shown.quiet_until is some(end) and end > moment(model.hour) {
    due = state.proposals.get(plan.id)?.wake_at else panic("it would never be woken")
    expect due == end or (due < end and state.heartbeat != some(moment(model.hour)))
  }

  listed = (shown.overlaps else []).map(
    it => "{it.topic} {it.component} {it.decision} {it.owner} {it.effect} "
      + "{it.reversal is :hard} {it.reviewed_as is :hard}"
  )
  expect listed.sorted() == model.overlap_lines(at)
}

fn Model.overlap_lines(self, at: Int) -> List<Text> {
  overlapped = @overlapped(at)
  after = @log_after(at)
  lines = overlapped.map(((entry, _)) => {
    earlier = @plans[entry.plan]
    effect = if not is_in_force(after, entry, @hour) {
      @plans[at].ending(entry).name
    } else if overlapped.has((entry, true)) {
      "narrowed"
    } else if @plans[at].choices.any(
      it => governor(after, it.topic, it.component, @hour) == some(entry)
    ) {
      "widened"
    } else {
      "kept"
    }

    "{entry.choice.topic} {entry.choice.component} {earlier.id} {@names[earlier.owner]} {effect} "
      + "{earlier.is_hard} {earlier.was_reviewed_as_hard}"
  })

  repeals = @undone(at).map(((choice, repeal)) => {
    "{choice.topic} {choice.component} {repeal.id} {@names[repeal.owner]} undone "
      + "{repeal.is_hard} true"
  })

  Set.of(lines + repeals).keys().sorted()
}

// What anyone is shown of a decision.
fn expect_the_same_decision(state: State, team: Members, model: Model, at: Int, in_force: [Entry]) {
  plan = model.plans[at]
  shown = decision_routes.view(state, team, plan.id, moment(model.hour))
  expect shown.author == model.names[plan.author] and shown.owner == model.names[plan.owner]
  expect (shown.reversal is :hard) == plan.is_hard
  expect (shown.reviewed_as is :hard) == plan.was_reviewed_as_hard
  expect shown.choices.size == plan.choices.size
  for i, choice in plan.choices {
    if choice.repeal {
      expect shown.choices[i] == ChoiceView {
        topic: choice.topic,
        component: choice.component,
        value: none,
        repeal: true,
      }

      continue
    }

    ruling = model.ruling_view(Entry { choice, plan: at })
    inside =
      exceptions(in_force, choice.topic, choice.component).map(it => Text(it.choice.component))
    expect shown.choices[i].replaced_by == ruling.replaced_by
    expect shown.choices[i].ended == ruling.ended
    expect shown.choices[i].replaced_at == ruling.replaced_at
    expect shown.choices[i].except_in == if ruling.ended is none { inside } else { [] }
  }

  left = in_force.count(entry => entry.plan == at)
  made = plan.choices.count(choice => not choice.repeal)
  expect (shown.status is :in_force) == (left == made)
  expect (shown.status is :replaced) == (left == 0 and made > 0)
}

fn exceptions(in_force: [Entry], topic: Str, place: Str) -> List<Entry> {
  in_force
    .filter(
      it => it.choice.topic == topic
        and it.choice.component != place
        and is_within(it.choice.component, place)
    )
    .sorted_by(it => it.choice.component)
}

fn Model.ruling_view(self, entry: Entry) -> RulingView {
  plan = @plans[entry.plan]
  replacer = @replacer(entry)
  has_expired = replacer is none and is_over(entry.choice, @hour)
  RulingView {
    component: entry.choice.component,
    value: entry.choice.value else panic("a repeal never governs"),
    until: entry.choice.until.map(it => "{it}"),
    ended: if has_expired { :expired } else { replacer?.ending(entry) },
    decision: plan.id,
    title: "A plan",
    owner: @names[plan.owner],
    approved_at: moment(plan.approved_at),
    replaced_by: replacer?.id,
    replaced_at: if has_expired {
      entry.choice.until
    } else {
      replacer.map(it => moment(it.approved_at))
    },
  }
}

// What anyone is told about one topic in one component.
fn expect_the_same_answer(
  state: State,
  team: Members,
  model: Model,
  name: Str,
  place: Str,
  in_force: [Entry],
) {
  governing = governor(model.log, name, place, model.hour)
  inside = exceptions(in_force, name, place)
  reply = governing_routes.answer(
    state,
    team,
    name,
    state.topics.get(name) else Topic {},
    none,
    place,
    moment(model.hour),
  )
  expect (reply is none) == (governing is none and inside.is_empty())

  shown = reply else return
  around = in_force.filter(
    it => it.choice.topic == name
      and is_within(place, it.choice.component)
      and some(it) != governing
  )
  expect shown.governing == governing.map(it => model.ruling_view(it))
  expect shown.exceptions == inside.map(it => model.ruling_view(it))
  expect shown.exception_to
    == around.sorted_by(it => -it.choice.component.size).map(it => model.ruling_view(it))

  replaced = model.log.filter(it => {
    at = it.choice.component
    it.choice.topic == name
      and not it.choice.repeal
      and not in_force.has(it)
      and (is_within(at, place) or is_within(place, at))
  })

  history = whole_history(state, team, name, place, moment(model.hour))
  expect history.size == replaced.size and replaced.all(it => history.has(model.ruling_view(it)))
  expect history.map(it => model.when_ended(it)).reversed().is_sorted()
  expect shown.replaced.items == history.first_items(20)
}

// Within a moment, expiries come first, and then approvals in the order of the log.
fn Model.when_ended(self, ended: RulingView) -> (Moment, Int) {
  position = @log.find_where(it => some(@plans[it.plan].id) == ended.replaced_by) else -1
  (ended.replaced_at else panic("it hasn't ended"), position)
}

fn Model.pending_views(self, name: Str, place: Str) -> List<PendingView> {
  var views = List<PendingView>()
  for at, plan in @plans {
    if plan.status is not :open { continue }
    for component in places.filter(it => is_within(it, place) or is_within(place, it)) {
      choice =
        plan.choices.first_where(it => it.topic == name and it.component == component) else continue
      is_hard = @is_hard(at)
      is_quiet = not is_hard and plan.objectors.is_empty()
      views.push(PendingView {
        component,
        value: choice.value,
        repeal: if choice.repeal { true } else { none },
        until: choice.until.map(it => "{it}"),
        replaces_exceptions: choice.replaces_exceptions,
        proposal: plan.id,
        title: "A plan",
        author: @names[plan.author],
        reviewed_as: if is_hard { :hard } else { :easy },
        quiet_until: if is_quiet { moment(plan.quiet_from + 72) } else { none },
      })
    }
  }

  views
}

// The team is told what anyone is, and what's pending as well.
fn expect_the_same_pending(state: State, team: Members, model: Model, name: Str, place: Str) {
  now = moment(model.hour)
  topic = state.topics.get(name) else Topic {}
  found = pending.find(state, team, none, place, now)
  proposed = found.get(name) else []
  expect proposed == model.pending_views(name, place)

  // Whatever would change what governs here is counted.
  for at, plan in model.plans {
    if plan.status is :open and not proposed.any(it => it.proposal == plan.id) {
      expect governor(model.log_after(at), name, place, model.hour)
        == governor(model.log, name, place, model.hour)
    }
  }

  public = governing_routes.answer(state, team, name, topic, none, place, now)
  reply = governing_routes.answer(state, team, name, topic, proposed, place, now)
  expect (reply is none) == (public is none and proposed.is_empty())

  shown = reply else return
  expect shown.pending_count == some(some(proposed.size))
  if public is some(decided) {
    expect Answer { ..shown, pending: none, pending_count: none } == decided
  } else {
    expect shown.governing is none and shown.exceptions.is_empty() and shown.exception_to.is_empty()
  }
}

// The pages are small, so that most histories have several.
fn whole_history(
  state: State,
  team: Members,
  name: Str,
  place: Str,
  now: Moment,
) -> List<RulingView> {
  var items = List<RulingView>(), cursor = ""
  loop {
    page = governing_routes.history(state, team, name, place, cursor, 3, now)
    items += page.items
    cursor = page.next else return items
  }
}

fn expect_the_same(state: State, team: Members, model: Model) {
  in_force = model.log.filter(entry => is_in_force(model.log, entry, model.hour))
  for at, plan in model.plans {
    stored = state.proposals.get(plan.id) else panic("a proposal is lost")
    shown = proposal_views.view_for_list(state, team, plan.id, stored, moment(model.hour))
    expect shown.status == plan.status

    // Only an outage keeps a lapse from being saved.
    expect stored.status() == plan.status
      or (plan.status is :lapsed and state.heartbeat != some(moment(model.hour)))
    match plan.status {
      :open => expect_the_same_review(state, team, model, at)
      :approved => expect_the_same_decision(state, team, model, at, in_force)
      :withdrawn | :lapsed => expect_the_same_reviewers(shown, model, plan, plan.last_called_in)
    }
  }

  temporary = in_force.filter(it => it.choice.until is not none)
  expected = temporary.map(it => (Text(it.choice.topic), model.ruling_view(it)))
  listed = governing_routes.expiring(state, team, "", 50, moment(model.hour)).items
  expect listed.map(it => (it.topic, it.ruling.value))
    == expected.sorted_by(((topic, it)) => "{it.until else ""} {topic} {it.component}")

  for name in topic_names {
    for place in places {
      expect_the_same_answer(state, team, model, name, place, in_force)
      expect_the_same_pending(state, team, model, name, place)
    }
  }
}

fn Model.open_plans(self) -> List<Int> {
  List.filled_by(@plans.size, i => i).filter(at => @plans[at].status is :open)
}

test "any history gives the same approvals and answers as the plain model" (seed: u32) {
  set_time_limit(120s)
  var state = State {}, model = Model {}, rng = random.new(seed)
  var accounts = saved_state.fake_tx("", moment(0))
  for _ in 0..5 { hire(edit accounts, edit model) }
  for _ in 0..78 {
    engineer = model.team[rng.below(model.team.size)]
    open = model.open_plans()
    match rng.below(13) {
      0..=1 => if open.size < 6 { propose(edit state, edit model, edit rng, engineer) }
      2..=4 => if rng.choice(open) is some(at) {
        answer(edit state, edit model, at, engineer, rng.below(5) > 0)
      }
      5..=6 => go_away(edit state, edit model, edit rng, engineer)
      7 => come_back(edit state, edit model, edit rng)
      8 => if engineer != model.team[0] {
        hire(edit accounts, edit model)
        retire(edit state, edit model, edit rng, engineer)
      }
      9 => break_down(edit state, edit model, 24 * (1 + rng.below(4)))
      else => pass_a_day(edit state, edit model)
    }

    expect_the_same(state, accounts.members, model)
  }
}

// In the test above, a hard choice seldom ends while a rival to it is open.
test "a busy history of a few components matches the plain model too" (seed: u32) {
  set_time_limit(120s)
  var state = State {}, model = Model { place_count: 2, hard_odds: 3 }, rng = random.new(seed)
  var accounts = saved_state.fake_tx("", moment(0))
  for _ in 0..5 { hire(edit accounts, edit model) }
  for _ in 0..50 {
    engineer = model.team[rng.below(model.team.size)]
    match rng.below(12) {
      0..=3 => propose(edit state, edit model, edit rng, engineer)
      4..=6 => if rng.choice(model.open_plans()) is some(at) {
        for other in model.team.filter(it => it != model.plans[at].author) {
          if model.plans[at].status is :open and rng.below(4) > 0 {
            answer(edit state, edit model, at, other, true)
          }
        }
      }
      7 => if engineer != model.team[0] {
        hire(edit accounts, edit model)
        retire(edit state, edit model, edit rng, engineer)
      }
      8..=9 => break_down(edit state, edit model, 24 * (1 + rng.below(8)))
      else => pass_a_day(edit state, edit model)
    }

    expect_the_same(state, accounts.members, model)
  }
}
