// A slow, plain model of the workflow. It shares the server's types, and none of its code. It keeps
// only the list of approved choices, replays that to answer each question, and counts time in whole
// hours.
import ../components { Component, TopicName }
import ../governing_routes { RulingView }
import ../pending { PendingView }
import ../proposals { Status }
import ../topics { Choice, Ending }

pub const topic_names: List<TopicName> = ["db", "lint"]
pub const places: List<Component> = ["/", "/a", "/a/b", "/a/b/c", "/a/d", "/ab"]

pub fn moment(hour: Int) -> Moment { Moment.from_seconds(1_800_000_000) + 1h * hour }

pub fn is_within(inner: Str, outer: Str) -> Bool {
  outer == "/" or "{inner}/".starts_with("{outer}/")
}

// A choice, and the position of the plan that made it.
pub data Entry { choice: Choice, plan: Int }

fn is_over(choice: Choice, hour: Int) -> Bool { choice.until is some(end) and end <= moment(hour) }

pub fn governor(log: [Entry], topic: Str, place: Str, hour: Int) -> Entry? {
  var standing = List<Entry>()
  for entry in log {
    new = entry.choice
    if new.topic != topic or not is_within(place, new.component) { continue }
    standing.retain(
      it => it.plan == entry.plan
        or not (it.choice.component == new.component
          or (new.replaces_exceptions and is_within(it.choice.component, new.component)))
    )
    if not new.repeal { standing.push(entry) }
  }

  standing.retain(it => not is_over(it.choice, hour))
  standing.max_by(it => it.choice.component.size)
}

pub data Plan {
  id: Text,
  author: Text,
  owner: Text,
  is_hard: Bool,
  choices: List<Choice>,
  quiet_from: Int,
  status: Status = :open,
  approved_at: Int = 0,
  was_reviewed_as_hard: Bool = false,
  approvers: Set<Text> = Set(),
  objectors: Set<Text> = Set(),
  last_called_in: Set<Text> = Set(),  // This is set when it's withdrawn or lapses.
}

pub data Trip { id: Text, engineer: Text, hours: Set<Int> }

pub data Model {
  hour: Int = 0,
  team: List<Text> = [],  // These are member ids, and the first is the admin's.
  names: Map<Text, Text> = Map(),
  plans: List<Plan> = [],
  log: List<Entry> = [],
  trips: List<Trip> = [],
  untils: Set<Int> = Set(),  // Nothing expires at any other hour.

  // New plans use just the first of the places, and one in `hard_odds` is stated as hard.
  place_count: Int = places.size,
  hard_odds: Int = 6,
}

pub fn is_in_force(log: [Entry], entry: Entry, hour: Int) -> Bool {
  governor(log, entry.choice.topic, entry.choice.component, hour) == some(entry)
}

// The plan whose approval ended this entry, which is in the log, before it had expired.
fn Model.replacer(self, entry: Entry) -> Plan? {
  if is_in_force(@log, entry, @hour) { return none }
  for at, later in @log {
    (so_far, hour) = (@log[..=at], @plans[later.plan].approved_at)
    if is_over(entry.choice, hour) { break }
    if so_far.has(entry) and not is_in_force(so_far, entry, hour) { return @plans[later.plan] }
  }

  if is_over(entry.choice, @hour) { none } else { panic("the entry isn't in the log") }
}

// How a plan ends an entry goes by the innermost of its choices that do so.
fn Plan.ending(self, entry: Entry) -> Ending {
  Choice { topic, component, .. } = entry.choice
  enders = @choices.filter(it => {
    it.topic == topic
      and (it.component == component
        or (it.replaces_exceptions and is_within(component, it.component)))
  })

  innermost = enders.max_by(it => it.component.size) else panic("the plan doesn't end it")
  if innermost.repeal { :repealed } else { :replaced }
}

pub fn Model.log_after(self, at: Int) -> List<Entry> {
  @log + @plans[at].choices.map(choice => Entry { choice, plan: at })
}

// The entries that govern somewhere in a plan's reach, or would take over there, each with whether
// it would lose that place.
fn Model.overlapped(self, at: Int) -> List<(Entry, Bool)> {
  choices = @plans[at].choices
  after = @log_after(at)
  var found = List<(Entry, Bool)>()
  for choice in choices {
    for place in places.filter(it => is_within(it, choice.component)) {
      entry = governor(@log, choice.topic, place, @hour) else continue
      found.push((entry, governor(after, choice.topic, place, @hour) != some(entry)))
    }

    if governor(after, choice.topic, choice.component, @hour) is some(heir) and heir.plan != at {
      found.push((heir, false))
    }

    for hour in @untils {
      if choice.repeal or hour <= @hour or is_over(choice, hour) { continue }
      due = governor(@log, choice.topic, choice.component, hour) else continue
      found.push((due, true))
    }
  }

  found
}

// Each of a plan's values whose place last had a choice that a hard repeal ended, with that repeal.
fn Model.undone(self, at: Int) -> List<(Choice, Plan)> {
  @plans[at].choices.filter(it => not it.repeal).filter_map(choice => {
    last = try @log.last_where(it => {
      it.choice.topic == choice.topic
        and it.choice.component == choice.component
        and not it.choice.repeal
    })

    ender = try @replacer(last)
    if ender.was_reviewed_as_hard and ender.ending(last) is :repealed {
      (choice, ender)
    } else {
      none
    }
  })
}

pub fn Model.called_in(self, at: Int) -> Set<Text> {
  owners = @overlapped(at).map(((entry, _)) => @plans[entry.plan].owner)
    + @undone(at).map(((_, repeal)) => repeal.owner)
  Set.of(owners.filter(owner => owner != @plans[at].author))
}

pub fn Model.is_hard(self, at: Int) -> Bool {
  @plans[at].is_hard
    or @plans[at].was_reviewed_as_hard
    or not @undone(at).is_empty()
    or @overlapped(at).any(((entry, loses)) => loses and @plans[entry.plan].was_reviewed_as_hard)
}

pub fn Model.misses(self, engineer: Str, plan: Plan) -> Bool {
  hours = List.filled_by(72, i => plan.quiet_from + i)
  hours.count(hour => not @trips.any(trip => trip.engineer == engineer and trip.hours.has(hour)))
    < 24
}

fn Model.is_approved(self, at: Int) -> Bool {
  plan = @plans[at]
  if plan.status is not :open or not plan.objectors.is_empty() { return false }

  is_hard = @is_hard(at)
  silent = @called_in(at).difference(plan.approvers)
  if silent.is_empty() and plan.approvers.size >= (if is_hard { 2 } else { 1 }) { return true }

  not is_hard and @hour >= plan.quiet_from + 72 and not silent.any(owner => @misses(owner, plan))
}

pub fn Model.settle(edit self, at: Int) {
  if not @is_approved(at) { return }

  before = copy self
  @plans[at].status = :approved
  @plans[at].was_reviewed_as_hard = before.is_hard(at)
  @plans[at].approved_at = @hour
  @log = before.log_after(at)
  for other, plan in before.plans {
    if other == at or plan.status is not :open or @overlapped(other) == before.overlapped(other) {
      continue
    }

    @plans[other].quiet_from = @hour
    @plans[other].approvers = Set()
    @plans[other].was_reviewed_as_hard = @is_hard(other)
  }
}

pub fn Model.propose(edit self, id: Str, author: Str, is_hard: Bool, choices: [Choice]) {
  @plans.push(Plan { id, author, owner: author, is_hard, choices, quiet_from: @hour })
  at = @plans.size - 1
  @plans[at].was_reviewed_as_hard = @is_hard(at)
}

pub fn Model.withdraw(edit self, at: Int) {
  @plans[at].last_called_in = @called_in(at)
  @plans[at].status = :withdrawn
}

pub fn Model.review(edit self, at: Int, engineer: Str, is_in_favor: Bool) {
  edit plan = @plans[at]
  if is_in_favor {
    if plan.objectors.swap_remove(engineer) { plan.quiet_from = @hour }
    _ = plan.approvers.add(engineer)
  } else {
    _ = plan.approvers.swap_remove(engineer)
    _ = plan.objectors.add(engineer)
  }

  @settle(at)
}

pub fn Model.go_away(edit self, id: Str, engineer: Str, from: Int, until: Int) {
  @trips.push(Trip { id, engineer, hours: Set.of(List.filled_by(until - from, i => from + i)) })
}

pub fn Model.come_back(edit self, id: Str) {
  for edit trip in @trips {
    if trip.id == id { trip.hours.retain(hour => hour < @hour) }
  }
}

pub fn Model.hand_over(edit self, leaver: Str, successor: Str) {
  before = copy self
  for at, edit plan in @plans {
    if plan.owner == leaver { plan.owner = successor }
    if plan.status is not :open { continue }
    if plan.author == leaver {
      plan.status = :withdrawn
      plan.last_called_in = before.called_in(at)
    } else if plan.objectors.swap_remove(leaver)
        or plan.approvers.has(leaver)
        or before.called_in(at).has(leaver) {
      plan.quiet_from = before.hour
      plan.approvers = Set()
    }
  }
}

pub fn Model.advance(edit self, hours: Int) {
  before = copy self
  @hour += hours
  for at, plan in before.plans {
    if plan.status is not :open { continue }
    lapse = @untils.keys()
      .filter(hour => hour <= @hour and plan.choices.any(it => is_over(it, hour)))
      .min()
    last_open = if lapse is some(hour) { hour - 1 } else { @hour }
    if before.overlapped(at).any(((entry, _)) => is_over(entry.choice, last_open)) {
      @plans[at].quiet_from = @hour
      @plans[at].approvers = Set()
    }

    if lapse is not none {
      @plans[at].status = :lapsed
      @plans[at].last_called_in = Model { ..before, hour: last_open }.called_in(at)
    }
  }
}

pub fn Model.break_down(edit self, hours: Int) {
  before = copy self
  @advance(hours)
  for at, plan in before.plans {
    is_quiet = plan.status is :open and plan.objectors.is_empty() and not before.is_hard(at)
    if is_quiet and before.hour < plan.quiet_from + 72 { @plans[at].quiet_from = @hour }
  }
}

pub fn Model.open_plans(self) -> List<Int> {
  List.filled_by(@plans.size, i => i).filter(at => @plans[at].status is :open)
}

pub fn Model.names_of(self, engineers: Set<Text>) -> List<Text> {
  engineers.map(id => @names[id]).sorted()
}

pub fn Model.overlap_lines(self, at: Int) -> List<Text> {
  overlapped = @overlapped(at)
  after = @log_after(at)
  lines = overlapped.map(((entry, _)) => {
    earlier = @plans[entry.plan]
    effect = if not is_in_force(after, entry, @hour) {
      @plans[at].ending(entry).name
    } else if overlapped.has((entry, true)) {
      "narrowed"
    } else if @plans[at].choices.any(
      it => governor(after, it.topic, it.component, @hour) == some(entry)
    ) {
      "widened"
    } else {
      "kept"
    }

    "{entry.choice.topic} {entry.choice.component} {earlier.id} {@names[earlier.owner]} {effect} "
      + "{earlier.is_hard} {earlier.was_reviewed_as_hard}"
  })

  repeals = @undone(at).map(((choice, repeal)) => {
    "{choice.topic} {choice.component} {repeal.id} {@names[repeal.owner]} undone "
      + "{repeal.is_hard} true"
  })

  Set.of(lines + repeals).keys().sorted()
}

pub fn exceptions(in_force: [Entry], topic: Str, place: Str) -> List<Entry> {
  in_force
    .filter(
      it => it.choice.topic == topic
        and it.choice.component != place
        and is_within(it.choice.component, place)
    )
    .sorted_by(it => it.choice.component)
}

pub fn Model.ruling_view(self, entry: Entry) -> RulingView {
  plan = @plans[entry.plan]
  replacer = @replacer(entry)
  has_expired = replacer is none and is_over(entry.choice, @hour)
  RulingView {
    component: entry.choice.component,
    value: entry.choice.value else panic("a repeal never governs"),
    until: entry.choice.until.map(it => "{it}"),
    ended: if has_expired { :expired } else { replacer?.ending(entry) },
    decision: plan.id,
    title: "A plan",
    owner: @names[plan.owner],
    approved_at: moment(plan.approved_at),
    replaced_by: replacer?.id,
    replaced_at: if has_expired {
      entry.choice.until
    } else {
      replacer.map(it => moment(it.approved_at))
    },
  }
}

// Within a moment, expiries come first, and then approvals in the order of the log.
pub fn Model.when_ended(self, ended: RulingView) -> (Moment, Int) {
  position = @log.find_where(it => some(@plans[it.plan].id) == ended.replaced_by) else -1
  (ended.replaced_at else panic("it hasn't ended"), position)
}

pub fn Model.pending_views(self, name: Str, place: Str) -> List<PendingView> {
  var views = List<PendingView>()
  for at, plan in @plans {
    if plan.status is not :open { continue }
    for component in places.filter(it => is_within(it, place) or is_within(place, it)) {
      choice =
        plan.choices.first_where(it => it.topic == name and it.component == component) else continue
      is_hard = @is_hard(at)
      is_quiet = not is_hard and plan.objectors.is_empty()
      views.push(PendingView {
        component,
        value: choice.value,
        repeal: if choice.repeal { true } else { none },
        until: choice.until.map(it => "{it}"),
        replaces_exceptions: choice.replaces_exceptions,
        proposal: plan.id,
        title: "A plan",
        author: @names[plan.author],
        reviewed_as: if is_hard { :hard } else { :easy },
        quiet_until: if is_quiet { moment(plan.quiet_from + 72) } else { none },
      })
    }
  }

  views
}
