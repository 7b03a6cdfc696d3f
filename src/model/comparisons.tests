// Compares what the routes would show of the real state with what the plain model expects.
import server/members { Members }
import ../decision_routes { ChoiceView }
import ../governing_routes { Answer, RulingView }
import ../pending
import ../proposal_views { ProposalView }
import ../state { State }
import ../topics { Topic }
import ./plain {
  Entry, Model, Plan, exceptions, governor, is_in_force, is_within, moment, places, topic_names,
}
import ./steps { awaits_a_restart, is_due }

pub fn expect_the_same(state: State, team: Members, model: Model) {
  in_force = model.log.filter(entry => is_in_force(model.log, entry, model.hour))
  for at, plan in model.plans {
    stored = state.proposals.get(plan.id) else panic("a proposal is lost")
    shown = proposal_views.view_for_list(state, team, plan.id, stored, moment(model.hour))
    expect shown.status == plan.status

    // Only an outage keeps a lapse from being saved.
    expect stored.status() == plan.status
      or (plan.status is :lapsed and state.heartbeat != some(moment(model.hour)))
    match plan.status {
      :open => expect_the_same_review(state, team, model, at)
      :approved => expect_the_same_decision(state, team, model, at, in_force)
      :withdrawn | :lapsed => expect_the_same_reviewers(shown, model, plan, plan.last_called_in)
    }
  }

  temporary = in_force.filter(it => it.choice.until is not none)
  expected = temporary.map(it => (Text(it.choice.topic), model.ruling_view(it)))
  listed = governing_routes.expiring(state, team, "", 50, moment(model.hour)).items
  expect listed.map(it => (it.topic, it.ruling.value))
    == expected.sorted_by(((topic, it)) => "{it.until else ""} {topic} {it.component}")

  for name in topic_names {
    for place in places {
      expect_the_same_answer(state, team, model, name, place, in_force)
      expect_the_same_pending(state, team, model, name, place)
    }
  }
}

fn expect_the_same_reviewers(shown: ProposalView, model: Model, plan: Plan, called_in: Set<Text>) {
  expect shown.required_reviewers.sorted() == model.names_of(called_in)
  expect shown.reviews.map(it => "{it.stance} {it.engineer}").sorted()
    == model.names_of(plan.approvers).map(name => "approve {name}")
      + model.names_of(plan.objectors).map(name => "object {name}")
}

// What the team is shown of an open proposal.
fn expect_the_same_review(state: State, team: Members, model: Model, at: Int) {
  plan = model.plans[at]
  shown = proposal_views.view_in_detail(state, team, plan.id, moment(model.hour))
  called_in = model.called_in(at)
  silent = called_in.difference(plan.approvers).difference(plan.objectors)
  expect_the_same_reviewers(shown, model, plan, called_in)
  expect shown.waiting_for.sorted() == model.names_of(silent)
  expect shown.away_throughout?.sorted()
    == some(model.names_of(Set.of(silent.keys().filter(it => model.misses(it, plan)))))

  is_hard = model.is_hard(at)
  expect (shown.reviewed_as is :hard) == is_hard
  expect shown.quiet_until
    == if is_hard or not plan.objectors.is_empty() {
      none
    } else {
      some(moment(plan.quiet_from + 72))
    }

  // A quiet period that's under way always ends with a look at the proposal. After an outage,
  // that's only put off to its new end by the next heartbeat. A restart that isn't saved yet is due
  // for a look at once.
  if awaits_a_restart(state, plan.id, moment(model.hour)) {
    expect is_due(state, plan.id, moment(model.hour))
      and state.heartbeat != some(moment(model.hour))
  } else if shown.quiet_until is some(end) and end > moment(model.hour) {
    due = state.proposals.get(plan.id)?.wake_at else panic("it would never be woken")
    expect due == end or (due < end and state.heartbeat != some(moment(model.hour)))
  }

  listed = (shown.overlaps else []).map(
    it => "{it.topic} {it.component} {it.decision} {it.owner} {it.effect} "
      + "{it.reversal is :hard} {it.reviewed_as is :hard}"
  )
  expect listed.sorted() == model.overlap_lines(at)
}

// What anyone is shown of a decision.
fn expect_the_same_decision(state: State, team: Members, model: Model, at: Int, in_force: [Entry]) {
  plan = model.plans[at]
  shown = decision_routes.view(state, team, plan.id, moment(model.hour))
  expect shown.author == model.names[plan.author] and shown.owner == model.names[plan.owner]
  expect (shown.reversal is :hard) == plan.is_hard
  expect (shown.reviewed_as is :hard) == plan.was_reviewed_as_hard
  expect shown.choices.size == plan.choices.size
  for i, choice in plan.choices {
    if choice.repeal {
      expect shown.choices[i] == ChoiceView {
        topic: choice.topic,
        component: choice.component,
        value: none,
        repeal: true,
      }

      continue
    }

    ruling = model.ruling_view(Entry { choice, plan: at })
    inside =
      exceptions(in_force, choice.topic, choice.component).map(it => Text(it.choice.component))
    expect shown.choices[i].replaced_by == ruling.replaced_by
    expect shown.choices[i].ended == ruling.ended
    expect shown.choices[i].replaced_at == ruling.replaced_at
    expect shown.choices[i].except_in == if ruling.ended is none { inside } else { [] }
  }

  left = in_force.count(entry => entry.plan == at)
  made = plan.choices.count(choice => not choice.repeal)
  expect (shown.status is :in_force) == (left == made)
  expect (shown.status is :replaced) == (left == 0 and made > 0)
}

// What anyone is told about one topic in one component.
fn expect_the_same_answer(
  state: State,
  team: Members,
  model: Model,
  name: Str,
  place: Str,
  in_force: [Entry],
) {
  governing = governor(model.log, name, place, model.hour)
  inside = exceptions(in_force, name, place)
  reply = governing_routes.answer(
    state,
    team,
    name,
    state.topics.get(name) else Topic {},
    none,
    place,
    moment(model.hour),
  )
  expect (reply is none) == (governing is none and inside.is_empty())

  shown = reply else return
  around = in_force.filter(
    it => it.choice.topic == name
      and is_within(place, it.choice.component)
      and some(it) != governing
  )
  expect shown.governing == governing.map(it => model.ruling_view(it))
  expect shown.exceptions == inside.map(it => model.ruling_view(it))
  expect shown.exception_to
    == around.sorted_by(it => -it.choice.component.size).map(it => model.ruling_view(it))

  replaced = model.log.filter(it => {
    at = it.choice.component
    it.choice.topic == name
      and not it.choice.repeal
      and not in_force.has(it)
      and (is_within(at, place) or is_within(place, at))
  })

  history = whole_history(state, team, name, place, moment(model.hour))
  expect history.size == replaced.size and replaced.all(it => history.has(model.ruling_view(it)))
  expect history.map(it => model.when_ended(it)).reversed().is_sorted()
  expect shown.replaced.items == history.first_items(20)
}

// The team is told what anyone is, and what's pending as well.
fn expect_the_same_pending(state: State, team: Members, model: Model, name: Str, place: Str) {
  now = moment(model.hour)
  topic = state.topics.get(name) else Topic {}
  found = pending.find(state, team, none, place, now)
  proposed = found.get(name) else []
  expect proposed == model.pending_views(name, place)

  // Whatever would change what governs here is counted.
  for at, plan in model.plans {
    if plan.status is :open and not proposed.any(it => it.proposal == plan.id) {
      expect governor(model.log_after(at), name, place, model.hour)
        == governor(model.log, name, place, model.hour)
    }
  }

  public = governing_routes.answer(state, team, name, topic, none, place, now)
  reply = governing_routes.answer(state, team, name, topic, proposed, place, now)
  expect (reply is none) == (public is none and proposed.is_empty())

  shown = reply else return
  expect shown.pending_count == some(some(proposed.size))
  if public is some(decided) {
    expect Answer { ..shown, pending: none, pending_count: none } == decided
  } else {
    expect shown.governing is none and shown.exceptions.is_empty() and shown.exception_to.is_empty()
  }
}

// The pages are small, so that most histories have several.
fn whole_history(
  state: State,
  team: Members,
  name: Str,
  place: Str,
  now: Moment,
) -> List<RulingView> {
  var items = List<RulingView>(), cursor = ""
  loop {
    page = governing_routes.history(state, team, name, place, cursor, 3, now)
    items += page.items
    cursor = page.next else return items
  }
}
