// The choices in open proposals that bear on a component. They're for the team alone.
import json { Json }
import server/members { Members }
import ./accounts { name_of }
import ./approval { Cost }
import ./components { Component, TopicName, covers }
import ./proposal_views { ProposedChoice, proposed_choice }
import ./proposals { Proposal }
import ./restarts { caught_up, open_proposals }
import ./spans { is_before }
import ./state { State }
import ./topics { Choice, Topic, still_governs }

pub data PendingView is Json {
  component: Text,
  value: Text?,
  repeal: Bool?,  // Only a repeal shows this.
  until: Text?,
  replaces_exceptions: Bool,
  proposal: Text,
  title: Text,
  author: Text,
  reviewed_as: Cost,
  quiet_until: Moment?,
}

pub type PendingByTopic = Map<Text, List<PendingView>>

// Returns the choices that are pending for the component, around it or inside it, on one topic or
// on all. Each topic's go by their proposals' ids, so the oldest is first, and then by component.
pub fn find(
  state: State,
  team: Members,
  topic: TopicName?,
  component: Str,
  now: Moment,
) -> PendingByTopic {
  // None is missed, and none is made up or outlasts its proposal.
  claim every key: ChoiceKey {
    lists(result, key)
      == (is_pending(state, key, now) and is_asked_for(key.topic, key.component, topic, component))
  }

  var found: PendingByTopic = Map()
  open = open_proposals(state)
  for id, stored in open {
    invariant every key: ChoiceKey {
      lists(found, key)
        == (not _rest.has(key.proposal)
          and is_pending(state, key, now)
          and is_asked_for(key.topic, key.component, topic, component))
    }

    choices =
      stored.terms.choices.filter(it => is_asked_for(it.topic, it.component, topic, component))

    // Catching up may search for all of its overlaps, so it's done once, and only if it's needed.
    if choices.is_empty() { continue }
    proposal = caught_up(state, stored, now)
    if proposal.is_open() {
      add(edit found, team, id, proposal, choices.sorted_by(it => it.component))
    }
  }

  found
}

fn add(edit found: PendingByTopic, team: Members, id: Str, proposal: Proposal, choices: [Choice]) {
  claim every key: ChoiceKey {
    lists(found, key) == (lists(old found, key) or (key.proposal == id and chooses(choices, key)))
  }

  for done, choice in choices {
    invariant every key: ChoiceKey {
      lists(found, key)
        == (lists(old found, key) or (key.proposal == id and chooses(choices[..done], key)))
    }

    found.get_or_insert(choice.topic, []).push(view(team, id, proposal, choice))
  }
}

fn is_asked_for(name: Str, at: Str, topic: TopicName?, component: Str) -> Bool {
  (topic is not some(wanted) or wanted == name) and (covers(at, component) or covers(component, at))
}

fn view(team: Members, id: Str, proposal: Proposal, choice: Choice) -> PendingView {
  ProposedChoice { component, value, repeal, until, replaces_exceptions, .. } =
    proposed_choice(choice)
  PendingView {
    component,
    value,
    repeal,
    until,
    replaces_exceptions,
    proposal: id,
    title: proposal.terms.title,
    author: name_of(team, proposal.author),
    reviewed_as: proposal.round.cost,
    quiet_until: proposal.round.quiet_until(),
  }
}

data ChoiceKey { topic: Text, component: Text, proposal: Text }

// Whether the proposal makes that choice, and hasn't been approved or withdrawn, or lapsed.
spec fn is_pending(state: State, key: ChoiceKey, now: Moment) -> Bool {
  state.proposals.row(key.proposal) is some(proposal)
    and proposal.is_open()
    and is_before(now, proposal.terms.earliest_until())
    and chooses(proposal.terms.choices, key)
}

spec fn chooses(choices: [Choice], key: ChoiceKey) -> Bool {
  any choice in choices {
    choice.topic == key.topic and choice.component == key.component
  }
}

spec fn lists(found: PendingByTopic, key: ChoiceKey) -> Bool {
  found.get(key.topic) is some(views) and any shown in views {
    shown.component == key.component and shown.proposal == key.proposal
  }
}

// If approving an open proposal now would change what governs a component, it's pending there. This
// doesn't depend on which components count as being around another.
pub proof fn nothing_changes_unannounced(
  state: State,
  team: Members,
  id: Text,
  name: TopicName,
  wanted: TopicName?,
  component: Component,
  now: Moment,
) {
  require wanted is none or wanted == some(name)

  spec topic = state.topics.row(name) else Topic {}
  claim if state.proposals.row(id) is some(proposal)
      and proposal.is_open()
      and is_before(now, proposal.terms.earliest_until())
      and find(state, team, wanted, component, now) returns found {
    still_governs(topic, topic.adopting(proposal.terms.choices_on(name), id, now), component, now)
      or (found.get(name) is some(views) and any shown in views { shown.proposal == id })
  }

  if state.proposals.row(id) is some(proposal)
      and find(state, team, wanted, component, now) returns found {
    choices = proposal.terms.choices_on(name)
    if choices.first_where(it => covers(it.component, component)) is some(choice) {
      key = ChoiceKey { topic: name, component: choice.component, proposal: id }
      prove if is_pending(state, key, now) { lists(found, key) }
    } else {
      topics.the_rest_stays_in_force(topic, choices, id, component, now)
    }
  }
}
