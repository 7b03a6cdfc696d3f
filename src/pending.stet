// The choices in open proposals that bear on a component. They're for the team alone.
import json { Json }
import server/members { Members }
import ./accounts { name_of }
import ./approval { Cost }
import ./components { TopicName, covers }
import ./proposal_views { ProposedChoice, proposed_choice }
import ./proposals { Proposal }
import ./restarts { caught_up, open_proposals }
import ./state { State }
import ./topics { Choice }

pub data PendingView is Json {
  component: Text,
  value: Text?,
  repeal: Bool?,  // Only a repeal shows this.
  until: Text?,
  replaces_exceptions: Bool,
  proposal: Text,
  title: Text,
  author: Text,
  reviewed_as: Cost,
  quiet_until: Moment?,
}

pub type PendingByTopic = Map<Text, List<PendingView>>

// Returns the choices that are pending for the component, around it or inside it, on one topic or
// on all. Each topic's go by their proposals' ids, so the oldest is first, and then by component.
pub fn find(
  state: State,
  team: Members,
  topic: TopicName?,
  component: Str,
  now: Moment,
) -> PendingByTopic {
  var found: PendingByTopic = Map()
  for id, stored in open_proposals(state) {
    choices = stored.terms.choices.filter(choice => {
      (topic is none or topic == some(choice.topic))
        and (covers(choice.component, component) or covers(component, choice.component))
    })

    // Catching up may search for all of its overlaps, so it's done once, and only if it's needed.
    if choices.is_empty() { continue }
    proposal = caught_up(state, stored, now)
    if not proposal.is_open() { continue }
    for choice in choices.sorted_by(it => it.component) {
      found.get_or_insert(choice.topic, []).push(view(team, id, proposal, choice))
    }
  }

  found
}

fn view(team: Members, id: Str, proposal: Proposal, choice: Choice) -> PendingView {
  ProposedChoice { component, value, repeal, until, replaces_exceptions, .. } =
    proposed_choice(choice)
  PendingView {
    component,
    value,
    repeal,
    until,
    replaces_exceptions,
    proposal: id,
    title: proposal.terms.title,
    author: name_of(team, proposal.author),
    reviewed_as: proposal.round.cost,
    quiet_until: proposal.round.quiet_until(),
  }
}
