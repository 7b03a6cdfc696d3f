// How proposals are shown to the team.
import error
import json { Json }
import server/members { Members }
import ./accounts { name_of }
import ./approval { Basis, Cost, Stance }
import ./hard_repeals { hard_repeal_undone_by }
import ./overlaps { Overlap }
import ./proposals { Proposal, Status, Terms }
import ./restarts { caught_up }
import ./spans { until_text }
import ./state { State }
import ./topics { Choice, Effect, Ruling }

pub data ReviewView is Json { engineer: Text, stance: Stance, comment: Text, at: Moment }

pub data ProposedChoice is Json {
  topic: Text,
  component: Text,
  value: Text?,
  until: Text?,
  repeal: Bool?,  // Only a repeal shows this.
  replaces_exceptions: Bool,
}

pub fn proposed_choice(choice: Choice) -> ProposedChoice {
  ProposedChoice {
    topic: choice.topic,
    component: choice.component,
    value: choice.value,
    until: until_text(choice.until),
    repeal: if choice.repeal { true } else { none },
    replaces_exceptions: choice.replaces_exceptions,
  }
}

pub data OverlapView is Json {
  topic: Text,
  component: Text,
  value: Text?,  // A repeal has none.
  until: Text?,
  decision: Text,
  owner: Text,
  reversal: Cost,
  reviewed_as: Cost,
  effect: Effect,
}

pub data ProposalView is Json {
  id: Text,
  title: Text,
  rationale: Text,
  reversal: Cost,
  choices: List<ProposedChoice>,
  author: Text,
  proposed_at: Moment,
  status: Status,
  closed_at: Moment?,
  approved_by: Basis?,
  reviewed_as: Cost,
  approvals_needed: Int,
  required_reviewers: List<Text>,
  waiting_for: List<Text>,
  quiet_until: Moment?,
  reviews: List<ReviewView>,
  away_throughout: List<Text>? = none,  // Silence won't do for these, who have to answer.
  overlaps: List<OverlapView>? = none,
}

// Catches a stored proposal up. It leaves out the overlaps and absences, which can be many.
pub fn view_for_list(
  state: State,
  team: Members,
  id: Str,
  stored: Proposal,
  now: Moment,
) -> ProposalView {
  view_as_given(team, id, caught_up(state, stored, now))
}

// Shows just the proposal that it's given, without catching it up or reading any table.
pub fn view_as_given(team: Members, id: Str, proposal: Proposal) -> ProposalView {
  round = proposal.round
  ProposalView {
    id,
    title: proposal.terms.title,
    rationale: proposal.terms.rationale,
    reversal: proposal.terms.reversal,
    choices: proposal.terms.choices.map(proposed_choice),
    author: name_of(team, proposal.author),
    proposed_at: proposal.proposed_at,
    status: proposal.status(),
    closed_at: proposal.closing?.at,
    approved_by: proposal.closing?.basis,
    reviewed_as: round.cost,
    approvals_needed: round.cost.approvals_needed,
    required_reviewers: round.reviewers.map(engineer => name_of(team, engineer)),
    waiting_for: if proposal.is_open() {
      round.awaited().map(engineer => name_of(team, engineer))
    } else {
      []
    },
    quiet_until: if proposal.is_open() { round.quiet_until() } else { none },
    reviews: round.reviews.map((engineer, review) => ReviewView {
      engineer: name_of(team, engineer),
      stance: review.stance,
      comment: review.comment,
      at: review.at,
    }),
  }
}

// Adds an open proposal's absent reviewers and overlaps to what a list shows.
pub fn view_in_detail(
  state: State,
  team: Members,
  id: Str,
  now: Moment,
  lists_overlaps: Bool = true,
) -> ProposalView {
  proposal = caught_up(state, error.found(state.proposals.get(id)), now)
  var shown = view_as_given(team, id, proposal)
  if proposal.is_open() {
    round = proposal.round
    away = state.reviewer_absences(round)
    missing = round.awaited().filter(engineer => round.is_missed_by(engineer, away))
    shown.away_throughout = missing.map(engineer => name_of(team, engineer))
    if lists_overlaps {
      shown.overlaps = overlap_views(state, team, proposal.terms, now)
    }
  }

  shown
}

fn overlap_views(state: State, team: Members, terms: Terms, now: Moment) -> List<OverlapView> {
  decisions = Map.of(overlaps.find(state, terms, now), overlap => (overlap.decision, overlap))
  var views = List<OverlapView>()
  for name, choices in terms.choices_by_topic() {
    topic = state.topics.get(name) else continue
    for component, ruling in topic.rulings {
      effect = topic.effect(choices, component, now) else continue
      views.push(overlap_view(team, name, component, ruling, decisions[ruling.decision], effect))
    }
  }

  for choice in terms.choices {
    repeal = hard_repeal_undone_by(state, choice) else continue
    views.push(overlap_view(team, choice.topic, choice.component, none, decisions[repeal], :undone))
  }

  views
}

// A repeal that would be undone has no `ruling`.
fn overlap_view(
  team: Members,
  topic: Str,
  component: Str,
  ruling: read Ruling?,
  overlap: Overlap,
  effect: Effect,
) -> OverlapView {
  OverlapView {
    topic,
    component,
    value: ruling?.value,
    until: until_text(ruling?.until),
    decision: overlap.decision,
    owner: name_of(team, overlap.owner),
    reversal: overlap.reversal,
    reviewed_as: overlap.reviewed_as,
    effect,
  }
}
