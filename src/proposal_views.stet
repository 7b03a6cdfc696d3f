// How proposals are shown to the team.
import error
import json { Json }
import server/members { Members }
import ./accounts { name_of }
import ./approval { Basis, Cost, Stance }
import ./hard_repeals { hard_repeal_undone_by }
import ./overlaps
import ./proposals { Proposal, Status, Terms }
import ./restarts { caught_up }
import ./spans { until_text }
import ./state { State }
import ./topics { Choice, Effect }

pub data ReviewView is Json { engineer: Text, stance: Stance, comment: Text, at: Moment }

pub data ProposedChoice is Json {
  topic: Text,
  component: Text,
  value: Text?,
  until: Text?,
  repeal: Bool?,  // Only a repeal shows this.
  replaces_exceptions: Bool,
}

pub fn proposed_choice(choice: Choice) -> ProposedChoice {
  ProposedChoice {
    topic: choice.topic,
    component: choice.component,
    value: choice.value,
    until: until_text(choice.until),
    repeal: if choice.repeal { true } else { none },
    replaces_exceptions: choice.replaces_exceptions,
  }
}

pub data OverlapView is Json {
  topic: Text,
  component: Text,
  value: Text?,  // A repeal has none.
  until: Text?,
  decision: Text,
  owner: Text,
  reversal: Cost,
  reviewed_as: Cost,
  effect: Effect,
}

pub data ProposalView is Json {
  id: Text,
  title: Text,
  rationale: Text,
  reversal: Cost,
  choices: List<ProposedChoice>,
  author: Text,
  proposed_at: Moment,
  status: Status,
  closed_at: Moment?,
  approved_by: Basis?,
  reviewed_as: Cost,
  approvals_needed: Int,
  required_reviewers: List<Text>,
  waiting_for: List<Text>,
  quiet_until: Moment?,
  reviews: List<ReviewView>,
  away_throughout: List<Text>? = none,  // Silence won't do for these, who have to answer.
  overlaps: List<OverlapView>? = none,
}

// This is what a list shows. It leaves out the overlaps and absences, which can be many.
pub fn summary(
  state: State,
  team: Members,
  id: Str,
  stored: Proposal,
  now: Moment,
) -> ProposalView {
  outline(team, id, caught_up(state, stored, now))
}

pub fn outline(team: Members, id: Str, proposal: Proposal) -> ProposalView {
  round = proposal.round
  ProposalView {
    id,
    title: proposal.terms.title,
    rationale: proposal.terms.rationale,
    reversal: proposal.terms.reversal,
    choices: proposal.terms.choices.map(proposed_choice),
    author: name_of(team, proposal.author),
    proposed_at: proposal.proposed_at,
    status: proposal.status(),
    closed_at: proposal.closing?.at,
    approved_by: proposal.closing?.basis,
    reviewed_as: round.cost,
    approvals_needed: round.cost.approvals_needed,
    required_reviewers: round.reviewers.map(engineer => name_of(team, engineer)),
    waiting_for: if proposal.is_open() {
      round.awaited().map(engineer => name_of(team, engineer))
    } else {
      []
    },
    quiet_until: if proposal.is_open() { round.quiet_until() } else { none },
    reviews: round.reviews.map((engineer, review) => ReviewView {
      engineer: name_of(team, engineer),
      stance: review.stance,
      comment: review.comment,
      at: review.at,
    }),
  }
}

pub fn view(
  state: State,
  team: Members,
  id: Str,
  now: Moment,
  lists_overlaps: Bool = true,
) -> ProposalView {
  proposal = caught_up(state, error.found(state.proposals.get(id)), now)
  var shown = outline(team, id, proposal)
  if proposal.is_open() {
    round = proposal.round
    away = state.reviewer_absences(round)
    missing = round.awaited().filter(engineer => round.is_missed_by(engineer, away))
    shown.away_throughout = missing.map(engineer => name_of(team, engineer))
    if lists_overlaps {
      shown.overlaps = overlap_views(state, team, proposal.terms, now)
    }
  }

  shown
}

fn overlap_views(state: State, team: Members, terms: Terms, now: Moment) -> List<OverlapView> {
  decisions = Map.of(overlaps.find(state, terms, now), overlap => (overlap.decision, overlap))
  var views = List<OverlapView>()
  for name, choices in terms.choices_by_topic() {
    topic = state.topics.get(name) else continue
    for component, ruling in topic.rulings {
      effect = topic.effect(choices, component, now) else continue
      views.push(OverlapView {
        topic: name,
        component,
        value: ruling.value,
        until: until_text(ruling.until),
        decision: ruling.decision,
        owner: name_of(team, decisions[ruling.decision].owner),
        reversal: decisions[ruling.decision].reversal,
        reviewed_as: decisions[ruling.decision].reviewed_as,
        effect,
      })
    }
  }

  for choice in terms.choices {
    repeal = decisions[hard_repeal_undone_by(state, choice) else continue]
    views.push(OverlapView {
      topic: choice.topic,
      component: choice.component,
      value: none,
      until: none,
      decision: repeal.decision,
      owner: name_of(team, repeal.owner),
      reversal: repeal.reversal,
      reviewed_as: repeal.reviewed_as,
      effect: :undone,
    })
  }

  views
}
