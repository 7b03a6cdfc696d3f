// Begins a proposal's round of review, by working out who is called in and how hard it is.
part proofs/rounds

import ./approval { Cost, Round }
import ./components { Component }
import ./hard_repeals { is_undone_by }
import ./overlaps { Overlap, are_the_overlaps, find, has_clash }
import ./proofs/call_ins { is_current }
import ./proposals { Proposal, Terms }
import ./state { State }
import ./steady_spans { steady_span }
import ./succession { Successors, is_owner }
import ./topics { Choice, Clash }

// Returns the proposal with a round that begins now, for the overlaps that were `found`. Any
// objections stand, and approvals have to be given again. It stays hard if it was, since the team
// may have kept quiet only for that reason.
pub fn with_new_round(state: State, proposal: Proposal, found: [Overlap], now: Moment) -> Proposal {
  proved require are_the_overlaps(state, proposal.terms, found, now)
  claim is_restart(proposal, result, state.successors, now) and is_current(state, result)
  claim (result.round.cost is :hard)
    == (proposal.round.cost is :hard
      or proposal.terms.reversal is :hard
      or any overlap in found { overlap.reviewed_as is :hard and overlap.loses_ground })

  var round = new_round(proposal.author, proposal.terms.reversal, found, now)
  if proposal.round.cost is :hard { round.cost = :hard }
  round.span = steady_span(state, proposal.terms, now)
  round.reviews = proposal.round.reviews
  round.reviews.retain(
    (engineer, earlier) => earlier.stance is :object and not state.successors.has(engineer)
  )
  renewed = Proposal { ..proposal, wake_at: round.quiet_until(), round }
  proof call_ins.current_means_as_found(state, renewed, found, now)
  proof call_ins.holds_throughout(state, renewed, now)
  renewed
}

// Returns a round that nobody has answered yet. Overriding part of a decision that was reviewed as
// hard is itself hard, whatever cost either author has stated.
pub fn new_round(author: Str, stated: Cost, overlaps: [Overlap], now: Moment) -> Round {
  claim every overlap in overlaps {
    overlap.owner == author or result.reviewers.has(overlap.owner)
  }

  claim every reviewer in result.reviewers {
    reviewer != author and any overlap in overlaps { overlap.owner == reviewer }
  }

  claim (result.cost is :hard)
    == (stated is :hard
      or any overlap in overlaps { overlap.reviewed_as is :hard and overlap.loses_ground })

  var reviewers = List<Text>()
  for overlap in overlaps {
    if overlap.owner != author { reviewers.push_unique(overlap.owner) }
  }

  overrides_a_hard_one =
    overlaps.any(overlap => overlap.reviewed_as is :hard and overlap.loses_ground)
  cost: Cost = if overrides_a_hard_one { :hard } else { stated }
  Round { cost, quiet_from: now, reviewers, heeds_repeals: true }
}
