// Finds the rounds that an earlier version worked out by a rule that has since changed. Their
// reviews have to start again, which `restarts.caught_up` sees to.
import ./hard_repeals { hard_repeal_undone_by }
import ./overlaps
import ./proposals { Proposal }
import ./rounds { new_round }
import ./state { State }

pub fn was_misjudged(state: State, proposal: Proposal, now: Moment) -> Bool {
  missed_a_hard_repeal(state, proposal) or missed_a_hard_decision(state, proposal, now)
}

// In the versions before `heeds_repeals`, nothing overlapped a repeal.
pub fn missed_a_hard_repeal(state: State, proposal: Proposal) -> Bool {
  not proposal.round.heeds_repeals
    and proposal.terms.choices.any(it => hard_repeal_undone_by(state, it) is not none)
}

// The versions that saved no heartbeat took a decision to be as easy as its author had stated.
// They had no temporary choices, so their proposals never lapse.
fn missed_a_hard_decision(state: State, proposal: Proposal, now: Moment) -> Bool {
  may_be_that_old = state.heartbeat is none and proposal.terms.earliest_until() is none
  if not may_be_that_old or proposal.round.cost is :hard { return false }

  found = overlaps.find(state, proposal.terms, now)
  new_round(proposal.author, proposal.terms.reversal, found, now).cost is :hard
}
