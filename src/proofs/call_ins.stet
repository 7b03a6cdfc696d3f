// A proposal's reviewers are worked out when its round begins, and it's approved some time later.
// These proofs show that its reviewers and its cost are still right by then. None of this runs.
import ../adoption { is_adoption, overlaps_stay }
import ../approval { Cost }
import ../hard_repeals { has_same_repeals }
import ../overlaps { Overlap, are_all_spared, are_the_overlaps, has_clash }
import ../proposals { Proposal, Terms }
import ../spans { Span, is_before }
import ../state { State }
import ../steady_spans { is_steady, is_steady_on }
import ../succession { hands_over, has_one_owner, is_owner, only_the_leavers_move }
import ../topics { Clash }

// Every open proposal has called in the present owner of each decision that it overlaps now.
// `State.rules` proves that each change keeps this true.
pub spec fn all_are_current(state: State) -> Bool {
  every id: Text {
    if state.proposals.row(id) is some(proposal) and proposal.is_open() {
      is_current(state, proposal)
    }
  }
}

pub proof fn a_new_server_is_current() { claim all_are_current(State {}) }

// A round only has to be right within its span, since it's restarted at any other time.
pub spec fn is_current(state: State, proposal: Proposal) -> Bool {
  is_right_during(
    state, proposal.terms, proposal.author, proposal.round.reviewers, proposal.round.cost,
    proposal.round.span,
  )
}

spec fn is_right_during(
  state: State,
  terms: Terms,
  author: Str,
  reviewers: [Text],
  cost: Cost,
  span: Span,
) -> Bool {
  opaque
  is_steady(state, terms, span) and every at: Moment {
    if span.has(at) {
      has_reviewers(state, terms, author, reviewers, at) and has_cost(state, terms, cost, at)
    }
  }
}

pub spec fn is_right_at(state: State, proposal: Proposal, now: Moment) -> Bool {
  has_reviewers(state, proposal.terms, proposal.author, proposal.round.reviewers, now)
    and has_cost(state, proposal.terms, proposal.round.cost, now)
}

// A round that's right at one moment of a steady span is right throughout.
pub proof fn holds_throughout(state: State, proposal: Proposal, now: Moment) {
  require is_steady(state, proposal.terms, proposal.round.span), proposal.round.span.has(now)
  require is_right_at(state, proposal, now)
  claim is_current(state, proposal)

  prove every at: Moment {
    if proposal.round.span.has(at) { is_right_at(state, proposal, at) }
  } by {
    same_clashes_need_the_same(state, now, state, at, proposal)
  }
}

proof fn same_clashes_need_the_same(
  before: State,
  now: Moment,
  after: State,
  then: Moment,
  proposal: Proposal,
) {
  require identical(after.successors, before.successors), keeps_proposals(before, after)
  require every name: Text {
    every component: Text {
      before.clash(proposal.terms, name, component, now)
        == after.clash(proposal.terms, name, component, then)
    }
  }

  require has_same_repeals(before, after, proposal.terms), is_right_at(before, proposal, now)
  claim is_right_at(after, proposal, then)

  prove every clash: Clash {
    has_clash(before, proposal.terms, clash, now) == has_clash(after, proposal.terms, clash, then)
  }
}

spec fn has_reviewers(
  state: State,
  terms: Terms,
  author: Str,
  reviewers: [Text],
  now: Moment,
) -> Bool {
  opaque
  every clash: Clash {
    if has_clash(state, terms, clash, now) {
      state.proposals.row(clash.decision) is some(decision) and every owner: Text {
        if is_owner(state.successors, decision.author, owner) {
          owner == author or reviewers.has(owner)
        }
      }
    }
  }
}

spec fn has_cost(state: State, terms: Terms, cost: Cost, now: Moment) -> Bool {
  opaque

  // A closed proposal's cost never changes.
  are_closed = every clash: Clash {
    if has_clash(state, terms, clash, now) {
      state.proposals.row(clash.decision) is some(decision) and not decision.is_open()
    }
  }

  are_closed
    and hard_repeals.are_repeals_closed(state, terms.choices)
    and (cost is :hard
      or not (terms.reversal is :hard or any clash: Clash {
        has_clash(state, terms, clash, now) and overrides_a_hard_one(state, clash)
      }))
}

spec fn overrides_a_hard_one(state: State, clash: Clash) -> Bool {
  clash.loses_ground
    and state.proposals.row(clash.decision) is some(decision)
    and decision.round.cost is :hard
}

// A round is right just if it has at least the reviewers and the cost that `find` calls for.
pub proof fn current_means_as_found(
  state: State,
  proposal: Proposal,
  found: [Overlap],
  now: Moment,
) {
  require are_the_overlaps(state, proposal.terms, found, now)
  claim is_right_at(state, proposal, now)
    == ((every overlap in found {
      overlap.owner == proposal.author or proposal.round.reviewers.has(overlap.owner)
    })
      and (proposal.round.cost is :hard
        or not (proposal.terms.reversal is :hard
          or any overlap in found { overlap.reviewed_as is :hard and overlap.loses_ground })))

  reviewers_are_as_found(
    state, proposal.terms, proposal.author, proposal.round.reviewers, found, now,
  )
}

proof fn reviewers_are_as_found(
  state: State,
  terms: Terms,
  author: Str,
  reviewers: [Text],
  found: [Overlap],
  now: Moment,
) {
  require are_the_overlaps(state, terms, found, now)
  claim has_reviewers(state, terms, author, reviewers, now)
    == every overlap in found { overlap.owner == author or reviewers.has(overlap.owner) }

  prove every overlap in found {
    every owner: Text {
      if state.proposals.row(overlap.decision) is some(decision)
          and is_owner(state.successors, decision.author, owner) {
        owner == overlap.owner
      }
    }
  } by {
    if state.proposals.row(overlap.decision) is some(decision) {
      has_one_owner(state.successors, decision.author, owner, overlap.owner)
    }
  }
}

// Whether each proposal is still stored, with the same author and terms, and hasn't changed if it
// was closed.
pub spec fn keeps_proposals(before: State, after: State) -> Bool {
  every id: Text {
    if before.proposals.row(id) is some(was) {
      after.proposals.row(id) is some(new)
        and new.author == was.author
        and new.terms == was.terms
        and (was.is_open() or new == was)
    }
  }
}

// A change that approves nothing and retires nobody leaves every round current.
pub proof fn survives_an_edit(before: State, after: State) {
  claim if identical(after.topics, before.topics)
      and identical(after.history, before.history)
      and identical(after.successors, before.successors)
      and keeps_proposals(before, after) {
    every proposal: Proposal {
      if is_current(before, proposal) { is_current(after, proposal) }
    }
  }
}

// So does an approval, for a proposal that overlaps neither it nor what it ends.
pub proof fn survives_a_decision(
  before: State,
  after: State,
  id: Str,
  terms: Terms,
  now: Moment,
  proposal: Proposal,
) {
  require is_adoption(before, after, id, terms, now), identical(after.successors, before.successors)
  require keeps_proposals(before, after),
    is_current(before, proposal),
    after.is_clear_of(proposal.terms, id, now)
  require is_before(now, terms.earliest_until()), has_same_repeals(before, after, proposal.terms)
  require proposal.round.span.has(now), are_all_spared(before, proposal.terms, terms, now)
  claim is_current(after, proposal)

  overlaps_stay(before, after, id, terms, now, proposal.terms)
  prove every name: Text {
    is_steady_on(after, proposal.terms, proposal.round.span, name)
  } by {
    adoption.span_stays_steady(
      before, after, id, terms, now, proposal.terms, proposal.round.span, name,
    )
  }

  same_clashes_need_the_same(before, now, after, now, proposal)
  holds_throughout(after, proposal, now)
}

// And so does retiring someone who is neither its author nor a required reviewer.
pub proof fn survives_a_retirement(before: State, after: State, leaver: Str, proposal: Proposal) {
  require hands_over(before.successors, after.successors, leaver),
    identical(after.topics, before.topics),
    identical(after.history, before.history)
  require keeps_proposals(before, after), is_current(before, proposal)
  require proposal.author != leaver, not proposal.round.reviewers.has(leaver)
  claim is_current(after, proposal)

  prove every author: Text {
    every heir: Text {
      if is_owner(after.successors, author, heir) {
        is_owner(before.successors, author, heir) or is_owner(before.successors, author, leaver)
      }
    }
  } by {
    only_the_leavers_move(before.successors, after.successors, leaver, author, heir)
  }
}
