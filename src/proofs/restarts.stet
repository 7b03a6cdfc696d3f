// The terms that the claims about restarts use.
part of restarts

pub spec fn is_stored_open(state: State, id: Str, proposal: Proposal) -> Bool {
  state.proposals.row(id) is some(stored)
    and stored.is_open()
    and stored.author == proposal.author
    and stored.terms == proposal.terms
}

// An open proposal has a new and current round, or else was left alone because it doesn't overlap
// `decision`, or anything that it ended.
spec fn is_dealt_with(
  earlier: State,
  before: State,
  after: State,
  id: Str,
  decision: Str,
  terms: Terms,
  now: Moment,
) -> Bool {
  if after.proposals.row(id) is some(proposal) and proposal.is_open() {
    (is_current(after, proposal) and has_no_approvals(proposal))
      or (identical(before.proposals.row(id), some(proposal))
        and proposal.round.span.has(now)
        and before.is_clear_of(proposal.terms, decision, now)
        and overlaps.are_all_spared(earlier, proposal.terms, terms, now)
        and hard_repeals.has_same_repeals(earlier, before, proposal.terms))
  }
}

pub spec fn has_no_approvals(proposal: Proposal) -> Bool {
  every engineer: Text {
    proposal.round.reviews.get(engineer)?.stance != some(:approve)
  }
}

// A proposal that had already lapsed may be saved as that instead.
pub spec fn is_kept_or_restarted(before: State, after: State, id: Str, now: Moment) -> Bool {
  identical(after.proposals.row(id), before.proposals.row(id))
    or (before.proposals.row(id) is some(was)
      and was.is_open()
      and after.proposals.row(id) is some(new)
      and (is_restart(was, new, after.successors, now)
        or is_lapse(was, new, after.successors, now)))
}

// Neither a restart nor a lapse forges a review, or drops an objection that stands.
pub proof fn nobody_is_spoken_for(before: State, after: State, engineer: Str, now: Moment) {
  claim every id: Text {
    if is_kept_or_restarted(before, after, id, now)
        and not identical(after.proposals.row(id), before.proposals.row(id)) {
      speaks_for_self(after, engineer, before.proposals.row(id), after.proposals.row(id))
    }
  }
}

spec fn is_lapse(was: Proposal, new: Proposal, successors: Successors, now: Moment) -> Bool {
  new.status() is :lapsed
    and not is_before(now, was.terms.earliest_until())
    and follows_from(was, new, successors, now)
}

// Whether it's the same proposal, with its round as it was, with a new quiet period or restarted.
spec fn follows_from(was: Proposal, new: Proposal, successors: Successors, now: Moment) -> Bool {
  is_renewed = new.round.quiet_from == now
    and (was.round.cost is :easy or new.round.cost is :hard)
    and every engineer: Text {
      review = was.round.reviews.get(engineer)
      stands = review?.stance == some(:object) and successors.row(engineer) is none
      new.round.reviews.get(engineer) == review
        or (new.round.reviews.get(engineer) is none and not stands)
    }

  new.terms == was.terms
    and new.author == was.author
    and new.proposed_at == was.proposed_at
    and (identical(new.round, was.round) or is_renewed)
}

spec fn is_free_of(state: State, id: Str, leaver: Str) -> Bool {
  if state.proposals.row(id) is some(proposal) and proposal.is_open() {
    proposal.author != leaver and proposal.round.reviews.get(leaver) is none
  }
}

spec fn is_withdrawn_for(before: State, after: State, id: Str, leaver: Str, now: Moment) -> Bool {
  before.proposals.row(id) is some(was)
    and was.is_open()
    and was.author == leaver
    and after.proposals.row(id) is some(new)
    and new.status() is :withdrawn
    and is_before(now, was.terms.earliest_until())
    and follows_from(was, new, after.successors, now)
}
