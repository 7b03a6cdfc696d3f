// What a new decision, an expiry, an outage or someone's leaving does to the open proposals.
//
// An expiry, a lapse, an outage or an upgrade takes effect before anything is saved, so `caught_up`
// works those out whenever a proposal is read. A decision or a retirement is a change, so
// `restart_overlapping` and `retire` save their effects as part of it.
part proofs/restarts

import server/saved_state { Tx }
import ./approval { Round }
import ./hard_repeals
import ./outages { is_interrupted }
import ./overlaps
import ./proofs/call_ins { all_are_current, is_current }
import ./proposals { Closing, Proposal, Status, Terms }
import ./rounds { is_restart, with_new_round }
import ./spans { is_before, last_moment }
import ./state { State, speaks_for_self }
import ./succession { Successors, hands_over }
import ./upgrades

// Returns a stored proposal as it stands at `now`. That differs after an expiry, an outage or an
// upgrade, until a job has saved it, and a request may come first.
pub fn caught_up(state: State, proposal: Proposal, now: Moment) -> Proposal {
  // An outage takes away nobody's answer, and a short one changes nothing.
  spec is_steady =
    proposal.round.span.has(now) and not upgrades.missed_a_hard_repeal(state, proposal)
  claim if is_steady {
    identical(result.round.reviews, proposal.round.reviews)
      or (state.heartbeat is none and proposal.round.cost is :easy and result.round.cost is :hard)
  }

  claim if is_steady and state.heartbeat is some(last) and now - last <= 55m {
    identical(result, Proposal {
      ..proposal,
      closing: proposal.unsaved_lapse(now) else proposal.closing,
    })
  }

  // What's still open has the right reviewers at `now`, and no approval from before an expiry.
  claim if result.is_open() {
    result.round.span.has(now) and (is_steady or has_no_approvals(result))
  }

  claim if is_current(state, proposal) { is_current(state, result) }
  claim follows_from(proposal, result, state.successors, now)

  if closed_if_lapsed(state, proposal, now) is some(lapsed) { return lapsed }
  if proposal.is_open() and is_outdated(state, proposal, now) {
    return with_new_round(state, proposal, overlaps.find(state, proposal.terms, now), now)
  }

  after_any_outage(state, proposal, now)
}

pub fn after_any_outage(state: State, proposal: Proposal, now: Moment) -> Proposal {
  if is_interrupted(proposal, state.heartbeat, now) {
    with_new_quiet_period(proposal, now)
  } else {
    proposal
  }
}

// Returns the proposal closed if it has lapsed, with the round that it had just before that.
pub fn closed_if_lapsed(state: State, proposal: Proposal, now: Moment) -> Proposal? {
  closing = try proposal.unsaved_lapse(now)
  lapsed = Proposal { ..proposal, closing }

  // A round that's right at `now` is never replaced, just as for a proposal that's still open.
  if not is_outdated(state, proposal, now) { return lapsed }

  // Nor is one that was right until the lapse, since a later expiry can't restart a closed review.
  last_open = last_moment(closing.at)
  if not is_outdated(state, proposal, last_open) { return lapsed }

  // Its last restart was never saved, and no round may be saved as having begun in the past.
  found = overlaps.find(state, proposal.terms, last_open)
  with_new_quiet_period(with_new_round(state, lapsed, found, last_open), now)
}

// Whether its round was worked out for other overlaps than it has at `now`, or by other rules.
fn is_outdated(state: State, proposal: Proposal, now: Moment) -> Bool {
  not proposal.round.span.has(now) or upgrades.was_misjudged(state, proposal, now)
}

fn with_new_quiet_period(proposal: Proposal, now: Moment) -> Proposal {
  round = Round { ..proposal.round, quiet_from: now }
  Proposal { ..proposal, wake_at: round.quiet_until(), round }
}

// Saves what an outage, an upgrade or a change to the clock has done to one proposal.
pub fn catch_up(edit state: State, id: Str, now: Moment) {
  proposal = state.proposals.get(id) else panic("a proposal is lost")
  if proposal.is_open() { save(edit state, id, caught_up(state, proposal, now)) }
}

// Restarts the review of each open proposal that overlaps a new decision, or that overlapped a
// ruling which it has ended. `earlier` is the state before its `terms` were adopted.
pub fn restart_overlapping(
  edit state: State,
  earlier: State,
  decision: Str,
  terms: Terms,
  now: Moment,
) {
  proved require identical(earlier.successors, state.successors)
  claim every id: Text { is_kept_or_restarted(old state, state, id, now) }
  claim every id: Text {
    is_dealt_with(earlier, old state, state, id, decision, terms, now)
  }

  spec before = state
  open = open_proposals(state)
  for id, proposal in open {
    invariant every other: Text { is_kept_or_restarted(before, state, other, now) }
    invariant every other: Text {
      if _rest.has(other) {
        identical(state.proposals.row(other), before.proposals.row(other))
      } else {
        is_dealt_with(earlier, before, state, other, decision, terms, now)
      }
    }

    found = overlaps.find(state, proposal.terms, now)
    if closed_if_lapsed(earlier, proposal, now) is some(lapsed) {
      save(edit state, id, lapsed)
    } else if found.any(overlap => overlap.decision == decision)
        or not proposal.round.span.has(now)
        or overlaps.is_any_ended_by(earlier, proposal.terms, terms, now)
        or not hard_repeals.undoes_the_same(earlier, state, proposal.terms) {
      save(edit state, id, with_new_round(state, caught_up(earlier, proposal, now), found, now))
    } else {
      prove every name: Text {
        every component: Text {
          if state.clash(proposal.terms, name, component, now) is some(clash) {
            overlaps.has_clash(state, proposal.terms, clash, now)
          }
        }
      }

      prove before.is_clear_of(proposal.terms, decision, now)
    }
  }
}

// Hands a leaver's decisions to their successor, so that no proposal waits for them forever.
pub fn retire(edit state: State, tx: Tx, leaver: Str, successor: Str) {
  require successor != leaver and not state.successors.has(successor)
  claim hands_over((old state).successors, state.successors, leaver)
  claim state.successors.row(leaver) is some(saved) and saved == successor
  claim every id: Text {
    is_kept_or_restarted(old state, state, id, tx.now)
      or is_withdrawn_for(old state, state, id, leaver, tx.now)
  }

  claim if all_are_current(old state) { all_are_current(state) }

  // Nothing that the leaver proposed can still pass, and nothing that they said still counts.
  claim every id: Text { is_free_of(state, id, leaver) }

  before = copy state
  state.successors.insert(leaver, successor)
  prove every other: Proposal {
    if is_current(before, other)
        and other.author != leaver
        and not other.round.reviewers.has(leaver) {
      is_current(state, other)
    }
  } by {
    call_ins.survives_a_retirement(before, state, leaver, other)
  }

  open = open_proposals(state)
  for id, proposal in open {
    invariant every other: Text {
      if _rest.has(other) {
        identical(state.proposals.row(other), before.proposals.row(other))
      } else {
        is_kept_or_restarted(before, state, other, tx.now)
          or is_withdrawn_for(before, state, other, leaver, tx.now)
      }
    }

    invariant every other: Text {
      if all_are_current(before) and state.proposals.row(other) is some(row) and row.is_open() {
        is_current(state, row)
          or (_rest.has(other) and (row.author == leaver or row.round.reviewers.has(leaver)))
      }
    }

    invariant every other: Text { _rest.has(other) or is_free_of(state, other, leaver) }

    if closed_if_lapsed(before, proposal, tx.now) is some(lapsed) {
      save(edit state, id, lapsed)
    } else if proposal.author == leaver {
      shown = caught_up(before, proposal, tx.now)
      save(edit state, id, Proposal { ..shown, closing: Closing { at: tx.now, basis: none } })
    } else if proposal.round.reviewers.has(leaver) or proposal.round.reviews.has(leaver) {
      found = overlaps.find(state, proposal.terms, tx.now)
      save(edit state, id, with_new_round(state, proposal, found, tx.now))
    }
  }
}

// Saves a new version of an open proposal.
pub fn save(edit state: State, id: Str, take proposal: Proposal) {
  proved require is_stored_open(state, id, proposal)
  claim identical(state.proposals.row(id), some(old proposal))
    and state.proposals.differs_only_at((old state).proposals, id)
  claim every other: Proposal {
    if is_current(old state, other) { is_current(state, other) }
  }

  state.proposals.put(id, proposal)
}

pub fn open_proposals(state: State) -> Map<Text, Proposal> {
  claim every id, proposal in result {
    proposal.is_open() and identical(state.proposals.row(id), some(proposal))
  }

  claim every id: Text {
    if state.proposals.row(id) is some(proposal) and proposal.is_open() { result.has(id) }
  }

  state.proposals.all_with_key(it => it.status, Status.open.name).to_map()
}
