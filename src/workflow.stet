// The changes that take a proposal from its author to a decision.
import error
import server/saved_state { Tx }
import ./adoption { adopt, adoption_keeps_the_rules }
import ./approval { Review, Stance }
import ./call_ins { all_are_current, is_current }
import ./overlaps { Overlap, are_the_overlaps }
import ./proposals { Closing, Proposal, Status, Terms }
import ./state { RulingKey, State, has_just_ended, is_newly_decided }
import ./succession { Successors, hands_over }

// Quotas for each engineer.
const max_proposals = 10_000
const max_open_proposals = 20

// An approval compares every open proposal with the rulings on its topics, while other writers
// wait.
const max_rulings_per_topic = 500

pub fn propose(edit state: State, tx: Tx, id: Str, terms: Terms) {
  if terms.repeats_a_choice() {
    fail error.bad_request("a topic has two choices for one component", code: "repeated_choice")
  }

  if state.proposals.count_by(it => it.author, tx.user_id) >= max_proposals
      or state.proposals.count_by(it => it.open_by_author, tx.user_id) >= max_open_proposals {
    fail error.conflict("you have too many proposals", code: "too_many_proposals")
  }

  for name, choices in terms.choices_by_topic() {
    topic = state.topics.get(name) else continue
    if topic.adopting(choices, id).rulings.size > max(max_rulings_per_topic, topic.rulings.size) {
      fail error.conflict("a topic has choices for too many components", code: "topic_full")
    }
  }

  state.proposals.insert(id, new_proposal(state, tx.user_id, terms, tx.now))
}

fn new_proposal(state: State, author: Str, terms: Terms, now: Moment) -> Proposal {
  claim is_current(state, result)
  claim result.is_open() and result.author == author
  claim result.round.quiet_from == now and result.round.reviews.is_empty()

  found = overlaps.find(state, terms)
  round = overlaps.new_round(author, terms.reversal, found, now)
  proposal = Proposal { terms, author, proposed_at: now, wake_at: round.quiet_until(), round }
  proof call_ins.current_means_as_found(state, proposal, found)
  proposal
}

fn open_proposal(state: State, id: Str) -> Proposal {
  proposal = error.found(state.proposals.get(id))
  if not proposal.is_open() {
    fail error.conflict("the proposal is closed", code: "closed")
  }

  proposal
}

pub fn withdraw(edit state: State, tx: Tx, id: Str) {
  var proposal = open_proposal(state, id)
  if proposal.author != tx.user_id {
    fail error.forbidden("only its author can withdraw a proposal", code: "not_author")
  }

  proposal.closing = Closing { at: tx.now, basis: none }
  state.proposals.put(id, proposal)
}

// Saves the caller's review in place of any earlier one, which may approve the proposal.
pub fn review(edit state: State, tx: Tx, id: Str, stance: Stance, comment: Str) {
  var proposal = open_proposal(state, id)
  if proposal.author == tx.user_id {
    fail error.forbidden("you can't review your own proposal", code: "own_proposal")
  }

  proposal.round.record(tx.user_id, Review { stance, comment, at: tx.now })
  settle(edit state, id, proposal, tx.now)
}

// The step for a proposal whose quiet period is over.
pub fn wake(edit state: State, edit tx: Tx, id: Str) {
  settle(edit state, id, open_proposal(state, id), tx.now)
}

// Saves an open proposal, and puts it in force if it's now approved.
fn settle(edit state: State, id: Str, take proposal: Proposal, now: Moment) {
  proved require proposal.is_open() and is_stored_open(state, id, proposal)

  if state.verdict(proposal.round, now) is some(basis) {
    proposal.closing = Closing { at: now, basis }
  }

  // Once the quiet period is over, only an answer or a new round can change the verdict.
  proposal.wake_at = if proposal.round.quiet_until() is some(end) and end > now {
    end
  } else {
    none
  }

  if proposal.is_open() {
    state.proposals.put(id, proposal)
  } else {
    enact(edit state, id, proposal, now)
  }
}

// Saves a proposal that has just been approved, and all that follows from that.
fn enact(edit state: State, id: Str, decision: Proposal, now: Moment) {
  proved require is_stored_open(state, id, decision) and decision.status() is :approved

  // These are what the proofs of `State.rules` need to know.
  claim identical(state.proposals.row(id), some(decision))
  claim every other: Text {
    other == id or is_kept_or_restarted(old state, state, other, now)
  }

  claim if all_are_current(old state) { all_are_current(state) }
  claim state.enforces(id, decision.terms)
  claim every name: Text {
    if not identical(state.topics.row(name), (old state).topics.row(name)) {
      is_newly_decided(old state, state, name)
    }
  }

  claim every key: RulingKey {
    if state.replacements.row(key) != (old state).replacements.row(key) {
      (old state).replacements.row(key) is none
        and state.replacements.row(key) is some(row)
        and has_just_ended(old state, state, key, row, now)
    }
  }

  spec before = state
  state.proposals.put(id, decision)
  adopt(edit state, id, decision.terms, now)
  restart_overlapping(edit state, id, now)
  proof adoption_keeps_the_rules(before, state, id, decision.terms, now)
  prove every other: Proposal {
    if is_current(before, other) and state.is_clear_of(other.terms, id) { is_current(state, other) }
  } by {
    call_ins.survives_a_decision(before, state, id, decision.terms, now, other)
  }
}

// Restarts the review of each open proposal that overlaps a new decision.
fn restart_overlapping(edit state: State, decision: Str, now: Moment) {
  claim every id: Text { is_kept_or_restarted(old state, state, id, now) }
  claim every id: Text { is_dealt_with(old state, state, id, decision) }

  spec before = state
  open = open_proposals(state)
  for id, proposal in open {
    invariant every other: Text { is_kept_or_restarted(before, state, other, now) }
    invariant every other: Text {
      if _rest.has(other) {
        identical(state.proposals.row(other), before.proposals.row(other))
      } else {
        is_dealt_with(before, state, other, decision)
      }
    }

    found = overlaps.find(state, proposal.terms)
    if found.any(overlap => overlap.decision == decision) {
      save(edit state, id, restarted(state, proposal, found, now))
    } else {
      prove every name: Text {
        every component: Text {
          if state.clash(proposal.terms, name, component) is some(clash) {
            overlaps.has_clash(state, proposal.terms, clash)
          }
        }
      }

      prove before.is_clear_of(proposal.terms, decision)
    }
  }
}

// Saves a new version of an open proposal.
fn save(edit state: State, id: Str, take proposal: Proposal) {
  proved require is_stored_open(state, id, proposal)
  claim identical(state.proposals.row(id), some(old proposal))
    and state.proposals.differs_only_at((old state).proposals, id)
  claim every other: Proposal {
    if is_current(old state, other) { is_current(state, other) }
  }

  spec before = state
  state.proposals.put(id, proposal)
  proof call_ins.survives_an_edit(before, state)
}

spec fn is_stored_open(state: State, id: Str, proposal: Proposal) -> Bool {
  state.proposals.row(id) is some(stored)
    and stored.is_open()
    and stored.author == proposal.author
    and stored.terms == proposal.terms
}

// An open proposal has a current round, or else was left alone because it doesn't overlap
// `decision`.
spec fn is_dealt_with(before: State, after: State, id: Str, decision: Str) -> Bool {
  if after.proposals.row(id) is some(proposal) and proposal.is_open() {
    is_current(after, proposal)
      or (identical(before.proposals.row(id), some(proposal))
        and before.is_clear_of(proposal.terms, decision))
  }
}

spec fn is_kept_or_restarted(before: State, after: State, id: Str, now: Moment) -> Bool {
  identical(after.proposals.row(id), before.proposals.row(id))
    or (before.proposals.row(id) is some(was)
      and was.is_open()
      and after.proposals.row(id) is some(new)
      and is_restart(was, new, after.successors, now))
}

spec fn is_restart(was: Proposal, new: Proposal, successors: Successors, now: Moment) -> Bool {
  new.terms == was.terms
    and new.author == was.author
    and new.proposed_at == was.proposed_at
    and new.closing == was.closing
    and new.round.quiet_from == now
    and every engineer: Text {
      review = was.round.reviews.get(engineer)
      stands = review?.stance == some(:object) and successors.row(engineer) is none
      new.round.reviews.get(engineer) == if stands { review } else { none }
    }
}

fn open_proposals(state: State) -> Map<Text, Proposal> {
  claim every id, proposal in result {
    proposal.is_open() and identical(state.proposals.row(id), some(proposal))
  }

  claim every id: Text {
    if state.proposals.row(id) is some(proposal) and proposal.is_open() { result.has(id) }
  }

  state.proposals.all_with_key(it => it.status, Status.open.name).to_map()
}

// Begins a new round, because what the proposal overlaps or who reviews it has changed. Objections
// stand, and approvals have to be given again.
fn restarted(state: State, proposal: Proposal, found: [Overlap], now: Moment) -> Proposal {
  proved require are_the_overlaps(state, proposal.terms, found)
  claim is_restart(proposal, result, state.successors, now) and is_current(state, result)

  var round = overlaps.new_round(proposal.author, proposal.terms.reversal, found, now)
  round.reviews = proposal.round.reviews
  round.reviews.retain(
    (engineer, earlier) => earlier.stance is :object and not state.successors.has(engineer)
  )
  renewed = Proposal { ..proposal, wake_at: round.quiet_until(), round }
  proof call_ins.current_means_as_found(state, renewed, found)
  renewed
}

// Hands a leaver's decisions to their successor, so that no proposal waits for them forever.
pub fn retire(edit state: State, tx: Tx, leaver: Str, successor: Str) {
  require successor != leaver and not state.successors.has(successor)
  claim hands_over((old state).successors, state.successors, leaver)
  claim state.successors.row(leaver) is some(saved) and saved == successor
  claim every id: Text {
    is_kept_or_restarted(old state, state, id, tx.now)
      or is_withdrawn_for(old state, state, id, leaver)
  }

  claim if all_are_current(old state) { all_are_current(state) }

  spec before = state
  state.successors.insert(leaver, successor)
  prove every other: Proposal {
    if is_current(before, other)
        and other.author != leaver
        and not other.round.reviewers.has(leaver) {
      is_current(state, other)
    }
  } by {
    call_ins.survives_a_retirement(before, state, leaver, other)
  }

  open = open_proposals(state)
  for id, proposal in open {
    invariant every other: Text {
      if _rest.has(other) {
        identical(state.proposals.row(other), before.proposals.row(other))
      } else {
        is_kept_or_restarted(before, state, other, tx.now)
          or is_withdrawn_for(before, state, other, leaver)
      }
    }

    invariant every other: Text {
      if all_are_current(before) and state.proposals.row(other) is some(row) and row.is_open() {
        is_current(state, row)
          or (_rest.has(other) and (row.author == leaver or row.round.reviewers.has(leaver)))
      }
    }

    if proposal.author == leaver {
      save(edit state, id, Proposal { ..proposal, closing: Closing { at: tx.now, basis: none } })
    } else if proposal.round.reviewers.has(leaver) or proposal.round.reviews.has(leaver) {
      found = overlaps.find(state, proposal.terms)
      save(edit state, id, restarted(state, proposal, found, tx.now))
    }
  }
}

spec fn is_withdrawn_for(before: State, after: State, id: Str, leaver: Str) -> Bool {
  before.proposals.row(id) is some(was)
    and was.is_open()
    and was.author == leaver
    and after.proposals.row(id) is some(new)
    and new.status() is :withdrawn
    and identical(new, Proposal { ..was, closing: new.closing })
}

// The part that has already passed stays, so that nobody is later taken to have been there.
pub fn end_absence(edit state: State, tx: Tx, id: Str) {
  absence = error.found(state.absences.get(id))
  if absence.engineer != tx.user_id {
    fail error.forbidden("you can only end your own absence", code: "not_yours")
  }

  if absence.until <= tx.now {
    fail error.conflict("the absence is already over", code: "over")
  }

  match absence.ended_at(tx.now) {
    some(past) => state.absences.put(id, past)
    none => state.absences.remove(id)
  }
}
