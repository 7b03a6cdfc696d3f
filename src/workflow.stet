// The changes that take a proposal from its author to a decision.
import error
import server/saved_state { Tx }
import ./adoption { adopt, adoption_keeps_the_rules }
import ./approval { Review, Stance }
import ./overlaps { Overlap }
import ./proposals { Closing, Proposal, Status, Terms }
import ./state { RulingKey, State, has_just_ended, is_newly_decided }
import ./succession { Successors }

// Quotas for each engineer.
const max_proposals = 10_000
const max_open_proposals = 20

// An approval compares every open proposal with the rulings on its topics, while other writers
// wait.
const max_rulings_per_topic = 500

pub fn propose(edit state: State, tx: Tx, id: Str, terms: Terms) {
  if terms.repeats_a_choice() {
    fail error.bad_request("a topic has two choices for one component", code: "repeated_choice")
  }

  if state.proposals.count_by(it => it.author, tx.user_id) >= max_proposals
      or state.proposals.count_by(it => it.open_by_author, tx.user_id) >= max_open_proposals {
    fail error.conflict("you have too many proposals", code: "too_many_proposals")
  }

  for name, choices in terms.choices_by_topic() {
    topic = state.topics.get(name) else continue
    if topic.adopting(choices, id).rulings.size > max(max_rulings_per_topic, topic.rulings.size) {
      fail error.conflict("a topic has choices for too many components", code: "topic_full")
    }
  }

  round = overlaps.new_round(tx.user_id, terms.reversal, overlaps.find(state, terms), tx.now)
  wake_at = round.quiet_until()
  state.proposals.insert(id, Proposal {
    terms,
    author: tx.user_id,
    proposed_at: tx.now,
    round,
    wake_at,
  })
}

fn open_proposal(state: State, id: Str) -> Proposal {
  proposal = error.found(state.proposals.get(id))
  if not proposal.is_open() {
    fail error.conflict("the proposal is closed", code: "closed")
  }

  proposal
}

pub fn withdraw(edit state: State, tx: Tx, id: Str) {
  var proposal = open_proposal(state, id)
  if proposal.author != tx.user_id {
    fail error.forbidden("only its author can withdraw a proposal", code: "not_author")
  }

  proposal.closing = Closing { at: tx.now, basis: none }
  state.proposals.put(id, proposal)
}

// Saves the caller's review in place of any earlier one, which may approve the proposal.
pub fn review(edit state: State, tx: Tx, id: Str, stance: Stance, comment: Str) {
  var proposal = open_proposal(state, id)
  if proposal.author == tx.user_id {
    fail error.forbidden("you can't review your own proposal", code: "own_proposal")
  }

  proposal.round.record(tx.user_id, Review { stance, comment, at: tx.now })
  settle(edit state, id, proposal, tx.now)
}

// The step for a proposal whose quiet period is over.
pub fn wake(edit state: State, edit tx: Tx, id: Str) {
  settle(edit state, id, open_proposal(state, id), tx.now)
}

// Saves an open proposal, and puts it in force if it's now approved.
fn settle(edit state: State, id: Str, take proposal: Proposal, now: Moment) {
  proved require proposal.is_open() and state.proposals.row(id)?.is_open() == some(true)

  if state.verdict(proposal.round, now) is some(basis) {
    proposal.closing = Closing { at: now, basis }
  }

  // Once the quiet period is over, only an answer or a new round can change the verdict.
  proposal.wake_at = if proposal.round.quiet_until() is some(end) and end > now {
    end
  } else {
    none
  }

  if proposal.is_open() {
    state.proposals.put(id, proposal)
  } else {
    enact(edit state, id, proposal, now)
  }
}

// Saves a proposal that has just been approved, and all that follows from that.
fn enact(edit state: State, id: Str, decision: Proposal, now: Moment) {
  proved require state.proposals.row(id)?.is_open() == some(true) and decision.status() is :approved

  // These are what the proofs of `State.rules` need to know.
  claim identical(state.proposals.row(id), some(decision))
  claim every other: Text {
    other == id or is_kept_or_restarted(old state, state, other, now)
  }

  claim state.enforces(id, decision.terms)
  claim every name: Text {
    if not identical(state.topics.row(name), (old state).topics.row(name)) {
      is_newly_decided(old state, state, name)
    }
  }

  claim every key: RulingKey {
    if state.replacements.row(key) != (old state).replacements.row(key) {
      (old state).replacements.row(key) is none
        and state.replacements.row(key) is some(row)
        and has_just_ended(old state, state, key, row, now)
    }
  }

  spec before = state
  state.proposals.put(id, decision)
  adopt(edit state, id, decision.terms, now)
  restart_overlapping(edit state, id, now)
  proof adoption_keeps_the_rules(before, state, id, decision.terms, now)
}

// Restarts the review of each open proposal that overlaps a new decision.
fn restart_overlapping(edit state: State, decision: Str, now: Moment) {
  claim every id: Text { is_kept_or_restarted(old state, state, id, now) }

  spec before = state
  for id, proposal in open_proposals(state) {
    invariant every other: Text { is_kept_or_restarted(before, state, other, now) }

    found = overlaps.find(state, proposal.terms)
    if found.any(overlap => overlap.decision == decision) {
      state.proposals.put(id, restarted(state, proposal, found, now))
    }
  }
}

spec fn is_kept_or_restarted(before: State, after: State, id: Str, now: Moment) -> Bool {
  identical(after.proposals.row(id), before.proposals.row(id))
    or (before.proposals.row(id) is some(was)
      and was.is_open()
      and after.proposals.row(id) is some(new)
      and is_restart(was, new, before.successors, now))
}

spec fn is_restart(was: Proposal, new: Proposal, successors: Successors, now: Moment) -> Bool {
  new.terms == was.terms
    and new.author == was.author
    and new.proposed_at == was.proposed_at
    and new.closing == was.closing
    and new.round.quiet_from == now
    and every engineer: Text {
      new.round.reviews.get(engineer)
        == if was.round.reviews.get(engineer) is some(review)
            and review.stance is :object
            and successors.row(engineer) is none {
              some(review)
            } else {
              none
            }
    }
}

fn open_proposals(state: State) -> Map<Text, Proposal> {
  claim every id, proposal in result {
    proposal.is_open() and identical(state.proposals.row(id), some(proposal))
  }

  claim every id: Text {
    if state.proposals.row(id) is some(proposal) and proposal.is_open() { result.has(id) }
  }

  state.proposals.all_with_key(it => it.status, Status.open.name).to_map()
}

// Begins a new round, because what the proposal overlaps or who reviews it has changed. Objections
// stand, and approvals have to be given again.
fn restarted(state: State, proposal: Proposal, found: [Overlap], now: Moment) -> Proposal {
  claim is_restart(proposal, result, state.successors, now)

  var round = overlaps.new_round(proposal.author, proposal.terms.reversal, found, now)
  round.reviews = proposal.round.reviews
  round.reviews.retain(
    (engineer, earlier) => earlier.stance is :object and not state.successors.has(engineer)
  )
  Proposal { ..proposal, wake_at: round.quiet_until(), round }
}

// Hands a leaver's decisions to their successor, so that no proposal waits for them forever.
pub fn retire(edit state: State, tx: Tx, leaver: Str, successor: Str) {
  require successor != leaver and not state.successors.has(successor)

  state.successors.insert(leaver, successor)
  for id, proposal in open_proposals(state) {
    if proposal.author == leaver {
      state.proposals.put(id, Proposal { ..proposal, closing: Closing { at: tx.now, basis: none } })
    } else if proposal.round.reviewers.has(leaver) or proposal.round.reviews.has(leaver) {
      found = overlaps.find(state, proposal.terms)
      state.proposals.put(id, restarted(state, proposal, found, tx.now))
    }
  }
}

// The part that has already passed stays, so that nobody is later taken to have been there.
pub fn end_absence(edit state: State, tx: Tx, id: Str) {
  absence = error.found(state.absences.get(id))
  if absence.engineer != tx.user_id {
    fail error.forbidden("you can only end your own absence", code: "not_yours")
  }

  if absence.until <= tx.now {
    fail error.conflict("the absence is already over", code: "over")
  }

  match absence.ended_at(tx.now) {
    some(past) => state.absences.put(id, past)
    none => state.absences.remove(id)
  }
}
