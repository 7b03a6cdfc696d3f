// The changes that take a proposal from its author to a decision.
import error
import server/saved_state { Tx }
import ./approval { Review, Stance }
import ./overlaps { Overlap }
import ./proposals { Closing, Proposal, Status, Terms }
import ./state { Replacement, State }
import ./topics { Topic }

// Quotas for each engineer.
const max_proposals = 10_000
const max_open_proposals = 20

// An approval compares every open proposal with the rulings on its topics, while other writers
// wait.
const max_rulings_per_topic = 500

pub fn propose(edit state: State, tx: Tx, id: Str, terms: Terms) {
  if terms.repeats_a_choice() {
    fail error.bad_request("a topic has two choices for one component", code: "repeated_choice")
  }

  if state.proposals.count_by(it => it.author, tx.user_id) >= max_proposals
      or state.proposals.count_by(it => it.open_by_author, tx.user_id) >= max_open_proposals {
    fail error.conflict("you have too many proposals", code: "too_many_proposals")
  }

  for name, choices in terms.choices_by_topic() {
    topic = state.topics.get(name) else continue
    if topic.adopting(choices, id).rulings.size > max(max_rulings_per_topic, topic.rulings.size) {
      fail error.conflict("a topic has choices for too many components", code: "topic_full")
    }
  }

  round = overlaps.new_round(tx.user_id, terms.reversal, overlaps.find(state, terms), tx.now)
  wake_at = round.quiet_until()
  state.proposals.insert(id, Proposal {
    terms,
    author: tx.user_id,
    proposed_at: tx.now,
    round,
    wake_at,
  })
}

fn open_proposal(state: State, id: Str) -> Proposal {
  proposal = error.found(state.proposals.get(id))
  if not proposal.is_open() {
    fail error.conflict("the proposal is closed", code: "closed")
  }

  proposal
}

pub fn withdraw(edit state: State, tx: Tx, id: Str) {
  var proposal = open_proposal(state, id)
  if proposal.author != tx.user_id {
    fail error.forbidden("only its author can withdraw a proposal", code: "not_author")
  }

  proposal.closing = Closing { at: tx.now, basis: none }
  state.proposals.put(id, proposal)
}

// Saves the caller's review in place of any earlier one, which may approve the proposal.
pub fn review(edit state: State, tx: Tx, id: Str, stance: Stance, comment: Str) {
  var proposal = open_proposal(state, id)
  if proposal.author == tx.user_id {
    fail error.forbidden("you can't review your own proposal", code: "own_proposal")
  }

  proposal.round.record(tx.user_id, Review { stance, comment, at: tx.now })
  settle(edit state, id, proposal, tx.now)
}

// The step for a proposal whose quiet period is over.
pub fn wake(edit state: State, edit tx: Tx, id: Str) {
  settle(edit state, id, open_proposal(state, id), tx.now)
}

// Saves an open proposal, and puts it in force if it's now approved.
fn settle(edit state: State, id: Str, take proposal: Proposal, now: Moment) {
  if state.verdict(proposal.round, now) is some(basis) {
    proposal.closing = Closing { at: now, basis }
  }

  // Once the quiet period is over, only an answer or a new round can change the verdict.
  proposal.wake_at = if proposal.round.quiet_until() is some(end) and end > now {
    end
  } else {
    none
  }

  state.proposals.put(id, proposal)
  if proposal.is_open() { return }

  adopt(edit state, id, proposal.terms, now)
  for other_id, other in open_proposals(state) {
    found = overlaps.find(state, other.terms)
    if found.any(overlap => overlap.decision == id) {
      restart(edit state, other_id, other, found, now)
    }
  }
}

fn open_proposals(state: State) -> Map<Text, Proposal> {
  state.proposals.all_with_key(it => it.status, Status.open.name).to_map()
}

// Begins a new round, because what the proposal overlaps or who reviews it has changed. Objections
// stand, and approvals have to be given again.
fn restart(edit state: State, id: Str, take proposal: Proposal, found: [Overlap], now: Moment) {
  var round = overlaps.new_round(proposal.author, proposal.terms.reversal, found, now)
  for engineer, earlier in proposal.round.reviews {
    if earlier.stance is :object and not state.successors.has(engineer) {
      round.reviews[engineer] = earlier
    }
  }

  proposal.wake_at = round.quiet_until()
  proposal.round = round
  state.proposals.put(id, proposal)
}

fn adopt(edit state: State, id: Str, terms: Terms, now: Moment) {
  for name, choices in terms.choices_by_topic() {
    topic = state.topics.get(name) else Topic {}
    for component, ruling in topic.rulings {
      if not choices.any(choice => choice.replaces(component)) { continue }
      replacement = Replacement { value: ruling.value, by: id, at: now }
      state.replacements.insert((name, component, ruling.decision), replacement)
    }

    state.topics.put(name, topic.adopting(choices, id))
  }
}

// Hands a leaver's decisions to their successor, so that no proposal waits for them forever.
pub fn retire(edit state: State, tx: Tx, leaver: Str, successor: Str) {
  state.successors.insert(leaver, successor)
  for id, proposal in open_proposals(state) {
    if proposal.author == leaver {
      state.proposals.put(id, Proposal { ..proposal, closing: Closing { at: tx.now, basis: none } })
    } else if proposal.round.reviewers.has(leaver) or proposal.round.reviews.has(leaver) {
      restart(edit state, id, proposal, overlaps.find(state, proposal.terms), tx.now)
    }
  }
}

// The part that has already passed stays, so that nobody is later taken to have been there.
pub fn end_absence(edit state: State, tx: Tx, id: Str) {
  absence = error.found(state.absences.get(id))
  if absence.engineer != tx.user_id {
    fail error.forbidden("you can only end your own absence", code: "not_yours")
  }

  if absence.until <= tx.now {
    fail error.conflict("the absence is already over", code: "over")
  }

  match absence.ended_at(tx.now) {
    some(past) => state.absences.put(id, past)
    none => state.absences.remove(id)
  }
}
