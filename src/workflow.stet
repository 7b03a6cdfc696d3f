// The changes that take a proposal from its author to a decision.
import error
import server/saved_state { Tx }
import ./absences { Absence }
import ./adoption { enact }
import ./approval { Review, Round, Stance }
import ./outages { counted_until, follows_an_outage }
import ./overlaps
import ./proofs/call_ins { is_current }
import ./proposals { Closing, Proposal, Terms }
import ./restarts { after_any_outage, closed_if_lapsed, caught_up, is_stored_open, save }
import ./rounds { with_new_round }
import ./spans { is_before }
import ./state { State, speaks_for_self }

// Quotas for each engineer.
const max_proposals = 10_000
const max_open_proposals = 20
const max_recorded_absences = 2_000

// An approval compares every open proposal with the rulings on its topics, while other writers
// wait.
const max_rulings_per_topic = 500

pub fn propose(edit state: State, tx: Tx, id: Str, terms: Terms) {
  if terms.repeats_a_choice() {
    fail error.bad_request("a topic has two choices for one component", code: "repeated_choice")
  }

  if not terms.choices.all(choice => is_before(tx.now, choice.until)) {
    fail error.bad_request("a choice's until has to be in the future", code: "past_until")
  }

  for choice in terms.choices.filter(it => it.repeal) {
    if state.topics.read(choice.topic, topic => topic.has(choice.component, tx.now)) != some(true) {
      fail error.conflict("no choice is in force there to repeal", code: "nothing_to_repeal")
    }
  }

  if state.proposals.count_by(it => it.author, tx.user_id) >= max_proposals
      or open_count(state, tx.user_id, tx.now) >= max_open_proposals {
    fail error.conflict("you have too many proposals", code: "too_many_proposals")
  }

  for name, choices in terms.choices_by_topic() {
    topic = state.topics.get(name) else continue
    if not topic.has_room_for(choices, max_rulings_per_topic, tx.now) {
      fail error.conflict("a topic has choices for too many components", code: "topic_full")
    }
  }

  state.proposals.insert(id, new_proposal(state, tx.user_id, terms, tx.now))
}

fn open_count(state: State, author: Str, now: Moment) -> Int {
  stored = state.proposals.all_with_key(it => it.open_by_author, author)
  stored.map(row => row.read(it => it.terms.earliest_until())).count(until => is_before(now, until))
}

fn new_proposal(state: State, author: Str, terms: Terms, now: Moment) -> Proposal {
  claim is_current(state, result)
  claim result.is_open() and result.author == author
  claim result.round.quiet_from == now and result.round.reviews.is_empty()

  blank = Round { cost: terms.reversal, quiet_from: now }
  draft = Proposal { terms, author, proposed_at: now, round: blank }
  with_new_round(state, draft, overlaps.find(state, terms, now), now)
}

fn open_proposal(state: State, id: Str, now: Moment) -> Proposal {
  caught_up(state, open_as_stored(state, id, now), now)
}

fn open_as_stored(state: State, id: Str, now: Moment) -> Proposal {
  proposal = error.found(state.proposals.get(id))
  if not proposal.is_open() or not is_before(now, proposal.terms.earliest_until()) {
    fail error.conflict("the proposal is closed", code: "closed")
  }

  proposal
}

pub fn withdraw(edit state: State, tx: Tx, id: Str) {
  var proposal = open_proposal(state, id, tx.now)
  if proposal.author != tx.user_id {
    fail error.forbidden("only its author can withdraw a proposal", code: "not_author")
  }

  proposal.closing = Closing { at: tx.now, basis: none }
  state.proposals.put(id, proposal)
}

// Saves the caller's review in place of any earlier one, which may approve the proposal.
pub fn review(edit state: State, tx: Tx, id: Str, stance: Stance, comment: Str) {
  // Anyone but its author can answer an open proposal, until it lapses.
  claim succeeds
    == ((old state).proposals.row(id) is some(was)
      and was.is_open()
      and is_before(tx.now, was.terms.earliest_until())
      and was.author != tx.user_id)

  // It's saved as they gave it, and an objection leaves the proposal open.
  claim if succeeds {
    state.proposals.row(id) is some(saved)
      and saved.round.reviews.get(tx.user_id)?.stance == some(stance)
      and (stance is :approve or saved.is_open())
  }

  // These are what the proof of `State.rules` needs to know.
  claim if succeeds {
    speaks_for_self(state, tx.user_id, (old state).proposals.row(id), state.proposals.row(id))
  }

  claim every other: Text {
    other == id or restarts.is_kept_or_restarted(old state, state, other, tx.now)
  }

  stored = open_as_stored(state, id, tx.now)
  if stored.author == tx.user_id {
    fail error.forbidden("you can't review your own proposal", code: "own_proposal")
  }

  answer = Review { stance, comment, at: tx.now }
  match stance {
    :approve => {
      var proposal = caught_up(state, stored, tx.now)
      proposal.round.record(tx.user_id, answer)
      settle(edit state, id, proposal, tx.now)
    }

    // An objection outlasts any restart and decides the verdict. So neither is worked out, since
    // there may be no memory for that.
    :object => {
      var proposal = after_any_outage(state, stored, tx.now)
      proposal.round.record(tx.user_id, answer)
      proposal.wake_at = none
      save(edit state, id, proposal)
    }
  }
}

// The step for a proposal whose quiet period is over, or that has an expiry or a lapse to save.
pub fn wake(edit state: State, edit tx: Tx, id: Str) {
  spec before = state

  // A step is only saved if the disk is working, so it needn't wait for the next heartbeat.
  if not follows_an_outage(state.heartbeat, tx.now) { state.heartbeat = tx.now }
  proof call_ins.survives_an_edit(before, state)
  if closed_if_lapsed(state, error.found(state.proposals.get(id)), tx.now) is some(lapsed) {
    save(edit state, id, lapsed)
  } else {
    settle(edit state, id, open_proposal(state, id, tx.now), tx.now)
  }
}

// Saves an open proposal, and puts it in force if it's now approved.
fn settle(edit state: State, id: Str, take proposal: Proposal, now: Moment) {
  proved require proposal.is_open() and is_stored_open(state, id, proposal)
  proved require is_before(now, proposal.terms.earliest_until())

  if state.verdict(proposal.round, now) is some(basis) {
    proposal.closing = Closing { at: now, basis }
  }

  // Once the quiet period is over, only an answer or a new round can change the verdict.
  counted = counted_until(state.heartbeat, now)
  proposal.wake_at = if proposal.round.quiet_until() is some(end) and end > counted {
    end
  } else {
    none
  }

  if proposal.is_open() {
    save(edit state, id, proposal)
  } else {
    enact(edit state, id, proposal, now)
  }
}

pub fn record_absence(edit state: State, tx: Tx, id: Str, absence: Absence) {
  // Whoever has room in their own quota can record anyone's absence.
  claim succeeds == ((old state).absence_quota_used(tx.user_id) < 2_000)
  claim if succeeds {
    state.absences.row(id) is some(saved)
      and saved.engineer == absence.engineer
      and saved.from == absence.from
      and saved.until == absence.until
  }

  // Nobody uses up another's quota, which would stop them from saying that they're away.
  claim every other: Text {
    other == tx.user_id or state.absence_quota_used(other) == (old state).absence_quota_used(other)
  }

  if state.absence_quota_used(tx.user_id) >= max_recorded_absences {
    fail error.conflict("you've recorded too many absences", code: "too_many_absences")
  }

  state.absences.insert(id, Absence { ..absence, recorded_by: tx.user_id })
}

// The part that has already passed stays, so that nobody is later taken to have been there.
pub fn end_absence(edit state: State, tx: Tx, id: Str) {
  absence = error.found(state.absences.get(id))
  if absence.engineer != tx.user_id {
    fail error.forbidden("you can only end your own absence", code: "not_yours")
  }

  if absence.until <= tx.now {
    fail error.conflict("the absence is already over", code: "over")
  }

  match absence.ended_at(tx.now) {
    some(past) => state.absences.put(id, past)
    none => state.absences.remove(id)
  }
}
