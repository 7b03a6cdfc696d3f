// The changes that take a proposal from its author to a decision.
import error
import server/saved_state { Tx }
import ./proposals { Closing, Proposal, Terms }
import ./state { State }

// Quotas for each engineer.
const max_proposals = 10_000
const max_open_proposals = 20

// Returns the new proposal's id.
pub fn propose(edit state: State, edit tx: Tx, terms: Terms) -> Text {
  if terms.repeats_a_choice() {
    fail error.bad_request("a topic has two choices for one component", code: "repeated_choice")
  }

  if state.proposals.count_by(it => it.author, tx.user_id) >= max_proposals
      or state.proposals.count_by(it => it.open_by_author, tx.user_id) >= max_open_proposals {
    fail error.conflict("you have too many proposals", code: "too_many_proposals")
  }

  id = tx.new_id()
  state.proposals.insert(id, Proposal { terms, author: tx.user_id, proposed_at: tx.now })
  id
}

fn open_proposal(state: State, id: Str) -> Proposal {
  proposal = error.found(state.proposals.get(id))
  if not proposal.is_open() {
    fail error.conflict("the proposal is closed", code: "closed")
  }

  proposal
}

pub fn withdraw(edit state: State, tx: Tx, id: Str) {
  var proposal = open_proposal(state, id)
  if proposal.author != tx.user_id {
    fail error.forbidden("only its author can withdraw a proposal", code: "not_author")
  }

  proposal.closing = Closing { at: tx.now }
  state.proposals.put(id, proposal)
}
