// The changes that take a proposal from its author to a decision.
import error
import server/saved_state { Tx }
import ./proposals { Proposal, Terms }
import ./state { State }

// Returns the new proposal's id.
pub fn propose(edit state: State, edit tx: Tx, terms: Terms) -> Text {
  if terms.repeats_a_choice() {
    fail error.bad_request("a topic has two choices for one component", code: "repeated_choice")
  }

  id = tx.new_id()
  state.proposals.insert(id, Proposal { terms, author: tx.user_id, proposed_at: tx.now })
  id
}
