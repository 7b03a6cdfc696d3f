// Who owns a decision once its author has left.
part proofs/succession

import server/store

// For each engineer who has left, the one who took over their decisions.
pub type Successors = store.Table<Text, Text>

// Returns who owns the decisions that `author` made. A successor is always someone who hasn't left
// yet, so the chain has no cycle.
pub fn owner(successors: Successors, author: Str) -> Text {
  claim is_owner(successors, author, result)

  var holder: Text = author
  while successors.get(holder) is some(successor) {
    invariant every heir: Text {
      if is_owner(successors, holder, heir) { is_owner(successors, author, heir) }
    }

    prove every heir: Text {
      if is_owner(successors, successor, heir) { is_owner(successors, holder, heir) }
    } by {
      one_handover(successors, holder, heir)
    }

    holder = successor
  }

  holder
}

// Whether `heir` is still here, and is the author or at the end of their chain of successors.
pub spec fn is_owner(successors: Successors, author: Str, heir: Str) -> Bool {
  any handovers: Handovers { leads_to(successors, author, heir, handovers) }
}

spec data Handovers { count: Int }
spec fn Handovers.less_one(self) -> Handovers { Handovers { count: @count - 1 } }

spec fn leads_to(successors: Successors, author: Str, heir: Str, handovers: Handovers) -> Bool {
  decreases handovers.count

  next = successors.row(author) else return author == heir
  handovers.count > 0 and leads_to(successors, next, heir, handovers.less_one())
}
