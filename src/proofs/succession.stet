part of succession

proof fn one_handover(successors: Successors, author: Text, heir: Text) {
  claim if successors.row(author) is none { is_owner(successors, author, author) }
  claim if successors.row(author) is some(next) and is_owner(successors, next, heir) {
    is_owner(successors, author, heir)
  }

  if successors.row(author) is some(next) {
    prove every handovers: Handovers {
      if leads_to(successors, next, heir, handovers) {
        leads_to(successors, author, heir, Handovers { count: max(handovers.count, 0) + 1 })
      }
    }
  }
}

// A decision never has two owners.
pub proof fn has_one_owner(successors: Successors, author: Text, heir: Text, other: Text) {
  require is_owner(successors, author, heir), is_owner(successors, author, other)
  claim heir == other

  prove every first: Handovers {
    every second: Handovers {
      if leads_to(successors, author, heir, first) and leads_to(successors, author, other, second) {
        heir == other
      }
    }
  } by {
    chains_agree(successors, author, heir, other, first, second)
  }
}

proof fn chains_agree(
  successors: Successors,
  author: Text,
  heir: Text,
  other: Text,
  first: Handovers,
  second: Handovers,
) {
  require leads_to(successors, author, heir, first), leads_to(successors, author, other, second)
  claim heir == other
  decreases first.count

  if successors.row(author) is some(next) {
    chains_agree(successors, next, heir, other, first.less_one(), second.less_one())
  }
}

// When someone leaves, only their own decisions change hands.
pub proof fn only_the_leavers_move(
  before: Successors,
  after: Successors,
  leaver: Str,
  author: Text,
  heir: Text,
) {
  require hands_over(before, after, leaver), is_owner(after, author, heir)
  claim is_owner(before, author, heir) or is_owner(before, author, leaver)

  prove every handovers: Handovers {
    if leads_to(after, author, heir, handovers) {
      leads_to(before, author, heir, handovers) or leads_to(before, author, leaver, handovers)
    }
  } by {
    chain_was_shorter(before, after, leaver, author, heir, handovers)
  }
}

pub spec fn hands_over(before: Successors, after: Successors, leaver: Str) -> Bool {
  before.row(leaver) is none
    and every other: Text { other == leaver or after.row(other) == before.row(other) }
}

proof fn chain_was_shorter(
  before: Successors,
  after: Successors,
  leaver: Str,
  author: Text,
  heir: Text,
  handovers: Handovers,
) {
  require hands_over(before, after, leaver), leads_to(after, author, heir, handovers)
  claim leads_to(before, author, heir, handovers) or leads_to(before, author, leaver, handovers)
  decreases handovers.count

  if author != leaver and after.row(author) is some(next) {
    chain_was_shorter(before, after, leaver, next, heir, handovers.less_one())
  }
}
