part of rounds

pub spec fn is_restart(was: Proposal, new: Proposal, successors: Successors, now: Moment) -> Bool {
  new.terms == was.terms
    and new.author == was.author
    and new.proposed_at == was.proposed_at
    and new.closing == was.closing
    and new.round.quiet_from == now
    and (was.round.cost is :easy or new.round.cost is :hard)
    and every engineer: Text {
      review = was.round.reviews.get(engineer)
      stands = review?.stance == some(:object) and successors.row(engineer) is none
      new.round.reviews.get(engineer) == if stands { review } else { none }
    }
}

// If a proposal would change what governs any component, now or at any `later` time, the owner of
// the decision that's due to govern it then is called in, unless they're the author. If that
// decision was reviewed as hard, so is the proposal. This covers repealing it, and prolonging an
// exception to it, and doesn't depend on what counts as an overlap.
pub proof fn nobody_is_overridden_unasked(
  state: State,
  terms: Terms,
  author: Text,
  now: Moment,
  later: Moment,
  name: Text,
  component: Component,
) {
  require now <= later
  claim if state.topics.row(name) is some(topic)
      and topic.source(component, later) is some(source)
      and find(state, terms, now) returns found
      and new_round(author, terms.reversal, found, now) returns round {
    every id: Text {
      topics.still_governs(topic, topic.adopting(terms.choices_on(name), id, now), component, later)
        or (state.proposals.row(topic.rulings[source].decision) is some(earlier)
          and (earlier.round.cost is :easy or round.cost is :hard)
          and any owner: Text {
            is_owner(state.successors, earlier.author, owner)
              and (owner == author or round.reviewers.has(owner))
          })
    }
  }

  if state.topics.row(name) is some(topic) and topic.source(component, later) is some(source) {
    prove every id: Text {
      topics.still_governs(topic, topic.adopting(terms.choices_on(name), id, now), component, later)
        or state.clash(terms, name, source, now)
          == some(Clash { decision: topic.rulings[source].decision, loses_ground: true })
    } by {
      topics.nothing_is_overridden_quietly(topic, terms.choices_on(name), id, component, now, later)
    }
  }
}

// If a hard repeal ended the last ruling for a topic and component, then a proposal of any value
// there is hard, and calls in the repeal's owner, unless they're the author.
pub proof fn no_hard_repeal_is_undone_unasked(
  state: State,
  terms: Terms,
  author: Text,
  now: Moment,
  choice: Choice,
  repeal: Text,
) {
  require terms.choices.has(choice), is_undone_by(state, repeal, choice)
  claim if state.proposals.row(repeal) is some(earlier)
      and earlier.round.cost is :hard
      and find(state, terms, now) returns found
      and new_round(author, terms.reversal, found, now) returns round {
    round.cost is :hard and any owner: Text {
      is_owner(state.successors, earlier.author, owner)
        and (owner == author or round.reviewers.has(owner))
    }
  }

  prove if state.proposals.row(repeal)?.round.cost == some(:hard) {
    has_clash(state, terms, Clash { decision: repeal, loses_ground: true }, now)
  }
}
