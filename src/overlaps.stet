// Finds the earlier decisions that a proposal overlaps, and so who has to review it.
import ./approval { Cost, Round }
import ./components { Component }
import ./proposals { Terms }
import ./spans { Span, is_before }
import ./state { State }
import ./succession { is_owner }
import ./topics { Choice, Clash, Topic }

// An earlier decision that a proposal overlaps. It `loses_ground` if any part of it would be
// replaced, repealed or narrowed.
pub data Overlap {
  decision: Text,
  owner: Text,
  reversal: Cost,
  reviewed_as: Cost,
  loses_ground: Bool,
}

pub fn find(state: State, terms: Terms, now: Moment) -> List<Overlap> {
  claim are_the_overlaps(state, terms, result, now)

  var losses = Map<Text, Bool>()
  by_topic = terms.choices_by_topic()
  for name, choices in by_topic {
    invariant every decision, loses_ground in losses {
      has_clash(state, terms, Clash { decision, loses_ground }, now)
    }

    invariant every done: Text {
      every component: Text {
        if not _rest.has(done) and state.clash(terms, done, component, now) is some(clash) {
          is_noted(losses, clash)
        }
      }
    }

    _ = state.topics.read(name, topic => note_losses(edit losses, topic, choices, now))
    prove every component: Text {
      if state.topics.row(name) is some(topic) {
        state.clash(terms, name, component, now) == topic.clash(choices, component, now)
      }
    }
  }

  losses.map((decision, loses_ground) => describe(state, decision, loses_ground))
}

// Notes each decision that `choices` overlap, and whether it would lose ground. This copies no
// rulings, since one approval does it for every open proposal.
fn note_losses(edit losses: Map<Text, Bool>, topic: Topic, choices: [Choice], now: Moment) {
  claim every component: Text {
    if topic.clash(choices, component, now) is some(clash) { is_noted(losses, clash) }
  }

  claim every clash: Clash {
    if is_noted(old losses, clash) { is_noted(losses, clash) }
  }

  claim every decision, loses_ground in losses {
    (old losses).get(decision) == some(loses_ground) or any component: Text {
      topic.clash(choices, component, now) == some(Clash { decision, loses_ground })
    }
  }

  for component, ruling in topic.rulings {
    effect = topic.effect(choices, component, now) else continue
    edit loses_ground = losses.get_or_insert(ruling.decision, false)
    if effect.loses_ground { loses_ground = true }
  }
}

fn describe(state: State, decision: Str, loses_ground: Bool) -> Overlap {
  overlap = state.proposals.read(decision, proposal => {
    if proposal.is_open() { panic("a ruling's decision is still open") }
    Overlap {
      decision,
      owner: state.owner(proposal.author),
      reversal: proposal.terms.reversal,
      reviewed_as: proposal.round.cost,
      loses_ground,
    }
  })

  overlap else panic("a ruling's decision isn't stored")
}

// Returns a span around `now` in which no expiry changes what `terms` overlap. It ends when one of
// those rulings expires. Its start only matters if the clock is set back.
pub fn steady_span(state: State, terms: Terms, now: Moment) -> Span {
  var span = Span {}
  for name, choices in terms.choices_by_topic() {
    _ = state.topics.read(name, topic => shorten(edit span, topic, choices, now))
  }

  span
}

fn shorten(edit span: Span, topic: Topic, choices: [Choice], now: Moment) {
  for component, ruling in topic.rulings {
    until = ruling.until else continue
    if until <= now {
      span.from = max(span.from else until, until)
    } else if is_before(until, span.until) and topic.effect(choices, component, now) is not none {
      span.until = until
    }
  }
}

// Whether `terms` overlap a ruling that `decided` would replace or repeal.
pub fn is_any_ended_by(state: State, terms: Terms, decided: Terms, now: Moment) -> Bool {
  for name, choices in terms.choices_by_topic() {
    enders = decided.choices_on(name)
    is_ended = state.topics.read(name, topic => topic.rulings.any((component, _) => {
      enders.any(it => it.replaces(component)) and topic.effect(choices, component, now) is not none
    }))

    if is_ended == some(true) { return true }
  }

  false
}

spec fn is_noted(losses: Map<Text, Bool>, clash: Clash) -> Bool {
  losses.get(clash.decision) is some(loses_ground) and (loses_ground or not clash.loses_ground)
}

pub spec fn has_clash(state: State, terms: Terms, clash: Clash, now: Moment) -> Bool {
  any name: Text {
    any component: Text { state.clash(terms, name, component, now) == some(clash) }
  }
}

pub spec fn are_the_overlaps(state: State, terms: Terms, found: [Overlap], now: Moment) -> Bool {
  // No overlap with a stored ruling is missed, and nor is any loss of ground.
  misses_none = every clash: Clash {
    if has_clash(state, terms, clash, now) {
      any overlap in found {
        overlap.decision == clash.decision and (overlap.loses_ground or not clash.loses_ground)
      }
    }
  }

  // None is made up, and each has its decision's costs and present owner.
  misses_none and every overlap in found {
    has_clash(
      state,
      terms,
      Clash { decision: overlap.decision, loses_ground: overlap.loses_ground },
      now,
    )
      and state.proposals.row(overlap.decision) is some(decision)
      and not decision.is_open()
      and overlap.reversal == decision.terms.reversal
      and overlap.reviewed_as == decision.round.cost
      and is_owner(state.successors, decision.author, overlap.owner)
  }
}

// Returns a round that nobody has answered yet. Undoing part of a decision that was reviewed as
// hard is itself hard, whatever cost either author has stated.
pub fn new_round(author: Str, stated: Cost, overlaps: [Overlap], now: Moment) -> Round {
  claim every overlap in overlaps {
    overlap.owner == author or result.reviewers.has(overlap.owner)
  }

  claim every reviewer in result.reviewers {
    reviewer != author and any overlap in overlaps { overlap.owner == reviewer }
  }

  claim (result.cost is :hard)
    == (stated is :hard
      or any overlap in overlaps { overlap.reviewed_as is :hard and overlap.loses_ground })

  var reviewers = List<Text>()
  for overlap in overlaps {
    if overlap.owner != author { reviewers.push_unique(overlap.owner) }
  }

  undoes_a_hard_one = overlaps.any(overlap => overlap.reviewed_as is :hard and overlap.loses_ground)
  Round { cost: if undoes_a_hard_one { :hard } else { stated }, quiet_from: now, reviewers }
}

// If a proposal would change what governs any component, the owner of the decision that governs it
// now is called in, unless they're the author. If that decision was reviewed as hard, so is the
// proposal. This doesn't depend on what counts as an overlap.
pub proof fn nobody_is_overridden_unasked(
  state: State,
  terms: Terms,
  author: Text,
  now: Moment,
  name: Text,
  component: Component,
) {
  claim if state.topics.row(name) is some(topic)
      and topic.source(component, now) is some(source)
      and find(state, terms, now) returns found
      and new_round(author, terms.reversal, found, now) returns round {
    every id: Text {
      topics.still_governs(topic, topic.adopting(terms.choices_on(name), id, now), component, now)
        or (state.proposals.row(topic.rulings[source].decision) is some(earlier)
          and (earlier.round.cost is :easy or round.cost is :hard)
          and any owner: Text {
            is_owner(state.successors, earlier.author, owner)
              and (owner == author or round.reviewers.has(owner))
          })
    }
  }

  if state.topics.row(name) is some(topic) and topic.source(component, now) is some(source) {
    prove every id: Text {
      topics.still_governs(topic, topic.adopting(terms.choices_on(name), id, now), component, now)
        or state.clash(terms, name, source, now)
          == some(Clash { decision: topic.rulings[source].decision, loses_ground: true })
    } by {
      topics.nothing_is_overridden_quietly(topic, terms.choices_on(name), id, component, now)
    }
  }
}
