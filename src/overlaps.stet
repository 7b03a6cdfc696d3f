// Finds the earlier decisions that a proposal overlaps, and so who has to review it.
import ./approval { Cost, Round }
import ./components { Component }
import ./proposals { Terms }
import ./spans { Span, is_before }
import ./state { State }
import ./succession { is_owner }
import ./topics { Choice, Clash, Topic }

// An earlier decision that a proposal overlaps. It `loses_ground` if any part of it would be
// replaced, repealed, narrowed or undone.
pub data Overlap {
  decision: Text,
  owner: Text,
  reversal: Cost,
  reviewed_as: Cost,
  loses_ground: Bool,
}

pub fn find(state: State, terms: Terms, now: Moment) -> List<Overlap> {
  claim are_the_overlaps(state, terms, result, now)

  var losses = Map<Text, Bool>()
  by_topic = terms.choices_by_topic()
  for name, choices in by_topic {
    invariant every decision, loses_ground in losses {
      has_clash(state, terms, Clash { decision, loses_ground }, now)
    }

    invariant every done: Text {
      every component: Text {
        if not _rest.has(done) and state.clash(terms, done, component, now) is some(clash) {
          is_noted(losses, clash)
        }
      }
    }

    _ = state.topics.read(name, topic => note_losses(edit losses, topic, choices, now))
    prove every component: Text {
      if state.topics.row(name) is some(topic) {
        state.clash(terms, name, component, now) == topic.clash(choices, component, now)
      }
    }
  }

  note_repeals(edit losses, state, terms)
  losses.map((decision, loses_ground) => describe(state, decision, loses_ground))
}

fn note_repeals(edit losses: Map<Text, Bool>, state: State, terms: Terms) {
  claim are_repeals_closed(state, terms.choices)
  claim every decision: Text {
    losses.get(decision)
      == if undoes(state, terms.choices, decision) {
        some(true)
      } else {
        (old losses).get(decision)
      }
  }

  for done, choice in terms.choices {
    invariant are_repeals_closed(state, terms.choices[..done])
    invariant every decision: Text {
      losses.get(decision)
        == if undoes(state, terms.choices[..done], decision) {
          some(true)
        } else {
          (old losses).get(decision)
        }
    }

    if hard_repeal_undone_by(state, choice) is some(repeal) { losses[repeal] = true }
  }
}

pub fn hard_repeal_undone_by(state: State, choice: Choice) -> Text? {
  repeal = try state.repeal_undone_by(choice)
  if describe(state, repeal, true).reviewed_as is :hard { repeal } else { none }
}

// Whether one of the choices would undo a repeal in `decision`, and that was reviewed as hard.
pub spec fn undoes(state: State, choices: [Choice], decision: Text) -> Bool {
  state.proposals.row(decision)?.round.cost == some(:hard)
    and any choice in choices { state.is_undone_by(decision, choice) }
}

pub spec fn are_repeals_closed(state: State, choices: [Choice]) -> Bool {
  every choice in choices {
    every repeal: Text {
      if state.is_undone_by(repeal, choice) {
        state.proposals.row(repeal) is some(decision) and not decision.is_open()
      }
    }
  }
}

pub fn undoes_the_same(before: State, after: State, terms: Terms) -> Bool {
  claim if result { has_same_repeals(before, after, terms) }

  terms.choices.all(choice => before.repeal_undone_by(choice) == after.repeal_undone_by(choice))
}

pub spec fn has_same_repeals(before: State, after: State, terms: Terms) -> Bool {
  every choice in terms.choices {
    every repeal: Text {
      before.is_undone_by(repeal, choice) == after.is_undone_by(repeal, choice)
    }
  }
}

// Notes each decision that `choices` overlap, and whether it would lose ground. This copies no
// rulings, since one approval does it for every open proposal.
fn note_losses(edit losses: Map<Text, Bool>, topic: Topic, choices: [Choice], now: Moment) {
  claim every component: Text {
    if topic.clash(choices, component, now) is some(clash) { is_noted(losses, clash) }
  }

  claim every clash: Clash {
    if is_noted(old losses, clash) { is_noted(losses, clash) }
  }

  claim every decision, loses_ground in losses {
    (old losses).get(decision) == some(loses_ground) or any component: Text {
      topic.clash(choices, component, now) == some(Clash { decision, loses_ground })
    }
  }

  for component, ruling in topic.rulings {
    effect = topic.effect(choices, component, now) else continue
    edit loses_ground = losses.get_or_insert(ruling.decision, false)
    if effect.loses_ground { loses_ground = true }
  }
}

fn describe(state: State, decision: Str, loses_ground: Bool) -> Overlap {
  overlap = state.proposals.read(decision, proposal => {
    if proposal.is_open() { panic("a ruling's decision is still open") }
    Overlap {
      decision,
      owner: state.owner(proposal.author),
      reversal: proposal.terms.reversal,
      reviewed_as: proposal.round.cost,
      loses_ground,
    }
  })

  overlap else panic("a ruling's decision isn't stored")
}

// Returns a span around `now` in which no expiry changes what `terms` overlap. It ends when one of
// those rulings expires. Its start only matters if the clock is set back.
pub fn steady_span(state: State, terms: Terms, now: Moment) -> Span {
  claim result.has(now) and is_steady(state, terms, result)

  var span = Span {}
  by_topic = terms.choices_by_topic()
  for name, choices in by_topic {
    invariant every done: Text {
      if by_topic.has(done) and not _rest.has(done) and state.topics.row(done) is some(topic) {
        avoids_expiries(span, topic, terms.choices_on(done), now)
      }
    }

    _ = state.topics.read(name, topic => shorten(edit span, topic, choices, now))
  }

  prove every name: Text { is_steady_on(state, terms, span, name) } by {
    if not terms.choices_on(name).is_empty() {
      nothing_changes_between_expiries(state, terms, span, name, now)
    }
  }

  span
}

fn shorten(edit span: Span, topic: Topic, choices: [Choice], now: Moment) {
  proved require span.has(now)
  claim span.has(now) and span.is_within(old span) and avoids_expiries(span, topic, choices, now)

  for component, ruling in topic.rulings {
    until = ruling.until else continue
    if until <= now {
      span.from = max(span.from else until, until)
    } else if is_before(until, span.until) and topic.effect(choices, component, now) is not none {
      span.until = until
    }
  }
}

// Whether the span begins after each past expiry, and ends before that of any overlapped ruling.
spec fn avoids_expiries(span: Span, topic: Topic, choices: [Choice], now: Moment) -> Bool {
  every component, ruling in topic.rulings {
    if ruling.until is some(until) {
      if until <= now {
        span.is_within(Span { from: until })
      } else {
        topic.effect(choices, component, now) is none or span.is_within(Span { until })
      }
    }
  }
}

proof fn nothing_changes_between_expiries(
  state: State,
  terms: Terms,
  span: Span,
  name: Text,
  now: Moment,
) {
  require state.topics.row(name) is not some(topic)
    or avoids_expiries(span, topic, terms.choices_on(name), now)
  claim is_steady_on(state, terms, span, name)

  prove every at: Moment {
    if span.has(at) { has_same_clashes(state, terms, name, now, at) }
  } by {
    if state.topics.row(name) is some(topic) {
      topics.only_overlaps_matter(topic, now, topic, at, terms.choices_on(name))
    }
  }
}

// Whether `terms` have the same overlaps throughout the span.
pub spec fn is_steady(state: State, terms: Terms, span: Span) -> Bool {
  opaque
  every name: Text { is_steady_on(state, terms, span, name) }
}

pub spec fn is_steady_on(state: State, terms: Terms, span: Span, name: Str) -> Bool {
  every at: Moment {
    every then: Moment {
      if span.has(at) and span.has(then) { has_same_clashes(state, terms, name, at, then) }
    }
  }
}

pub spec fn has_same_clashes(
  state: State,
  terms: Terms,
  name: Str,
  at: Moment,
  then: Moment,
) -> Bool {
  every component: Text {
    state.clash(terms, name, component, at) == state.clash(terms, name, component, then)
  }
}

// Whether `terms` overlap a ruling that `decided` would replace or repeal.
pub fn is_any_ended_by(state: State, terms: Terms, decided: Terms, now: Moment) -> Bool {
  claim result or are_all_spared(state, terms, decided, now)

  by_topic = terms.choices_by_topic()
  for name, choices in by_topic {
    invariant every done: Text {
      _rest.has(done) or are_spared_on(state, terms, decided, done, now)
    }

    enders = decided.choices_on(name)
    if enders.is_empty() { continue }
    is_ended = state.topics.read(name, topic => topic.rulings.any((component, _) => {
      enders.any(it => it.replaces(component)) and topic.effect(choices, component, now) is not none
    }))

    if is_ended == some(true) { return true }
    prove are_spared_on(state, terms, decided, name, now)
  }

  false
}

pub spec fn are_all_spared(state: State, terms: Terms, decided: Terms, now: Moment) -> Bool {
  opaque
  every name: Text { are_spared_on(state, terms, decided, name, now) }
}

pub spec fn are_spared_on(
  state: State,
  terms: Terms,
  decided: Terms,
  name: Str,
  now: Moment,
) -> Bool {
  every component: Text {
    state.clash(terms, name, component, now) is none
      or not decided.choices_on(name).any(choice => choice.replaces(component))
  }
}

spec fn is_noted(losses: Map<Text, Bool>, clash: Clash) -> Bool {
  losses.get(clash.decision) is some(loses_ground) and (loses_ground or not clash.loses_ground)
}

pub spec fn has_clash(state: State, terms: Terms, clash: Clash, now: Moment) -> Bool {
  (clash.loses_ground and undoes(state, terms.choices, clash.decision)) or any name: Text {
    any component: Text { state.clash(terms, name, component, now) == some(clash) }
  }
}

pub spec fn are_the_overlaps(state: State, terms: Terms, found: [Overlap], now: Moment) -> Bool {
  // No overlap with a stored ruling or a hard repeal is missed, and nor is any loss of ground.
  misses_none = every clash: Clash {
    if has_clash(state, terms, clash, now) {
      any overlap in found {
        overlap.decision == clash.decision and (overlap.loses_ground or not clash.loses_ground)
      }
    }
  }

  // None is made up, and each has its decision's costs and present owner.
  misses_none and are_repeals_closed(state, terms.choices) and every overlap in found {
    has_clash(
      state,
      terms,
      Clash { decision: overlap.decision, loses_ground: overlap.loses_ground },
      now,
    )
      and state.proposals.row(overlap.decision) is some(decision)
      and not decision.is_open()
      and overlap.reversal == decision.terms.reversal
      and overlap.reviewed_as == decision.round.cost
      and is_owner(state.successors, decision.author, overlap.owner)
  }
}
