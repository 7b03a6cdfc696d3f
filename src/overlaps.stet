// Finds the earlier decisions that a proposal overlaps, and so who has to review it.
part proofs/overlaps

import ./approval { Cost }
import ./hard_repeals { are_repeals_closed, hard_repeal_undone_by, undoes }
import ./proposals { Terms }
import ./state { State }
import ./succession { is_owner }
import ./topics { Choice, Clash, Topic }

// An earlier decision that a proposal overlaps. It `loses_ground` if any part of it would be
// replaced, repealed, narrowed or undone.
pub data Overlap {
  decision: Text,
  owner: Text,
  reversal: Cost,
  reviewed_as: Cost,
  loses_ground: Bool,
}

pub fn find(state: State, terms: Terms, now: Moment) -> List<Overlap> {
  claim are_the_overlaps(state, terms, result, now)

  var losses = Map<Text, Bool>()
  by_topic = terms.choices_by_topic()
  for name, choices in by_topic {
    invariant every decision, loses_ground in losses {
      has_clash(state, terms, Clash { decision, loses_ground }, now)
    }

    invariant every done: Text {
      every component: Text {
        if not _rest.has(done) and state.clash(terms, done, component, now) is some(clash) {
          is_noted(losses, clash)
        }
      }
    }

    _ = state.topics.read(name, topic => note_losses(edit losses, topic, choices, now))
    prove every component: Text {
      if state.topics.row(name) is some(topic) {
        state.clash(terms, name, component, now) == topic.clash(choices, component, now)
      }
    }
  }

  note_repeals(edit losses, state, terms)
  losses.map((decision, loses_ground) => describe(state, decision, loses_ground))
}

// Notes each decision that `choices` overlap, and whether it would lose ground. This copies no
// rulings, since one approval does it for every open proposal.
fn note_losses(edit losses: Map<Text, Bool>, topic: Topic, choices: [Choice], now: Moment) {
  claim every component: Text {
    if topic.clash(choices, component, now) is some(clash) { is_noted(losses, clash) }
  }

  claim every clash: Clash {
    if is_noted(old losses, clash) { is_noted(losses, clash) }
  }

  claim every decision, loses_ground in losses {
    (old losses).get(decision) == some(loses_ground) or any component: Text {
      topic.clash(choices, component, now) == some(Clash { decision, loses_ground })
    }
  }

  for component, ruling in topic.rulings {
    effect = topic.effect(choices, component, now) else continue
    edit loses_ground = losses.get_or_insert(ruling.decision, false)
    if effect.loses_ground { loses_ground = true }
  }
}

// Notes each hard repeal that `terms` would undo.
fn note_repeals(edit losses: Map<Text, Bool>, state: State, terms: Terms) {
  claim are_repeals_closed(state, terms.choices)
  claim every decision: Text {
    losses.get(decision)
      == if undoes(state, terms.choices, decision) {
        some(true)
      } else {
        (old losses).get(decision)
      }
  }

  for done, choice in terms.choices {
    invariant are_repeals_closed(state, terms.choices[..done])
    invariant every decision: Text {
      losses.get(decision)
        == if undoes(state, terms.choices[..done], decision) {
          some(true)
        } else {
          (old losses).get(decision)
        }
    }

    if hard_repeal_undone_by(state, choice) is some(repeal) { losses[repeal] = true }
  }
}

pub fn describe(state: State, decision: Str, loses_ground: Bool) -> Overlap {
  overlap = state.proposals.read(decision, proposal => {
    if proposal.is_open() { panic("a ruling's decision is still open") }
    Overlap {
      decision,
      owner: state.owner(proposal.author),
      reversal: proposal.terms.reversal,
      reviewed_as: proposal.round.cost,
      loses_ground,
    }
  })

  overlap else panic("a ruling's decision isn't stored")
}

// Whether `terms` overlap a ruling that `decided` would replace or repeal.
pub fn is_any_ended_by(state: State, terms: Terms, decided: Terms, now: Moment) -> Bool {
  claim result or are_all_spared(state, terms, decided, now)

  by_topic = terms.choices_by_topic()
  for name, choices in by_topic {
    invariant every done: Text {
      _rest.has(done) or are_spared_on(state, terms, decided, done, now)
    }

    enders = decided.choices_on(name)
    if enders.is_empty() { continue }
    is_ended = state.topics.read(name, topic => topic.rulings.any((component, _) => {
      enders.any(it => it.replaces(component)) and topic.effect(choices, component, now) is not none
    }))

    if is_ended == some(true) { return true }
    prove are_spared_on(state, terms, decided, name, now)
  }

  false
}
