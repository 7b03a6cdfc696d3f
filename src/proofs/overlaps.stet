// The terms that the claims about overlaps use.
part of overlaps

pub spec fn are_all_spared(state: State, terms: Terms, decided: Terms, now: Moment) -> Bool {
  opaque
  every name: Text { are_spared_on(state, terms, decided, name, now) }
}

pub spec fn are_spared_on(
  state: State,
  terms: Terms,
  decided: Terms,
  name: Str,
  now: Moment,
) -> Bool {
  every component: Text {
    state.clash(terms, name, component, now) is none
      or not decided.choices_on(name).any(choice => choice.replaces(component))
  }
}

spec fn is_noted(losses: Map<Text, Bool>, clash: Clash) -> Bool {
  losses.get(clash.decision) is some(loses_ground) and (loses_ground or not clash.loses_ground)
}

pub spec fn has_clash(state: State, terms: Terms, clash: Clash, now: Moment) -> Bool {
  (clash.loses_ground and undoes(state, terms.choices, clash.decision)) or any name: Text {
    any component: Text { state.clash(terms, name, component, now) == some(clash) }
  }
}

pub spec fn are_the_overlaps(state: State, terms: Terms, found: [Overlap], now: Moment) -> Bool {
  // No overlap with a stored ruling or a hard repeal is missed, and nor is any loss of ground.
  misses_none = every clash: Clash {
    if has_clash(state, terms, clash, now) {
      any overlap in found {
        overlap.decision == clash.decision and (overlap.loses_ground or not clash.loses_ground)
      }
    }
  }

  // None is made up, and each has its decision's costs and present owner.
  misses_none and are_repeals_closed(state, terms.choices) and every overlap in found {
    has_clash(
      state,
      terms,
      Clash { decision: overlap.decision, loses_ground: overlap.loses_ground },
      now,
    )
      and state.proposals.row(overlap.decision) is some(decision)
      and not decision.is_open()
      and overlap.reversal == decision.terms.reversal
      and overlap.reviewed_as == decision.round.cost
      and is_owner(state.successors, decision.author, overlap.owner)
  }
}
