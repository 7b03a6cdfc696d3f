// To put a value where a repeal ended the last ruling is to undo that repeal. If the repeal was
// reviewed as hard, that counts as overlapping it.
import ./endings { ends_in_repeal, last_repeal }
import ./overlaps { describe }
import ./proposals { Terms }
import ./state { State }
import ./topics { Choice }

pub fn hard_repeal_undone_by(state: State, choice: Choice) -> Text? {
  repeal = try repeal_undone_by(state, choice)
  if describe(state, repeal, true).reviewed_as is :hard { repeal } else { none }
}

// Returns the repeal that this choice would undo, whether easy or hard.
fn repeal_undone_by(state: State, choice: Choice) -> Text? {
  claim every repeal: Text {
    (result == some(repeal)) == is_undone_by(state, repeal, choice)
  }

  if choice.repeal { return none }
  last = try last_repeal(state.history, choice.topic, choice.component)
  if state.ruling(choice.topic, choice.component) is none { last } else { none }
}

pub fn undoes_the_same(before: State, after: State, terms: Terms) -> Bool {
  claim if result { has_same_repeals(before, after, terms) }

  terms.choices.all(choice => repeal_undone_by(before, choice) == repeal_undone_by(after, choice))
}

// Whether the choice has a value, and `repeal` repealed the last ruling for just its component.
pub spec fn is_undone_by(state: State, repeal: Text, choice: Choice) -> Bool {
  not choice.repeal
    and state.topics.row(choice.topic)?.rulings.has(choice.component) != some(true)
    and ends_in_repeal(state.history, choice.topic, choice.component, repeal)
}

// Whether one of the choices would undo a repeal in `decision`, and that was reviewed as hard.
pub spec fn undoes(state: State, choices: [Choice], decision: Text) -> Bool {
  state.proposals.row(decision)?.round.cost == some(:hard)
    and any choice in choices { is_undone_by(state, decision, choice) }
}

pub spec fn are_repeals_closed(state: State, choices: [Choice]) -> Bool {
  every choice in choices {
    every repeal: Text {
      if is_undone_by(state, repeal, choice) {
        state.proposals.row(repeal) is some(decision) and not decision.is_open()
      }
    }
  }
}

pub spec fn has_same_repeals(before: State, after: State, terms: Terms) -> Bool {
  every choice in terms.choices {
    every repeal: Text {
      is_undone_by(before, repeal, choice) == is_undone_by(after, repeal, choice)
    }
  }
}
