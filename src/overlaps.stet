// Finds the earlier decisions that a proposal overlaps, and so who has to review it.
import ./approval { Cost, Round }
import ./proposals { Terms }
import ./state { State }
import ./topics { Effect, Ruling }

// A ruling in force that a proposal overlaps, with its decision's owner and cost.
pub data Overlap {
  topic: Text,
  component: Text,
  ruling: Ruling,
  effect: Effect,
  owner: Text,
  reversal: Cost,
}

pub fn find(state: State, terms: Terms) -> List<Overlap> {
  var found = List<Overlap>()
  for name, choices in terms.choices_by_topic() {
    topic = state.topics.get(name) else continue
    for component, ruling in topic.rulings {
      effect = topic.effect(choices, component) else continue
      (owner, reversal) = state.proposals.read(
        ruling.decision,
        it => (state.owner(it.author), it.terms.reversal),
      ) else panic("a ruling's decision isn't stored")
      found.push(Overlap { topic: name, component, ruling, effect, owner, reversal })
    }
  }

  found
}

// Returns a round that nobody has answered yet. Undoing part of a hard decision is itself hard,
// whatever cost the author has stated.
pub fn new_round(author: Str, stated: Cost, overlaps: [Overlap], now: Moment) -> Round {
  claim every overlap in overlaps {
    overlap.owner == author or result.reviewers.has(overlap.owner)
  }

  claim every reviewer in result.reviewers {
    reviewer != author and any overlap in overlaps { overlap.owner == reviewer }
  }

  claim (result.cost is :hard)
    == (stated is :hard or any overlap in overlaps {
      overlap.reversal is :hard and overlap.effect is :replaced | :narrowed
    })

  var reviewers = List<Text>()
  for overlap in overlaps {
    if overlap.owner != author { reviewers.push_unique(overlap.owner) }
  }

  undoes_a_hard_one =
    overlaps.any(overlap => overlap.reversal is :hard and overlap.effect is not :kept)
  Round { cost: if undoes_a_hard_one { :hard } else { stated }, quiet_from: now, reviewers }
}
