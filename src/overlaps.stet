// Finds the earlier decisions that a proposal overlaps, and so who has to review it.
import ./approval { Cost, Round }
import ./proposals { Terms }
import ./state { State }
import ./topics { Effect, Ruling }

// Calls `visit` with the topic and component of each ruling in force that `terms` overlaps. It
// copies nothing, since one approval does this for every open proposal.
pub fn each_ruling(state: State, terms: Terms, visit: fn(Str, Str, Ruling, Effect)) {
  for name, choices in terms.choices_by_topic() {
    _ = state.topics.read(name, topic => {
      for component, ruling in topic.rulings {
        if topic.effect(choices, component) is some(effect) {
          visit(name, component, ruling, effect)
        }
      }
    })
  }
}

// An earlier decision that a proposal overlaps. It `loses_ground` if any part of it would be
// replaced or narrowed.
pub data Overlap { decision: Text, owner: Text, reversal: Cost, loses_ground: Bool }

fn describe(state: State, decision: Str, loses_ground: Bool) -> Overlap {
  overlap = state.proposals.read(decision, proposal => Overlap {
    decision,
    owner: state.owner(proposal.author),
    reversal: proposal.terms.reversal,
    loses_ground,
  })

  overlap else panic("a ruling's decision isn't stored")
}

pub fn find(state: State, terms: Terms) -> List<Overlap> {
  var losses = Map<Text, Bool>()
  each_ruling(state, terms, (_, _, ruling, effect) => {
    edit loses_ground = losses.get_or_insert(ruling.decision, false)
    if effect is not :kept { loses_ground = true }
  })

  losses.map((decision, loses_ground) => describe(state, decision, loses_ground))
}

// Returns a round that nobody has answered yet. Undoing part of a hard decision is itself hard,
// whatever cost the author has stated.
pub fn new_round(author: Str, stated: Cost, overlaps: [Overlap], now: Moment) -> Round {
  claim every overlap in overlaps {
    overlap.owner == author or result.reviewers.has(overlap.owner)
  }

  claim every reviewer in result.reviewers {
    reviewer != author and any overlap in overlaps { overlap.owner == reviewer }
  }

  claim (result.cost is :hard)
    == (stated is :hard
      or any overlap in overlaps { overlap.reversal is :hard and overlap.loses_ground })

  var reviewers = List<Text>()
  for overlap in overlaps {
    if overlap.owner != author { reviewers.push_unique(overlap.owner) }
  }

  undoes_a_hard_one = overlaps.any(overlap => overlap.reversal is :hard and overlap.loses_ground)
  Round { cost: if undoes_a_hard_one { :hard } else { stated }, quiet_from: now, reviewers }
}
