part of topics

// If `others` don't overlap a new decision, then it doesn't change what they do overlap. So only
// the open proposals that overlap it need a new review.
pub proof fn other_overlaps_stay(
  topic: Topic,
  after: Topic,
  choices: [Choice],
  decision: Str,
  others: [Choice],
) {
  require topic.adopting(choices, decision) returns _,
    identical(after, topic.adopting(choices, decision))
  require every source: Text {
    after.clash(others, source) is not some(clash) or clash.decision != decision
  }

  claim every source: Text { after.clash(others, source) == topic.clash(others, source) }

  prove every choice in choices { after.effect(others, choice.component) is none } by {
    prove after.clash(others, choice.component) is none
  }

  prove every other in others {
    still_governs(topic, after, other.component) and every source: Text {
      if covers(other.component, source) { after.rulings.get(source) == topic.rulings.get(source) }
    }
  } by {
    is_untouched(topic, after, choices, decision, other.component)
  }

  prove every source: Text { after.effect(others, source) == topic.effect(others, source) }
  prove every source: Text {
    if topic.effect(others, source) is not none {
      after.rulings.get(source) == topic.rulings.get(source)
    }
  }
}

// Nothing changes in a component if no new choice is inside it, and none governs it.
proof fn is_untouched(
  topic: Topic,
  after: Topic,
  choices: [Choice],
  decision: Str,
  component: Str,
) {
  require topic.adopting(choices, decision) returns _,
    identical(after, topic.adopting(choices, decision))
  require every choice in choices {
    not covers(component, choice.component)
      and not (after.source(component) is some(at) and at == choice.component)
  }

  claim still_governs(topic, after, component)
  claim every source: Text {
    if covers(component, source) { after.rulings.get(source) == topic.rulings.get(source) }
  }

  prove every choice in choices {
    if covers(choice.component, component) { not choice.replaces_exceptions }
  } by {
    prove after.rulings.has(choice.component)
    if after.source(component) is some(nearest) {
      components_nest(choice.component, nearest, component)
    }
  }

  prove every source: Text {
    every choice in choices {
      if choice.replaces(source) and (covers(component, source) or covers(source, component)) {
        choice.component == source
      }
    }
  } by {
    components_nest(choice.component, component, source)
    components_nest(component, choice.component, source)
    components_nest(choice.component, source, component)
  }

  if topic.source(component) is some(was) { prove after.rulings.has(was) }
  if after.source(component) is some(now) { prove topic.rulings.get(now) == after.rulings.get(now) }
}
