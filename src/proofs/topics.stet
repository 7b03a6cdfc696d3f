part of topics

// If `others` don't overlap a new decision, then it doesn't change what they do overlap. So only
// the open proposals that overlap it need a new review.
pub proof fn other_overlaps_stay(
  topic: Topic,
  after: Topic,
  choices: [Choice],
  decision: Str,
  others: [Choice],
  now: Moment,
) {
  require topic.adopting(choices, decision, now) returns _,
    identical(after, topic.adopting(choices, decision, now))
  require every source: Text {
    after.clash(others, source, now) is not some(clash) or clash.decision != decision
  }

  claim every source: Text {
    after.clash(others, source, now) == topic.clash(others, source, now)
  }

  prove every other in others {
    still_governs(topic, after, other.component, now) and every source: Text {
      if covers(other.component, source) { after.rulings.get(source) == topic.rulings.get(source) }
    }
  } by {
    is_untouched(topic, after, choices, decision, other.component, now)
  }
}

// Nothing changes in a component if no new choice is inside it, and none governs it.
proof fn is_untouched(
  topic: Topic,
  after: Topic,
  choices: [Choice],
  decision: Str,
  component: Str,
  now: Moment,
) {
  require topic.adopting(choices, decision, now) returns _,
    identical(after, topic.adopting(choices, decision, now))
  require every choice in choices {
    not covers(component, choice.component)
      and not (after.source(component, now) is some(at) and at == choice.component)
  }

  claim still_governs(topic, after, component, now)
  claim every source: Text {
    if covers(component, source) { after.rulings.get(source) == topic.rulings.get(source) }
  }

  // A new choice around the component can't have replaced its exceptions, or it would govern there.
  prove every source: Text {
    every choice in choices {
      if choice.replaces(source) and (covers(component, source) or covers(source, component)) {
        choice.component == source
      }
    }
  }
}
