part of steady_spans

// Whether the span begins after each past expiry, and ends before that of any overlapped ruling.
spec fn avoids_expiries(span: Span, topic: Topic, choices: [Choice], now: Moment) -> Bool {
  every component, ruling in topic.rulings {
    if ruling.until is some(until) {
      if until <= now {
        span.is_within(Span { from: until })
      } else {
        topic.effect(choices, component, now) is none or span.is_within(Span { until })
      }
    }
  }
}

proof fn nothing_changes_between_expiries(
  state: State,
  terms: Terms,
  span: Span,
  name: Text,
  now: Moment,
) {
  require state.topics.row(name) is not some(topic)
    or avoids_expiries(span, topic, terms.choices_on(name), now)
  claim is_steady_on(state, terms, span, name)

  prove every at: Moment {
    if span.has(at) { has_same_clashes(state, terms, name, now, at) }
  } by {
    if state.topics.row(name) is some(topic) {
      topics.only_overlaps_matter(topic, now, topic, at, terms.choices_on(name))
    }
  }
}

// Whether `terms` have the same overlaps throughout the span.
pub spec fn is_steady(state: State, terms: Terms, span: Span) -> Bool {
  opaque
  every name: Text { is_steady_on(state, terms, span, name) }
}

pub spec fn is_steady_on(state: State, terms: Terms, span: Span, name: Str) -> Bool {
  every at: Moment {
    every then: Moment {
      if span.has(at) and span.has(then) { has_same_clashes(state, terms, name, at, then) }
    }
  }
}

pub spec fn has_same_clashes(
  state: State,
  terms: Terms,
  name: Str,
  at: Moment,
  then: Moment,
) -> Bool {
  every component: Text {
    state.clash(terms, name, component, at) == state.clash(terms, name, component, then)
  }
}
