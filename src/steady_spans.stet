// How long a round's overlaps hold, before an expiry changes them and restarts its review.
part proofs/steady_spans

import ./proposals { Terms }
import ./spans { Span, is_before }
import ./state { State }
import ./topics { Choice, Topic }

// Returns a span around `now` in which no expiry changes what `terms` overlap. It ends when one of
// those rulings expires. Its start only matters if the clock is set back.
pub fn steady_span(state: State, terms: Terms, now: Moment) -> Span {
  claim result.has(now) and is_steady(state, terms, result)

  var span = Span {}
  by_topic = terms.choices_by_topic()
  for name, choices in by_topic {
    invariant every done: Text {
      if by_topic.has(done) and not _rest.has(done) and state.topics.row(done) is some(topic) {
        avoids_expiries(span, topic, terms.choices_on(done), now)
      }
    }

    _ = state.topics.read(name, topic => shorten(edit span, topic, choices, now))
  }

  prove every name: Text { is_steady_on(state, terms, span, name) } by {
    if not terms.choices_on(name).is_empty() {
      nothing_changes_between_expiries(state, terms, span, name, now)
    }
  }

  span
}

fn shorten(edit span: Span, topic: Topic, choices: [Choice], now: Moment) {
  proved require span.has(now)
  claim span.has(now) and span.is_within(old span) and avoids_expiries(span, topic, choices, now)

  for component, ruling in topic.rulings {
    until = ruling.until else continue
    if until <= now {
      span.from = max(span.from else until, until)
    } else if is_before(until, span.until) and topic.effect(choices, component, now) is not none {
      span.until = until
    }
  }
}
