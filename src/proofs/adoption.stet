part of adoption

// An adoption keeps the rules on topics and their history.
proof fn adoption_keeps_the_rules(before: State, after: State, id: Str, terms: Terms, now: Moment) {
  require is_adoption(before, after, id, terms, now)
  require before.proposals.row(id)?.is_open() == some(true)
  require approves(before, after, id), after.proposals.row(id)?.terms == some(terms)
  claim after.enforces(id, terms)
  claim every name: Text {
    if not identical(after.topics.row(name), before.topics.row(name)) {
      is_newly_decided(before, after, name, now)
    }
  }

  claim every key: RulingKey {
    if after.history.row(key) != before.history.row(key) {
      before.history.row(key) is none
        and after.history.row(key) is some(row)
        and has_just_ended(before, after, key, row, now)
    }
  }

  prove every name: Text {
    if not terms.choices_on(name).is_empty() { is_newly_decided(before, after, name, now) }
  }

  prove every key: RulingKey {
    if after.history.row(key) != before.history.row(key) {
      before.history.row(key) is none
        and after.history.row(key) is some(row)
        and has_just_ended(before, after, key, row, now)
    }
  } by {
    prove has_adopted(before, after, key.0, terms.choices_on(key.0), id, now)
  }
}

// An adoption doesn't change the overlaps of `others`, unless they overlap its decision, or
// something that it ends.
pub proof fn overlaps_stay(
  before: State,
  after: State,
  id: Str,
  terms: Terms,
  now: Moment,
  others: Terms,
) {
  require is_adoption(before, after, id, terms, now), after.is_clear_of(others, id, now)
  require are_all_spared(before, others, terms, now)
  claim every name: Text {
    every component: Text {
      after.clash(others, name, component, now) == before.clash(others, name, component, now)
    }
  } by {
    if not terms.choices_on(name).is_empty() and after.topics.row(name) is some(topic) {
      was = before.topics.row(name) else Topic {}
      prove overlaps.are_spared_on(before, others, terms, name, now)

      topics.other_overlaps_stay(
        was,
        topic,
        terms.choices_on(name),
        id,
        others.choices_on(name),
        now,
      )
    }
  }
}

// If it leaves their overlaps alone now, it does so throughout their span.
pub proof fn span_stays_steady(
  before: State,
  after: State,
  id: Str,
  terms: Terms,
  now: Moment,
  others: Terms,
  span: Span,
  name: Text,
) {
  require is_adoption(before, after, id, terms, now), after.is_clear_of(others, id, now)
  require is_before(now, terms.earliest_until())
  require span.has(now), is_steady_on(before, others, span, name)
  require every component: Text {
    after.clash(others, name, component, now) == before.clash(others, name, component, now)
  }

  claim is_steady_on(after, others, span, name)

  prove every at: Moment {
    if span.has(at) { has_same_clashes(after, others, name, now, at) }
  } by {
    prove has_same_clashes(before, others, name, now, at)
    if not terms.choices_on(name).is_empty() and after.topics.row(name) is some(topic) {
      was = before.topics.row(name) else Topic {}
      topics.later_overlaps_stay(
        was,
        topic,
        terms.choices_on(name),
        id,
        others.choices_on(name),
        now,
        at,
      )
    }
  }
}
