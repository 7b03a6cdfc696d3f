// The rules that the store checks before it saves any change. A row that has changed is `was`
// beforehand, and `new` afterward.
part of state

pub State is saved_state.Stored {
  keeps_members = true

  fn rules(before: State, after: State, edit tx: Tx) {
    // A new table won't compile until it's listed here.
    State { absences, proposals, topics, history: replacements, successors, heartbeat } = after

    is_kept = proposals.all_changes(before.proposals, (_, was, new) => keeps_the_record(was, new))
    record_rule =
      tx.keeps_rule("a proposal is never reworded or removed, and closes only once", is_kept)
    proved require record_rule

    stays_hard = proposals.all_changes(before.proposals, (_, was, new) => {
      was?.round.cost != some(:hard) or new?.round.cost == some(:hard)
    })

    cost_rule = tx.keeps_rule("a proposal that was reviewed as hard stays hard", stays_hard)
    proved require cost_rule

    proof restarts.nobody_is_spoken_for(before, after, tx.user_id, tx.now)
    is_own = proposals.all_changes(
      before.proposals,
      (_, was, new) => speaks_for_self(after, tx.user_id, was, new),
    )
    voice_rule = tx.keeps_rule("engineers speak only for themselves", is_own)
    proved require voice_rule

    is_punctual = proposals.all_changes(before.proposals, (_, _, new) => {
      new is not some(row) or closes_in_time(row, tx.now)
    })

    lapse_rule = tx.keeps_rule(
      "a proposal lapses if it's open at its earliest until, and only then",
      is_punctual,
    )
    proved require lapse_rule

    is_earned = proposals.all_changes(before.proposals, (id, _, new) => {
      new is not some(row)
        or not approves(before, after, id)
        or row.closing?.basis == after.verdict(row.round, tx.now)
    })

    support_rule = tx.keeps_rule("an approval has the support that it needs", is_earned)
    proved require support_rule

    is_timely = proposals.all_changes(before.proposals, (_, was, new) => {
      new is not some(row) or gives_time_to_answer(row.round, was?.round, tx.now)
    })

    notice_rule =
      tx.keeps_rule("a quiet period never begins before its reviewers are called in", is_timely)
    proved require notice_rule

    hides_no_outage = heartbeat == before.heartbeat
      or (heartbeat is some(at) and at == tx.now and before.may_save_heartbeat(tx.now))
    outage_rule = tx.keeps_rule("no quiet period goes on through an outage", hides_no_outage)
    proved require outage_rule

    is_informed = proposals.all_changes(before.proposals, (id, _, new) => {
      new is not some(row)
        or not approves(before, after, id)
        or called_everyone_in(before, row, tx.now)
    })

    tx.guard_rule("a decision's reviewers include the owners of all that it overlaps", is_informed)

    is_decided = topics.all_changes(
      before.topics,
      (name, _, _) => follows_a_decision(before, after, name, tx.now),
    )
    topic_rule = tx.keeps_rule("a topic changes only as a new decision says", is_decided)
    proved require topic_rule

    is_in_force = proposals.all_changes(before.proposals, (id, _, new) => {
      new is not some(row) or not approves(before, after, id) or after.enforces(id, row.terms)
    })

    force_rule = tx.keeps_rule("an approval puts all of its choices in force", is_in_force)
    proved require force_rule

    is_recorded = replacements.all_old_rows(before.history, _ => false)
      and topics.all_changes(
        before.topics,
        (name, _, _) => records_what_ended(before, after, name, tx.now),
      )
    history_rule = tx.keeps_rule("an ended ruling stays on record", is_recorded)
    proved require history_rule

    is_true = replacements.all_changes(before.history, (key, _, new) => {
      new is not some(row) or has_just_ended(before, after, key, row, tx.now)
    })

    ending_rule = tx.keeps_rule("a ruling is recorded as ended only when it ends", is_true)
    proved require ending_rule

    keeps_the_past = absences.all_changes(before.absences, (_, was, new) => {
      was is not some(absence)
        or (absence.engineer == tx.user_id and new == absence.ended_at(tx.now))
    })

    absence_rule =
      tx.keeps_rule("only its engineer ends an absence, and its past stays", keeps_the_past)
    proved require absence_rule

    is_handed_over = successors.all_changes(before.successors, (_, was, new) => {
      tx.role >= admin_role
        and was is none
        and new is some(successor)
        and not successors.has(successor)
    })

    handover_rule =
      tx.keeps_rule("only an admin retires an engineer, for good, to one who stays", is_handed_over)
    proved require handover_rule

    // The rule on reviewers depends on rounds that earlier changes saved, so it's proved from a
    // fact that holds on a new server, and that every change keeps.
    if not tx.skips_proof {
      proof call_ins.survives_an_edit(before, after)
      proved require if all_are_current(before) { all_are_current(after) }
      proved require if all_are_current(before) { is_informed }
    }
  }
}

fn keeps_the_record(before: Proposal?, after: Proposal?) -> Bool {
  was = before else return true
  new = after else return false
  if not was.is_open() { return new == was }
  new.terms == was.terms and new.author == was.author and new.proposed_at == was.proposed_at
}

fn closes_in_time(proposal: Proposal, now: Moment) -> Bool {
  is_in_time = is_before(now, proposal.terms.earliest_until())
  match proposal.status() {
    :open => true
    :approved | :withdrawn => is_in_time
    :lapsed => not is_in_time
  }
}

// Anyone's change may drop an approval, as a new round does. But an objection or an open proposal
// stands until its engineer takes it back, or leaves.
pub fn speaks_for_self(state: State, engineer: Str, before: Proposal?, after: Proposal?) -> Bool {
  new = after else return true
  was = before else return new.author == engineer and new.round.reviews.is_empty()
  if new.status() is :withdrawn and not state.may_take_back(engineer, new.author) { return false }

  forges_none = new.round.reviews.all((reviewer, review) => {
    reviewer == engineer or was.round.reviews.get(reviewer) == some(review)
  })

  forges_none and was.round.reviews.all((reviewer, review) => {
    review.stance is :approve
      or new.round.reviews.has(reviewer)
      or state.may_take_back(engineer, reviewer)
  })
}

fn State.may_take_back(self, engineer: Str, speaker: Str) -> Bool {
  engineer == speaker or @successors.has(speaker)
}

// Whether the change from `before` to `after` approves this proposal.
pub fn approves(before: State, after: State, id: Str) -> Bool {
  before.proposals.read(id, it => it.status()) != some(:approved)
    and after.proposals.read(id, it => it.status()) == some(:approved)
}

fn called_everyone_in(state: State, proposal: Proposal, now: Moment) -> Bool {
  claim if is_current(state, proposal) and proposal.round.span.has(now) { result }

  found = overlaps.find(state, proposal.terms, now)
  needed =
    rounds.new_round(proposal.author, proposal.terms.reversal, found, proposal.round.quiet_from)
  (needed.cost is :easy or proposal.round.cost is :hard)
    and needed.reviewers.all(owner => proposal.round.reviewers.has(owner))
}

pub fn State.enforces(self, id: Str, terms: Terms) -> Bool {
  terms.choices.all(choice => {
    if @ruling(choice.topic, choice.component) is some(it) {
      it.decision == id
    } else {
      choice.repeal
    }
  })
}

fn follows_a_decision(before: State, after: State, name: Str, now: Moment) -> Bool {
  claim if is_newly_decided(before, after, name, now) { result }

  was = before.topics.get(name) else Topic {}
  new = after.topics.get(name) else return false
  before.open_ids().any(id => {
    if not approves(before, after, id) { return false }
    choices = after.proposals.read(id, it => it.terms.choices_on(name)) else return false
    not choices.is_empty() and new == was.adopting(choices, id, now)
  })
}

fn records_what_ended(before: State, after: State, name: Str, now: Moment) -> Bool {
  claim if is_newly_decided(before, after, name, now) { result }

  was = before.topics.get(name) else return true
  new = after.topics.get(name) else return false
  was.rulings.all((component, ruling) => {
    new.rulings.get(component) == some(ruling)
      or after.history.get((name, component, ruling.decision))?.value == some(ruling.value)
  })
}

// Whether the change gives this topic a new decision's choices, and records each ruling that ends.
// The workflow claims this, since a claim can't tell a proof that the two tests above return.
pub spec fn is_newly_decided(before: State, after: State, name: Str, now: Moment) -> Bool {
  opaque
  was = before.topics.row(name) else Topic {}
  new = after.topics.row(name) else return false
  is_adopted = any id: Text {
    before.proposals.row(id)?.is_open() == some(true)
      and approves(before, after, id)
      and after.proposals.row(id) is some(decision)
      and not decision.terms.choices_on(name).is_empty()
      and was.adopting(decision.terms.choices_on(name), id, now) returns _
      and identical(new, was.adopting(decision.terms.choices_on(name), id, now))
  }

  is_adopted and every component, ruling in was.rulings {
    new.rulings.get(component) == some(ruling)
      or after.history.row((name, component, ruling.decision))?.value == some(ruling.value)
  }
}

pub fn has_just_ended(
  before: State,
  after: State,
  key: RulingKey,
  record: EndedRuling,
  now: Moment,
) -> Bool {
  (name, component, decision) = key
  ruling = Ruling { value: record.value, decision, until: record.until }
  if before.ruling(name, component) != some(ruling) { return false }
  by = record.by else return ruling.until == some(record.at) and record.at <= now

  is_ended = after.proposals.read(by, proposal => {
    proposal.terms.choices.any(choice => choice.topic == name and choice.replaces(component))
  })

  is_ended == some(true)
    and record.at == now
    and is_before(now, ruling.until)
    and approves(before, after, by)
}
