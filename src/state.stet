// The stored data, and the rules that every change to it follows.
import server/saved_state { Tx }
import server/store
import ./absences { Absence }
import ./accounts { admin_role }
import ./approval { Basis, Round }
import ./proofs/call_ins { all_are_current, is_current }
import ./notice { gives_time_to_answer }
import ./outages { counted_until, follows_an_outage, needs_a_restart }
import ./overlaps
import ./proposals { Proposal, Status, Terms }
import ./restarts
import ./rounds
import ./spans { earliest, is_before }
import ./succession
import ./topics { Choice, Clash, Ending, Ruling, Topic }

pub data ProposalIndexes {
  status: store.Index<Text>,
  author: store.Index<Text>,
  open_by_author: store.Index<Text>,
  wake_at: store.Due,
}

pub ProposalIndexes is store.Indexes<Text, Proposal> {
  fn add_keys(edit self, _id: Text, proposal: Proposal) {
    @status.add(proposal.status().name)
    @author.add(proposal.author)
    if proposal.is_open() {
      @open_by_author.add(proposal.author)
      lapses_at = proposal.terms.earliest_until()
      @wake_at.add(earliest(lapses_at, earliest(proposal.wake_at, proposal.round.span.until)))

      // It may lapse while nothing can be saved, so a list has to look at each row's status.
      if lapses_at is not none { @status.add(Status.lapsed.name) }
    }
  }
}

// A temporary ruling's `until`, topic and component.
pub type ExpiryKey = (Moment, Text, Text)

pub data TopicIndexes { until: store.Index<ExpiryKey> }

pub TopicIndexes is store.Indexes<Text, Topic> {
  fn add_keys(edit self, name: Text, topic: Topic) {
    for component, ruling in topic.rulings {
      if ruling.until is some(until) { @until.add((until, name, component)) }
    }
  }
}

pub type Topics = store.Table<Text, Topic, store.InMemory, TopicIndexes>

// The end of a ruling: the value that it had, and any decision that replaced or repealed it.
pub data EndedRuling {
  value: Text,
  by: Text?,
  at: Moment,
  ended: Ending = :replaced,
  until: Moment? = none,

  // How many its topic had on record before the approval that saved it. Unlike `at`, that differs
  // for each approval, and never goes back. Rows from earlier versions have 0.
  rank: Int = 0,
}

// Returns the record of a ruling's end, if it has expired by `now`.
pub fn expiry(ruling: Ruling, rank: Int, now: Moment) -> EndedRuling? {
  until = try ruling.until
  if now < until { return none }
  EndedRuling { value: ruling.value, by: none, at: until, ended: :expired, until, rank }
}

// The ruling's topic, component and decision.
pub type RulingKey = (Text, Text, Text)

pub data HistoryIndexes {
  by_topic: store.Index<(Text, Int, Moment, u8)>,
  by_component: store.Index<(Text, Text, Int, Moment, u8, Text)>,
}

pub HistoryIndexes is store.Indexes<RulingKey, EndedRuling> {
  fn add_keys(edit self, key: RulingKey, record: EndedRuling) {
    EndedRuling { rank, at, ended, .. } = record

    // An expiry comes before an approval at the same moment.
    @by_topic.add((key.0, rank, at, if ended is :expired { 0 } else { 1 }))

    // Only rows from earlier versions can tie here, and then it's safer to put a repeal last.
    @by_component.add((key.0, key.1, rank, at, if ended is :repealed { 1 } else { 0 }, key.2))
  }
}

pub type History = store.Table<RulingKey, EndedRuling, store.InMemory, HistoryIndexes>

pub data AbsenceIndexes { engineer: store.Index<Text>, recorded_by: store.Index<Text> }

pub AbsenceIndexes is store.Indexes<Text, Absence> {
  fn add_keys(edit self, _id: Text, absence: Absence) {
    @engineer.add(absence.engineer)
    if absence.recorded_by is some(recorder) { @recorded_by.add(recorder) }
  }
}

pub type State {
  // For each engineer who has left, the one who took over their decisions.
  pub successors: store.Table<Text, Text> = store.Table(),

  pub absences: store.Table<Text, Absence, store.InMemory, AbsenceIndexes> = store.Table(),
  pub proposals: store.Table<Text, Proposal, store.InMemory, ProposalIndexes> = store.Table(),
  pub topics: Topics = store.Table(),
  pub history: History = store.Table(),

  // When the server was last known to be serving, and able to save changes.
  pub heartbeat: Moment? = none,
}

pub State is store.Tables { history as "replacements" }

pub fn State.owner(self, author: Str) -> Text { succession.owner(@successors, author) }

// Returns the stored ruling that was made for just this topic and component. It may have expired.
fn State.ruling(self, name: Str, component: Str) -> Ruling? {
  try @topics.read(name, topic => topic.rulings.get(component).map(ruling => copy ruling))
}

// The `rank` of the rulings that the topic's next approval will record.
pub fn State.next_rank(self, name: Str) -> Int { @history.count_under(name) }

// Returns how a ruling has ended, or none if it's still in force.
pub fn State.ended_ruling(self, key: RulingKey, now: Moment) -> EndedRuling? {
  (name, component, _) = key
  @history.get(key) else expiry(try @ruling(name, component), @next_rank(name), now)
}

// Returns the repeal that this choice would undo, whether easy or hard.
pub fn State.repeal_undone_by(self, choice: Choice) -> Text? {
  claim every repeal: Text { (result == some(repeal)) == @is_undone_by(repeal, choice) }

  if choice.repeal { return none }
  last = try last_repeal(@history, choice.topic, choice.component)
  if @ruling(choice.topic, choice.component) is none { last } else { none }
}

// Whether the choice has a value, and `repeal` repealed the last ruling for just its component.
pub spec fn State.is_undone_by(self, repeal: Text, choice: Choice) -> Bool {
  not choice.repeal
    and @topics.row(choice.topic)?.rulings.has(choice.component) != some(true)
    and ends_in_repeal(@history, choice.topic, choice.component, repeal)
}

fn last_repeal(ended: History, name: Text, component: Text) -> Text? {
  claim every repeal: Text {
    (result == some(repeal)) == ends_in_repeal(ended, name, component, repeal)
  }

  rows = ended.all_by(it => it.by_component).under((name, component)).reversed()
  latest = rows.limit(1).to_list()
  prove every other: Text {
    if ended.row((name, component, other)) is not none { not latest.is_empty() }
  }

  [(key, last)] = latest else return none
  prove key.0 == name and key.1 == component
  prove ended.row((name, component, key.2)) == some(last)
  prove is_latest(ended, name, component, key.2, last)
  if last.ended is :repealed { last.by } else { none }
}

spec fn ends_in_repeal(ended: History, name: Text, component: Text, repeal: Text) -> Bool {
  opaque
  any decision: Text {
    ended.row((name, component, decision)) is some(last)
      and last.ended is :repealed
      and last.by == some(repeal)
      and is_latest(ended, name, component, decision, last)
  }
}

spec fn is_latest(
  ended: History,
  name: Text,
  component: Text,
  decision: Text,
  last: EndedRuling,
) -> Bool {
  every other: Text {
    if ended.row((name, component, other)) is some(row) {
      (row.rank, row.at, row.ended is :repealed, other)
        <= (last.rank, last.at, last.ended is :repealed, decision)
    }
  }
}

// Returns `history`, along with the expired rulings that this topic still holds. Copying a
// table copies none of its rows.
pub fn State.with_expiries(self, name: Str, now: Moment) -> History {
  var ended = copy @history
  rank = @next_rank(name)
  _ = @topics.read(name, topic => {
    for component, ruling in topic.rulings {
      expired = expiry(ruling, rank, now) else continue
      ended.insert((name, component, ruling.decision), expired)
    }
  })

  ended
}

// Returns `topics`, along with an empty one for each of these that has never been decided.
pub fn State.topics_including(self, names: [Text]) -> Topics {
  var listed = copy @topics
  for name in names {
    if not listed.has(name) { listed.insert(name, Topic {}) }
  }

  listed
}

// How `terms` overlap the stored ruling for this topic and component, if they do.
pub spec fn State.clash(self, terms: Terms, name: Str, component: Str, at: Moment) -> Clash? {
  (try @topics.row(name)).clash(terms.choices_on(name), component, at)
}

pub spec fn State.is_clear_of(self, terms: Terms, decision: Str, at: Moment) -> Bool {
  every name: Text {
    every component: Text {
      @clash(terms, name, component, at) is not some(clash) or clash.decision != decision
    }
  }
}

pub fn State.absence_quota_used(self, engineer: Str) -> Int {
  @absences.count_by(it => it.recorded_by, engineer)
}

pub fn State.reviewer_absences(self, round: Round) -> List<Absence> {
  // None is missed, so nobody who was away is taken to have been there.
  claim every id: Text {
    if @absences.row(id) is some(absence) and round.reviewers.has(absence.engineer) {
      result.has(absence)
    }
  }

  round.reviewers.flat_map(reviewer => @absences.all_with_key(it => it.engineer, reviewer).values())
}

pub fn State.verdict(self, round: Round, now: Moment) -> Basis? {
  // This makes the claims of `Round.verdict` hold here too.
  claim result == round.verdict(@reviewer_absences(round), counted_until(@heartbeat, now))

  // A required reviewer's silence only counts if 24 hours of the quiet period are covered by none
  // of their stored absences.
  claim every reviewer in round.reviewers {
    if result is not none and not round.reviews.has(reviewer) {
      start = round.quiet_from.micros()
      range_list(start, start + 72h.micros()).count(at => @is_present(reviewer, at)) >= 24h.micros()
    }
  }

  round.verdict(@reviewer_absences(round), counted_until(@heartbeat, now))
}

spec fn State.is_present(self, engineer: Str, at: Int) -> Bool {
  every id: Text {
    if @absences.row(id) is some(absence) and absence.engineer == engineer {
      at < absence.from.micros() or at >= absence.until.micros()
    }
  }
}

pub fn State.open_ids(self) -> List<Text> {
  @proposals.all_with_key(it => it.status, Status.open.name).keys()
}

// A new heartbeat leaves no sign of an outage before it. So it has to wait until each quiet period
// that the outage interrupted has started again.
pub fn State.may_save_heartbeat(self, now: Moment) -> Bool {
  claim result == every id: Text {
    @proposals.row(id) is not some(proposal) or not needs_a_restart(proposal, @heartbeat, now)
  }

  not follows_an_outage(@heartbeat, now)
    or @open_ids()
      .all(id => @proposals.read(id, it => needs_a_restart(it, @heartbeat, now)) != some(true))
}

pub const database = saved_state.Database<State>.new()

pub State is saved_state.Stored {
  keeps_members = true

  fn rules(before: State, after: State, edit tx: Tx) {
    // A new table won't compile until it's listed here.
    State { absences, proposals, topics, history: replacements, successors, heartbeat } = after

    is_kept = proposals.all_changes(before.proposals, (_, was, now) => keeps_the_record(was, now))
    record_rule =
      tx.keeps_rule("a proposal is never reworded or removed, and closes only once", is_kept)
    proved require record_rule

    stays_hard = proposals.all_changes(before.proposals, (_, was, now) => {
      was?.round.cost != some(:hard) or now?.round.cost == some(:hard)
    })

    cost_rule = tx.keeps_rule("a proposal that was reviewed as hard stays hard", stays_hard)
    proved require cost_rule

    proof restarts.nobody_is_spoken_for(before, after, tx.user_id, tx.now)
    is_own = proposals.all_changes(
      before.proposals,
      (_, was, now) => speaks_for_self(after, tx.user_id, was, now),
    )
    voice_rule = tx.keeps_rule("engineers speak only for themselves", is_own)
    proved require voice_rule

    is_punctual = proposals.all_changes(before.proposals, (_, _, now) => {
      now is not some(row) or closes_in_time(row, tx.now)
    })

    lapse_rule = tx.keeps_rule(
      "a proposal lapses if it's open at its earliest until, and only then",
      is_punctual,
    )
    proved require lapse_rule

    is_earned = proposals.all_changes(before.proposals, (id, _, now) => {
      now is not some(row)
        or not approves(before, after, id)
        or row.closing?.basis == after.verdict(row.round, tx.now)
    })

    support_rule = tx.keeps_rule("an approval has the support that it needs", is_earned)
    proved require support_rule

    is_timely = proposals.all_changes(before.proposals, (_, was, now) => {
      now is not some(row) or gives_time_to_answer(row.round, was?.round, tx.now)
    })

    notice_rule =
      tx.keeps_rule("a quiet period never begins before its reviewers are called in", is_timely)
    proved require notice_rule

    hides_no_outage = heartbeat == before.heartbeat
      or (heartbeat is some(at) and at == tx.now and before.may_save_heartbeat(tx.now))
    outage_rule = tx.keeps_rule("no quiet period goes on through an outage", hides_no_outage)
    proved require outage_rule

    is_informed = proposals.all_changes(before.proposals, (id, _, now) => {
      now is not some(row)
        or not approves(before, after, id)
        or called_everyone_in(before, row, tx.now)
    })

    tx.guard_rule("a decision's reviewers include the owners of all that it overlaps", is_informed)

    is_decided = topics.all_changes(
      before.topics,
      (name, _, _) => follows_a_decision(before, after, name, tx.now),
    )
    topic_rule = tx.keeps_rule("a topic changes only as a new decision says", is_decided)
    proved require topic_rule

    is_in_force = proposals.all_changes(before.proposals, (id, _, now) => {
      now is not some(row) or not approves(before, after, id) or after.enforces(id, row.terms)
    })

    force_rule = tx.keeps_rule("an approval puts all of its choices in force", is_in_force)
    proved require force_rule

    is_recorded = replacements.all_old_rows(before.history, _ => false)
      and topics.all_changes(
        before.topics,
        (name, _, _) => records_what_ended(before, after, name, tx.now),
      )
    history_rule = tx.keeps_rule("an ended ruling stays on record", is_recorded)
    proved require history_rule

    is_true = replacements.all_changes(before.history, (key, _, now) => {
      now is not some(row) or has_just_ended(before, after, key, row, tx.now)
    })

    ending_rule = tx.keeps_rule("a ruling is recorded as ended only when it ends", is_true)
    proved require ending_rule

    keeps_the_past = absences.all_changes(before.absences, (_, was, now) => {
      was is not some(absence)
        or (absence.engineer == tx.user_id and now == absence.ended_at(tx.now))
    })

    absence_rule =
      tx.keeps_rule("only its engineer ends an absence, and its past stays", keeps_the_past)
    proved require absence_rule

    is_handed_over = successors.all_changes(before.successors, (_, was, now) => {
      tx.role >= admin_role
        and was is none
        and now is some(successor)
        and not successors.has(successor)
    })

    handover_rule =
      tx.keeps_rule("only an admin retires an engineer, for good, to one who stays", is_handed_over)
    proved require handover_rule

    // The rule on reviewers depends on rounds that earlier changes saved, so it's proved from a
    // fact that holds on a new server, and that every change keeps.
    if not tx.skips_proof {
      proof call_ins.survives_an_edit(before, after)
      proved require if all_are_current(before) { all_are_current(after) }
      proved require if all_are_current(before) { is_informed }
    }
  }
}

fn keeps_the_record(before: Proposal?, after: Proposal?) -> Bool {
  was = before else return true
  now = after else return false
  if not was.is_open() { return now == was }
  now.terms == was.terms and now.author == was.author and now.proposed_at == was.proposed_at
}

fn closes_in_time(proposal: Proposal, now: Moment) -> Bool {
  is_in_time = is_before(now, proposal.terms.earliest_until())
  match proposal.status() {
    :open => true
    :approved | :withdrawn => is_in_time
    :lapsed => not is_in_time
  }
}

// Anyone's change may drop an approval, as a new round does. But an objection or an open proposal
// stands until its engineer takes it back, or leaves.
pub fn speaks_for_self(state: State, engineer: Str, before: Proposal?, after: Proposal?) -> Bool {
  now = after else return true
  was = before else return now.author == engineer and now.round.reviews.is_empty()
  if now.status() is :withdrawn and not state.may_take_back(engineer, now.author) { return false }

  forges_none = now.round.reviews.all((reviewer, review) => {
    reviewer == engineer or was.round.reviews.get(reviewer) == some(review)
  })

  forges_none and was.round.reviews.all((reviewer, review) => {
    review.stance is :approve
      or now.round.reviews.has(reviewer)
      or state.may_take_back(engineer, reviewer)
  })
}

fn State.may_take_back(self, engineer: Str, speaker: Str) -> Bool {
  engineer == speaker or @successors.has(speaker)
}

// Whether the change from `before` to `after` approves this proposal.
pub fn approves(before: State, after: State, id: Str) -> Bool {
  before.proposals.read(id, it => it.status()) != some(:approved)
    and after.proposals.read(id, it => it.status()) == some(:approved)
}

fn called_everyone_in(state: State, proposal: Proposal, at: Moment) -> Bool {
  claim if is_current(state, proposal) and proposal.round.span.has(at) { result }

  found = overlaps.find(state, proposal.terms, at)
  needed =
    rounds.new_round(proposal.author, proposal.terms.reversal, found, proposal.round.quiet_from)
  (needed.cost is :easy or proposal.round.cost is :hard)
    and needed.reviewers.all(owner => proposal.round.reviewers.has(owner))
}

pub fn State.enforces(self, id: Str, terms: Terms) -> Bool {
  terms.choices.all(choice => {
    if @ruling(choice.topic, choice.component) is some(it) {
      it.decision == id
    } else {
      choice.repeal
    }
  })
}

fn follows_a_decision(before: State, after: State, name: Str, at: Moment) -> Bool {
  claim if is_newly_decided(before, after, name, at) { result }

  was = before.topics.get(name) else Topic {}
  now = after.topics.get(name) else return false
  before.open_ids().any(id => {
    if not approves(before, after, id) { return false }
    choices = after.proposals.read(id, it => it.terms.choices_on(name)) else return false
    not choices.is_empty() and now == was.adopting(choices, id, at)
  })
}

fn records_what_ended(before: State, after: State, name: Str, at: Moment) -> Bool {
  claim if is_newly_decided(before, after, name, at) { result }

  was = before.topics.get(name) else return true
  now = after.topics.get(name) else return false
  was.rulings.all((component, ruling) => {
    now.rulings.get(component) == some(ruling)
      or after.history.get((name, component, ruling.decision))?.value == some(ruling.value)
  })
}

// Whether the change gives this topic a new decision's choices, and records each ruling that ends.
// The workflow claims this, since a claim can't tell a proof that the two tests above return.
pub spec fn is_newly_decided(before: State, after: State, name: Str, at: Moment) -> Bool {
  opaque
  was = before.topics.row(name) else Topic {}
  now = after.topics.row(name) else return false
  is_adopted = any id: Text {
    before.proposals.row(id)?.is_open() == some(true)
      and approves(before, after, id)
      and after.proposals.row(id) is some(decision)
      and not decision.terms.choices_on(name).is_empty()
      and was.adopting(decision.terms.choices_on(name), id, at) returns _
      and identical(now, was.adopting(decision.terms.choices_on(name), id, at))
  }

  is_adopted and every component, ruling in was.rulings {
    now.rulings.get(component) == some(ruling)
      or after.history.row((name, component, ruling.decision))?.value == some(ruling.value)
  }
}

pub fn has_just_ended(
  before: State,
  after: State,
  key: RulingKey,
  record: EndedRuling,
  now: Moment,
) -> Bool {
  (name, component, decision) = key
  ruling = Ruling { value: record.value, decision, until: record.until }
  if before.ruling(name, component) != some(ruling) { return false }
  by = record.by else return ruling.until == some(record.at) and record.at <= now

  is_ended = after.proposals.read(by, proposal => {
    proposal.terms.choices.any(choice => choice.topic == name and choice.replaces(component))
  })

  is_ended == some(true)
    and record.at == now
    and is_before(now, ruling.until)
    and approves(before, after, by)
}
