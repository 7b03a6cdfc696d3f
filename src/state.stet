// The stored tables, and the lookups that they answer.
part state_rules

import server/saved_state { Tx }
import server/store
import ./absences { Absence }
import ./accounts { admin_role }
import ./approval { Basis, Round }
import ./endings { EndedRuling, History, RulingKey }
import ./notice { gives_time_to_answer }
import ./outages { counted_until, follows_an_outage, needs_a_restart }
import ./overlaps
import ./proofs/call_ins { all_are_current, is_current }
import ./proposals { Proposal, Status, Terms }
import ./restarts
import ./rounds
import ./spans { earliest, is_before }
import ./succession
import ./topics { Clash, Ruling, Topic }

pub data ProposalIndexes {
  status: store.Index<Text>,
  author: store.Index<Text>,
  open_by_author: store.Index<Text>,
  wake_at: store.Due,
}

pub ProposalIndexes is store.Indexes<Text, Proposal> {
  fn add_keys(edit self, _id: Text, proposal: Proposal) {
    @status.add(proposal.status().name)
    @author.add(proposal.author)
    if proposal.is_open() {
      @open_by_author.add(proposal.author)
      lapses_at = proposal.terms.earliest_until()
      @wake_at.add(earliest(lapses_at, earliest(proposal.wake_at, proposal.round.span.until)))

      // It may lapse while nothing can be saved, so a list has to look at each row's status.
      if lapses_at is not none { @status.add(Status.lapsed.name) }
    }
  }
}

// A temporary ruling's `until`, topic and component.
pub type ExpiryKey = (Moment, Text, Text)

pub data TopicIndexes { until: store.Index<ExpiryKey> }

pub TopicIndexes is store.Indexes<Text, Topic> {
  fn add_keys(edit self, name: Text, topic: Topic) {
    for component, ruling in topic.rulings {
      if ruling.until is some(until) { @until.add((until, name, component)) }
    }
  }
}

pub type Topics = store.Table<Text, Topic, store.InMemory, TopicIndexes>

pub data AbsenceIndexes { engineer: store.Index<Text>, recorded_by: store.Index<Text> }

pub AbsenceIndexes is store.Indexes<Text, Absence> {
  fn add_keys(edit self, _id: Text, absence: Absence) {
    @engineer.add(absence.engineer)
    if absence.recorded_by is some(recorder) { @recorded_by.add(recorder) }
  }
}

pub type State {
  // For each engineer who has left, the one who took over their decisions.
  pub successors: store.Table<Text, Text> = store.Table(),

  pub absences: store.Table<Text, Absence, store.InMemory, AbsenceIndexes> = store.Table(),
  pub proposals: store.Table<Text, Proposal, store.InMemory, ProposalIndexes> = store.Table(),
  pub topics: Topics = store.Table(),
  pub history: History = store.Table(),

  // When the server was last known to be serving, and able to save changes.
  pub heartbeat: Moment? = none,
}

pub State is store.Tables { history as "replacements" }

pub fn State.owner(self, author: Str) -> Text { succession.owner(@successors, author) }

// Returns the stored ruling that was made for just this topic and component. It may have expired.
pub fn State.ruling(self, name: Str, component: Str) -> Ruling? {
  try @topics.read(name, topic => topic.rulings.get(component).map(ruling => copy ruling))
}

// Returns `topics`, along with an empty one for each of these that has never been decided.
pub fn State.topics_including(self, names: [Text]) -> Topics {
  var listed = copy @topics
  for name in names {
    if not listed.has(name) { listed.insert(name, Topic {}) }
  }

  listed
}

// How `terms` overlap the stored ruling for this topic and component, if they do.
pub spec fn State.clash(self, terms: Terms, name: Str, component: Str, at: Moment) -> Clash? {
  (try @topics.row(name)).clash(terms.choices_on(name), component, at)
}

pub spec fn State.is_clear_of(self, terms: Terms, decision: Str, at: Moment) -> Bool {
  every name: Text {
    every component: Text {
      @clash(terms, name, component, at) is not some(clash) or clash.decision != decision
    }
  }
}

pub fn State.absence_quota_used(self, engineer: Str) -> Int {
  @absences.count_by(it => it.recorded_by, engineer)
}

pub fn State.reviewer_absences(self, round: Round) -> List<Absence> {
  // None is missed, so nobody who was away is taken to have been there.
  claim every id: Text {
    if @absences.row(id) is some(absence) and round.reviewers.has(absence.engineer) {
      result.has(absence)
    }
  }

  round.reviewers.flat_map(reviewer => @absences.all_with_key(it => it.engineer, reviewer).values())
}

pub fn State.verdict(self, round: Round, now: Moment) -> Basis? {
  // This makes the claims of `Round.verdict` hold here too.
  claim result == round.verdict(@reviewer_absences(round), counted_until(@heartbeat, now))

  // A required reviewer's silence only counts if 24 hours of the quiet period are covered by none
  // of their stored absences.
  claim every reviewer in round.reviewers {
    if result is not none and not round.reviews.has(reviewer) {
      start = round.quiet_from.micros()
      range_list(start, start + 72h.micros()).count(at => @is_present(reviewer, at)) >= 24h.micros()
    }
  }

  round.verdict(@reviewer_absences(round), counted_until(@heartbeat, now))
}

spec fn State.is_present(self, engineer: Str, at: Int) -> Bool {
  every id: Text {
    if @absences.row(id) is some(absence) and absence.engineer == engineer {
      at < absence.from.micros() or at >= absence.until.micros()
    }
  }
}

pub fn State.open_ids(self) -> List<Text> {
  @proposals.all_with_key(it => it.status, Status.open.name).keys()
}

// A new heartbeat leaves no sign of an outage before it. So it has to wait until each quiet period
// that the outage interrupted has started again.
pub fn State.may_save_heartbeat(self, now: Moment) -> Bool {
  claim result == every id: Text {
    @proposals.row(id) is not some(proposal) or not needs_a_restart(proposal, @heartbeat, now)
  }

  not follows_an_outage(@heartbeat, now)
    or @open_ids()
      .all(id => @proposals.read(id, it => needs_a_restart(it, @heartbeat, now)) != some(true))
}

pub const database = saved_state.Database<State>.new()
