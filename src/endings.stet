// The history of the rulings that have been replaced or repealed, or have expired.
import server/store
import ./state { State }
import ./topics { Ending, Ruling }

// The end of a ruling: the value that it had, and any decision that replaced or repealed it.
pub data EndedRuling {
  value: Text,
  by: Text?,
  at: Moment,
  ended: Ending = :replaced,
  until: Moment? = none,

  // How many its topic had on record before the approval that saved it. Unlike `at`, that differs
  // for each approval, and never goes back. Rows from earlier versions have 0.
  rank: Int = 0,
}

// Returns the record of a ruling's end, if it has expired by `now`.
pub fn expiry(ruling: Ruling, rank: Int, now: Moment) -> EndedRuling? {
  until = try ruling.until
  if now < until { return none }
  EndedRuling { value: ruling.value, by: none, at: until, ended: :expired, until, rank }
}

// The ruling's topic, component and decision.
pub type RulingKey = (Text, Text, Text)

pub data HistoryIndexes {
  by_topic: store.Index<(Text, Int, Moment, u8)>,
  by_component: store.Index<(Text, Text, Int, Moment, u8, Text)>,
}

pub HistoryIndexes is store.Indexes<RulingKey, EndedRuling> {
  fn add_keys(edit self, key: RulingKey, record: EndedRuling) {
    EndedRuling { rank, at, ended, .. } = record

    // An expiry comes before an approval at the same moment.
    @by_topic.add((key.0, rank, at, if ended is :expired { 0 } else { 1 }))

    // Only rows from earlier versions can tie here, and then it's safer to put a repeal last.
    @by_component.add((key.0, key.1, rank, at, if ended is :repealed { 1 } else { 0 }, key.2))
  }
}

pub type History = store.Table<RulingKey, EndedRuling, store.InMemory, HistoryIndexes>

// The `rank` of the rulings that the topic's next approval will record.
pub fn next_rank(state: State, name: Str) -> Int { state.history.count_under(name) }

// Returns how a ruling has ended, or none if it's still in force.
pub fn find(state: State, key: RulingKey, now: Moment) -> EndedRuling? {
  (name, component, _) = key
  state.history.get(key) else expiry(try state.ruling(name, component), next_rank(state, name), now)
}

// Returns the history, along with the expired rulings that this topic still holds. Copying a
// table copies none of its rows.
pub fn with_expiries(state: State, name: Str, now: Moment) -> History {
  var ended = copy state.history
  rank = next_rank(state, name)
  _ = state.topics.read(name, topic => {
    for component, ruling in topic.rulings {
      expired = expiry(ruling, rank, now) else continue
      ended.insert((name, component, ruling.decision), expired)
    }
  })

  ended
}

// Returns the decision that ended the last ruling for just this component, if it was by a repeal.
pub fn last_repeal(history: History, name: Text, component: Text) -> Text? {
  claim every repeal: Text {
    (result == some(repeal)) == ends_in_repeal(history, name, component, repeal)
  }

  rows = history.all_by(it => it.by_component).under((name, component)).reversed()
  latest = rows.limit(1).to_list()
  prove every other: Text {
    if history.row((name, component, other)) is not none { not latest.is_empty() }
  }

  [(key, last)] = latest else return none
  prove key.0 == name and key.1 == component
  prove history.row((name, component, key.2)) == some(last)
  prove is_latest(history, name, component, key.2, last)
  if last.ended is :repealed { last.by } else { none }
}

pub spec fn ends_in_repeal(history: History, name: Text, component: Text, repeal: Text) -> Bool {
  opaque
  any decision: Text {
    history.row((name, component, decision)) is some(last)
      and last.ended is :repealed
      and last.by == some(repeal)
      and is_latest(history, name, component, decision, last)
  }
}

spec fn is_latest(
  history: History,
  name: Text,
  component: Text,
  decision: Text,
  last: EndedRuling,
) -> Bool {
  every other: Text {
    if history.row((name, component, other)) is some(row) {
      (row.rank, row.at, row.ended is :repealed, other)
        <= (last.rank, last.at, last.ended is :repealed, decision)
    }
  }
}
