// What governs a component, and the decisions behind that. Anyone may ask, without signing in.
// What's pending, and the list of what will expire, are for the team.
import format
import json { Json }
import server/auth
import server/http { Anyone, IfSignedIn, Request, SignedIn }
import server/members { Members }
import server/verbs { Verbs }
import ./accounts { name_of }
import ./clock { as_read_time }
import ./components { Component, TopicName, covers }
import ./endings
import ./paging { Page, PageSize, Paging, usual_page_size }
import ./pending { PendingView }
import ./spans { until_text }
import ./state { ExpiryKey, State, database }
import ./topics { Ending, Ruling, Topic }

const max_pending_listed = 20

pub fn add_routes(edit router: http.Router<Text>) {
  router.read("GET /expiring", list_expiring)
  router.read("GET /governing", governing)
  router.read("GET /replaced", replaced)
}

pub data RulingView is Json {
  component: Text,
  value: Text,
  until: Text? = none,
  decision: Text,
  title: Text,
  owner: Text,
  approved_at: Moment,
  ended: Ending? = none,
  replaced_by: Text? = none,
  replaced_at: Moment? = none,
}

fn ruling_view(state: State, team: Members, component: Str, ruling: Ruling) -> RulingView {
  shown = state.proposals.read(ruling.decision, decision => RulingView {
    component,
    value: ruling.value,
    until: until_text(ruling.until),
    decision: ruling.decision,
    title: decision.terms.title,
    owner: name_of(team, state.owner(decision.author)),
    approved_at: decision.closing?.at else panic("a ruling's decision is still open"),
  })

  shown else panic("a ruling's decision isn't stored")
}

pub data Answer {
  topic: Text,
  governing: RulingView?,  // This is none if the topic only has exceptions or pending choices.
  exception_to: List<RulingView>,  // These are in force around it, nearest first.
  exceptions: List<RulingView>,  // These govern parts of the component.
  replaced: Page<RulingView>,

  // These are left out for a stranger, and are never null.
  pending: List<PendingView>??,
  pending_count: Int??,
}

pub Answer is Json { writes_null = true }

// Returns none if nothing on the topic is decided or pending for any of the component. `proposed`
// has all of its pending choices there, or is none for a stranger.
pub fn answer(
  state: State,
  team: Members,
  name: Str,
  topic: Topic,
  proposed: [PendingView]?,
  component: Str,
  now: Moment,
) -> Answer? {
  // What it says is governing hasn't reached its `until`.
  claim if result?.governing is some(shown) {
    topic.rulings.get(shown.component) is some(ruling)
      and ruling.decision == shown.decision
      and (ruling.until is not some(until) or now < until)
  }

  // Whatever is pending, it only shows a stored ruling as an exception too.
  claim if result is some(reply) {
    every shown in reply.exceptions {
      topic.rulings.get(shown.component)?.decision == some(shown.decision)
    }
  }

  // Each pending choice is counted, even if it isn't listed or nothing has been decided.
  claim if proposed is some(all) and not all.is_empty() {
    result is some(reply) and reply.pending_count == some(some(all.size))
  }

  source = topic.source(component, now)
  inside = topic.exceptions(component, now)
  is_pending = proposed is some(choices) and not choices.is_empty()
  if source is none and inside.is_empty() and not is_pending { return none }

  around = topic.rulings.keys()
    .filter(other => covers(other, component) and source != some(other) and topic.has(other, now))
  Answer {
    topic: name,
    governing: source.map(at => ruling_view(state, team, at, topic.rulings[at])),
    exception_to: around
      .sorted_by(at => -at.size)
      .map(at => ruling_view(state, team, at, topic.rulings[at])),
    exceptions: inside.map(at => ruling_view(state, team, at, topic.rulings[at])),
    replaced: history(state, team, name, component, "", usual_page_size, now),
    pending: proposed.map(all => some(copy all.first_items(max_pending_listed))),
    pending_count: proposed.map(all => some(all.size)),
  }
}

// The ended rulings that were made for the component, around it or inside it, latest first.
pub fn history(
  state: State,
  team: Members,
  topic: Str,
  component: Str,
  from: Str,
  limit: Int,
  now: Moment,
) -> Page<RulingView> {
  rows = endings.with_expiries(state, topic, now).all_by(it => it.by_topic).under(topic).reversed()
  page = rows.page(from, limit, ((_, at, decision), record) => {
    if not covers(at, component) and not covers(component, at) { return none }
    shown =
      ruling_view(state, team, at, Ruling { value: record.value, decision, until: record.until })

    RulingView { ..shown, ended: record.ended, replaced_by: record.by, replaced_at: record.at }
  })

  Page { items: page.items, next: page.next }
}

data Question is http.Query {
  component: Component,
  topic: TopicName? = none,
  from: Text = "",
  limit: PageSize = usual_page_size,
}

// Whether this is a request for `/governing` whose token is unknown or has ended. A stranger's
// answer would look to that teammate as if nothing were pending.
pub fn refuses_token(request: http.SignInRequest, caller: auth.SignIn<Text>) -> Bool {
  is_governing = request.without_body().path == "/governing"
  caller is :unknown | :expired and is_governing and has_a_token(request)
}

// A token counts even if it's mangled. A proxy's Basic credentials aren't one.
fn has_a_token(request: http.SignInRequest) -> Bool {
  header = request.credential("authorization") catch _ { return true }
  header is some(sent) and sent.basic() is none and sent.index_in(["", "Bearer"]) is none
}

fn governing(asker: IfSignedIn<Text>, request: Request, asked: Question) -> Page<Answer> {
  team = database.members()
  is_teammate = asker.caller is not none

  // Rulings go by the exact time, since an `until` may fall between two milliseconds. What's
  // pending goes by the rounded time, so that it agrees with `/proposals/:id`.
  now = Clock.now()
  proposals_at = as_read_time(now)
  database.read(request, state => {
    found = if is_teammate {
      pending.find(state, team, asked.topic, asked.component, proposals_at)
    } else {
      Map()
    }

    listed = state.topics_including(found.keys())
    all = listed.all()
    rows = if asked.topic is some(name) { all.from(name).through(name) } else { all }
    page = rows.page(asked.from, asked.limit, (name, topic) => {
      proposed = if is_teammate { some(found.get(name) else []) } else { none }
      answer(state, team, name, topic, proposed, asked.component, now)
    })

    Page { items: page.items, next: page.next }
  })
}

data HistoryQuestion is http.Query {
  component: Component,
  topic: TopicName,
  from: Text = "",
  limit: PageSize = usual_page_size,
}

// The later pages of an answer's `replaced`.
fn replaced(_: Anyone, request: Request, asked: HistoryQuestion) -> Page<RulingView> {
  team = database.members()
  now = Clock.now()
  database.read(
    request,
    state => history(state, team, asked.topic, asked.component, asked.from, asked.limit, now),
  )
}

pub data ExpiringView is Json { topic: Text, ruling: format.Flat<RulingView> }

// The temporary rulings in force, soonest first. It makes its own cursors, since the store's `page`
// doesn't say which of a row's index keys it has reached.
pub fn expiring(
  state: State,
  team: Members,
  from: Str,
  limit: PageSize,
  now: Moment,
) -> Page<ExpiringView> {
  var items = List<ExpiringView>()
  in_force = state.topics.all_by(it => it.until).after(now)
  rows = if cursor_key(from) is some(key) { in_force.from(key) } else { in_force }
  for row in rows {
    (until, name, component) = row.walk_key()
    if items.size == limit {
      return Page { items, next: "{until.micros()}~{name}~{component}" }
    }

    shown = row.read(topic => ruling_view(state, team, component, topic.rulings[component]))
    items.push(ExpiringView { topic: name, ruling: format.Flat(shown) })
  }

  Page { items, next: none }
}

// As in the other lists, text that isn't a cursor gets the first page.
fn cursor_key(cursor: Str) -> ExpiryKey? {
  [micros, name, component] = cursor.split('~').list() else return none
  (
    try Moment.checked_from_micros(try micros.to_int()),
    try TopicName.of(name),
    try Component.of(component),
  )
}

fn list_expiring(_: SignedIn<Text>, request: Request, wanted: Paging) -> Page<ExpiringView> {
  team = database.members()
  now = Clock.now()
  database.read(request, state => expiring(state, team, wanted.from, wanted.limit, now))
}
